# Notes

## What must always hold
1. A number that's already in standard form comes back unchanged.
2. Nobody is billed for a guessed destination. A number that's incomplete or matches no rule is set aside.
3. Rewriting always stops. A loop is reported with the rules that form it, and nothing else is called a loop.
4. The trail tells what really happened: following it from the dialed number gives the billed one.
5. Compiled tables give the same answer as reading them from top to bottom.
6. A rule is reported as unreachable exactly when it decides no call from any origin on any day that was checked, so deleting it changes no answer on those days.
7. A call with a day gets exactly the answer and trail that it would get if the rules not in force were blank lines and the others had no dates. One that's billed with no day would be billed the same on every day.
8. Digits are cut only from the end of a number, and only by a line in force that says `trim`. They never change the billed number or type, or get a barred call billed.

## Other rules

### Plans
- Compiling stops at one mistake. The first bad line break comes first, at its line as counted by LFs, then mistakes in headings, and then those in rules.
- A rule can't name more than 32 digits, or strip more than its shortest number has.
- A switch's table can't have a shared table's name, and a shared table can't pass a number to a switch's.
- Names have ASCII letters, digits, `_`, `-` and `.`, and their case matters.
- A rule has dates if it says `from` or `until`, even if those leave out no day, as `from 1900-01-01` does.

### Calls
- Standard form needs a `+`. `442079460123` goes through its origin's tables like any other digits.
- A number is set aside, even with a `+`, if its origin is unknown or it has any other character than digits and that leading `+`.
- An empty number, or a lone `+`, is just one that's too short. One with no international form, such as an emergency number, is set aside unless a rule gives it one.
- A record's day is all that follows its third comma. If it's bad, that's the reason given, even if the seconds are bad too.
- A cut doesn't count toward the 10,000 rewrites.
- Extra digits are the reason only for a call that would otherwise be billed. Its trail still ends with the line that accepted what was left.

### Loops
- Using a rule twice isn't a loop, as long as the number gets out in the end. A number that would grow forever is in one.
- A loop sets aside only the calls that enter it. One that no origin enters is reported as unreachable rules.
- A loop's rules may be listed from any point on the lap, and the call's trail may have several laps.
- A call whose loop needs more than 10,000 steps to show may be set aside as too many steps, even if it's the check's example of that loop. In a plan with dates, the check prefers an example that gets there in time.

### The check
- It's only about calls with a day. A call that needs a date isn't a finding, and deleting an unreachable rule that has dates may let such a call be billed.
- An example's day is any checked day that shows the finding, which may be 1900-01-01. In a plan without dates, examples have no day, even if a first day is given.
- If any call runs out of steps, the check reports one that does, or a loop that it was heading into. It may not name every origin that's affected.
- An unreachable rule's cause is about the numbers that really come, on the checked days when it's in force. An earlier rule is named only if it takes one that the unreachable rule matches or would cut on such a day. If several do, any of them may be named.
