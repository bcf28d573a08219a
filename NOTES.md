# Notes

## What must always hold
1. A number that's already in standard form comes back unchanged.
2. Nobody is billed for a guessed destination. A number that's incomplete or matches no rule is set aside.
3. Rewriting always stops.
4. A loop is reported with the rules that form it, and nothing else is called a loop.
5. The trail tells what really happened: following it from the dialed number gives the billed one.
6. Compiled tables give the same answer as reading them from top to bottom.
7. A rule is reported as unreachable exactly when it decides no call from any origin on any day that was checked, so deleting it changes no answer on those days.
8. A call with a day gets exactly the answer and trail that it would get if the rules not in force were blank lines and the others had no dates.
9. A call that's billed with no day would be billed the same on every day.
10. Digits are cut only from the end of a number, and only by a line in force that says `trim`.
11. Digits that are cut never change the billed number or type, or get a barred call billed.

## Other rules
- Standard form needs a `+`. `442079460123` goes through its origin's tables like any other digits.
- A number from an unknown origin is set aside, even if it has a `+`.
- A number with any other character than digits and a leading `+`, such as `*`, `#`, a space or a dash, is set aside.
- A number with no international form, such as an emergency number, is set aside unless a rule rewrites it to one.
- A billed number that's given again takes its type from `numbers`, so an internal call may become a local one.
- An empty number, or a lone `+`, is treated like any other that's too short.
- The 32-digit limit is on what's dialed and on what a rule can name. A number may grow without limit between tables, since a limit could hide a loop's rules.
- A loop sets aside only the calls that enter it. One that no origin enters is reported as unreachable rules.
- A loop that needs more than 10,000 steps to show may be reported as too many steps.
- Using a rule twice isn't a loop, as long as the number gets out in the end. A number that would grow forever is in one.
- A loop's rules may be listed from any point on the lap, and the call's trail may have several laps.
- If any call runs out of steps, the check reports one that does, or a loop that it was heading into. It may not name every origin that's affected.
- An unreachable rule's cause is about the numbers that really come, on the checked days when it's in force. An earlier rule is named only if it takes one that the unreachable rule matches on such a day, and if several do, any of them may be named.
- Compiling stops at one mistake. The first line break that isn't an LF or a CR LF is reported before any other mistake, at its line as counted by LFs. Mistakes in headings are found before those in rules.
- A rule can't strip more digits than its shortest number has.
- A switch's table can't have a shared table's name, and a shared table can't pass a number to a switch's.
- Names have ASCII letters, digits, `_`, `-` and `.`, and their case matters.
- A rule has dates if it says `from` or `until`, even if those leave out no day, as `from 1900-01-01` does.
- A record's day is all that follows its third comma. If it's bad, that's the reason given, even if the seconds are bad too.
- The check is only about calls with a day. A call that needs a date isn't a finding, and deleting an unreachable rule that has dates may let such a call be billed.
- An example's day is any checked day that shows the finding, which may be 1900-01-01. In a plan without dates, examples have no day, even if a first day is given.
- A loop's example may run out of steps before the loop shows. In a plan with dates, one that gets there in time is preferred.
- A number that's cut gets no type from the line that cut it, unless that line also accepts what's left.
- A cut doesn't count toward the 10,000 rewrites.
- Extra digits are the reason only for a call that would otherwise be billed. Its trail still ends with the line that accepted what was left.
- For an unreachable line's cause, a line with `trim` also matches the longer numbers that it would cut.
