# Notes

## Open questions
- **Is a number without a `+` ever in standard form?** Here it isn't. `442079460123` goes through its origin's tables like any other digits, since it could be a local form.
- **Do call records hold `*`, `#`, spaces or dashes?** The spec speaks only of digits, so such a number is set aside.
- **How should an emergency or service number be billed?** It has no international form, so it's set aside unless a rule rewrites it to one.
- **Should a loop stop the whole billing run?** Here it doesn't. The plan compiles, the loop is reported, and only the numbers that enter it are set aside.
- **Are the limits wide enough?** The spec gives none. A dialed number has at most 32 digits, so that the search for unreachable rules can cover them all. A number gets at most 10,000 rewrites, because tables can be made to count for years without repeating.
- **Must a loop be named even if it takes over 10,000 steps to show?** Here that call is set aside as too many steps, with its trail. A growing number may need about 34 laps to show its loop, and a lap may use a few rules hundreds of times. Following it further would make such calls slower.
- **Should a number's growth between tables be limited?** Here it isn't, and the trail keeps every form of it. With thousands of rules that each add 32 digits, one call takes 1.6 GB. A limit would set that call aside, but might do so before its loop was named.
- **Should every number with a `+` come back?** Here it's set aside if `numbers` doesn't accept it, since it may be cut short, or if its origin is unknown, since its type may depend on the switch. The shared `numbers` could judge the second kind.
- **Should a billed number keep its type if it's given again?** Here a number with a `+` always has the type from `numbers`, so it keeps its digits, but an internal call becomes a local one. To keep the type, the billing job has to store it, or what was dialed.
- **Should a loop that no origin can enter be reported as one?** Here its rules are reported as unreachable, and it's called a loop once some call can get there.

## What must always hold
1. A number that's already in standard form comes back unchanged.
2. Nobody is billed for a guessed destination. A number that's incomplete or matches no rule is set aside.
3. Rewriting always stops.
4. A loop is reported with the rules that form it, and nothing else is called a loop.
5. The trail tells what really happened: following it from the dialed number gives the billed one.
6. Compiled tables give the same answer as reading them from top to bottom.
7. A rule is reported as unreachable exactly when it decides no call from any origin, so deleting it changes no answer.

## Other rules
- An empty number, or a lone `+`, is treated like any other that's too short.
- The 32-digit limit is on what's dialed and on what a rule can name.
- Using a rule twice isn't a loop, as long as the number gets out in the end. A number that would grow forever is in one.
- A loop's rules may be listed from any point on the lap, and the call's trail may have several laps.
- If any call runs out of steps, the check reports one that does, or a loop that it was heading into. It may not name every origin that's affected.
- An unreachable rule's cause is about the numbers that really come. An earlier rule is named only if it takes one that the unreachable rule matches, and if several do, any of them may be named.
- A plan's line ends with LF or CR LF. A lone CR is a space, so it doesn't end a comment.
- Compiling stops at one mistake. Mistakes in headings are found before those in rules.
- A rule can't strip more digits than its shortest number has.
- A switch's table can't have a shared table's name, and a shared table can't pass a number to a switch's.
- Names have ASCII letters, digits, `_`, `-` and `.`, and their case matters.
