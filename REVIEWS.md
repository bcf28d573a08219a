# Reviews

## 2027-01-08, at 12f8657, after `trim`

I found one bug, which is a slow `check`. No call's answer, and no finding, went against README.md or NOTES.md.

What I tried, all through C:
- 11,000 random plans with several switches, shared tables, dates and `trim`, against a model of my own. It agreed on 200 calls for each, with their trails, and on every loop, unreachable or unmatched rule, cause and example, with and without a first day. Another 185 plans were too large for the model to check.
- 3,000 damaged or cut-off plans, odd records and misplaced `trim`s, with memory checks. Also null texts, lines and tables that don't exist, and eight threads checking one plan.
- A cut after 10,000 and 10,001 rewrites, of 32 and 33 dialed digits, and of a number that had grown to 320,000.
- The time to check variants of the large plan, up to a million redirects (29 s and 2 GB).

Below, N is the plan of test/c/large.py without its two buried faults, and with `00 14 strip 2 done` in place of `00 any strip 2 done`. It's checked in under 3 s. The long times were taken with up to four checks running on four cores.

### Bug: `check` takes minutes on a clean plan in which each switch has a line that only cuts
**Input:** in N, give each switch one switchboard that takes a menu digit. That is, for each S from 100 to 299, add `44S5550000 12 type local trim` after `44S 12 type local`, and change `2-9 7` to `2-9 7-8`. Run `billing check`.

**Right answer:** no findings, in seconds. README.md says that such lines take "two to six times as long", and longer only "if no call of a switch gets to such a line". Here every switch's calls do get there: `sS/street,55500001,60` is cut and billed for all 200.

**What it did:** no findings, after **335 s**. It takes under 2 s without the word `trim`, or with each new line above its neighbor.

### For the owner to decide
Here `;` stands for an LF, and each small plan ends with `switch s;origin o to t;table t;00 any strip 2 done;0 11+ strip 1 add 44 done`.

1. **A number with a `+` isn't cut,** though the ticket says "however it was dialed". This is the open question in NOTES.md, and it has three effects:
   - Records still need correcting by hand. In the ticket's plan T, `+44770090012345` is set aside. No line lists it, so cutting it would change no number that comes back today.
   - One call can have two prices. Under `numbers;449 12 type premium trim;44 8-15 type national`, `004490987901231` is premium at 80p, and `+4490987901231` is national at 4p.
   - `check` misses a line that `trim` hides from every dialed call, since a `+` number could still use it. `numbers;49 8-13 type international trim;49900 14 type premium` has no findings, yet `0049900123456789` loses its last digit and is billed as +4990012345678, at 25p and not 80p. It's billed so even if line 3 says `reject`.
2. **The slow case of `trim` that README.md gives as "over a minute" takes about nine,** and two edited lines are enough. In N, add `44 12 type national trim` after line 2, and change `2-9 7` to `2-9 7+` in just one switch. If that's the first switch, the check takes 3 s, and if it's the last, 524 s. Giving each switch of N an unreachable `44S 12 type local trim from 2027-04-01` takes 569 s.
3. **Two more of README.md's slow cases take minutes.** A table of 50,000 redirects is checked in 0.4 s. With 100 weekly versions of its last rule it takes 69 s. If that rule instead adds a digit and leads around a loop of 300 tables, it hadn't ended after 150 s.
4. **Extra digits can take a call past a narrow line that lacks `trim`.** Under `numbers;449 11 type premium;4470 11 reject;44 12 type national trim`, the premium call `090987901234` and the barred one `070123456789`, each with two extra digits, are billed as national. This follows the ticket, and needs the narrow line to be the shorter. `check` says nothing.
5. **Unicode's line breaks lose a rule in a comment, as a lone CR once did.** `numbers;# premium<U+2028>449 12 type premium;44 12 type national` has no findings, and bills `09098790123` at 4p and not 80p. The same goes for U+0085, a form feed and a vertical tab. README.md does say that lines end with LF or CR LF, but some editors show these as line ends too.
