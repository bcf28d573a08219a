# Reviews

## 2027-01-08, at 12f8657, after `trim`

I found one bug, which is a slow `check`. No call's answer, and no finding, went against README.md or NOTES.md.

What I tried, all through C:
- 11,000 random plans with several switches, shared tables, dates and `trim`, against a model of my own. It agreed on 200 calls for each, with their trails, and on every loop, unreachable or unmatched rule, cause and example, with and without a first day. Another 185 plans were too large for the model to check.
- 3,000 damaged or cut-off plans, odd records and misplaced `trim`s, with memory checks. Also null texts, lines and tables that don't exist, and eight threads checking one plan.
- A cut after 10,000 and 10,001 rewrites, of 32 and 33 dialed digits, and of a number that had grown to 320,000.
- The time to check variants of the large plan, up to a million redirects (29 s and 2 GB).

Below, N is the plan of test/c/large.py without its two buried faults, and with `00 14 strip 2 done` in place of `00 any strip 2 done`. It's checked in under 3 s. The long times were taken with up to four checks running on four cores.

### Bug: `check` takes minutes on a clean plan in which each switch has a line that only cuts
**Input:** in N, give each switch one switchboard that takes a menu digit. That is, for each S from 100 to 299, add `44S5550000 12 type local trim` after `44S 12 type local`, and change `2-9 7` to `2-9 7-8`. Run `billing check`.

**Right answer:** no findings, in seconds. README.md says that such lines take "two to six times as long", and longer only "if no call of a switch gets to such a line". Here every switch's calls do get there: `sS/street,55500001,60` is cut and billed for all 200.

**What it did:** no findings, after **335 s**. It takes under 2 s without the word `trim`, or with each new line above its neighbor.

### For the owner to decide
Here `;` stands for an LF, and each small plan ends with `switch s;origin o to t;table t;00 any strip 2 done;0 11+ strip 1 add 44 done`.

1. **A number with a `+` isn't cut,** though the ticket says "however it was dialed". This is the open question in NOTES.md, and it has three effects:
   - Records still need correcting by hand. In the ticket's plan T, `+44770090012345` is set aside. No line lists it, so cutting it would change no number that comes back today.
   - One call can have two prices. Under `numbers;449 12 type premium trim;44 8-15 type national`, `004490987901231` is premium at 80p, and `+4490987901231` is national at 4p.
   - `check` misses a line that `trim` hides from every dialed call, since a `+` number could still use it. `numbers;49 8-13 type international trim;49900 14 type premium` has no findings, yet `0049900123456789` loses its last digit and is billed as +4990012345678, at 25p and not 80p. It's billed so even if line 3 says `reject`.
2. **The slow case of `trim` that README.md gives as "over a minute" takes about nine,** and two edited lines are enough. In N, add `44 12 type national trim` after line 2, and change `2-9 7` to `2-9 7+` in just one switch. If that's the first switch, the check takes 3 s, and if it's the last, 524 s. Giving each switch of N an unreachable `44S 12 type local trim from 2027-04-01` takes 569 s.
3. **Two more of README.md's slow cases take minutes.** A table of 50,000 redirects is checked in 0.4 s. With 100 weekly versions of its last rule it takes 69 s. If that rule instead adds a digit and leads around a loop of 300 tables, it hadn't ended after 150 s.
4. **Extra digits can take a call past a narrow line that lacks `trim`.** Under `numbers;449 11 type premium;4470 11 reject;44 12 type national trim`, the premium call `090987901234` and the barred one `070123456789`, each with two extra digits, are billed as national. This follows the ticket, and needs the narrow line to be the shorter. `check` says nothing.
5. **Unicode's line breaks lose a rule in a comment, as a lone CR once did.** `numbers;# premium<U+2028>449 12 type premium;44 12 type national` has no findings, and bills `09098790123` at 4p and not 80p. The same goes for U+0085, a form feed and a vertical tab. README.md does say that lines end with LF or CR LF, but some editors show these as line ends too.

## 2027-01-08, at 5e64e77, a second look

I found two bugs, both in what `check` costs on a large plan with dates. Neither needs `trim`. I saw no wrong answer or finding.

What I tried, all through C:
- About 60 variants of N, the large plan above: dates in different orders, redirects that expire, a first day, up to 100,000 origins, ranges, a table's rules pasted twice, and two large tables in a row.
- 19,500 random plans with many loops, growing numbers, dates and lengths near 32, against a model of my own. It agreed on the loops and on which rules are unreachable or unmatched, apart from one real loop that the model gave up on. Every example showed its finding when it was rated.
- Results used after their plan is dropped, or dropped on another thread, 5,000 reloads, and running out of memory inside `dialplan_TRY` at over 450 limits, all with memory checks. Also README.md's C example.
- Oddly written counts and days, UTF-16, one plan after another, and records that are cut short.

The long times were taken with up to three jobs running on four cores.

### Bug 1: `check` takes minutes when many offices bar a prefix, and the redirects have dates
**Input:** in N, let each redirect last a year. Counting from 0, redirect I is `from` I / 14 days after 2017-01-01, rounded down, and `until` 364 days after that. Then add 20,000 offices that bar premium calls, by repeating this at the end for each K:

    origin xK to xK
    table xK
    09 11 reject
    any any to national

**Right answer:** no findings, in seconds. It takes 3 s without the dates, and 2 s without the `09` lines. This isn't among README.md's slow cases, since the rules change on under 4,000 days, and no rule has several versions.

**What it did:** no findings, after **322 s**, or 85 s with 5,000 offices. README.md's own case of "50,000 redirects that begin on 1,000 different days" takes 27 s with the 20,000 offices, if the newest are first. That's nine times as long as without dates, where it promises "at most half as long again".

### Bug 2: `check` takes many gigabytes when switches move to a new table one after another
**Input:** in N, add a shared `table barred` with 5,000 lines, from `08000000000 11 reject` upward in steps of 200,000, and then `any any to national`. Move one switch to it each day. That is, in place of each switch's `any any to national`, write this, where DAY is 2027-01-01 for the first switch, 2027-01-02 for the second, and so on:

    any any to national until DAY
    any any to barred

**Right answer:** no findings, in about the 0.3 GB and 3 s that it takes if they all move on one day. This isn't among README.md's slow cases either, since each table is reached on one unbroken run of days, and each switch's rule changes once.

**What it did:** no findings, after **6.9 GB** and 19 s. It takes 2.3 GB with just 500 barred numbers, and 10.4 GB with 50,000. With 5,000 and 400 switches, I stopped it at 12 GB. README.md says that running out of memory aborts the job. If the 200 switches move in a random order, it takes 0.7 GB.

### For the owner to decide
Here `;` stands for an LF. `check` finds nothing in any of these plans.

1. **With `trim`, one extra digit takes a call past a table's rule.** This is like item 4 above, but it happens at the ordinary length, and a table's rule can't say `trim`. Take `numbers;44 12 type national trim;switch s;origin o to t;table t;09 11 reject;0800 11 strip 1 add 44 type free done;08451234567 11 strip 11 add 02079460123 to t;0 11+ strip 1 add 44 done`. With a 1 after each, the barred `09098790123` is billed at 4p, the free `08001234567` costs 4p, and the redirected `08451234567` is billed as +448451234567 and not +442079460123. README.md shows `11+` on the last rule, but doesn't say that those above it need that too.
2. **With `trim`, a slip in a table bills another destination,** where the call used to be set aside. Under `44 12 type national trim`, let a renumbering overlap by a day: `2-9 7+ add 44207 done until 2027-03-15;2-9 8+ add 4420 done from 2027-03-15`. On that day, `79460123` is billed as +442077946012 and not +442079460123.
3. **A `numbers` section below a switch becomes that switch's own, even if it isn't indented.** So if two plans are joined, the second's shared lines go to the first's last switch, unless that has its own. Join `numbers;44 12 type national;switch s;origin o to t;table t;0 11 strip 1 add 44 done` to a copy for switch `b` that has `449 12 type premium` first. Then `09098790123` costs 80p from `s` and 4p from `b`, which is the wrong way around.
4. **The demo bills a last record that was cut short.** If the input ends at `s/o,09098790123,36` with no LF, where the record had `3600`, a premium call costs 80p and not 4800p, and the job exits with 0.
