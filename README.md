# dialplan

Call records reach billing with numbers as they were dialed, such as local forms, operator prefixes and office short codes. This library lets a billing job in C turn each into one international number, with its call type and the trail of rules that made it. A number that's incomplete or matches no rule is set aside with the reason, and prices stay with the caller.

The rules come from a *plan*, a text file with each switch's digit rewriting tables. The library also checks a plan for loops and unreachable rules.

## Rate some calls

Build the library and the demo's billing job:

    stet release dialplan.stet --lib c -o dist/c
    cc -O2 -iquote dist/c demo/billing.c dist/c/libdialplan.a -pthread -o dist/billing

The job reads a record of `ORIGIN,NUMBER,SECONDS` from each line, even a last one with no line end. It prints the number, type and price, and then the trail. Each step there is a rule's line and the digits that it left.

    $ dist/billing rate demo/carrier.plan < demo/calls.csv
    london/street,79460123,90 -> +442079460123 local 4p [28:442079460123 24:442079460123]
    london/street,+442079460123,90 -> +442079460123 local 4p [24:442079460123]
    leeds/street,128002079460123,90 -> +442079460123 national 8p [45:128002079460123 16:02079460123 15:442079460123 8:442079460123]
    london/acme,205,30 -> +442079460205 internal 0p [33:442079460205 24:442079460205]
    london/acme,90012025550123,61 -> +12025550123 international 50p [34:0012025550123 29:0012025550123 14:12025550123 9:12025550123]
    london/street,0207946,45 -> set aside: too short for line 15 [29:0207946]
    london/acme,555,10 -> set aside: no rule in london/acme []

## Check a plan

A plan with loops or unreachable rules still compiles, so check it whenever it changes.

    $ dist/billing check demo/faulty.plan
    loop, as when york/street dials 05500000000
      line 14: 4455 12 strip 2 add 0 to public
      line 10: 0 11 strip 1 add 44 to routing
    unreachable, because line 10 is found first
      line 11: 0800 11 strip 1 add 44 type free done
    unreachable, because no such number gets to its table
      line 16: 33 11 done
    unreachable, because no number gets to its table
      line 19: any any done

An unreachable rule is safe to delete. A rule that numbers get to but are always too short for isn't, since they would then fall through to later rules, so the check lists that apart. It also reports calls that need more than 10,000 rewrites.

The job exits with 0 if all is well, 1 if it set a call aside or has a finding, and 2 if it couldn't do its work.

## Write a plan

```text
numbers                           # The whole international numbers, without the +.
  447      12  type mobile
  441-443  12  type national

table national                    # Above the first switch, so every switch can use it.
  00  any  strip 2 done
  0   11   strip 1 add 44 done

switch london
  origin street to public         # Calls from "london/street" start in the table public.

  numbers                         # This switch's own, which are read before the shared ones.
    4420  12  type local

  table public
    999  3    reject
    2-9  8    add 4420 done
    any  any  to national
```

A rule is `DIGITS LENGTH [strip COUNT] [add DIGITS] [type NAME] NEXT [from DAY] [until DAY]`, in that order.

| Part | What it is |
|-|-|
| `DIGITS` | How the number begins: `020`, a range such as `200-349`, or `any` |
| `LENGTH` | How many digits it has: `8`, `8-11`, `8+` or `any` |
| `strip`, `add` | Remove digits from the front, and then put digits there |
| `type` | The call type, in place of the one from `numbers`. The last rule to give one decides |
| `NEXT` | `to TABLE` passes the result on, `done` passes it to `numbers`, and `reject` sets the call aside |

A number *fits* a rule if it matches, or would match with more digits. **The first rule that it fits decides.** If it's too short for that rule, it's set aside as incomplete. So write rules for short numbers first, as `999` is above.

Every billed number has to be accepted by a line of `numbers`. That's `DIGITS LENGTH type NAME [trim]` or `DIGITS LENGTH reject`, with a length of at most 15. A number with a `+` goes straight there. At most 32 digits may be dialed, and a call gets at most 10,000 rewrites.

Indenting means nothing, so `numbers` below a switch is that switch's own. Lines end with LF or CR LF. A lone CR, a form feed, a vertical tab, or U+0085, U+2028 or U+2029 in UTF-8 is refused, even in a comment.

### Dates

A rule, or a line of `numbers`, may end with `from DAY`, `until DAY` or both. It's *in force* on those days, both ends included, and a missing end is open. A DAY is a real day from 1900-01-01 to 9999-12-31, written exactly like those. Headings and origins take no dates. This is demo/renumbering.plan:

```text
numbers
  4470 12 type mobile until 2027-03-31
  4470 12 type premium from 2027-04-01
  44 12 type national
switch s
  origin o to t
  numbers
    4420 12 type local from 2027-03-15
  table t
    2-9 7 add 44207 done until 2027-03-14
    2-9 8 add 4420 done from 2027-03-15
    0 11 strip 1 add 44 done
```

A record may give its day as a fourth field, and then only the rules in force count. With no day, they all count, but the call is set aside if a rule that's found for it has dates, even one that it's too short for. A bad or empty day comes before any other reason.

    $ dist/billing rate demo/renumbering.plan < demo/renumbering.csv
    s/o,9460123,60,2027-03-14 -> +442079460123 national 4p [10:442079460123 4:442079460123]
    s/o,9460123,60,2027-03-15 -> set aside: too short for line 11 []
    s/o,79460123,60,2027-03-15 -> +442079460123 local 2p [11:442079460123 8:442079460123]
    s/o,79460123,60 -> set aside: line 11 needs a date []
    s/o,01134960123,60 -> +441134960123 national 4p [12:441134960123 4:441134960123]
    s/o,01134960123,60,2027-02-29 -> set aside: bad date []

One check covers every day. It reports a loop that a call can enter on some one day, and a rule that decides no call on any. If the plan has dates, each example has a day. Given a first day, it counts only that day and later ones, and lists the rules that have ended. Deleting those changes the answers for earlier days. A bad first day is refused.

    $ dist/billing check demo/renumbering.plan
    no loops or unreachable rules
    $ dist/billing check demo/renumbering.plan 2027-04-01
    unreachable, because it ended before 2027-04-01
      line 2: 4470 12 type mobile until 2027-03-31
    unreachable, because it ended before 2027-04-01
      line 10: 2-9 7 add 44207 done until 2027-03-14

### Extra digits

Callers often key more digits than a number has, such as a menu choice. A line of `numbers` with `trim` also takes longer numbers that begin with its digits, and *cuts* them to its greatest length. The cut is a step in the trail. What's left is looked up in `numbers` from the top, and may be set aside as usual. This is demo/trimming.plan:

```text
numbers
  4470 12 reject
  447 12 type mobile trim
  449 12 type premium trim from 2027-04-01
  441-443 12 type national
  49 8-13 type international trim
switch s
  origin o to t
  numbers
    4420 12 type local trim
  table t
    00 any strip 2 done
    0 11+ strip 1 add 44 done
    155 any strip 3 type operator to t
```

The tables have to pass the long number on, so line 13 says `11+`.

    $ dist/billing rate demo/trimming.plan < demo/trimming.csv
    s/o,0770090012345,60 -> +447700900123 mobile 10p [13:44770090012345 3:447700900123 3:447700900123]
    s/o,070123456789,60 -> set aside: rejected by line 2 [13:4470123456789 3:447012345678 2:447012345678]
    s/o,011349601239,60 -> set aside: no rule in numbers [13:4411349601239]
    s/o,090987901234,60,2027-04-01 -> +449098790123 premium 80p [13:4490987901234 4:449098790123 4:449098790123]
    s/o,090987901234,60 -> set aside: line 4 needs a date [13:4490987901234]
    s/o,+44770090012345,60 -> set aside: no rule in numbers []

- **A cut never changes a bill.** The call is tried again without that many of its last dialed digits, with the same origin and day, and 10,000 rewrites of its own that aren't in the trail. Unless a digit is left, and that call is billed as the same number and type with no cut, the first is set aside for `extra_digits`. So a menu digit can't take a call past `09 11 reject`. Write `11+` to have such a rule decide the longer calls too.
- **A number with a `+` is never cut.** It's looked up as if no line said `trim`, so it may be priced differently from the same digits after `00`.
- **The first line that takes a number decides,** so write lines for longer numbers above one that would cut them. `trim` can't tell a caller's extra digits from those that a mistaken rule or length leaves over.
- **For the check,** a line is reachable even if it only cuts, or only `+` numbers reach it. The rules in a trail count even if extra digits then set the call aside.

## Call it from C

```c
#include <stdio.h>
#include <string.h>
#include "dialplan.h"

static dialplan_Bytes bytes(const char *text) { return (dialplan_Bytes){(const uint8_t *)text, strlen(text)}; }

int main(void) {
  dialplan_PlanOrMistake plan = dialplan_compile(bytes(
    "numbers\n 44 12 type national\n"
    "switch london\n origin street to public\n table public\n 0 11 strip 1 add 44 done\n"));
  if (plan.kind == dialplan_PlanOrMistake_failed) {
    printf("line %d: %.*s\n", (int)plan.failed.line, (int)plan.failed.message.size, plan.failed.message.data);
    dialplan_drop_Mistake(&plan.failed);
    return 1;
  }

  dialplan_Answer answer = dialplan_normalize(&plan.ok, bytes("london/street"), bytes("02079460123"));
  if (answer.outcome.kind == dialplan_Outcome_standard) {
    dialplan_Text number = answer.outcome.standard.number;
    printf("%.*s\n", (int)number.size, number.data);  // +442079460123
  }

  dialplan_drop_Answer(&answer);
  dialplan_drop_Plan(&plan.ok);
}
```

For a call with a day, use `dialplan_normalize_on`, and pass the day as it stands in the record. To check a plan, use `dialplan_check`, or `dialplan_check_from` with a first day. dist/c/dialplan.h describes every call, and demo/billing.c uses them all.

Texts have no zero byte after them. Threads may share a plan. Running out of memory aborts the process, unless the call is inside `dialplan_TRY`.

## What's proved

These hold for the answers of `normalize` and `normalize_on`, for every compiled plan, origin and dialed number, with a day or without. A number is *listed* if the first line of `numbers` that it fits, its switch's own first, matches it, doesn't say `reject`, and doesn't need a day that the call lacks.

- **The first rule decides,** as if the table were read from top to bottom. So a billed number never slips past an earlier line of `numbers` that it fits.
- **A number with a `+` is never rewritten or cut.** From a known origin, it comes back unchanged if it's listed, and is set aside if it isn't.
- **Any other number is billed as what the tables make of it,** after any cut. It's billed exactly if it has a known origin, at most 32 digits, a `done` within 10,000 rewrites, a listed result, and no extra digits that change the answer.
- **A billed number** is a `+` and 1 to 15 digits, of which the first isn't 0. It comes back the same if it's given again with the same origin and day, though its type may differ.
- **The call type** is from the last rewriting rule that gave one, or else from the line that lists the billed number. It's always one of the plan's `call_types`.
- **The trail** is an unbroken chain from the dialed digits, even if the call is set aside. Each step has the line of the first rule that took the number, and the digits that it made. No two rules share a line.
- **The reason** for setting a call aside is true, and the line or table that it names is the one that stopped the call.
- **A call that's set aside for a loop** went through the reported rules in that order, came back to the same rule, and would never get out.
- **A call that comes around within 10,000 rewrites is never given up as too many steps.** It *comes around* if one rule leaves it the same digits twice. A number that has grown counts too, if its first 33 digits are the same, and one more for each digit that it shrank by in between.
- **A number is cut** exactly if it comes from the tables, and the first line in force that takes it says `trim` and is for shorter numbers. It's cut once, at its end, to that line's greatest length.
- **If a call is cut and billed,** then without that many of its last digits it's billed as the same number and type, with no cut.
- **A call with a day** is billed exactly if it would be by a plan with just the rules in force and no dates, and with the same number, type and trail. One that's billed with no day gets the same answer and trail on every day. One whose day can't be read is set aside as a bad date, with no trail.
- **There's always an answer,** with at most 10,000 rewrites in the trail. Neither function aborts unless memory runs out.

Compiling is proved to refuse line breaks other than LF and CR LF, and to give a well-formed plan: the tables that it names exist, a table's rules are in the order of their lines, and `numbers` has only international numbers.

No index or sum in `compile` or `check` is out of range. But they test a few things as they run, such as that a table or a node that's looked up exists, and would abort if one failed.

## What's only tested

- **All that the check reports is only tested,** including causes and examples, that deleting an unreachable rule changes no answer, and that the check ends.
- **So is reading a plan:** that each rule and origin means what its text says, which days can be read and their order, the mistakes that are reported, and what `line_text` and `table_name` give.
- **So are three things about calls.** A billed `+` number's trail has no step but the line that lists it. A call that's set aside on a day has the reason and trail that the plan of that day would give. A number that grows forever soon comes around.
- **So are the C interface and the demo,** with memory checks and on several threads, and the time and memory that large plans take.

Besides examples, the tests compare answers and findings with a slow model, on small random plans and every number that those can tell apart. `stet prove --thorough` runs the proofs, and `stet test --thorough --scripts` runs the tests.

## Time and memory

The demo prices about a million calls a second. A plan of 92,000 lines compiles in well under a second, and is checked in about two. A loop that adds digits to a large table's other numbers can double the check's time. If 50,000 redirects begin on 1,000 different days, compiling, checking and rating take at most half as long again, and about the same memory, even with 20,000 offices that each bar a prefix. Switches that move to another table in turn cost about as much to check as if they moved together.

A number may grow without limit between tables, and its trail keeps every form of it. If each of 10,000 steps adds 32 digits, one call takes about 2.4 GB, and so does the check. A call that's cut may take 3.2 GB.

Large plans of these kinds are slow to check:

| What the plan has | What the check takes |
|-|-|
| A large table whose rules allow `any` length | Four to ten times as long |
| Numbers that take many steps before they end, or while rules still read the dialed digits | More for each step. Padding to 32 digits one at a time, or a loop of nine tables, takes six to nine times as long |
| Numbers that come near the step limit, as in a loop that adds digits with a lap of over 100 steps | Up to thousands of times as long, and many times the memory if other calls get there on each day |
| A rule that every number meets, in many dated versions | Ten times as long with 12 versions, and over a hundred times with 100 |
| A table that's reached only on separate runs of days | Its time and memory again for each run |
| Rules that change on 50,000 different days | 10 to 25 seconds |
| Lines with `trim` that accept no number themselves, since others come first | About twice as long. It grows with the switches times the different long numbers that each brings, and is five times for hundreds with tens of thousands each |
