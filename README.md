# dialplan

A library for a billing job in C. It compiles each switch's digit rewriting tables, and turns a dialed number and its origin into one international number, with its call type and the trail of rules that made it. A number that's incomplete or matches no rule is set aside, with the reason. Rules may have dates, so that each call is billed by the tables of its day. It also finds a plan's loops and unreachable rules. Prices stay with the caller.

## Try it

    stet release dialplan.stet --lib c -o dist/c
    cc -O2 -iquote dist/c demo/billing.c dist/c/libdialplan.a -pthread -o dist/billing
    dist/billing rate demo/carrier.plan < demo/calls.csv
    dist/billing check demo/faulty.plan

`rate` prints a line for each call. Each step of the trail is a rule's line and the digits that it left. A last record with no line end is taken as whole.

    london/acme,205,30 -> +442079460205 internal 0p [33:442079460205 24:442079460205]
    london/street,0207946,45 -> set aside: too short for line 15 [29:0207946]

`check` prints each loop, with a call that enters it, and each unreachable rule, with the cause.

    loop, as when york/street dials 05500000000
      line 14: 4455 12 strip 2 add 0 to public
      line 10: 0 11 strip 1 add 44 to routing
    unreachable, because line 10 is found first
      line 11: 0800 11 strip 1 add 44 type free done

An unreachable rule is safe to delete. A rule that numbers get to but are always too short for isn't, since they would then fall through to later rules, so `check` lists that apart, with such a call.

Both exit with 1 here, since they found something that needs attention.

## Writing a plan

```text
numbers                           # The whole international numbers, without the +.
  447      12  type mobile
  441-443  12  type national

table national                    # Above the first switch, so every switch can use it.
  00  any  strip 2 done
  0   11   strip 1 add 44 done

switch london
  origin street to public         # Calls from "london/street" start in the table public.

  numbers                         # This switch's own, which are read before the shared ones.
    4420  12  type local

  table public
    999  3    reject
    2-9  8    add 4420 done
    any  any  to national
```

Indenting means nothing, so `numbers` below a switch is that switch's own.

Lines must end with LF or CR LF. A plan with any other line break is refused, even if it's in a comment. Those are a lone CR, a form feed, a vertical tab, and U+0085, U+2028 or U+2029 in UTF-8.

A rule is `DIGITS LENGTH [strip COUNT] [add DIGITS] [type NAME] NEXT [from DAY] [until DAY]`, in that order.

| Part | What it is |
|-|-|
| `DIGITS` | How the number begins: `020`, a range such as `200-349`, or `any` |
| `LENGTH` | How many digits it has: `8`, `8-11`, `8+` or `any` |
| `strip`, `add` | Remove digits from the front, and then put digits there |
| `type` | The call type, in place of the one from `numbers`. The last rule to give one decides |
| `NEXT` | `to TABLE` passes the result on, `done` passes it to `numbers`, and `reject` sets the call aside |

A line of `numbers` is `DIGITS LENGTH type NAME [trim]` or `DIGITS LENGTH reject`, with a length of at most 15, and may have dates too. Every number has to be accepted there. One that's given with a `+` goes straight there, and is never rewritten.

**The first rule that a number matches, or would match with more digits, decides.** If the number is too short for that rule, it's set aside as incomplete, so it can't fall through to a rule that was meant for others. So write rules for short numbers first, as `999` is above.

## Dates

A rule, or a line of `numbers`, may end with `from DAY`, `until DAY`, or both in that order. It's *in force* on those days, both ends included, and a missing end is open. A DAY is a real day from 1900-01-01 to 9999-12-31, written exactly like those. Headings and origins take no dates.

In demo/renumbering.plan, local numbers gain a digit on 15 March, and a mobile range becomes premium on 1 April:

```text
numbers
  4470 12 type mobile until 2027-03-31
  4470 12 type premium from 2027-04-01
  44 12 type national
switch s
  origin o to t
  numbers
    4420 12 type local from 2027-03-15
  table t
    2-9 7 add 44207 done until 2027-03-14
    2-9 8 add 4420 done from 2027-03-15
    0 11 strip 1 add 44 done
```

A record may give its day as a fourth field.

    $ dist/billing rate demo/renumbering.plan < demo/renumbering.csv
    s/o,9460123,60,2027-03-14 -> +442079460123 national 4p [10:442079460123 4:442079460123]
    s/o,9460123,60,2027-03-15 -> set aside: too short for line 11 []
    s/o,79460123,60,2027-03-15 -> +442079460123 local 2p [11:442079460123 8:442079460123]
    s/o,79460123,60 -> set aside: line 11 needs a date []
    s/o,01134960123,60 -> +441134960123 national 4p [12:441134960123 4:441134960123]
    s/o,01134960123,60,2027-02-29 -> set aside: bad date []

- **With a day,** a rule that isn't in force is as if it weren't there.
- **With no day,** rules are read as if all were in force, but the call is set aside if a rule that's found for it has dates, even one that it's too short for.
- **With a bad day,** even an empty one, the call is set aside before any other reason.

One check covers every day, so a coming change can be checked ahead of time. A loop is reported only if a call can enter it on some one day, and a rule is unreachable only if it decides no call on any day. If the plan has dates, each example has a day, as in `as when s/o dials 1 on 2027-03-31`.

Once earlier bills are closed, give the check a first day. Then only that day and later ones count, and the rules that have ended are listed. Deleting those does change the answers for earlier days.

    $ dist/billing check demo/renumbering.plan
    no loops or unreachable rules
    $ dist/billing check demo/renumbering.plan 2027-04-01
    unreachable, because it ended before 2027-04-01
      line 2: 4470 12 type mobile until 2027-03-31
    unreachable, because it ended before 2027-04-01
      line 10: 2-9 7 add 44207 done until 2027-03-14

A bad first day is refused, and the job exits with 2.

## Extra digits

Callers often key more digits than a number has, such as a menu choice. A line of `numbers` may say `trim` after its type, and before any dates. It then also takes the numbers that begin with its digits and are longer than its greatest length, and cuts them to that length. The cut is a step in the trail. What's left is looked up in `numbers` from the top, the switch's own first, and may be set aside as usual.

**Digits that are cut never change a bill.** The call is billed only if the same call, without that many of its last dialed digits, is billed as the same number and type with no cut. That call has the same origin and day, and 10,000 rewrites of its own, which aren't in the trail. If it isn't billed so, or no digit is left to dial, the cut call is set aside for `extra_digits`, which the demo prints as `extra digits change the answer`. So a menu digit can't take a call past `09 11 reject` or a freephone rule. To have such a rule decide the longer calls too, give it the length `11+`.

This is demo/trimming.plan:

```text
numbers
  4470 12 reject
  447 12 type mobile trim
  449 12 type premium trim from 2027-04-01
  441-443 12 type national
  49 8-13 type international trim
switch s
  origin o to t
  numbers
    4420 12 type local trim
  table t
    00 any strip 2 done
    0 11+ strip 1 add 44 done
    155 any strip 3 type operator to t
```

Line 3 cuts the first two of these calls. It then accepts what's left of the first, and line 2 rejects the second.

    $ dist/billing rate demo/trimming.plan < demo/trimming.csv
    s/o,0770090012345,60 -> +447700900123 mobile 10p [13:44770090012345 3:447700900123 3:447700900123]
    s/o,070123456789,60 -> set aside: rejected by line 2 [13:4470123456789 3:447012345678 2:447012345678]
    s/o,011349601239,60 -> set aside: no rule in numbers [13:4411349601239]
    s/o,090987901234,60,2027-04-01 -> +449098790123 premium 80p [13:4490987901234 4:449098790123 4:449098790123]
    s/o,090987901234,60 -> set aside: line 4 needs a date [13:4490987901234]
    s/o,+44770090012345,60 -> set aside: no rule in numbers []

- **A number that's given with a `+` is never cut.** It's looked up as if no line said `trim`, so it may be priced differently from the same digits after `00`, and a line that only such numbers reach is reachable.
- **`trim` can't tell a caller's extra digits** from those that a mistaken rule or length leaves over.
- **The tables have to pass the long number on,** so line 13 says `11+`. At most 32 digits may be dialed, counting the extra ones.
- **The first line that takes a number decides,** so write lines for longer numbers above one that would cut them. A switch's own lines come before all the shared ones.
- **For the check,** a line that cuts a call's number decides that call, even if another line accepts what's left. The rules in a call's trail decide it even if its extra digits then change the answer.

## Calling it from C

```c
#include <stdio.h>
#include <string.h>
#include "dialplan.h"

static dialplan_Bytes bytes(const char *text) { return (dialplan_Bytes){(const uint8_t *)text, strlen(text)}; }

int main(void) {
  dialplan_PlanOrMistake plan = dialplan_compile(bytes(
    "numbers\n 44 12 type national\n"
    "switch london\n origin street to public\n table public\n 0 11 strip 1 add 44 done\n"));
  if (plan.kind == dialplan_PlanOrMistake_failed) {
    printf("line %d: %.*s\n", (int)plan.failed.line, (int)plan.failed.message.size, plan.failed.message.data);
    dialplan_drop_Mistake(&plan.failed);
    return 1;
  }

  dialplan_Answer answer = dialplan_normalize(&plan.ok, bytes("london/street"), bytes("02079460123"));
  if (answer.outcome.kind == dialplan_Outcome_standard) {
    dialplan_Text number = answer.outcome.standard.number;
    printf("%.*s\n", (int)number.size, number.data);  // +442079460123
  }

  dialplan_drop_Answer(&answer);
  dialplan_drop_Plan(&plan.ok);
}
```

For a call with a day, use `dialplan_normalize_on`, whose last argument is the day as it stands in the record.

Call `dialplan_check` whenever a plan changes, since one with loops or unreachable rules still compiles. `dialplan_check_from` also takes a first day. dist/c/dialplan.h describes every call, and demo/billing.c uses them all. Texts have no zero byte after them. Threads may share a plan. Running out of memory aborts the process, unless the call is inside `dialplan_TRY`.

A number may grow without limit between tables, and its trail keeps every form of it. At worst, when each of 10,000 steps adds 32 digits, one call takes about 2.4 GB, and so does checking that plan. A call that's cut is also tried without its extra digits, and then the two may take about 3.2 GB.

A plan of 92,000 lines compiles in well under a second, and is checked in about two. The demo prices about a million calls a second with its own plan.

A table of 50,000 prefixes is checked in under two seconds. If its other numbers enter a loop that adds digits, that takes up to twice as long. 50,000 redirects that begin on 1,000 different days take at most half as long again to compile, check or rate as they do without dates, and about the same memory. That holds with 20,000 offices that each bar a prefix too. Switches that move to another table on different days take about the same time and memory to check as if they moved together. These plans are still slow to check:

- **A large table whose rules allow `any` length** takes four to ten times as long.
- **A large table whose numbers take many steps** before they end, or while rules still read the digits that were dialed. The time grows with those steps. Padding them to 32 digits one at a time, or passing them unchanged around a loop of nine tables, takes six to nine times as long.
- **A large table whose numbers come near the step limit,** as they do in a loop that adds digits and has a lap of over 100 steps. That can take thousands of times as long. If other calls get there on each day, it can take many times the memory too.
- **A large table whose numbers all meet a rule that changes often.** They're followed once for each version. With 12 versions of its last rule, the check takes ten times as long, and with 100, over a hundred times. A table that's only reached on separate runs of days is likewise gone through once for each run, which takes as many times the memory too.
- **A table whose rules change on tens of thousands of different days.** With 50,000, it takes 10 to 25 seconds.
- **Lines with `trim` that accept no number themselves,** since others come first. To see whether they cut any, calls are followed once more, which takes about twice as long. Each switch then goes through the long numbers that its calls bring for such lines. That can make it five times as long if hundreds of switches each bring tens of thousands that `numbers` tells apart, and it grows with both.

## What's proved

These are about the answers of `normalize` and `normalize_on`. What `check` reports is only tested.

They hold for every compiled plan, origin and dialed number. If the call has a day, only the rules in force count. If it has none, they all count, but the call is set aside when the one that's found for it has dates.

A number *fits* a rule if it matches, or would match with more digits. It's *listed* if the first line of `numbers` that it fits, reading its switch's own first, matches it and doesn't say `reject`.

- **The first rule decides.** A compiled table finds the rule that reading it from top to bottom finds. So a billed number never slips past an earlier line of `numbers` that it fits, or past its switch's own to a shared one.
- **A number with a `+` is never rewritten or cut.** From a known origin, it comes back unchanged if it's listed, and is set aside if it isn't.
- **A number without a `+` is billed as what the tables make of it,** after any cut. That needs a known origin, at most 32 dialed digits, a `done` within 10,000 rewrites, a result that's listed, and no extra digits that change the answer. Every such call is billed, and any other is set aside.
- **Digits that are cut never change the billed number or type, or get a barred call billed.** If a call is cut and billed, then the same call without that many of its last digits is billed as the same number and type, with no cut.
- **Digits are cut only from the end, and only by a line in force that says `trim`.** A number from the tables is cut exactly if the first line that takes it says `trim`, and it's too long for that line. It's cut once, to that line's greatest length. A plan without `trim` cuts nothing.
- **A billed number** is a `+` and 1 to 15 digits, of which the first isn't 0. It comes back the same if it's given again with the same origin and day, though its call type may differ.
- **The call type** is from the last rewriting rule that gave one, or else from the line of `numbers` that lists the billed number. It's always one of the plan's `call_types`.
- **The trail** is an unbroken chain from the dialed digits, whether the call is billed or set aside. Each step has the line of the first rule that took the number, and the digits that this rule makes of it. No two rules share a line. For a `+` number that's billed, it's proved that the trail ends with the line that lists it, but only tested that it has no other step.
- **The reason** for setting a call aside is true, and the line or table that it names is the one that stopped the call.
- **A call that's set aside for a loop is really in one.** It went through the reported rules in that order and came back to the same rule, and it would never get out.
- **A call that comes around within 10,000 rewrites is never given up as too many steps.** It *comes around* if one rule leaves it the same digits twice. A number that has grown counts too, if its first 33 digits are the same, and one more for each digit that it shrank by in between. A loop that takes longer to show may be reported as too many steps.
- **A call with a day is billed by the plan of that day.** It's billed exactly if it would be by a plan with just the rules in force and no dates, and with the same number, type and trail.
- **A call that's billed with no day** gets the same answer and trail on every day.
- **A call whose day can't be read** is set aside as a bad date with no trail, whatever its plan, origin and number. Which days can be read is only tested.
- **`normalize` and `normalize_on` always answer,** after at most 10,000 rewrites in the trail, and never abort unless memory runs out.

The proofs start from the compiled plan, and don't show that it says what its text does. About compiling, they show just that no text compiles if it has a line break other than LF or CR LF, and that a plan is well formed: the tables that it names exist, a table's rules are in the order of their lines, and `numbers` has only international numbers. They stop at the library's answer, before the C interface and the demo.

## What's checked at run time

No index or sum in `compile` or `check` is out of range, which is proved. But they check a few things as they run, such as that a section, a table, a node, a place where calls meet or a day's route that's looked up exists, and they would abort if one failed.

## What's only tested

- Reading a plan's text: that each line becomes the rule that it describes, with its `trim` and dates and in the right table, and that an origin gets the right table and its own switch's `numbers`. Also the mistakes that are reported.
- The text and the name that `line_text` and `table_name` give for a line or a table in an answer.
- That exactly the real days from 1900 to 9999 are read, and in the calendar's order. The test tries them all.
- That a call that's set aside on a day has exactly the reason and trail that the plan of that day would give.
- That a number that grows forever soon comes around.
- All that `dialplan_check` and `dialplan_check_from` report, including the cause of an unreachable rule and that deleting it changes no answer, and that they end.

Besides examples, valid plans' answers and findings are compared with a slow model, on random plans and every number that they can tell apart (tests/model.tests). Those have up to three switches and six origins, shared tables, and ranges and numbers of up to 32 digits, though at most six of a number's digits vary. Those with dates change on up to four days, and are compared on each and with no day. Both kinds are tried with and without `trim`. On random plans whose calls come near the step limit, `check` is compared with `normalize` on every number (tests/step_limit.tests). core/traps.tests checks that its shortcut past known loops changes no finding, and core/repeats.tests has examples for its shortcut past numbers that it has followed. tests/memory.tests limits the memory that `check` takes for each rule. test/hosts.sh tests the C callers: with memory checks, on several threads, and with the large plan and a million calls. It checks that plan with 40,000 lines that say `trim` too. It also tests that a short loop that adds digits at most triples the time to check a large table, and that the dates of 50,000 redirects make nothing take over five times the time or memory. test/costs.sh checks large plans with lines that only cut, with switches that move in turn, and with many offices and dated redirects, in several orders. Each may take at most ten times the time, and five times the memory, of a twin without the `trim`, the different days or the dates.
