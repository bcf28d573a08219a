import ../dialplan { normalize, normalize_on }
import ../helpers {
  bypassed, carrier, counting_tables, detour, plan_of, renumbering, small_plan, trimming,
}
import ./compiler { compile }

const clean = Findings { loops: [], unreachable: [], unmatched: [], too_many_steps: [] }

fn unreachable(tables: Str) -> Text {
  check(small_plan(tables)).unreachable.map(rule => "{rule.line} {rule.cause}").join(", ")
}

fn only_unreachable(rules: [(Line, Cause)]) -> Findings {
  Findings { ..clean, unreachable: rules.map(((line, cause)) => Unreachable { line, cause }) }
}

// Unreachable and unmatched rules

test "the demo's plan has nothing wrong with it" { expect check(compile(carrier)) == clean }

test "a rule is hidden by one earlier rule, or by several together" {
  expect unreachable("table a; 1 any done; 12 any done") == "3 hidden_by(2)"
  expect unreachable("table a; 10-14 any done; 15-19 any done; 1 2+ done") == "4 hidden_by(2)"
  expect unreachable("table a; 10-14 any done; 16-19 any done; 1 2+ done") == ""
}

test "a rule for short numbers has to come before one for longer numbers" {
  expect unreachable("table a; 2-9 8 done; 999 3 reject") == "3 hidden_by(2)"
  expect unreachable("table a; 999 3 reject; 2-9 8 done") == ""
}

test "a rule is unreachable if no table passes on its digits or its length" {
  tables = "table a; 0 5 strip 1 add 44 to b; table b; 445 6 done; 45 6 done; 44 5 done; 44 7 done"
  expect unreachable(tables) == "5 never_sent, 6 never_sent"
  expect check(small_plan(tables)).unmatched.map(rule => rule.line) == [7]
}

test "a rule isn't unreachable if it keeps an incomplete number from being billed" {
  plan = small_plan("table a; 0 4 strip 1 to b; table b; 1 5 strip 2 done; any 3 done")
  expect normalize(plan, "s/o", "0123").outcome == :set_aside(:incomplete(4))
  expect check(plan).unreachable == []
  expect check(plan).unmatched
    == [Unmatched { line: 4, example: Example { origin: "s/o", dialed: "0100" } }]
}

test "a rule is hidden if the numbers that come for it go to an earlier rule" {
  // 100 would get to line 5, but only 150 to 159 come.
  expect unreachable("table a; 15 3 to b; table b; 15 3 done; 1 3 done") == "5 hidden_by(4)"
  expect unreachable("table a; 1 4 to b; table b; 1 4 done; 1 3-4 done") == "5 hidden_by(4)"
}

test "an earlier rule isn't blamed for numbers that never come" {
  expect unreachable("table a; 2 3 to b; table b; 1-2 3 done; 1 3 done") == "5 never_sent"
  expect unreachable("table a; 15 3 to b; table b; 10 3 done; 15 3 done; 1 3 done")
    == "4 never_sent, 6 hidden_by(5)"
}

test "a rule may be reached only by the longest number, or by one that has grown" {
  expect unreachable("table a; any 32 strip 31 to b; table b; 7 1 done") == ""
  expect unreachable("table a; any 32 add 1 to b; table b; any 1-32 done; 17 any done")
    == "4 never_sent"
}

test "tables that only lead to each other are unused, and no call can loop in them" {
  plan = small_plan("table a; any any done; table b; any any to c; table c; any any to b")
  expect check(plan).loops == []
  expect check(plan).unreachable == [4, 6].map(line => Unreachable { line, cause: :unused_table })
}

test "a shared line of numbers is reached if any switch leaves it uncovered" {
  text = "numbers; 44 5 type x; table a; switch s; origin o to a; numbers; 4 5 type y"
  expect check(plan_of(text)).unreachable.map(rule => rule.line) == [2]
  expect check(plan_of("{text}; switch t; origin o to a")).unreachable == []
}

test "the shortest and longest standard numbers are reached" {
  text = "numbers; 1 1 type x; 1 15 type x; table a; switch s; origin o to a"
  expect check(plan_of(text)).unreachable == []
}

test "a line of numbers that only a + number reaches is in use, at every length" {
  length = each(1..=15)
  numbers = "numbers;{"882".first_bytes(length)} {length} type international"
  switch = "switch s;origin o to t;table t;any any reject"
  text = each("{numbers};{switch}", "{switch};{numbers}")
  expect check(plan_of(text)) == clean
}

test "unreachable rules are in the order of their lines, wherever `numbers` stands" {
  text = "table a; 1 any done; 1 any done; numbers; 1 1 type t; 1 1 type t; switch s; origin o to a"
  expect check(plan_of(text)).unreachable.map(rule => rule.line) == [3, 6]
}

// Loops

test "a loop that only one number enters is found, with that number" {
  plan = small_plan("table a; 9 any strip 1 to b; table b; 0123456789 10 add 9 to a")
  [found] = check(plan).loops else panic("expected one loop")
  expect found.lines.sorted() == [2, 4]
  expect found.example == Example { origin: "s/o", dialed: "90123456789" }
}

test "each loop is reported once, however many numbers enter it" {
  plan = small_plan("table a; 1 any to a; 2 any add 2 to a; 3 any strip 1 to a; any any done")
  expect check(plan).loops.map(found => found.lines) == [[2], [3]]
}

test "a number that grows for many laps and then gets out isn't in a loop" {
  headings = "numbers;44 12 type national;switch s;origin o to a;table a"
  rules = "00 1-29 add 0 to a;00 30 strip 20 add 44 done;1 10 add 00 to a"
  plan = plan_of("{headings};{rules}")
  expect check(plan) == clean

  answer = normalize(plan, "s/o", "1134960123")
  expect answer.outcome is :standard(call) and call.number == "+441134960123"
  expect answer.trail.map(step => step.line) == [8] + List.filled(18, 6) + [7, 2]
}

test "a short call is the example, though longer ones are followed first" {
  findings = check(small_plan("table a; 4 any to a; 5 1-9 to b; table b; any 10 done"))
  expect findings.loops.map(found => found.example.dialed) == ["4"]
  expect findings.unmatched.map(rule => rule.example.dialed) == ["5"]
}

// Dates

test "a renumbering has nothing wrong with it" { expect check(compile(renumbering)) == clean }

test "a loop is reported only if its rules are in force on one day" {
  text = "switch s;origin o to a;table a;1 1 to b until 2027-03-31;table b;1 1 to a from"
  example = Example { origin: "s/o", dialed: "1", day: "2027-03-31" }
  expect check(plan_of("{text} 2027-03-31"))
    == Findings { ..clean, loops: [Loop { lines: [4, 6], example }] }
  expect check(plan_of("{text} 2027-04-01"))
    == Findings { ..clean, unreachable: [Unreachable { line: 6, cause: :unused_table }] }
}

test "a loop that comes and goes is reported once" {
  gaps = "1 1 done from 2027-01-01 until 2027-01-31; 1 1 done from 2027-03-01 until 2027-03-31"
  expect check(small_plan("table a; {gaps}; 1 1 to a")).loops.map(found => found.lines) == [[4]]
}

fn rejections(second_from: Str) -> Plan {
  rules = "1 1 reject until 2027-03-31;1 1 reject from {second_from};1 1 reject"
  plan_of("switch s;origin o to t;table t;{rules}")
}

test "a rule is hidden only if earlier rules leave it no day" {
  expect check(rejections("2027-04-01"))
    == Findings { ..clean, unreachable: [Unreachable { line: 6, cause: :hidden_by(4) }] }
  expect check(rejections("2027-04-02")) == clean
}

test "a cause is true on the rule's own days" {
  (before, after) = ("until 2027-03-31", "from 2027-04-01")
  expect unreachable("table a; 1 3 done {before}; 1 3 done {after}; 1 3 done {after}")
    == "4 hidden_by(3)"
  expect unreachable("table a; 1 3 to b {before}; 2 3 to b; table b; any 3 done; 1 3 done {after}")
    == "6 never_sent"
  expect unreachable("table a; 1 3 to b {before}; table b; any 3 done; 1 3 done {after}")
    == "5 unused_table"
}

test "a rule that's only too long for the numbers of some days is in use" {
  entry = "table a; 1 2 to b from 2027-03-01 until 2027-03-31"
  expect check(small_plan("{entry}; 1 3 to b; table b; 1 3 done")) == clean

  example = Example { origin: "s/o", dialed: "1", day: "2027-03-01" }
  expect check(small_plan("table a; 1 1 to b from 2027-03-01; table b; 1 3 done")).unmatched
    == [Unmatched { line: 4, example }]
}

test "the first and last days of all are checked" {
  (dates, day) = each(("until 1900-01-01", "1900-01-01"), ("from 9999-12-31", "9999-12-31"))
  findings = check(small_plan("table a; 1 1 to a {dates}"))
  expect findings.loops.map(found => found.example.day) == [day]
}

// A first day

test "a rule that ended before the first day is unreachable" {
  plan = compile(renumbering)
  expect check_from(plan, each("1900-01-01", "2027-03-14")) == clean
  expect check_from(plan, "2027-03-31") == only_unreachable([(10, :ended)])
  expect check_from(plan, each("2027-04-01", "9999-12-31"))
    == only_unreachable([(2, :ended), (10, :ended)])
}

test "a bad first day is refused" {
  day = each("2027-13-01", "2027-4-1", "1899-12-31", "")
  expect check_from(compile(each(renumbering, "")), day) fails :bad_first_day
}

test "a rule isn't hidden by one that has ended" {
  expect check_from(rejections("2027-04-01"), "2027-04-01")
    == only_unreachable([(4, :ended), (6, :hidden_by(5))])
}

test "having ended comes before any other cause" {
  ended = "2 1 done until 2027-03-31"
  plan = small_plan("table a; 1 1 to b; 2 1 done; {ended}; table b; {ended}; table c; {ended}")
  expect check_from(plan, "2027-04-01") == only_unreachable([(4, :ended), (6, :ended), (8, :ended)])
}

test "no finding is from before the first day" {
  plan = small_plan("table a; 1 1 to b until 2027-03-31; table b; 1 1 to a")
  expect check_from(plan, "2027-03-30").loops.map(found => found.example.day) == ["2027-03-30"]
  expect check_from(plan, "2027-04-01") == only_unreachable([(2, :ended), (4, :unused_table)])
}

test "a first day changes no finding of a plan without dates" {
  plan = small_plan("table a; 1 1 to a; 1 1 done; 2 1 to b; table b; 2 2 done")
  expect check_from(plan, "2027-04-01") == check(plan)
}

// Cuts

test "a plan that cuts extra digits has nothing wrong with it" {
  expect check(compile(trimming)) == clean
}

test "a call's rules decide it, though its extra digits change the answer" {
  expect check(compile(bypassed)) == clean
  expect check(
    plan_of("numbers;1 3 type x;1 3 type y trim;switch s;origin o to t;table t;1 4 done")
  ) == clean
}

test "a line that only cuts numbers decides their calls" {
  numbers = "numbers;44 12 type national;44 12 type national trim"
  text = "{numbers};switch s;origin o to t;table t;0 11+ strip 1 add 44 done"
  answer = normalize(plan_of(text), "s/o", "011349601239")
  expect answer.outcome is :standard(call) and call.number == "+441134960123"
  expect answer.trail.map(step => step.line) == [7, 3, 2]
  expect check(plan_of(text)) == clean

  // Without the +, the table passes on no number that's too long.
  expect check(plan_of(text.replace(each(" trim", "+"), "")))
    == only_unreachable([(3, :hidden_by(2))])
}

test "a switch's line cuts only what that switch's calls bring through a shared table" {
  own = "numbers;1 3 type x;1 3 type y trim"
  first = "switch s;origin o to a;{own};table a;any 1-3 to t"
  plan = plan_of("table t;12 any done;{first};switch u;origin o to t;{own}")
  expect check(plan) == only_unreachable([(7, :hidden_by(6))])
}

test "a shared line cuts if any one switch both passes on a long number and has no line for it" {
  shared = "numbers;1 3 type x;1 3 type y trim;table t;1 4 done"
  text = "{shared};switch s;origin o to t;numbers;1 4 type z;switch u;origin o to a;table a"
  expect check(plan_of("{text};1 3 done")) == only_unreachable([(3, :hidden_by(2))])
  expect check(plan_of("{text};1 4 to t")) == clean
}

test "a line is hidden by one that takes the long numbers that come for it" {
  text = "numbers;1 4 type x;1 3 type y trim;switch s;origin o to t;numbers;1 3 type z;table t"
  expect check(plan_of("{text};1 3 done")) == only_unreachable([(3, :never_sent)])
  expect check(plan_of("{text};1 4 done")) == only_unreachable([(3, :hidden_by(2))])
  expect check(plan_of("{text};1 5 done")) == clean
}

test "a line cuts only if long numbers come on a checked day when it's in force" {
  text =
    "numbers;1 3 type x;1 3 type y trim from 2027-04-01;switch s;origin o to t;table t;1 4 done"
  hidden = (3, Cause.hidden_by(2))
  expect check(plan_of("{text} until 2027-04-01")) == clean
  expect check(plan_of("{text} until 2027-03-31")) == only_unreachable([hidden])
  expect check_from(plan_of("{text} until 2027-04-01"), "2027-04-02")
    == only_unreachable([hidden, (7, :ended)])
}

// Gives the switches whose line with `trim` is unreachable. Each has a rule for its first table.
fn never_cutting(shared: Str, rules: [Str]) -> List<Int> {
  switches = List.filled_by(rules.size, at => {
    "switch s{at};numbers;1 3 type x;1 3 type y trim from 2027-04-01;origin o to a;table a;{rules[at]}"
  })

  plan = plan_of("{shared};{switches.join(";")}")
  check(plan).unreachable.map(rule => (rule.line - shared.count(";") - 1) / 7)
}

test "a switch's calls keep their own days after they've met another's" {
  (early, late) = ("any 4 to b until 2027-03-31", "any 4 to b from 2027-03-01")
  expect never_cutting("table b;12 4 done", [early, late, early]) == [0, 2]
}

test "each switch's line cuts a number that they all send through a rule with dates" {
  rule = "2 1 strip 1 add 1234 to b"
  expect never_cutting("table b;1234 4 done from 2027-05-01", [rule, rule]) == []
}

// The step limit

test "tables that count for years are reported, and not as a loop" {
  findings = check(small_plan(counting_tables()))
  expect findings.loops == []
  expect findings.too_many_steps == [Example { origin: "s/o", dialed: "0" }]
}

test "each origin that runs out of steps is reported, with a call that does" {
  switch = "switch s; origin o to b; origin p to c; table b; 12 2 to a; table c; 345 3 to a"
  plan = plan_of("{counting_tables()}; {switch}")
  expect check(plan).too_many_steps
    == [Example { origin: "s/o", dialed: "12" }, Example { origin: "s/p", dialed: "345" }]
}

test "a call's steps add up, though its digits are looked at along the way" {
  tables = "table a; any 3 to p0; table b; 1 3 to q0; table c; any 3 done"
  plan = small_plan("{tables}; {detour("p", 4999, "b")}; {detour("q", 4999, "c")}")
  expect normalize(plan, "s/o", "100").outcome == :set_aside(:too_many_steps)

  findings = check(plan)
  expect findings.too_many_steps == [Example { origin: "s/o", dialed: "100" }]
  expect findings.unreachable == [Unreachable { line: 6, cause: :unused_table }]
}

test "a table that's reached by a short way and a long one is judged by both" {
  (first, second) = each(("b", "p0"), ("p0", "b"))
  entry = "table a; 1 4 strip 1 to {first}; 2 4 strip 1 to {second}"
  tables = "{entry}; table b; 1 3 to q0; table c; any 3 done"
  findings = check(small_plan("{tables}; {detour("p", 4999, "b")}; {detour("q", 4999, "c")}"))
  expect findings.unreachable == []
  expect findings.too_many_steps.map(call => call.dialed)
    == [if first == "p0" { "1100" } else { "2100" }]
}

test "a call with exactly the most rewrites isn't reported" {
  tables = "table a; any 3 to p0; table b; 1 3 to q0; table c; any 3 done"
  findings = check(small_plan("{tables}; {detour("p", 4999, "b")}; {detour("q", 4998, "c")}"))
  expect findings.unreachable == [] and findings.too_many_steps == []
}

// Only the number 1 gets to the last table, after this many steps, and it's too short there.
fn check_late_short_call(steps: Size) -> Findings {
  chain = List.filled_by(steps - 1, i => "table t{i + 1};any 1 to t{i + 2}").join(";")
  text = "switch s;origin o to t1;{chain};table t{steps};1 1 to last;table last;any 2 reject"
  check(plan_of(text))
}

test "a rule that calls are too short for is unreachable if they've run out of steps by then" {
  example = Example { origin: "s/o", dialed: "1" }
  expect check_late_short_call(9_999)
    == Findings { ..clean, unmatched: [Unmatched { line: 20_002, example }] }
  expect check_late_short_call(10_000) == Findings {
    ..clean,
    unreachable: [Unreachable { line: 20_004, cause: :unused_table }],
    too_many_steps: [example],
  }
}

test "a call is reported on a day when it runs out of steps" {
  entry = "table a; any 3 to p0 from 2027-03-01 until 2027-03-31; any 3 to b"
  tables =
    "{entry}; table b; 1 3 to q0; table c; 1 3 done until 2027-03-30; 1 3 done until 2027-03-31"
  findings = check(small_plan("{tables}; {detour("p", 4999, "b")}; {detour("q", 4999, "c")}"))
  expect findings.too_many_steps == [Example { origin: "s/o", dialed: "100", day: "2027-03-01" }]

  // Line 8's only day is one when calls come the long way.
  expect findings.unreachable.map(rule => rule.line) == [8]
}

test "a loop's example is on a day when the call gets there in time" {
  slow_days = each("until 2027-03-31", "from 2027-04-01")
  entry = "table a; any 1 to p0 {slow_days}; any 1 to b; table b; 1 1 to b"
  plan = small_plan("{entry}; {detour("p", 9999, "b")}")
  [found] = check(plan).loops else panic("expected one loop")
  day = found.example.day else panic("expected a day")
  expect normalize_on(plan, "s/o", found.example.dialed, day).outcome == :set_aside(:looping([5]))
}

test "no number gets to a table on the days when calls use their last step to get there" {
  entry = "table a; any 3 to p0 from 2027-03-01; any 3 to b"
  tables = "{entry}; table b; 1 3 to q0; table c; 1 3 done; 1 3 done from 2027-03-01"
  expect unreachable("{tables}; {detour("p", 4999, "b")}; {detour("q", 4999, "c")}")
    == "8 unused_table"
}

test "a line cuts a call that's done on its last step, but not one that has run out" {
  steps = each(4998, 4999)
  tables = "table a; any 4 to p0; table b; 1 4 to q0; table c; any 4 done"
  detours = "{detour("p", 4999, "b")}; {detour("q", steps, "c")}"
  plan = plan_of("numbers;1 3 type x;1 3 type y trim;{tables};{detours};switch s;origin o to a")
  expect check(plan).unreachable.map(rule => rule.line) == if steps == 4998 { [] } else { [3, 9] }
}

test "a switch's calls keep their own steps after they've met another's" {
  steps = each(4998, 4999)
  detours = "{detour("p", 4999, "b")};{detour("q", steps, "c")}"
  (quick, slow) = ("any 4 to b", "any 4 to p0")
  expect never_cutting("table b;1 4 to q0;table c;any 4 done;{detours}", [slow, quick, slow])
    == if steps == 4998 { [] } else { [0, 2] }
}
