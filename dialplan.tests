import ./helpers {
  bypassed, carrier, counting_tables, detour, plan_of, renumbering, small_plan, trimming,
}

// Makes a call by a plan's text, and gives its outcome and the lines of its trail.
fn summary(text: Str, dialed: Str, origin: Str = "s/o", day: Str? = none) -> Text {
  plan = plan_of(text)
  answer = if day is some(today) {
    normalize_on(plan, origin, dialed, today)
  } else {
    normalize(plan, origin, dialed)
  }

  outcome = match answer.outcome {
    :standard(call) => "{call.number} {call.call_type}"
    :set_aside(:no_rule(table)) => "no rule in {plan.table_name(table) else "?"}"
    :set_aside(reason) => "{reason}"
  }

  "{outcome} {answer.trail.map(step => step.line)}"
}

// Numbers, types and trails

test "every way to dial a number gives one standard form and one type" {
  dialed = each("79460123", "02079460123", "00442079460123", "128002079460123", "+442079460123")
  expect summary(carrier, dialed, "london/street").starts_with("+442079460123 local [")
}

test summary {
  carrier, "02079460123", "leeds/street"         => "+442079460123 national [45, 15, 8]"
  carrier, "4960123", "leeds/street"             => "+441134960123 local [44, 40]"
  carrier, "1280128007700900123", "leeds/street" => "+447700900123 mobile [45, 16, 16, 15, 5]"
  carrier, "1550012025550123", "leeds/street"    => "+12025550123 operator [45, 17, 14, 9]"
  carrier, "349", "london/acme"                  => "+442079460349 internal [33, 24]"
  carrier, "0", "london/acme"                    => "+442079460200 internal [32, 33, 24]"
  carrier, "979460123", "london/acme"            => "+442079460123 local [34, 28, 24]"
  carrier, "350", "london/acme"                  => "no rule in london/acme []"
  carrier, "9", "london/acme"                    => "incomplete(27) [34]"
  carrier, "9999", "london/acme"                 => "rejected(27) [34, 27]"
  carrier, "7946012", "london/street"            => "incomplete(28) []"
  carrier, "794601234", "london/street"          => "no rule in national [29]"
  carrier, "0033123", "london/street"            => "incomplete(10) [29, 14]"
  carrier, "+44207946012", "london/street"       => "incomplete(24) []"
  carrier, "+4420794601234", "london/street"     => "no rule in numbers []"
  carrier, "07012345678", "london/street"        => "rejected(4) [29, 15, 4]"
  carrier, "", "london/street"                   => "incomplete(27) []"
  carrier, "+", "london/street"                  => "incomplete(24) []"
  carrier, "020 7946 0123", "london/street"      => "not_a_number []"
  carrier, "++442079460123", "london/street"     => "not_a_number []"
  carrier, "1".repeat(32), "london/street"       => "no rule in national [29]"
  carrier, "1".repeat(33), "london/street"       => "too_long []"
  carrier, "+442079460123", "london"             => "unknown_origin []"
}

test "the lines that those reasons name have their rules' text" {
  plan = compile(carrier)
  expect [4, 10, 24, 27, 28].map(line => plan.line_text(line) else "?") == [
    "4470 12 reject",
    "33 11 type international",
    "4420 12 type local",
    "999 3 reject",
    "2-9 8 add 4420 done",
  ]
}

test "the trail has each rule, with its table and the digits that it left" {
  plan = compile(carrier)
  trail = normalize(plan, "london/acme", "9128002079460123").trail
  expect trail.map(step => "{plan.table_name(step.table) else "?"}:{step.line} {step.digits}") == [
    "london/acme:34 128002079460123",
    "london/public:29 128002079460123",
    "national:16 02079460123",
    "national:15 442079460123",
    "london/numbers:24 442079460123",
  ]
}

test "an incomplete number doesn't fall through to a later rule" {
  plan = small_plan("table a; 1 5 strip 2 done; any 3 done")
  expect normalize(plan, "s/o", "123").outcome == :set_aside(:incomplete(2))
  expect normalize(plan, "s/o", "223").outcome is :standard(_)
}

test "the last rule that gives a type decides it" {
  plan = small_plan("table a; any any type x to b; table b; any any type y to c; table c; 1 3 done")
  expect normalize(plan, "s/o", "123").outcome == :standard(Call { number: "+123", call_type: "y" })
}

test "a billed number that's given again has the type from `numbers`" {
  expect summary(carrier, "205", "london/acme") == "+442079460205 internal [33, 24]"
  expect summary(carrier, "+442079460205", "london/acme") == "+442079460205 local [24]"
}

// Loops

// Gives the lines of the loop that the number enters, from the lowest on, or none.
fn loop_lines(tables: Str, dialed: Str) -> List<Int>? {
  :set_aside(:looping(lines)) =
    normalize(small_plan(tables), "s/o", dialed).outcome else return none
  first = try lines.find_min_by(line => line)
  lines[first..] + lines[..first]
}

test "a loop is reported in order, without the rules that lead to it" {
  expect loop_lines("table a; any any to a", "1") == [2]
  tables = "table a; 1 any to b; table b; 1 any to d; table c; 1 any to b; table d; 1 any to c"
  expect loop_lines(tables, "1") == [4, 8, 6]
}

test "a loop is reported if the number changes on the way around" {
  expect loop_lines("table a; 0 any strip 1 add 44 to a; 44 any strip 2 add 0 to a", "020")
    == [2, 3]
}

test "a loop is reported if the number grows forever" {
  expect loop_lines("table a; any any add 44 to a", "020") == [2]
  expect loop_lines("table a; 1 any add 22 to a; 2 2+ strip 1 add 1 to a", "1") == [2, 3]
  expect loop_lines("table a; any 32+ add {"7".repeat(32)} to a", "1".repeat(32)) == [2]
}

test "a rule may be used again if the number gets out in the end" {
  // These pad the number, look up an alias twice, and grow past 32 digits before they shrink.
  tables = each(
    "table a; any 1-2 add 1 to a; any 3 done",
    "table a; any any to b; table b; 1 1 strip 1 add 2 to a; 2 1 add 11 to a; any 3 done",
    "table a; any 1-32 add 1 to a; any any add {"1".repeat(32)} to b; table b; any 3 done; 1 any strip 1 to b",
  )

  expect normalize(small_plan(tables), "s/o", "1").outcome is :standard(_)
}

test "a number that's padded to 33 digits isn't taken for one that grows forever" {
  plan = small_plan("table a; any 1-32 add 1 to a; any 32+ strip 30 done")
  expect normalize(plan, "s/o", "1".repeat(each(1..=32))).outcome is :standard(_)
}

test "a number isn't looping if it changes beneath digits that are added and stripped again" {
  cover = "table a; any any add {"1".repeat(32)} to b; table b; any any add 1 to c"
  uncover = "table c; any 32+ strip 32 to d; table d; any any strip 1 to e"
  count_up = List.filled_by(9, digit => "{digit} 3 strip 1 add {digit + 1} to a").join(";")
  plan = small_plan("{cover}; {uncover}; table e; {count_up}; 9 3 done")
  expect normalize(plan, "s/o", "000").outcome == :standard(Call { number: "+900", call_type: "t" })
}

test "a ring of 200 tables that adds a digit on each lap is reported whole" {
  ring = List.filled_by(199, i => "any any to t{i}; table t{i}").join(";")
  expect loop_lines("table a; {ring}; any any add 1 to a", "2")
    == List.filled_by(200, i => 2 * i + 2)
}

test "a ring of 2,000 rules is reported whole" {
  ring = List.filled_by(2000, i => "{1000 + i} 4 strip 4 add {1000 + (i + 1) % 2000} to a")
  expect loop_lines("table a; {ring.join(";")}", "1500") == List.filled_by(2000, i => i + 2)
}

test "a loop of a few rules is reported though its lap is long" {
  // Getting rid of a 2 takes 33 steps, and of a 3 takes 1,057.
  slow = "table a; 1 any strip 1 to a; 2 any strip 1 add {"1".repeat(32)} to a"
  growing = "{slow}; 3 any add 222222223 to a"
  steady = "{slow}; 3 any strip 1 add {"2".repeat(32)} to a; 4 any add 3333 to a"
  expect loop_lines(growing, "3")?.size == 8 * 33 + 1
  expect loop_lines(steady, "4")?.size == 4 * 1057 + 1
}

// Dates

test "a call with no day is set aside if a rule that's found for it has dates" {
  expect summary(renumbering, "01134960123") == "+441134960123 national [12, 4]"
  expect summary(renumbering, "02079460123") == "needs_date(8) [12]"
  expect summary(renumbering, "79460123") == "needs_date(11) []"
  expect summary(renumbering, "794") == "needs_date(10) []"
  expect summary(renumbering, "+447012345678") == "needs_date(2) []"
  expect summary(renumbering, "+4470") == "needs_date(2) []"
}

test "a rule needs a date even if its dates leave out no day" {
  plan = small_plan("table a; any 3 done {each("from 1900-01-01", "until 9999-12-31")}")
  expect normalize(plan, "s/o", "123").outcome == :set_aside(:needs_date(2))
}

test "a call with a day is answered by the rules in force" {
  expect summary(renumbering, "9460123", day: "2027-03-14") == "+442079460123 national [10, 4]"
  expect summary(renumbering, "9460123", day: "2027-03-15") == "incomplete(11) []"
  expect summary(renumbering, "79460123", day: "2027-03-15") == "+442079460123 local [11, 8]"
  expect summary(renumbering, "79460123", day: "2027-03-14") == "no rule in s/t []"
  expect summary(renumbering, "+447012345678", day: "2027-03-31") == "+447012345678 mobile [2]"
  expect summary(renumbering, "+447012345678", day: "2027-04-01") == "+447012345678 premium [3]"
  expect summary(renumbering, "+442079460123", day: "1900-01-01") == "+442079460123 national [4]"
  expect summary(renumbering, "+4420", day: "2027-03-14") == "incomplete(4) []"
  expect summary(renumbering, "+4420", day: "9999-12-31") == "incomplete(8) []"
  expect summary(renumbering, "01134960123", day: "2028-02-29") == "+441134960123 national [12, 4]"
}

test "a bad day comes before any other reason, whatever the plan" {
  plan = compile(each(renumbering, ""))
  day = each("2027-02-29", "2100-02-29", "2027-3-1", "1899-12-31", "")
  expect normalize_on(plan, each("s/o", "nowhere"), each("01134960123", "*"), day)
    == Answer { outcome: :set_aside(:bad_date), trail: [] }
}

test "`from` and `until` are usable as names" {
  numbers = "numbers;44 12 type until until 2027-12-31"
  switch = "switch s;origin o to from;table from;0 11 strip 1 add 44 done"
  text = "{numbers};{switch}"
  expect summary(text, "01134960123", day: "2027-12-31") == "+441134960123 until [6, 2]"
}

// Cuts

test "a number is cut if the line that takes it says `trim`" {
  expect summary(trimming, "0770090012345") == "+447700900123 mobile [13, 3, 3]"
  expect summary(trimming, "07700900123") == "+447700900123 mobile [13, 3]"
  expect summary(trimming, "020794601239") == "+442079460123 local [13, 10, 10]"
  expect summary(trimming, "155020794601239") == "+442079460123 operator [14, 13, 10, 10]"
  expect summary(trimming, "011349601239") == "no rule in numbers [13]"
  expect summary(trimming, "0049301234567890") == "+4930123456789 international [12, 6, 6]"
  expect summary(trimming, "00493012345678") == "+493012345678 international [12, 6]"
  expect summary(trimming, "004930123") == "incomplete(6) [12]"
  expect summary(trimming, "070123456789") == "rejected(2) [13, 3, 2]"
  expect summary(trimming, "090987901234") == "needs_date(4) [13]"
  expect summary(trimming, "07700900123{"0".repeat(21)}") == "+447700900123 mobile [13, 3, 3]"
  expect summary(trimming, "07700900123{"0".repeat(22)}") == "too_long []"
}

test "a line cuts only on its own days" {
  expect summary(trimming, "090987901234", day: "2027-04-01") == "+449098790123 premium [13, 4, 4]"
  expect summary(trimming, "090987901234", day: "2027-03-31") == "no rule in numbers [13]"
}

// The shared lines begin at line 4, after a rule on line 2 that passes on any number.
fn with_numbers(shared: Str, own: Str = "") -> Text {
  "table t;any any done;numbers;{shared};switch s;origin o to t;numbers;{own}"
}

test "what's left is looked up from the top, the switch's own lines first" {
  expect summary(with_numbers("1 3 type a;1 3 type b trim"), "1234") == "+123 a [2, 5, 4]"
  expect summary(with_numbers("1 3 type a trim", own: "12 3 type b"), "1234") == "+123 b [2, 4, 8]"
  expect summary(with_numbers("1 3 type a from 2027-04-01;1 3 type b trim"), "1234")
    == "needs_date(4) [2, 5]"
}

test "the first line that takes a long number decides whether it's cut" {
  expect summary(with_numbers("1 3 type a trim;1 4 type b"), "1234") == "+123 a [2, 4, 4]"
  expect summary(with_numbers("1 4 type b", own: "1 3 type a trim"), "1234") == "+123 a [2, 8, 8]"
  expect summary(with_numbers("1 4 type b;1 3 type a trim"), "1234") == "+1234 b [2, 4]"
  expect summary(with_numbers("1 3 type a trim", own: "1 5 type b"), "1234") == "incomplete(8) [2]"
  expect summary(with_numbers("1 3 type a trim;1 2 type b trim"), "1234") == "+123 a [2, 4, 4]"
}

test "a number with a + is looked up as if no line said `trim`" {
  expect summary(trimming, "+447700900123") == "+447700900123 mobile [3]"
  expect summary(trimming, each("+44770090012345", "+4490987901234")) == "no rule in numbers []"
  expect summary(with_numbers("1 3 type a trim;1 4 type b"), "+1234") == "+1234 b [5]"
  expect summary(with_numbers("1 4 type b", own: "1 3 type a trim"), "+1234") == "+1234 b [4]"
}

test "`trim` is usable as a name" {
  switch = "switch s;origin o to trim;table trim;0 11+ strip 1 add 44 done"
  text = "numbers;44 12 type trim trim;{switch}"
  expect summary(text, "011349601239") == "+441134960123 trim [6, 2, 2]"
}

// Extra digits that change the answer

test "a call is set aside if its extra digits take it past a table's rule" {
  dialed = each("080012345671", "090987901231", "084512345671", "09098790123456")
  expect summary(bypassed, dialed) == "extra_digits [9, 2, 2]"
  expect summary(bypassed, "011349601239") == "+441134960123 national [9, 2, 2]"
}

test "a table's rule that allows for extra digits decides their calls too" {
  text = bypassed.replace(" 11 reject", " 11+ reject").replace(" 11 strip", " 11+ strip")
  expect summary(text, "090987901231") == "rejected(6) [6]"
  expect summary(text, "080012345671") == "+448001234567 free [7, 2, 2]"
  expect summary(text, "084512345671") == "+442079460123 national [8, 9, 2, 2]"
}

test "the call without its extra digits has the same day, or none" {
  text = bypassed.replace("free done", "free done from 2027-04-01")
  expect summary(text, "080012345671", day: "2027-03-31") == "+448001234567 national [9, 2, 2]"
  expect summary(text, "080012345671", day: "2027-04-01") == "extra_digits [9, 2, 2]"
  expect summary(text, "080012345671") == "extra_digits [9, 2, 2]"
}

// The rules begin at line 6, and line 2 cuts their numbers.
fn with_rules(rules: Str) -> Text {
  "numbers;44 12 type national trim;switch s;origin o to t;table t;{rules}"
}

test "a call is set aside if the digits that are cut came from a rule" {
  rules = "2 1 strip 1 add 44207946020599 done;3 3-4 strip 3 add 4420794603009 done"
  expect summary(with_rules(rules), "2") == "extra_digits [6, 2, 2]"
  expect summary(with_rules(rules), each("300", "3000")) == "extra_digits [7, 2, 2]"

  both_cut = "3 3 strip 3 add 4420794603009 done;3 4 strip 4 add 4420794603009 done"
  expect summary(with_rules(both_cut), "3000") == "extra_digits [7, 2, 2]"
}

test "extra digits may take a call another way, if its number and type are the same" {
  (short, long) = each(("type national", ""), ("", "type national"))
  rules = "0 11 strip 1 add 44 {short} done;0 12 strip 1 add 44 {long} done"
  expect summary(with_rules(rules), "011349601239") == "+441134960123 national [7, 2, 2]"
}

// The step limit

test "a number may have exactly the most rewrites, and no more" {
  count = each(10_000, 10_001)
  links = List.filled_by(count - 2, i => "table t{i}; any any to t{i + 1}").join(";")
  plan = small_plan("table a; any any to t0; {links}; table t{count - 2}; any any done")
  outcome = normalize(plan, "s/o", "123").outcome
  expect if count == 10_000 {
    outcome is :standard(_)
  } else {
    outcome == :set_aside(:too_many_steps)
  }
}

test "a ring is reported if the call comes around by its last step" {
  count = each(9_999, 10_000)
  ring = List.filled_by(count, i => "{10_000 + i} 5 strip 5 add {10_000 + (i + 1) % count} to a")
  expect loop_lines("table a; {ring.join(";")}", "15000")
    == if count == 9_999 { List.filled_by(count, i => i + 2) } else { none }
}

test "tables that count for years are stopped, and not called a loop" {
  answer = normalize(small_plan(counting_tables()), "s/o", "999")
  expect answer.outcome == :set_aside(:too_many_steps) and answer.trail.size == 10_000
}

test "a number is cut after the most rewrites, and though it has grown past 32 digits" {
  tables = "table a;any any add 12 to p0;{detour("p", 9_998, "b")};table b;any any done"
  plan = plan_of("{tables};numbers;1 3 type t trim;switch s;origin o to a")
  answer = normalize(plan, "s/o", "3{"9".repeat(31)}")
  expect answer.outcome == :standard(Call { number: "+123", call_type: "t" })
  expect answer.trail.size == 10_002
}

test "the call without its extra digits has 10,000 rewrites of its own" {
  (steps, expected) = each((9_998, "+441134960123 national"), (9_999, "extra_digits"))
  slow = "{detour("p", steps, "b")};table b;0 11 strip 1 add 44 done"
  expect summary(with_rules("0 11 to p0;0 12 strip 1 add 44 done;{slow}"), "011349601239")
    == "{expected} [7, 2, 2]"
}
