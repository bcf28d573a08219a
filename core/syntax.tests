fn rule(text: Str) -> Rule fails Mistake {
  read_rule(7, text.words().list(), name => if name == "public" { 3 } else { none })
}

fn destination(text: Str) -> Rule fails Mistake { read_destination(7, text.words().list()) }

test "a rule has a pattern, edits, a type and a next table" {
  expect rule("200-349 4-6 strip 1 add 020 type office to public") == Rule {
    line: 7,
    pattern: Pattern { low: "200", high: "349", shortest: 4, longest: 6 },
    strip: 1,
    add: "020",
    call_type: "office",
    next: :to(3),
  }
}

test "a length may be open, and is never less than the digits to match" {
  expect rule("any any done").pattern == Pattern { low: "", high: "", shortest: 1, longest: none }
  expect rule("00 any done").pattern.shortest == 2
  expect rule("0 8+ reject").pattern == Pattern { low: "0", high: "0", shortest: 8, longest: none }
}

test "a pattern covers its numbers and their beginnings" {
  pattern = rule("205-349 4-5 done").pattern
  expect pattern.covers(each("2050", "34999", "2999", "205", "20", "3", ""))
  expect not pattern.covers(each("2049", "3500", "205000", "35", "1"))
}

test "a rule strips digits from the front, and then adds its own there" {
  expect rule("0 any strip 1 add 44 done").rewrite("020") == "4420"
  expect rule("0 3 strip 3 done").rewrite("020") == ""
}

fn day(text: Str) -> Day { read_day(text) else panic("expected a real day") }

test "any rule or line of numbers may end with one date or both" {
  (first, last) = (day("2027-03-01"), day("2027-04-30"))
  (ending, dates) = each(
    ("from 2027-03-01", Days { first }),
    ("until 2027-04-30", Days { last }),
    ("from 2027-03-01 until 2027-04-30", Days { first, last }),
    ("from 2027-03-01 until 2027-03-01", Days { first, last: first }),
    ("from 1900-01-01 until 9999-12-31", Days {}),
  )

  for text in ["2 4 done", "2 4 reject", "2 4 strip 1 type from to public", "2 4 type until done"] {
    expect rule(text).dates is none
    expect rule("{text} {ending}") == Rule { ..rule(text), dates }
  }

  for text in ["2 4 type x", "2 4 reject", "2 4 type from", "2 4 type until"] {
    expect destination(text).dates is none
    expect destination("{text} {ending}") == Rule { ..destination(text), dates }
  }
}

test "dates have to be real, in order and last on their line" {
  bad_day = "expected a real day from 1900-01-01 to 9999-12-31, but found"
  bad_form = "expected the line to end with [from DAY] [until DAY]"
  (ending, message) = each(
    ("from 2027-04-31", "{bad_day} '2027-04-31'"),
    ("until 1899-12-31", "{bad_day} '1899-12-31'"),
    ("from until 2027-04-01", "{bad_day} 'until'"),
    ("from 2027-04-02 until 2027-04-01", "the dates run backward"),
    ("until 2027-04-02 from 2027-04-01", bad_form),
    ("from 2027-04-01 from 2027-04-01", bad_form),
    ("from 2027-04-01 done", bad_form),
    ("until", bad_form),
  )

  expect rule_mistake("2 4 done {ending}") == message
  expect destination_mistake("2 4 type x {ending}") == message
}

test "a line of numbers may say `trim` after its type, and before any dates" {
  (name, dates) = (each("x", "trim", "from"), each("", "from 2027-03-01", "until 2027-04-30"))
  plain = destination("2 4-6 type {name} {dates}")
  expect plain.call_type == name and not plain.trims
  expect destination("2 4-6 type {name} trim {dates}") == Rule { ..plain, trims: true }
}

fn rule_mistake(text: Str) -> Text {
  _ = rule(text) catch e { return e.message }
  "none"
}

test rule_mistake {
  "2x 4 done"              => "expected 1 to 32 digits, but found '2x'"
  "2- 4 done"              => "expected 1 to 32 digits, but found ''"
  "2-30 4 done"            => "the ends of 2-30 need the same number of digits"
  "3-2 4 done"             => "the range 3-2 runs backward"
  "2 5-4 done"             => "the lengths 5-4 run backward"
  "2 0 done"               => "expected a count from 1 to 32, but found '0'"
  "2 33 done"              => "expected a count from 1 to 32, but found '33'"
  "200 2 done"             => "200 doesn't fit in a length of 2"
  "2 2-4 strip 3 done"     => "can't strip 3 digits from a number that may have only 2"
  "2 4 add +44 done"       => "expected 1 to 32 digits, but found '+44'"
  "2 4 type a/b done"      => "a name has only letters, digits, '_', '-' and '.', unlike 'a/b'"
  "2 4 to private"         => "there's no table 'private' here"
  "2 4 add 1 strip 1 done" => "expected {rule_form}"
  "2 4 done done"          => "expected {rule_form}"
  "2 4 type x trim done"   => "expected {rule_form}"
  "2 4 to public trim"     => "expected {rule_form}"
  "2 4 from 2027-04-01"    => "expected {rule_form}"
  "2 4"                    => "expected {rule_form}"
  "2"                      => "expected {rule_form}"
}

fn destination_mistake(text: Str) -> Text {
  _ = destination(text) catch e { return e.message }
  "none"
}

test destination_mistake {
  "1-9 7-15 type abroad"      => "none"
  "4470 12 reject"            => "none"
  "0-9 12 type abroad"        => "a standard number begins with a digit from 1 to 9"
  "any 12 type abroad"        => "a standard number begins with a digit from 1 to 9"
  "44 12-16 type abroad"      => "a standard number has at most 15 digits"
  "44 any type abroad"        => "a standard number has at most 15 digits"
  "44 12 strip 1 type abroad" => "expected {destination_form}"
  "44 12 trim type abroad"    => "expected {destination_form}"
  "44 12 trim reject"         => "expected {destination_form}"
  "44 12 trim"                => "expected {destination_form}"
}
