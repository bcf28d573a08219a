import ../dialplan { Call, normalize }
import ../helpers { carrier, plan_of, renumbering, trimming }

const two_switches = """
  numbers
    44 12 type national
  table trunk
    0 11 strip 1 add 44 done  # Shared.
  switch east
    origin street to public
    table public
      any any to later
    table later
      1 4 type office to trunk
  switch west
    table public
      0 any type national to trunk
    origin street to public
  """

test "each switch has its own tables, and sees the shared ones" {
  plan = compile(two_switches)
  expect plan.tables.map(table => table.name) == [
    "numbers", "trunk", "east/numbers", "east/public", "east/later", "west/numbers", "west/public",
  ]

  expect plan.origins.values() == [
    Origin { name: "east/street", start: 3, numbers: 2 },
    Origin { name: "west/street", start: 6, numbers: 5 },
  ]

  expect plan.table(3).rules[0].next == :to(4) and plan.table(6).rules[0].next == :to(1)
}

test "a plan lists its call types and shows its lines" {
  plan = compile(two_switches)
  expect plan.call_types() == ["national", "office"]
  expect plan.line_text(4) == "0 11 strip 1 add 44 done"
  expect plan.line_text(each(0, 15, Int.min_value())) is none
}

test "call types are listed once each, in alphabetical order" {
  plan = compile("numbers\n1 1 type zone\n2 1 type area\ntable a\n1 1 type zone done")
  expect plan.call_types() == ["area", "zone"]
}

test "a byte order mark, tabs, CR LF and a comment in Latin-1 are accepted" {
  plan = compile(concat(["\u{feff}table a\r\n\t1\t2\tdone # caf", [u8(0xe9)], "\r\n"]))
  expect plan.line_text(2) == "1 2 done"
}

// A semicolon stands for the end of a line.
fn mistake(text: Str) -> Text {
  _ = plan_of(text) catch e { return "{e}" }
  "none"
}

test mistake {
  ""                                       => "none"
  "1 2 done"                               => "line 1: a rule has to be under a table or numbers heading"
  "table a; switch s; 1 2 done"            => "line 3: a rule has to be under a table or numbers heading"
  "switch s; table a; origin o to a; 1 2 done" => "line 4: a rule has to be under a table or numbers heading"
  "table a; origin o to a"                 => "line 2: an origin has to be under a switch heading"
  "switch s; switch s"                     => "line 2: there's already a switch 's'"
  "switch s; table a; table a"             => "line 3: there's already a section 's/a'"
  "switch s; numbers; numbers"             => "line 3: there's already a section 's/numbers'"
  "table a; switch s; table a"             => "line 3: there's already a shared table 'a'"
  "switch s; origin o to a; origin o to a" => "line 3: there's already an origin 's/o'"
  "switch s; origin o to a"                => "line 2: there's no table 'a' here"
  "switch s; table a; switch t; origin o to a" => "line 4: there's no table 'a' here"
  "table a; 1 2 to b; switch s; table b"   => "line 2: there's no table 'b' here"
  "numbers; table a; 1 2 to numbers"       => "line 3: there's no table 'numbers' here"
  "table numbers"                          => "line 1: a table can't be called 'numbers'"
  "table"                                  => "line 1: expected table NAME"
  "switch a b"                             => "line 1: expected switch NAME"
  "numbers a"                              => "line 1: expected nothing after numbers"
  "switch s; origin o a"                   => "line 2: expected origin NAME to TABLE"
}

test "a rule's bad dates are a mistake at its line" {
  ending =
    each("from 2027-04-31", "from 2027-04-02 until 2027-04-01", "until 2027-04-02 from 2027-04-01")
  expect compile("{renumbering.trim_end()} {ending}") fails Mistake { line: 12, .. }
  expect mistake("{renumbering.trim_end()} from 2027-04-01 until 2027-04-01") == "none"
}

test "headings and origins take no dates" {
  heading = each("numbers", "table b", "switch t", "origin o to a")
  expect mistake("switch s; table a; {heading}") == "none"
  expect mistake("switch s; table a; {heading} from 2027-04-01").starts_with("line 3: expected")
}

test "a plan's call types include those of every day" {
  expect compile(renumbering).call_types() == ["local", "mobile", "national", "premium"]
}

test "`trim` in the wrong place is a mistake at its line" {
  expect mistake(trimming) == "none"
  expect compile(trimming.replace("trim from 2027-04-01", "from 2027-04-01 trim")) fails Mistake {
    line: 4,
    ..,
  }

  line = each(1, 2, 3, 7, 8, 11, 13)
  var lines: List<Text> = trimming.lines().map(text => "{text}")
  lines[line - 1].add(" trim")
  expect mistake(lines.join(";")).starts_with("line {line}: expected")
}

const premium_plan = "numbers;# premium rate\r449 12 type premium;44 12 type national;"
  + "switch s;origin o to t;table t;0 11 strip 1 add 44 done"

test "a CR with no LF after it is refused, before any other mistake" {
  only_crs = carrier.replace("\n", "\r")
  expect mistake(premium_plan) == "line 2: lines must end with LF or CR LF"
  expect mistake(only_crs) == "line 1: lines must end with LF or CR LF"
  expect mistake("table;# note\r") == "line 2: lines must end with LF or CR LF"
}

test "a rule is read after a comment that ends with CR LF" {
  plan = compile(premium_plan.replace("\r", ";").replace(";", "\r\n"))
  answer = normalize(plan, "s/o", "09098790123")
  expect answer.outcome == :standard(Call { number: "+449098790123", call_type: "premium" })
  expect answer.trail.map(step => step.line) == [8, 3]
}

test "a line break that only some editors show is refused, before any other mistake" {
  stray = each("\u{b}", "\u{c}", "\u{85}", "\u{2028}", "\u{2029}")
  expect mistake(premium_plan.replace("\r", stray)) == "line 2: lines must end with LF or CR LF"
  expect mistake("table;;{stray}") == "line 3: lines must end with LF or CR LF"
  expect mistake(each("table{stray}a;#\r#", "#\r#;{stray}"))
    == "line 1: lines must end with LF or CR LF"
}

test "a comment may have characters that share bytes with those line breaks" {
  plan = plan_of(premium_plan.replace("\r", " Århus … €;"))
  expect normalize(plan, "s/o", "09098790123").outcome
    == :standard(Call { number: "+449098790123", call_type: "premium" })

  // This is an ellipsis in Windows-1252.
  expect compile(concat(["table a # more", [u8(0x85)]])).line_text(1) == "table a"
}

table Ending | text: Str  | is_allowed: Bool {
  lf         | "\n"       | true
  cr_lf      | "\r\n"     | true
  cr         | "\r"       | false
  cr_cr_lf   | "\r\r\n"   | false
  vt         | "\u{b}"    | false
  ff         | "\u{c}"    | false
  ff_lf      | "\u{c}\n"  | false
  nel        | "\u{85}"   | false
  ls         | "\u{2028}" | false
  ps         | "\u{2029}" | false
}

type Tail { has_comment: Bool, ending: Ending }

test "however its lines end, a plan keeps every rule or is refused" (tails: List<(u8, Tail)>) {
  lines = two_switches.lines()
  var chosen = List.filled(lines.size, Tail { has_comment: false, ending: :lf }), text = ""
  for (at, tail) in tails { chosen[Int(at) % lines.size] = tail }
  for at, tail in chosen {
    text.add("{lines[at]}{if tail.has_comment { "# note" } else { "" }}{tail.ending.text}")
  }

  if chosen.find_where(tail => not tail.ending.is_allowed) is some(at) {
    expect mistake(text) == "line {at + 1}: lines must end with LF or CR LF"
  } else {
    (plan, plain) = (compile(text), compile(two_switches))
    expect plan.tables.map(table => table.rules) == plain.tables.map(table => table.rules)
    expect plan.origins == plain.origins
  }
}

test "a damaged plan compiles or names one of its lines" (at: u8, size: u8, noise: List<u8>) {
  text = two_switches.bytes
  damaged = concat([text.first_items(at), noise, text.last_items(size)])
  _ = compile(damaged) catch e {
    expect 1 <= e.line <= damaged.count(byte => byte == '\n') + 1
  }
}
