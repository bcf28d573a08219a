// Compares the library with a slow model of the plan's language, on random plans and on every
// number that those can tell apart. The model uses none of the library's code.

import random { Rng }
import ../core/audit { check }
import ../core/compiler { compile }
import ../dialplan { Answer, normalize }

// One rule. It goes to the section with the number `to`, or if that's none, it's done or rejects.
type Row {
  line: Int,
  low: Text,
  high: Text,
  least: Int,
  most: Int?,
  strip: Int = 0,
  add: Text = "",
  call_type: Text? = none,
  to: Int? = none,
  rejects: Bool = false,
}

// The sections are the shared numbers, the gate, three tables, and the switch's numbers.
type Model { text: Text = "", sections: List<List<Row>> = [] }

const shared = 0
const gate = 1
const own = 5

// The gate lets no longer number in, and no line of `numbers` has one.
const longest_dialed = 4

// Plans use only 0, 1, 2 and 9, so 5 stands for all the other digits.
fn all_numbers() -> List<Text> {
  var all: List<Text> = [""], latest: List<Text> = [""]
  for _ in 0..longest_dialed {
    latest = latest.flat_map(number => ["0", "1", "2", "5", "9"].map(digit => "{number}{digit}"))
    all.extend(latest)
  }

  all
}

fn random_digits(edit rng: Rng, count: Int) -> Text {
  List.filled_by(count, _ => ["0", "1", "2", "9"][rng.below(4)]).join("")
}

fn random_row(edit rng: Rng, line: Int, is_numbers: Bool) -> Row {
  width = if is_numbers { rng.between(1, 2) } else { rng.below(3) }
  var ends = List<Text>()
  while ends.size < 2 {
    end = random_digits(edit rng, width)
    if not (is_numbers and end.starts_with("0")) { ends.push(end) }
  }

  ends.sort()
  least = max(width, rng.between(1, 3))
  most: Int? = if is_numbers or rng.chance(0.5) { rng.between(least, longest_dialed) } else { none }
  row = Row { line, low: ends[0], high: ends[rng.below(2)], least, most }
  if rng.chance(0.1) { return Row { ..row, rejects: true } }
  if is_numbers { return Row { ..row, call_type: "listed{line}" } }
  Row {
    ..row,
    strip: rng.below(least + 1),
    add: random_digits(edit rng, rng.below(3)),
    call_type: if rng.chance(0.3) { "given{line}" } else { none },
    to: if rng.chance(0.7) { rng.between(gate + 1, own - 1) } else { none },
  }
}

fn Row.written(self, is_numbers: Bool) -> Text {
  var text = if @low.is_empty() { "any" } else { "{@low}-{@high}" }
  text.add(if @most is some(most) { " {@least}-{most}" } else { " {@least}+" })
  if @strip > 0 { text.add(" strip {@strip}") }
  if not @add.is_empty() { text.add(" add {@add}") }
  if @call_type is some(name) { text.add(" type {name}") }
  if @to is some(to) { text.add(" to t{to}") }
  if @rejects { text.add(" reject") }
  if @to is none and not @rejects and not is_numbers { text.add(" done") }
  text
}

fn random_model(seed: Int) -> Model {
  var rng = random.new(seed), model = Model {}
  for section in shared..=own {
    is_numbers = section == shared or section == own
    if section == own { model.text.add("switch s\norigin o to t{gate}\n") }
    model.text.add(if is_numbers { "numbers\n" } else { "table t{section}\n" })
    var rows = List<Row>()
    for _ in 0..if section == gate { 1 } else { rng.below(6) } {
      line = model.text.count("\n") + 1
      row = if section == gate {
        Row { line, low: "", high: "", least: 1, most: longest_dialed, to: gate + 1 }
      } else {
        random_row(edit rng, line, is_numbers)
      }

      model.text.add("{row.written(is_numbers)}\n")
      rows.push(row)
    }

    model.sections.push(rows)
  }

  model
}

fn Row.matches(self, number: Str) -> Bool {
  if number.size < @least or number.size > (@most else number.size) { return false }
  if @low.is_empty() { return true }
  value(@low) <= value(number[..@low.size]) <= value(@high)
}

fn value(digits: Str) -> Int { digits.to_int() else panic("not digits") }

// Whether the number matches now, or after some more digits.
fn Row.could_match(self, number: Str) -> Bool {
  if number.size >= @least { return @matches(number) }
  if number.size >= @low.size { return @matches(number.pad_end(@least, '0')) }
  ["0", "1", "2", "9"].any(digit => @could_match("{number}{digit}"))
}

type Run { outcome: Text, trail: List<(Int, Text)> }

// These plans are too small to end after this many rules, if they haven't ended before.
const patience = 150

fn Model.run(self, dialed: Str) -> Run {
  var number: Text = dialed.trim_prefix("+")
  var section = if dialed.starts_with("+") { own } else { gate }
  var trail = List<(Int, Text)>(), call_type: Text? = none
  while trail.size < patience {
    found = @sections[section].first_where(row => row.could_match(number))
    if found is none and section == own {
      section = shared
      continue
    }

    row = found else return Run { outcome: "no rule in {section}", trail }
    if not row.matches(number) { return Run { outcome: "incomplete({row.line})", trail } }
    number = "{row.add}{number[row.strip..]}"
    trail.push((row.line, number))
    if row.rejects { return Run { outcome: "rejected({row.line})", trail } }
    if section == own or section == shared {
      return Run { outcome: "+{number} {call_type else row.call_type else "?"}", trail }
    }

    call_type = row.call_type else call_type
    section = row.to else own
  }

  Run { outcome: loop_name(trail.last_items(patience / 3).map(step => step.0)), trail }
}

fn loop_name(lines: [Int]) -> Text { "loop of {Set.of(lines).keys().sorted()}" }

fn as_run(answer: Answer) -> Run {
  outcome = match answer.outcome {
    :standard(call) => "{call.number} {call.call_type}"
    :set_aside(:no_rule(table)) => "no rule in {table}"
    :set_aside(:looping(lines)) => loop_name(lines)
    :set_aside(reason) => "{reason}"
  }

  Run { outcome, trail: answer.trail.map(step => (step.line, copy step.digits)) }
}

// Returns the model's runs, once they've been compared with the library's.
fn compare(seed: Int) -> List<Run> {
  model = random_model(seed)
  plan = compile(model.text)
  var runs = List<Run>()
  for dialed in all_numbers().flat_map(number => ["{number}", "+{number}"]) {
    expected = model.run(dialed)
    actual = as_run(normalize(plan, "s/o", dialed))
    expect actual.outcome == expected.outcome
    if expected.trail.size < patience {
      expect actual.trail == expected.trail
    } else {
      expect actual.trail.first_items(patience) == expected.trail.first_items(actual.trail.size)
    }

    runs.push(expected)
  }

  findings = check(plan)
  used = Set.of(runs.flat_map(run => run.trail.map(step => step.0)))
  lines = model.sections.flat_map(rows => rows.map(row => row.line))
  expect findings.unreachable.map(rule => rule.line) == lines.filter(line => not used.has(line))

  loops = Set.of(runs.map(run => run.outcome).filter(outcome => outcome.starts_with("loop")))
  expect findings.loops.map(found => loop_name(found.lines)).sorted() == loops.keys().sorted()
  for found in findings.loops {
    expect as_run(normalize(plan, "s/o", found.example.dialed)).outcome == loop_name(found.lines)
  }

  expect findings.too_many_steps == []
  runs
}

test "the library agrees with the model on a random plan" (seed: Int) {
  set_time_limit(300s)
  _ = compare(seed)
}

test "the random plans have every outcome, and loops that grow and that don't" {
  set_time_limit(120s)
  var seen = Set<Text>()
  for seed in 0..40 {
    for run in compare(seed) {
      seen.add(run.outcome[..1])
      if run.trail.get(patience - 1) is some((_, digits)) {
        seen.add(if digits.size > 32 { "growing" } else { "steady" })
      }
    }
  }

  expect seen.keys().sorted() == ["+", "growing", "i", "l", "n", "r", "steady"]
}
