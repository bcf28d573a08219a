// Compares the library with a slow model of the plan's language, on random plans and on every
// number that those can tell apart. The model uses none of the library's code.

import random { Rng }
import ../core/audit { Cause, Example, Findings, check, check_from }
import ../core/compiler { compile }
import ../core/plan { Plan }
import ../dialplan { Answer, normalize, normalize_on }

// Every number has to be tried, so a plan has either several digits or long numbers. It's written
// with `digits` alone, its ranges have up to `widest` of them, and no number that has more than
// `longest` gets past its first table. In the tables, all of that comes after the stem, which takes
// ranges and numbers up to the limit of 32 digits.
table Shape | digits: Str | widest: Int | longest: Int | stem: Str {
  broad     | "0129"      | 2           | 4            | ""
  deep      | "09"        | 5           | 6            | ""
  long      | "09"        | 4           | 4            | "3141592653589793238462643383"
}

// 5 stands for all the digits that the plan doesn't use.
fn Shape.all_numbers(self) -> List<Text> {
  var all: List<Text> = [""], latest: List<Text> = [""]
  for _ in 0..@longest {
    latest = latest.flat_map(number => "{@digits}5".char_list().map(digit => "{number}{digit}"))
    all.extend(latest)
  }

  all.flat_map(number => ["{@stem}{number}", "+{number}"])
}

fn Shape.random_digits(self, edit rng: Rng, count: Int) -> Text {
  List.filled_by(count, _ => "{Char(@digits[rng.below(@digits.size)])}").join("")
}

// A rule's dates are from the middle three, so the first and the last stand for all other days. The
// model compares days as text.
const calendar: List<Text> = ["2027-12-30", "2027-12-31", "2028-01-01", "2028-01-02", "2028-01-03"]

// One rule. It goes to the section with the number `to`, or if that's none, it's done or rejects.
type Row {
  line: Int,
  low: Text,
  high: Text,
  least: Int,
  most: Int?,
  strip: Int = 0,
  add: Text = "",
  call_type: Text? = none,
  to: Int? = none,
  rejects: Bool = false,
  trims: Bool = false,
  from: Text? = none,
  until: Text? = none,
}

// Calls start in a gate, which is a table whose rules all limit the length.
type Kind = numbers | gate | inner

// The scope is "" for a shared section, and otherwise a switch's name and a slash.
type Section { scope: Text, name: Text, kind: Kind, rows: List<Row> = [] }
type Source { name: Text, start: Int, numbers: Int }

type Model {
  shape: Shape,
  is_dated: Bool,
  has_trim: Bool,
  // The day that it's checked from.
  first_day: Text? = none,
  text: Text = "",
  sections: List<Section> = [],
  sources: List<Source> = [],
}

const shared = 0

// Every switch has the same names for its tables and origins.
fn random_model(shape: Shape, seed: Int, is_dated: Bool, has_trim: Bool) -> Model {
  var rng = random.new(seed), model = Model { shape, is_dated, has_trim }
  model.add_scope(edit rng, "", ["entry", "trunk", "abroad"])
  for switch in 0..rng.between(1, 3) {
    model.text.add("switch s{switch}\n")
    numbers = model.sections.size
    scope = "s{switch}/"
    model.add_scope(edit rng, scope, ["gate", "public", "office"])

    // A switch after the first may have no origin at all.
    for origin in 0..rng.between(if switch == 0 { 1 } else { 0 }, 2) {
      start = if rng.chance(0.3) { shared + 1 } else { numbers + 1 }
      model.text.add("origin o{origin} to {model.sections[start].name}\n")
      model.sources.push(Source { name: "{scope}o{origin}", start, numbers })
    }
  }

  if is_dated and rng.chance(0.5) { model.first_day = calendar[rng.below(calendar.size)] }
  model
}

// The days of the calls that `check` is about.
fn Model.checked_days(self) -> List<Text?> {
  if not @is_dated { return [none] }
  calendar.filter(day => day >= (@first_day else day)).map(day => some(day))
}

fn Model.findings(self, plan: Plan) -> Findings {
  if @first_day is some(day) { check_from(plan, day) } else { check(plan) }
}

// Adds a `numbers` section and some tables, of which the first is a gate.
fn Model.add_scope(edit self, edit rng: Rng, scope: Str, tables: [Str]) {
  first = @sections.size
  @sections.push(Section { scope, name: "numbers", kind: :numbers })
  for at, name in tables {
    @sections.push(Section { scope, name, kind: if at == 0 { :gate } else { :inner } })
  }

  var targets = List<Int>()
  for id, section in @sections {
    if section.kind is :inner and (section.scope == "" or section.scope == scope) {
      targets.push(id)
    }
  }

  for id in first..@sections.size {
    kind = @sections[id].kind
    @text.add(if kind is :numbers { "numbers\n" } else { "table {@sections[id].name}\n" })
    for _ in 0..if kind is :gate { rng.between(1, 3) } else { rng.below(6) } {
      var row = @shape.random_row(edit rng, @text.count("\n") + 1, kind, targets, @has_trim)

      // A line with the digits and lengths of the one above can only be of use by cutting.
      if row.trims and @sections[id].rows.last() is some(above) and rng.chance(0.4) {
        row = Row { ..row, low: above.low, high: above.high, least: above.least, most: above.most }
      }

      if @is_dated { row.add_random_dates(edit rng) }
      @text.add("{@written(row, kind)}\n")
      @sections[id].rows.push(row)
    }
  }
}

fn Shape.random_row(
  self,
  edit rng: Rng,
  line: Int,
  kind: Kind,
  targets: [Int],
  has_trim: Bool,
) -> Row {
  // Narrow ranges are the likelier, so that calls get through several tables.
  width = rng.between(if kind is :numbers { 1 } else { 0 }, rng.between(1, @widest))
  var ends = List<Text>()
  while ends.size < 2 {
    end = @random_digits(edit rng, width)
    if not (kind is :numbers and end.starts_with("0")) { ends.push(end) }
  }

  ends.sort()
  (low, high) = (ends[0], ends[rng.below(2)])
  least = max(width, rng.between(1, 3))
  most: Int? = if kind is not :inner or rng.chance(0.5) {
    rng.between(least, @longest)
  } else {
    none
  }

  rejects = rng.chance(0.1)
  if kind is :numbers {
    call_type: Text? = if rejects { none } else { "listed{line}" }
    trims = has_trim and not rejects and rng.chance(0.6)
    return Row { line, low, high, least, most, call_type, rejects, trims }
  }

  // Only calls that are done can be cut, so with `trim` more of them are.
  ends_early = has_trim and rng.chance(0.5)
  is_passed_on = not rejects and not ends_early and (kind is :gate or rng.chance(0.7))
  Row {
    line,
    low: "{@stem}{low}",
    high: "{@stem}{high}",
    least: @stem.size + least,
    most: most.map(length => @stem.size + length),
    strip: @stem.size + rng.below(least + 1),
    add: "{if is_passed_on { @stem } else { "" }}{@random_digits(edit rng, rng.below(3))}",
    call_type: if rng.chance(0.3) { "given{line}" } else { none },
    to: if is_passed_on { targets[rng.below(targets.size)] } else { none },
    rejects,
  }
}

fn Row.add_random_dates(edit self, edit rng: Rng) {
  ends = List.filled_by(2, _ => calendar[rng.between(1, 3)]).sorted()
  if rng.chance(0.25) { @from = ends[0] }
  if rng.chance(0.25) { @until = ends[1] }
}

fn Model.written(self, row: Row, kind: Kind) -> Text {
  var text = if row.low.is_empty() { "any" } else { "{row.low}-{row.high}" }
  text.add(if row.most is some(most) { " {row.least}-{most}" } else { " {row.least}+" })
  if row.strip > 0 { text.add(" strip {row.strip}") }
  if not row.add.is_empty() { text.add(" add {row.add}") }
  if row.call_type is some(name) { text.add(" type {name}") }
  if row.trims { text.add(" trim") }
  if row.to is some(to) { text.add(" to {@sections[to].name}") }
  if row.rejects { text.add(" reject") }
  if row.to is none and not row.rejects and kind is not :numbers { text.add(" done") }
  if row.from is some(day) { text.add(" from {day}") }
  if row.until is some(day) { text.add(" until {day}") }
  text
}

fn Row.has_dates(self) -> Bool { @from is not none or @until is not none }

fn Row.is_in_force(self, day: Text?) -> Bool {
  today = day else return true
  (@from else today) <= today <= (@until else today)
}

fn Row.matches(self, number: Str) -> Bool {
  if number.size < @least or number.size > (@most else number.size) { return false }
  @low <= number[..@low.size] <= @high
}

// Whether the number matches now, or after some more digits. If any digits would do, then so would
// zeros, or the rest of the range's low end.
fn Row.could_match(self, number: Str) -> Bool {
  if number.size >= @least { return @matches(number) }
  rest = @low[min(number.size, @low.size)..]
  @matches(number.pad_end(@least, '0')) or @matches("{number}{rest}".pad_end(@least, '0'))
}

// A number that was given with a + is never cut.
fn Row.cuts(self, number: Str, has_plus: Bool) -> Bool {
  @trims
    and not has_plus
    and number.size > (@most else number.size)
    and @low <= number[..@low.size] <= @high
}

// Each step of the trail has a table's name, a line and the digits that it left. If the call is
// billed, `unbilled` digits were cut from it.
type Run { outcome: Text, trail: List<(Text, Int, Text)>, unbilled: Int = 0 }

// These plans are too small to end after this many rules, if they haven't ended before.
const patience = 150

// The numbers that have come to a section on each day, with the lines that were found for them.
type Visits = Map<Visit, Int?>
data Visit { number: Text, has_plus: Bool, day: Text? }

// A call that's cut is billed only if it's billed the same, with no cut, without those digits.
fn Model.run(self, source: Source, dialed: Str, day: Text?, edit visits: List<Visits>) -> Run {
  run = @follow(source, dialed, day, edit visits)
  if run.unbilled == 0 { return run }
  if run.unbilled < dialed.size {
    shorter = @follow(source, dialed[..dialed.size - run.unbilled], day, edit visits)
    if shorter.outcome == run.outcome and shorter.unbilled == 0 { return run }
  }

  Run { outcome: "extra_digits", trail: run.trail }
}

fn Model.follow(self, source: Source, dialed: Str, day: Text?, edit visits: List<Visits>) -> Run {
  var number: Text = dialed.trim_prefix("+")
  has_plus = dialed.starts_with("+")
  var at = if has_plus { source.numbers } else { source.start }
  var trail = List<(Text, Int, Text)>(), call_type: Text? = none, unbilled = 0
  while trail.size < patience {
    section = @sections[at]
    found = section.rows.first_where(row => {
      row.is_in_force(day) and (row.could_match(number) or row.cuts(number, has_plus))
    })

    visits[at][Visit { number, has_plus, day }] = found?.line
    if found is none and at == source.numbers {
      at = shared
      continue
    }

    name = "{section.scope}{section.name}"
    row = found else return Run { outcome: "no rule in {name}", trail }
    if day is none and row.has_dates() { return Run { outcome: "needs_date({row.line})", trail } }
    if row.cuts(number, has_plus) and row.most is some(most) {
      unbilled += number.size - most
      number.truncate(most)
      trail.push((name, row.line, number))
      at = source.numbers
      continue
    }

    if not row.matches(number) { return Run { outcome: "incomplete({row.line})", trail } }
    number = "{row.add}{number[row.strip..]}"
    trail.push((name, row.line, number))
    if row.rejects { return Run { outcome: "rejected({row.line})", trail } }
    if section.kind is :numbers {
      return Run { outcome: "+{number} {call_type else row.call_type else "?"}", trail, unbilled }
    }

    call_type = row.call_type else call_type
    at = row.to else source.numbers
  }

  Run { outcome: loop_name(trail.last_items(patience / 3).map(step => step.1)), trail }
}

fn loop_name(lines: [Int]) -> Text { "loop of {Set.of(lines).keys().sorted()}" }

fn call(plan: Plan, origin: Str, dialed: Str, day: Text?) -> Answer {
  normalize_on(plan, origin, dialed, day else return normalize(plan, origin, dialed))
}

fn as_run(plan: Plan, answer: Answer) -> Run {
  outcome = match answer.outcome {
    :standard(call) => "{call.number} {call.call_type}"
    :set_aside(:no_rule(table)) => "no rule in {plan.table_name(table) else "?"}"
    :set_aside(:looping(lines)) => loop_name(lines)
    :set_aside(reason) => "{reason}"
  }

  trail = answer.trail.map(step => {
    ("{plan.table_name(step.table) else "?"}", step.line, "{step.digits}")
  })

  Run { outcome, trail }
}

// What the model's runs came to, over all of a plan's origins.
type Tally {
  visits: List<Visits>,
  used: Set<Int> = Set(),
  // The lines that cut a number, and those that a trail ended with.
  cutting: Set<Int> = Set(),
  ending: Set<Int> = Set(),
  loops: Set<Text> = Set(),
  // The kinds of thing that happened, to show that the random plans are varied enough.
  seen: Set<Text> = Set(),
}

fn Tally.add(edit self, run: Run, is_first_origin: Bool) {
  @seen.add(if run.outcome.starts_with("+") { "billed" } else { run.outcome.cut('(').0.cut(' ').0 })
  for (table, line, _) in run.trail {
    if @used.add(line) and not is_first_origin and not table.contains("/") and table != "numbers" {
      @seen.add("shared rule for a later origin")
    }
  }

  if run.trail.last() is some(last) { @ending.add(last.1) }
  lookups = run.trail.filter(step => step.0.ends_with("numbers"))
  if lookups is [cut, next] {
    @cutting.add(cut.1)
    @seen.add(if cut.1 == next.1 { "cut" } else { "cut for another line" })
    if run.unbilled > 0 { @seen.add("cut and billed") }
  }

  if run.trail.get(patience - 1) is some((_, _, digits)) {
    @seen.add(if digits.size > 40 { "growing" } else { "steady" })
    if @loops.add(run.outcome) and not is_first_origin { @seen.add("loop for a later origin") }
  }
}

fn compare_calls(model: Model, plan: Plan, days: [Text?]) -> Tally {
  var tally = Tally { visits: model.sections.map(_ => Visits()) }
  calls = model.shape.all_numbers().flat_map(dialed => days.map(day => (dialed, day)))
  for at, source in model.sources {
    for (dialed, day) in calls {
      expected = model.run(source, dialed, day, edit tally.visits)
      actual = as_run(plan, call(plan, source.name, dialed, day))
      expect actual.outcome == expected.outcome
      if expected.trail.size < patience {
        expect actual.trail == expected.trail
      } else {
        expect actual.trail.first_items(patience) == expected.trail.first_items(actual.trail.size)
      }

      tally.add(expected, at == 0)
    }
  }

  tally
}

// Each cause that's true of a rule that no call uses.
fn Model.true_causes(self, row: Row, all_visits: Visits) -> List<Cause> {
  if row.until is some(until) and @first_day is some(first) and until < first { return [:ended] }
  visits = all_visits.entry_list().filter(visit => row.is_in_force(visit.key.day))
  if visits.is_empty() { return [:unused_table] }
  in_the_way = visits.filter_map(visit => {
    Visit { number, has_plus, .. } = visit.key
    if row.matches(number) or row.cuts(number, has_plus) { visit.value } else { none }
  })

  if in_the_way.is_empty() { [:never_sent] } else { in_the_way.map(line => Cause.hidden_by(line)) }
}

// Makes a finding's call, which has a day that was checked if the plan has any dates.
fn Model.try_example(self, plan: Plan, example: Example) -> Answer {
  has_dates = @sections.any(section => section.rows.any(row => row.has_dates()))
  expect (example.day is not none) == has_dates
  if example.day is some(day) { expect day >= (@first_day else day) }
  call(plan, example.origin, example.dialed, example.day)
}

// Compares every call and all that `check` finds, and returns the kinds of thing that happened.
fn compare(shape: Shape, seed: Int, is_dated: Bool, has_trim: Bool) -> Set<Text> {
  model = random_model(shape, seed, is_dated, has_trim)
  plan = compile(model.text)
  var tally = compare_calls(model, plan, model.checked_days())
  if is_dated { tally.seen.add_all(compare_calls(model, plan, [none]).seen) }

  if not tally.ending.has_all(tally.cutting) { tally.seen.add("line that only cuts") }

  findings = model.findings(plan)
  lines = model.sections.flat_map(section => section.rows.map(row => row.line))
  unused = lines.filter(line => not tally.used.has(line))
  reached = Set.of(tally.visits.flat_map(visits => visits.filter_map((_, line) => line)))
  expect findings.unreachable.map(rule => rule.line) == unused.filter(line => not reached.has(line))
  expect findings.unmatched.map(rule => rule.line) == unused.filter(line => reached.has(line))
  for rule in findings.unmatched {
    answer = model.try_example(plan, rule.example)
    expect answer.outcome == :set_aside(:incomplete(rule.line))
    tally.seen.add("unmatched")
  }

  for id, section in model.sections {
    for row in section.rows {
      found = findings.unreachable.first_where(rule => rule.line == row.line) else continue
      expect model.true_causes(row, tally.visits[id]).has(found.cause)
      tally.seen.add("{found.cause}".cut('(').0)
    }
  }

  expect findings.loops.map(found => loop_name(found.lines)).sorted() == tally.loops.keys().sorted()
  for found in findings.loops {
    answer = model.try_example(plan, found.example)
    expect as_run(plan, answer).outcome == loop_name(found.lines)
  }

  expect findings.too_many_steps == []
  tally.seen
}

test "the library agrees with the model on a random plan" (shape: Shape, seed: Int) {
  set_time_limit(300s)
  _ = compare(shape, seed, is_dated: false, has_trim: each(false, true))
}

test "the library agrees with the model on a random plan with dates" (shape: Shape, seed: Int) {
  set_time_limit(300s)
  _ = compare(shape, seed, is_dated: true, has_trim: each(false, true))
}

test "deleting the unreachable rules changes no call's answer" (shape: Shape, seed: Int) {
  set_time_limit(300s)
  model = random_model(shape, seed, is_dated: each(false, true), has_trim: each(false, true))
  plan = compile(model.text)
  var lines = model.text.lines()
  for rule in model.findings(plan).unreachable { lines[rule.line - 1] = "" }

  tidied = compile(lines.join("\n"))
  for day in model.checked_days() {
    for dialed in shape.all_numbers() {
      for source in model.sources {
        expect call(tidied, source.name, dialed, day) == call(plan, source.name, dialed, day)
      }
    }
  }
}

// The plan's text with blank lines for the rules that aren't in force, and no dates on the others.
fn Model.text_on(self, day: Text) -> Text {
  var lines: List<Text> = @text.lines().map(line => "{line}")
  for section in @sections {
    for row in section.rows {
      undated = @written(Row { ..row, from: none, until: none }, section.kind)
      lines[row.line - 1] = if row.is_in_force(day) { undated } else { "" }
    }
  }

  lines.join("\n")
}

test "a call is answered by the plan of its day, and needs none if it's billed without" (
  shape: Shape,
  seed: Int,
) {
  set_time_limit(300s)
  model = random_model(shape, seed, is_dated: true, has_trim: each(false, true))
  plan = compile(model.text)
  plans = calendar.map(day => compile(model.text_on(day)))
  for dialed in shape.all_numbers() {
    for source in model.sources {
      with_no_day = normalize(plan, source.name, dialed)
      for at, day in calendar {
        answer = normalize_on(plan, source.name, dialed, day)
        expect answer == normalize(plans[at], source.name, dialed)
        if with_no_day.outcome is :standard(_) { expect answer == with_no_day }
      }
    }
  }
}

test "the random plans of each shape have every outcome, cause and kind of loop" {
  set_time_limit(300s)
  (shape, is_dated) = (each(Shape.all), each(false, true))
  var seen = Set<Text>()
  for seed in 0..40 {
    seen.add_all(compare(shape, seed, is_dated, has_trim: false))
  }

  for kind in ["ended", "needs_date"] { expect seen.swap_remove(kind) == is_dated }
  expect seen.keys().sorted() == [
    "billed",
    "growing",
    "hidden_by",
    "incomplete",
    "loop",
    "loop for a later origin",
    "never_sent",
    "no",
    "rejected",
    "shared rule for a later origin",
    "steady",
    "unmatched",
    "unused_table",
  ]
}

test "the random plans with `trim` of each shape have every kind of cut" {
  set_time_limit(300s)
  (shape, is_dated) = (each(Shape.all), each(false, true))
  var seen = Set<Text>()
  for seed in 0..150 { seen.add_all(compare(shape, seed, is_dated, has_trim: true)) }

  for kind in [
    "cut",
    "cut and billed",
    "cut for another line",
    "extra_digits",
    "line that only cuts",
  ] {
    expect seen.has(kind)
  }
}
