// Compares `check` with what `normalize` does for every number, on random plans whose calls come
// close to the limit of 10,000 steps, land on it and pass it.

import random { Rng }
import ../core/audit { Example, check }
import ../core/plan { Plan }
import ../dialplan { Outcome, normalize, normalize_on }
import ../helpers { plan_of, with_random_dates }

const tables = 5
const origins = 2

// Each of these digits at the front of a number wastes steps: one for a 3, ten for a 4, a hundred
// for a 5 and a thousand for a 6.
const wasting_rules = """
  3 any strip 1 to HERE
  4 any strip 1 add 333333333 to HERE
  5 any strip 1 add 444444444 to HERE
  6 any strip 1 add 555555555 to HERE
  """

fn digits_that_waste(steps: Int) -> Text {
  "6".repeat(steps / 1000)
    + "5".repeat(steps / 100 % 10)
    + "4".repeat(steps / 10 % 10)
    + "3".repeat(steps % 10)
}

// A rule only leads to later tables, so there are no loops.
fn random_rule(edit rng: Rng, table: Int) -> Text {
  range = ["0", "1", "0-1", "01", "any"][rng.below(5)]
  if table == tables - 1 { return "{range} any done" }

  waste = digits_that_waste([1, 2499, 4998, 4999][rng.below(4)])
  strip = if rng.chance(0.4) { "strip 1" } else { "" }
  "{range} any {strip} add {waste} to t{rng.between(table + 1, min(table + 2, tables - 1))}"
}

// Only numbers of one or two digits get past an origin's first table.
fn random_plan(seed: Int, is_dated: Bool) -> Text {
  var rng = random.new(seed), text = "switch s\n"
  for origin in 0..origins {
    text.add("origin o{origin} to gate{origin}\ntable gate{origin}\nany 1-2 to t{rng.below(2)}\n")
  }

  for table in 0..tables {
    text.add("table t{table}\n{wasting_rules.replace("HERE", "t{table}")}\n")
    var rules = List.filled_by(rng.between(1, 3), _ => random_rule(edit rng, table)).join(";")
    if is_dated { rules = with_random_dates(rules, rng.below(1_000_000)) }
    text.add("{rules}\n")
  }

  text
}

fn outcome_of(plan: Plan, example: Example) -> Outcome {
  day = example.day else return normalize(plan, example.origin, example.dialed).outcome
  normalize_on(plan, example.origin, example.dialed, day).outcome
}

// Returns whether any call ran out of steps.
fn compare(seed: Int, is_dated: Bool) -> Bool {
  plan = plan_of(random_plan(seed, is_dated))
  numbers = List.filled_by(10, n => "{n}") + List.filled_by(100, n => n.zero_pad(2))
  days = List.filled_by(if is_dated { 5 } else { 1 }, n => "2027-03-0{n + 1}")
  var reached = Set<Int>(), has_run_out = false
  for origin in 0..origins {
    for (dialed, day) in numbers.flat_map(dialed => days.map(day => (dialed, day))) {
      answer = normalize_on(plan, "s/o{origin}", dialed, day)
      for step in answer.trail { reached.add(step.line) }
      if answer.outcome is :set_aside(:incomplete(line)) { reached.add(line) }
      if answer.outcome is :set_aside(:too_many_steps) { has_run_out = true }
    }
  }

  findings = check(plan)
  expect findings.too_many_steps.is_empty() == not has_run_out
  for example in findings.too_many_steps {
    expect outcome_of(plan, example) == :set_aside(:too_many_steps)
  }

  lines = plan.tables.flat_map(table => table.rules.map(rule => rule.line))
  expect findings.unreachable.map(rule => rule.line) == lines.filter(line => not reached.has(line))
  for rule in findings.unmatched {
    expect outcome_of(plan, rule.example) == :set_aside(:incomplete(rule.line))
  }

  has_run_out
}

test "check agrees with every call of a plan whose calls are long" (seed: Int) {
  set_time_limit(300s)
  _ = compare(seed, is_dated: false)
}

test "check agrees with every call of a plan whose calls are long on some days" (seed: Int) {
  set_time_limit(300s)
  _ = compare(seed, is_dated: true)
}

test "some of those plans run out of steps, and some don't" {
  set_time_limit(300s)
  is_dated = each(false, true)
  outcomes = List.filled_by(40, seed => compare(seed, is_dated))
  expect outcomes.has(true) and outcomes.has(false)
}
