// Compares `check` with a search that sets no traps, and so follows every group to its end.

import random { Rng }
import ../helpers { detour, small_plan, with_random_dates }
import ./audit { check, check_with }
import ./days { every_day }

fn expect_same_findings(tables: Str) {
  plan = small_plan(tables)
  expect check(plan) == check_with(plan, every_day, Traps(kept_steps: 0))
}

fn random_digits(edit rng: Rng, count: Int) -> Text {
  List.filled_by(count, _ => "{rng.below(3)}").join("")
}

fn random_rewrite(edit rng: Rng, shortest: Int) -> Text {
  strip = if rng.chance(0.4) { "strip {rng.between(1, shortest)}" } else { "" }
  add = if rng.chance(0.8) { "add {random_digits(edit rng, rng.between(1, 3))}" } else { "" }
  "{strip} {add}"
}

// A growing number may get to this rule only at one length, or after its front has changed.
fn random_rule(edit rng: Rng, tables: [Str]) -> Text {
  prefix = random_digits(edit rng, rng.between(1, 4))
  shortest = rng.between(prefix.size, if rng.chance(0.8) { 4 } else { 32 })
  length = if rng.chance(0.6) { "{shortest}+" } else { "{shortest}" }
  next = if rng.chance(0.6) { "to {tables[rng.below(tables.size)]}" } else { "done" }
  "{prefix} {length} {random_rewrite(edit rng, shortest)} {next}"
}

// Each table passes on the numbers that it has no other rule for, so most of these have loops.
fn random_tables(seed: Int) -> Text {
  var rng = random.new(seed), lines = List<Text>()
  tables = "a b c".words().list().first_items(rng.between(1, 3))
  for name in tables {
    lines.push("table {name}")
    for _ in 0..rng.below(6) { lines.push(random_rule(edit rng, tables)) }
    lines.push("any any {random_rewrite(edit rng, 1)} to {tables[rng.below(tables.size)]}")
  }

  lines.join(";")
}

test "traps change no finding of a random plan" (seed: Int) {
  set_time_limit(300s)
  expect_same_findings(random_tables(seed))
}

test "traps change no finding of a random plan with dates" (seed: Int) {
  set_time_limit(300s)
  expect_same_findings(with_random_dates(random_tables(seed), seed))
}

test "a group isn't caught by a loop that has ended" {
  expect_same_findings(
    "table a; any any add 0 to b; table b; any any add 0 to a until 2027-03-31; 00001 5 done"
  )
}

test "a group isn't caught by the zeros that stand in for its free digits" {
  entry = "table a; any 1 add 10000 to b; any 5 add 1 to b"
  expect_same_findings("{entry}; table b; 100 any to b; any any done")
}

test "a group isn't caught if only a later table tells it from one that loops" {
  // Table b is first met on the way to a trap, or as part of the lap.
  length = each(3..=8)
  (entry, looping) = each(
    ("any 1 add 111111 to c; any 2 add 11111 to b; any {length} add 1222 to b", "to c"),
    ("any 1 add {"1".repeat(32)} to b; any {length} add {"12".repeat(16)} to b", "add 1 to b"),
  )

  later = "table b; any any to c; table c; 11 any {looping}; any any done"
  expect_same_findings("table a; {entry}; {later}")
}

test "a loop's rules are in use, though the first call to enter it had run out of steps" {
  entry = "table a; 1 3 to p0; 222 3 add 0 to c; table b; 11 3 add 0 to c"
  looping = "table c; any any add 0 to d; table d; any any add 0 to c"
  expect_same_findings("{entry}; {looping}; {detour("p", 9997, "b")}")
}

test "a call that runs out of steps in a known loop is still reported" {
  // The two calls meet in q0, with 33 digits. The short one's are all zeros, so its loop shows at
  // once.
  (apart, together, lap) = each((1, 1, 400), (7000, 1, 100), (6000, 6000, 1))
  entry = "table a; any 1 add {"0".repeat(32)} to q0; 1 32 add 0 to p0"
  ways = "{detour("p", apart, "q0")}; {detour("q", together, "b")}"
  expect_same_findings("{entry}; {ways}; table b; any any add 0 to r0; {detour("r", lap, "b")}")
}
