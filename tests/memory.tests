// The memory that `check` needs. If it runs out, the caller's process is aborted.

import random
import tasks
import ../core/audit { check }
import ../helpers { small_plan }

const forwarded_numbers = 100
const bytes_per_rule = 20_000

// A rule for each of some scattered numbers, as in a table of those that are forwarded.
fn forwarding_rules(length: Str) -> Text {
  var rng = random.new(1)
  numbers = List.filled_by(forwarded_numbers, _ => "08{rng.below(1_000_000_000).zero_pad(9)}")
  numbers.map(number => "{number} {length} strip 8 done").join(";")
}

// Checks the tables with limited memory, and returns how many loops they have.
fn count_loops(tables: Str) -> Size {
  plan = small_plan(tables)
  limits = tasks.Limits { memory: bytes_per_rule * plan.tables.sum(table => table.rules.size) }
  tasks.isolated(limits: limits, () => check(plan).loops.size)
}

test "a large table whose last rule loops is checked in little memory" {
  expect count_loops("table a; {forwarding_rules("any")}; 0 any to a") == 1
}

test "memory is in proportion to the rules, wherever a large table sends its other numbers" {
  set_time_limit(120s)
  rules = forwarding_rules(each("11", "11-15", "any"))
  rewrite = each("", "strip 1 add 0", "strip 2 add 08", "strip 1")
  next = each("done", "to a", "to b; table b; {rules}")
  loops = count_loops("table a; {rules}; 08 any {rewrite} {next}")
  expect loops == if next == "to a" and rewrite != "strip 1" { 1 } else { 0 }
}
