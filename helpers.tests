// Plans that several files of tests use.

import random
import ./core/compiler { compile }
import ./core/plan { Plan }

pub const carrier: Str = embed "demo/carrier.plan"

// Local numbers gain a digit in the middle of March, and a range changes its type at the end.
pub const renumbering: Str = embed "demo/renumbering.plan"

// Lines 3, 4, 6 and 10 cut off the digits that were dialed after a number.
pub const trimming: Str = embed "demo/trimming.plan"

// An extra digit takes a call past lines 6, 7 and 8, and line 2 then cuts it off.
pub const bypassed = """
  numbers
    44 12 type national trim
  switch s
    origin o to t
    table t
      09 11 reject
      0800 11 strip 1 add 44 type free done
      08451234567 11 strip 11 add 02079460123 to t
      0 11+ strip 1 add 44 done
  """

// Compiles a plan in which a semicolon also ends a line.
pub fn plan_of(text: Str) -> Plan { compile(text.replace(";", "\n")) }

// Does the same with tables for the origin "s/o", which starts in table a. Their first line is
// line 1. Every number of 3 digits from 100 up is whole.
pub fn small_plan(tables: Str) -> Plan {
  plan_of("{tables}; numbers; 1-9 3 type t; switch s; origin o to a")
}

// Table a passes the number down 30 levels, and each level visits the next one twice. The digits
// at the front say where to go on the way back, so it's billions of steps, and no loop.
pub fn counting_tables() -> Text {
  var levels = "table a; any any to t10", back = "table t40"
  for i in 10..40 {
    levels.add(";table t{i}; any any add 1{i} to t{i + 1}")
    back.add(";1{i} any strip 3 add 2{i} to t{i + 1}; 2{i} any strip 3 to t40")
  }

  "{levels}; {back}; any any done"
}

// Tables from `{name}0` on, which take any number to another table in exactly this many steps.
pub fn detour(name: Str, steps: Size, to: Str) -> Text {
  links = List.filled_by(steps - 1, i => "any any to {name}{i + 1}; table {name}{i + 1}")
  "table {name}0; {links.join(";")}; any any to {to}"
}

// Gives dates from 2027-03-02 to 2027-03-04 to some of the rules, which semicolons separate.
pub fn with_random_dates(tables: Str, seed: Int) -> Text {
  var rng = random.new(seed), lines = List<Text>()
  for line in tables.split(';') {
    var dated: Text = line
    if not line.starts_with("table") {
      first = rng.between(2, 4)
      if rng.chance(0.3) { dated.add(" from 2027-03-0{first}") }
      if rng.chance(0.3) { dated.add(" until 2027-03-0{rng.between(first, 4)}") }
    }

    lines.push(dated)
  }

  lines.join(";")
}
