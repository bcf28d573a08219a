// Plans that several files of tests use.

import ./core/compiler { compile }
import ./core/plan { Plan }

pub const carrier: [u8] = embed "demo/carrier.plan"

// Compiles tables for the origin "s/o", which starts in table a. A semicolon ends a line, and the
// first line is line 1. Every number of 3 digits from 100 up is whole.
pub fn small_plan(tables: Str) -> Plan {
  compile("{tables}; numbers; 1-9 3 type t; switch s; origin o to a".replace(";", "\n"))
}

// Table a passes the number down 30 levels, and each level visits the next one twice. The digits
// at the front say where to go on the way back, so it's billions of steps, and no loop.
pub fn counting_tables() -> Text {
  var levels = "table a; any any to t10", back = "table t40"
  for i in 10..40 {
    levels.add(";table t{i}; any any add 1{i} to t{i + 1}")
    back.add(";1{i} any strip 3 add 2{i} to t{i + 1}; 2{i} any strip 3 to t40")
  }

  "{levels}; {back}; any any done"
}

// Tables from `{name}0` on, which take any number to another table in exactly this many steps.
pub fn detour(name: Str, steps: Size, to: Str) -> Text {
  links = List.filled_by(steps - 1, i => "any any to {name}{i + 1}; table {name}{i + 1}")
  "table {name}0; {links.join(";")}; any any to {to}"
}
