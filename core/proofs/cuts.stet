// What a line with `trim` leaves of a number, and why there's at most one cut.

import ../days { Day }
import ../meaning { cutter, has_trim, is_in_force, is_route, matches, taking_section, trimmed }
import ../plan { Origin, Plan, TableId }
import ../walk { Step }

// Looking up what's left of a number from the top never cuts it again.
pub proof fn one_cut_is_enough(plan: Plan, day: Day?, origin: Origin, number: [u8]) {
  claim if trimmed(plan, day, origin, number) is some(left) {
    cutter(plan, day, origin, left) is none
  }
}

pub proof fn cutter_matches_what_is_left(plan: Plan, day: Day?, origin: Origin, number: [u8]) {
  claim if cutter(plan, day, origin, number) is some(rule)
      and trimmed(plan, day, origin, number) is some(left) {
    plan.tables[taking_section(plan, day, origin, number)].rules.has(rule)
      and is_in_force(rule, day)
      and matches(rule.pattern, left)
  }
}

// For a plan without `trim`, the claims that allow for a cut allow for none.
pub proof fn no_cut_without_trim(plan: Plan, day: Day?, origin: Origin, number: [u8]) {
  claim if not has_trim(plan) { cutter(plan, day, origin, number) is none }
}

// No route goes on after `done`, so a cut can't be taken for a rewrite.
pub proof fn done_is_last(
  plan: Plan,
  day: Day?,
  start: TableId,
  dialed: [u8],
  route: [Step],
  trail: [Step],
) {
  require is_route(plan, day, start, dialed, route, :done)
  claim if trail.last() is some(step) and trail == route + [step] {
    not is_route(plan, day, start, dialed, trail, :done)
  }
}
