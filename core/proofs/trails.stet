// Why a true trail has the same end and type as reading the tables from top to bottom.

import ../days { Day }
import ../meaning { digits_after, fate, is_call_type, is_lap, is_route, type_ahead, type_given }
import ../plan { Plan, TableId }
import ../rule { Next }
import ../walk { End, Step, Walk }
import ./laps { lap_never_ends }

// A number's fate is that of the digits at the end of its trail.
pub proof fn fate_follows_route(
  plan: Plan,
  day: Day?,
  start: TableId,
  dialed: [u8],
  trail: [Step],
  table: TableId,
  steps: Int,
) {
  require is_route(plan, day, start, dialed, trail, :to(table))
  claim fate(plan, day, start, dialed, steps)
    == fate(plan, day, table, digits_after(dialed, trail), steps - trail.size)

  if trail.last() is some(last) {
    fate_follows_route(plan, day, start, dialed, trail[..trail.size - 1], last.table, steps)
  }
}

// A route that ends settles the number's fate, if it's short enough.
pub proof fn fate_of_route(
  plan: Plan,
  day: Day?,
  start: TableId,
  dialed: [u8],
  trail: [Step],
  next: Next,
) {
  require is_route(plan, day, start, dialed, trail, next), next is :done | :reject
  claim match fate(plan, day, start, dialed, 10_000) {
    :done(digits) => next is :done and digits == digits_after(dialed, trail)
    :stopped => next is :reject
    :going_on => trail.size > 10_000
  }

  if trail.last() is some(last) {
    fate_follows_route(plan, day, start, dialed, trail[..trail.size - 1], last.table, 10_000)
  }
}

// A walk is done exactly if reading the tables for 10,000 steps is, and with the same digits.
pub proof fn fate_of_walk(
  plan: Plan,
  day: Day?,
  start: TableId,
  dialed: [u8],
  walk: Walk,
  end: End,
) {
  require is_route(plan, day, start, dialed, walk.trail, walk.next(end)), walk.trail.size <= 10_000
  require walk.digits.bytes == digits_after(dialed, walk.trail)
  require if end is :stopped(reason) { walk.is_stopped_by(plan, day, reason) }
  require if end is :stopped(:looping(lines)) { is_lap(walk.trail, lines) }

  spec found = fate(plan, day, start, dialed, 10_000)
  claim if end is :done { found == :done(walk.digits.bytes) } else { found is not :done(_) }

  if walk.next(end) is :to(table) {
    fate_follows_route(plan, day, start, dialed, walk.trail, table, 10_000)
  } else {
    fate_of_route(plan, day, start, dialed, walk.trail, walk.next(end))
  }

  if end is :stopped(:looping(lines)) {
    lap_never_ends(plan, day, start, dialed, walk.trail, lines, 10_000)
  }
}

// A route gives the type that reading the tables does, unless a rule after it gives another.
pub proof fn type_of_route(
  plan: Plan,
  day: Day?,
  start: TableId,
  dialed: [u8],
  trail: [Step],
  next: Next,
) {
  require is_route(plan, day, start, dialed, trail, next), trail.size <= 10_000

  spec given = type_given(plan, day, dialed, trail)
  claim type_ahead(plan, day, start, dialed, 10_000)
    == if next is :to(table) {
      type_ahead(plan, day, table, digits_after(dialed, trail), 10_000 - trail.size) else given
    } else {
      given
    }

  if trail.last() is some(last) {
    type_of_route(plan, day, start, dialed, trail[..trail.size - 1], :to(last.table))
  }
}

pub proof fn given_type_is_named(plan: Plan, day: Day?, dialed: [u8], trail: [Step]) {
  claim if type_given(plan, day, dialed, trail) is some(name) { is_call_type(plan.tables, name) }
}
