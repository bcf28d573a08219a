// Why a number that has come around never gets out, and comes around at every later step too.

import ../days { Day }
import ../meaning {
  comes_around, digits_after, ends_in_lap, fate, fewest_digits, fits, is_lap, is_rewrite, is_route,
  is_under_way, matches, rule_for,
}
import ../plan { Plan, TableId }
import ../rule { Pattern }
import ../walk { Step }
import ./trails { fate_follows_route }

// One step of a route

// Where a step of a route sent the number.
spec fn sent_to(trail: [Step], at: Int, end: TableId) -> TableId {
  if 0 <= at + 1 < trail.size { trail[at + 1].table } else { end }
}

// What a step of a route was given.
spec fn given_to(dialed: [u8], trail: [Step], at: Int) -> [u8] {
  if 0 <= at - 1 < trail.size { trail[at - 1].digits.bytes } else { dialed }
}

proof fn step_of_route(
  plan: Plan,
  day: Day?,
  start: TableId,
  dialed: [u8],
  trail: [Step],
  end: TableId,
  at: Int,
) {
  require is_route(plan, day, start, dialed, trail, :to(end)), 0 <= at < trail.size
  claim is_rewrite(plan, day, given_to(dialed, trail, at), trail[at], :to(sent_to(trail, at, end)))
  decreases trail.size

  if at < trail.size - 1 {
    step_of_route(
      plan,
      day,
      start,
      dialed,
      trail[..trail.size - 1],
      trail[trail.size - 1].table,
      at,
    )
  }
}

// Numbers that no rule tells apart

// The numbers are equal, or have their first `width` digits in common.
spec fn agree(a: [u8], b: [u8], width: Int) -> Bool {
  a == b or (0 <= width <= a.size and width <= b.size and a[..width] == b[..width])
}

// A pattern reads at most 32 digits, and whether there are more.
proof fn pattern_sees_33_digits(pattern: Pattern, a: [u8], b: [u8], width: Int) {
  require agree(a, b, width), width >= 33
  claim fits(pattern, a) == fits(pattern, b) and matches(pattern, a) == matches(pattern, b)
}

proof fn table_sees_33_digits(plan: Plan, day: Day?, table: TableId, a: [u8], b: [u8], width: Int) {
  require agree(a, b, width), width >= 33, table < plan.tables.size
  claim rule_for(plan, day, table, a) == rule_for(plan, day, table, b)

  rules = plan.tables[table].rules
  prove every rule in rules { fits(rule.pattern, a) == fits(rule.pattern, b) }
}

// A number that agrees with what a step was given takes that step too. The digits that they have in
// common move with the number's length.
proof fn takes_the_same_step(
  plan: Plan,
  day: Day?,
  before: [u8],
  step: Step,
  next: TableId,
  number: [u8],
  width: Int,
  steps: Int,
) {
  require is_rewrite(plan, day, before, step, :to(next)),
    agree(number, before, width),
    width >= 33,
    steps > 0

  spec after = rewritten(plan, day, step.table, number)
  claim fate(plan, day, step.table, number, steps) == fate(plan, day, next, after, steps - 1)
  claim agree(after, step.digits.bytes, width + step.digits.size - before.size)

  table_sees_33_digits(plan, day, step.table, number, before, width)
  if rule_for(plan, day, step.table, before) is some(rule) {
    // Finding the same rule isn't enough, since it has to match too.
    pattern_sees_33_digits(rule.pattern, number, before, width)
  }
}

spec fn rewritten(plan: Plan, day: Day?, table: TableId, number: [u8]) -> [u8] {
  rule = rule_for(plan, day, table, number) else return number
  rule.add.bytes + number[min(rule.strip, number.size)..]
}

// A lap never ends

// A number that agrees with a step of a lap goes around forever. They have 33 digits in common
// where the lap is shortest, and more elsewhere.
proof fn stays_on_lap(
  plan: Plan,
  day: Day?,
  start: TableId,
  dialed: [u8],
  trail: [Step],
  end: TableId,
  lines: [Int],
  at: Int,
  number: [u8],
  steps: Int,
) {
  require is_route(plan, day, start, dialed, trail, :to(end)), is_lap(trail, lines)

  spec first = trail.size - lines.size - 1

  require first <= at < trail.size

  spec width = 33 + trail[at].digits.size - fewest_digits(trail, first, trail.size - 1)

  require agree(number, trail[at].digits.bytes, width)

  claim fate(plan, day, sent_to(trail, at, end), number, steps) is :going_on

  decreases (max(steps, 0), at)

  if at == trail.size - 1 {
    // The two ends of the lap are on one line, so they're one rule, and go to one table.
    step_of_route(plan, day, start, dialed, trail, end, first)
    stays_on_lap(plan, day, start, dialed, trail, end, lines, first, number, steps)
  } else if steps > 0 {
    step = trail[at + 1]
    step_of_route(plan, day, start, dialed, trail, end, at + 1)
    takes_the_same_step(
      plan,
      day,
      trail[at].digits.bytes,
      step,
      sent_to(trail, at + 1, end),
      number,
      width,
      steps,
    )
    stays_on_lap(
      plan,
      day,
      start,
      dialed,
      trail,
      end,
      lines,
      at + 1,
      rewritten(plan, day, step.table, number),
      steps - 1,
    )
  }
}

pub proof fn lap_never_ends(
  plan: Plan,
  day: Day?,
  start: TableId,
  dialed: [u8],
  trail: [Step],
  lines: [Int],
  steps: Int,
) {
  require is_under_way(plan, day, start, dialed, trail), is_lap(trail, lines)
  claim fate(plan, day, start, dialed, steps) is :going_on

  prove every end: TableId {
    if is_route(plan, day, start, dialed, trail, :to(end)) {
      fate(plan, day, start, dialed, steps) is :going_on
    }
  } by {
    fate_follows_route(plan, day, start, dialed, trail, end, steps)
    stays_on_lap(
      plan,
      day,
      start,
      dialed,
      trail,
      end,
      lines,
      trail.size - 1,
      digits_after(dialed, trail),
      steps - trail.size,
    )
  }
}

// No lap is missed

// If a number has come around, then it has at the next step too.
proof fn lap_moves_on(
  plan: Plan,
  day: Day?,
  start: TableId,
  dialed: [u8],
  trail: [Step],
  end: TableId,
  first: Int,
  last: Int,
) {
  require is_route(plan, day, start, dialed, trail, :to(end))
  require comes_around(trail, first, last), last + 1 < trail.size
  claim comes_around(trail, first + 1, last + 1)

  step_of_route(plan, day, start, dialed, trail, end, first)
  step_of_route(plan, day, start, dialed, trail, end, last)
  prove trail[first + 1].table == trail[last + 1].table
  step_of_route(plan, day, start, dialed, trail, end, first + 1)
  step_of_route(plan, day, start, dialed, trail, end, last + 1)
  before = trail[first].digits.bytes
  after = trail[last].digits.bytes
  width = 33 + before.size - fewest_digits(trail, first, last)
  table_sees_33_digits(plan, day, trail[first + 1].table, after, before, width)

  // The new lap uncovers no digit that the old one didn't.
  prove fewest_digits(trail, first, last) <= fewest_digits(trail, first + 1, last + 1)
}

pub proof fn lap_lasts_to_the_end(
  plan: Plan,
  day: Day?,
  start: TableId,
  dialed: [u8],
  trail: [Step],
  first: Int,
  last: Int,
) {
  require is_under_way(plan, day, start, dialed, trail), comes_around(trail, first, last)
  claim ends_in_lap(trail)
  decreases trail.size - last

  if last + 1 < trail.size {
    prove every end: TableId {
      if is_route(plan, day, start, dialed, trail, :to(end)) {
        comes_around(trail, first + 1, last + 1)
      }
    } by {
      lap_moves_on(plan, day, start, dialed, trail, end, first, last)
    }

    lap_lasts_to_the_end(plan, day, start, dialed, trail, first + 1, last + 1)
  }
}
