// What follows from the terms in meaning.stet.

import ./days { Day }
import ./meaning {
  all_digits, comes_around, comes_to, cutter, has_trim, digits_after, ends_in_lap, fate,
  fewest_digits, fits, is_call_type, is_changed_by_cut, is_in_force, is_lap, is_origin, is_rewrite,
  is_route, is_stopped_at_cut, is_stopped_by_dates, is_too_short, is_true_reason, is_under_way,
  listing, matches, rewrites_in, rule_for, takes, taking_section, trimmed, type_ahead, type_given,
}
import ./plan { Origin, Plan, TableId }
import ./rule { Next, Pattern }
import ./walk { End, Reason, Step, Walk }

// These two show that `fits` means what README.md says: the number matches, or would match with
// more digits.
pub proof fn fits_if_it_could_match(pattern: Pattern, number: [u8], more: [u8]) {
  claim if matches(pattern, number + more) { fits(pattern, number) }

  if matches(pattern, number + more) {
    width = min(pattern.low.size, number.size)
    front = (number + more)[..pattern.low.size]
    prefixes_keep_order(pattern.low.bytes, front, width)
    prefixes_keep_order(front, pattern.high.bytes, width)
  }
}

pub proof fn could_match_if_it_fits(pattern: Pattern, number: [u8]) {
  spec more = least_completion(pattern, number)
  claim if fits(pattern, number) { all_digits(more) and matches(pattern, number + more) }

  low = pattern.low.bytes
  high = pattern.high.bytes
  front = (number + more)[..low.size]
  if fits(pattern, number) and number.size < low.size and number != low[..number.size] {
    less_before(front, low, number.size)
    if number == high[..number.size] {
      less_past(high, front, number.size)
      between_zeros_and_nines(high[number.size..])
    } else {
      less_before(high, front, number.size)
    }
  }
}

// The rest of the range's low end, if the number begins it, and then zeros up to the least length.
spec fn least_completion(pattern: Pattern, number: [u8]) -> [u8] {
  low = pattern.low.bytes
  rest = low[if number.is_prefix_of(low) { number.size } else { low.size }..]
  rest + repeated_byte('0', max(0, pattern.shortest - number.size - rest.size))
}

proof fn prefixes_keep_order(a: [u8], b: [u8], width: Int) {
  require a <= b, 0 <= width <= a.size, width <= b.size
  claim a[..width] <= b[..width]
}

pub proof fn between_zeros_and_nines(digits: [u8]) {
  require all_digits(digits)
  claim repeated_byte('0', digits.size) <= digits <= repeated_byte('9', digits.size)

  if digits.size > 0 { between_zeros_and_nines(digits[1..]) }
}

// A number that's cut short doesn't fall through to a rule below the one for the whole number.
pub proof fn found_no_later(plan: Plan, day: Day?, table: TableId, number: [u8], more: [u8]) {
  require table < plan.tables.size
  claim every rule in plan.tables[table].rules {
    if is_in_force(rule, day) and matches(rule.pattern, number + more) {
      rule_for(plan, day, table, number) is some(found) and found.line <= rule.line
    }
  } by {
    fits_if_it_could_match(rule.pattern, number, more)
  }
}

pub proof fn listed_is_international(plan: Plan, day: Day?, origin: Origin, digits: [u8]) {
  claim if is_origin(plan.tables, origin) and listing(plan, day, origin, digits) is not none {
    1 <= digits.size <= 15 and digits[0] != '0'
  }

  if is_origin(plan.tables, origin) and listing(plan, day, origin, digits) is some(rule) {
    low = rule.pattern.low.bytes
    prove low[0] > '0'
  }
}

// Looking up what's left of a number from the top never cuts it again.
pub proof fn one_cut_is_enough(plan: Plan, day: Day?, origin: Origin, number: [u8]) {
  claim if trimmed(plan, day, origin, number) is some(left) {
    cutter(plan, day, origin, left) is none
  }
}

pub proof fn cutter_matches_what_is_left(plan: Plan, day: Day?, origin: Origin, number: [u8]) {
  claim if cutter(plan, day, origin, number) is some(rule)
      and trimmed(plan, day, origin, number) is some(left) {
    plan.tables[taking_section(plan, day, origin, number)].rules.has(rule)
      and is_in_force(rule, day)
      and matches(rule.pattern, left)
  }
}

// For a plan without `trim`, the claims that allow for a cut allow for none.
pub proof fn no_cut_without_trim(plan: Plan, day: Day?, origin: Origin, number: [u8]) {
  claim if not has_trim(plan) { cutter(plan, day, origin, number) is none }
}

pub proof fn given_type_is_named(plan: Plan, day: Day?, dialed: [u8], trail: [Step]) {
  claim if type_given(plan, day, dialed, trail) is some(name) { is_call_type(plan.tables, name) }
}

// A number's fate is that of the digits at the end of its trail.
pub proof fn fate_follows_route(
  plan: Plan,
  day: Day?,
  start: TableId,
  dialed: [u8],
  trail: [Step],
  table: TableId,
  steps: Int,
) {
  require is_route(plan, day, start, dialed, trail, :to(table))
  claim fate(plan, day, start, dialed, steps)
    == fate(plan, day, table, digits_after(dialed, trail), steps - trail.size)

  if trail.last() is some(last) {
    fate_follows_route(plan, day, start, dialed, trail[..trail.size - 1], last.table, steps)
  }
}

// Where a step of a route sent the number.
spec fn sent_to(trail: [Step], at: Int, end: TableId) -> TableId {
  if 0 <= at + 1 < trail.size { trail[at + 1].table } else { end }
}

// What a step of a route was given.
spec fn given_to(dialed: [u8], trail: [Step], at: Int) -> [u8] {
  if 0 <= at - 1 < trail.size { trail[at - 1].digits.bytes } else { dialed }
}

proof fn step_of_route(
  plan: Plan,
  day: Day?,
  start: TableId,
  dialed: [u8],
  trail: [Step],
  end: TableId,
  at: Int,
) {
  require is_route(plan, day, start, dialed, trail, :to(end)), 0 <= at < trail.size
  claim is_rewrite(plan, day, given_to(dialed, trail, at), trail[at], :to(sent_to(trail, at, end)))
  decreases trail.size

  if at < trail.size - 1 {
    step_of_route(
      plan,
      day,
      start,
      dialed,
      trail[..trail.size - 1],
      trail[trail.size - 1].table,
      at,
    )
  }
}

// The numbers are equal, or have their first `width` digits in common.
spec fn agree(a: [u8], b: [u8], width: Int) -> Bool {
  a == b or (0 <= width <= a.size and width <= b.size and a[..width] == b[..width])
}

// A pattern reads at most 32 digits, and whether there are more.
proof fn pattern_sees_33_digits(pattern: Pattern, a: [u8], b: [u8], width: Int) {
  require agree(a, b, width), width >= 33
  claim fits(pattern, a) == fits(pattern, b) and matches(pattern, a) == matches(pattern, b)
}

proof fn table_sees_33_digits(plan: Plan, day: Day?, table: TableId, a: [u8], b: [u8], width: Int) {
  require agree(a, b, width), width >= 33, table < plan.tables.size
  claim rule_for(plan, day, table, a) == rule_for(plan, day, table, b)

  rules = plan.tables[table].rules
  prove every rule in rules { fits(rule.pattern, a) == fits(rule.pattern, b) }
}

// A number that agrees with what a step was given takes that step too. The digits that they have in
// common move with the number's length.
proof fn takes_the_same_step(
  plan: Plan,
  day: Day?,
  before: [u8],
  step: Step,
  next: TableId,
  number: [u8],
  width: Int,
  steps: Int,
) {
  require is_rewrite(plan, day, before, step, :to(next)),
    agree(number, before, width),
    width >= 33,
    steps > 0

  spec after = rewritten(plan, day, step.table, number)
  claim fate(plan, day, step.table, number, steps) == fate(plan, day, next, after, steps - 1)
  claim agree(after, step.digits.bytes, width + step.digits.size - before.size)

  table_sees_33_digits(plan, day, step.table, number, before, width)
  if rule_for(plan, day, step.table, before) is some(rule) {
    // Finding the same rule isn't enough, since it has to match too.
    pattern_sees_33_digits(rule.pattern, number, before, width)
  }
}

spec fn rewritten(plan: Plan, day: Day?, table: TableId, number: [u8]) -> [u8] {
  rule = rule_for(plan, day, table, number) else return number
  rule.add.bytes + number[min(rule.strip, number.size)..]
}

// A number that agrees with a step of a lap goes around forever. They have 33 digits in common
// where the lap is shortest, and more elsewhere.
proof fn stays_on_lap(
  plan: Plan,
  day: Day?,
  start: TableId,
  dialed: [u8],
  trail: [Step],
  end: TableId,
  lines: [Int],
  at: Int,
  number: [u8],
  steps: Int,
) {
  require is_route(plan, day, start, dialed, trail, :to(end)), is_lap(trail, lines)

  spec first = trail.size - lines.size - 1

  require first <= at < trail.size

  spec width = 33 + trail[at].digits.size - fewest_digits(trail, first, trail.size - 1)

  require agree(number, trail[at].digits.bytes, width)

  claim fate(plan, day, sent_to(trail, at, end), number, steps) is :going_on

  decreases (max(steps, 0), at)

  if at == trail.size - 1 {
    // The two ends of the lap are on one line, so they're one rule, and go to one table.
    step_of_route(plan, day, start, dialed, trail, end, first)
    stays_on_lap(plan, day, start, dialed, trail, end, lines, first, number, steps)
  } else if steps > 0 {
    step = trail[at + 1]
    step_of_route(plan, day, start, dialed, trail, end, at + 1)
    takes_the_same_step(
      plan,
      day,
      trail[at].digits.bytes,
      step,
      sent_to(trail, at + 1, end),
      number,
      width,
      steps,
    )
    stays_on_lap(
      plan,
      day,
      start,
      dialed,
      trail,
      end,
      lines,
      at + 1,
      rewritten(plan, day, step.table, number),
      steps - 1,
    )
  }
}

pub proof fn lap_never_ends(
  plan: Plan,
  day: Day?,
  start: TableId,
  dialed: [u8],
  trail: [Step],
  lines: [Int],
  steps: Int,
) {
  require is_under_way(plan, day, start, dialed, trail), is_lap(trail, lines)
  claim fate(plan, day, start, dialed, steps) is :going_on

  prove every end: TableId {
    if is_route(plan, day, start, dialed, trail, :to(end)) {
      fate(plan, day, start, dialed, steps) is :going_on
    }
  } by {
    fate_follows_route(plan, day, start, dialed, trail, end, steps)
    stays_on_lap(
      plan,
      day,
      start,
      dialed,
      trail,
      end,
      lines,
      trail.size - 1,
      digits_after(dialed, trail),
      steps - trail.size,
    )
  }
}

// If a number has come around, then it has at the next step too.
proof fn lap_moves_on(
  plan: Plan,
  day: Day?,
  start: TableId,
  dialed: [u8],
  trail: [Step],
  end: TableId,
  first: Int,
  last: Int,
) {
  require is_route(plan, day, start, dialed, trail, :to(end))
  require comes_around(trail, first, last), last + 1 < trail.size
  claim comes_around(trail, first + 1, last + 1)

  step_of_route(plan, day, start, dialed, trail, end, first)
  step_of_route(plan, day, start, dialed, trail, end, last)
  prove trail[first + 1].table == trail[last + 1].table
  step_of_route(plan, day, start, dialed, trail, end, first + 1)
  step_of_route(plan, day, start, dialed, trail, end, last + 1)
  before = trail[first].digits.bytes
  after = trail[last].digits.bytes
  width = 33 + before.size - fewest_digits(trail, first, last)
  table_sees_33_digits(plan, day, trail[first + 1].table, after, before, width)

  // The new lap uncovers no digit that the old one didn't.
  prove fewest_digits(trail, first, last) <= fewest_digits(trail, first + 1, last + 1)
}

pub proof fn lap_lasts_to_the_end(
  plan: Plan,
  day: Day?,
  start: TableId,
  dialed: [u8],
  trail: [Step],
  first: Int,
  last: Int,
) {
  require is_under_way(plan, day, start, dialed, trail), comes_around(trail, first, last)
  claim ends_in_lap(trail)
  decreases trail.size - last

  if last + 1 < trail.size {
    prove every end: TableId {
      if is_route(plan, day, start, dialed, trail, :to(end)) {
        comes_around(trail, first + 1, last + 1)
      }
    } by {
      lap_moves_on(plan, day, start, dialed, trail, end, first, last)
    }

    lap_lasts_to_the_end(plan, day, start, dialed, trail, first + 1, last + 1)
  }
}

// No route goes on after `done`, so a cut can't be taken for a rewrite.
pub proof fn done_is_last(
  plan: Plan,
  day: Day?,
  start: TableId,
  dialed: [u8],
  route: [Step],
  trail: [Step],
) {
  require is_route(plan, day, start, dialed, route, :done)
  claim if trail.last() is some(step) and trail == route + [step] {
    not is_route(plan, day, start, dialed, trail, :done)
  }
}

// A route that ends settles the number's fate, if it's short enough.
pub proof fn fate_of_route(
  plan: Plan,
  day: Day?,
  start: TableId,
  dialed: [u8],
  trail: [Step],
  next: Next,
) {
  require is_route(plan, day, start, dialed, trail, next), next is :done | :reject
  claim match fate(plan, day, start, dialed, 10_000) {
    :done(digits) => next is :done and digits == digits_after(dialed, trail)
    :stopped => next is :reject
    :going_on => trail.size > 10_000
  }

  if trail.last() is some(last) {
    fate_follows_route(plan, day, start, dialed, trail[..trail.size - 1], last.table, 10_000)
  }
}

// A walk is done exactly if reading the tables for 10,000 steps is, and with the same digits.
pub proof fn fate_of_walk(
  plan: Plan,
  day: Day?,
  start: TableId,
  dialed: [u8],
  walk: Walk,
  end: End,
) {
  require is_route(plan, day, start, dialed, walk.trail, walk.next(end)), walk.trail.size <= 10_000
  require walk.digits.bytes == digits_after(dialed, walk.trail)
  require if end is :stopped(reason) { walk.is_stopped_by(plan, day, reason) }
  require if end is :stopped(:looping(lines)) { is_lap(walk.trail, lines) }

  spec found = fate(plan, day, start, dialed, 10_000)
  claim if end is :done { found == :done(walk.digits.bytes) } else { found is not :done(_) }

  if walk.next(end) is :to(table) {
    fate_follows_route(plan, day, start, dialed, walk.trail, table, 10_000)
  } else {
    fate_of_route(plan, day, start, dialed, walk.trail, walk.next(end))
  }

  if end is :stopped(:looping(lines)) {
    lap_never_ends(plan, day, start, dialed, walk.trail, lines, 10_000)
  }
}

// A route gives the type that reading the tables does, unless a rule after it gives another.
pub proof fn type_of_route(
  plan: Plan,
  day: Day?,
  start: TableId,
  dialed: [u8],
  trail: [Step],
  next: Next,
) {
  require is_route(plan, day, start, dialed, trail, next), trail.size <= 10_000

  spec given = type_given(plan, day, dialed, trail)
  claim type_ahead(plan, day, start, dialed, 10_000)
    == if next is :to(table) {
      type_ahead(plan, day, table, digits_after(dialed, trail), 10_000 - trail.size) else given
    } else {
      given
    }

  if trail.last() is some(last) {
    type_of_route(plan, day, start, dialed, trail[..trail.size - 1], :to(last.table))
  }
}

spec fn is_billable(plan: Plan, day: Day?, origin: Origin, dialed: [u8]) -> Bool {
  fate(plan, day, origin.start, dialed, 10_000) is :done(whole)
    and trimmed(plan, day, origin, whole) is some(digits)
    and listing(plan, day, origin, digits) is not none
    and not is_changed_by_cut(plan, day, origin, dialed)
}

// A call isn't billable if it comes to a table that has no rule that takes it, or that rejects
// it.
proof fn dead_end(
  plan: Plan,
  day: Day?,
  origin: Origin,
  dialed: [u8],
  trail: [Step],
  table: TableId,
) {
  require all_digits(dialed), comes_to(plan, day, origin, dialed, trail, table)

  spec digits = digits_after(dialed, trail)

  require if rule_for(plan, day, table, digits) is some(rule) {
    not takes(rule, day, digits) or rule.next is :reject
  }

  claim not is_billable(plan, day, origin, dialed)

  if is_route(plan, day, origin.start, dialed, trail, :to(table)) {
    fate_follows_route(plan, day, origin.start, dialed, trail, table, 10_000)
  } else {
    rewrites = rewrites_in(plan, day, origin, dialed, trail)
    fate_of_route(plan, day, origin.start, dialed, rewrites, :done)
  }
}

pub proof fn reason_rules_out_billing(
  plan: Plan,
  day: Day?,
  origin: Origin,
  dialed: [u8],
  trail: [Step],
  reason: Reason,
) {
  require all_digits(dialed),
    dialed.size <= 32,
    is_true_reason(plan, day, origin, dialed, trail, reason)
  claim not is_billable(plan, day, origin, dialed)

  match reason {
    :no_rule(table) => dead_end(plan, day, origin, dialed, trail, table)
    :incomplete(line) | :needs_date(line) => {
      if is_stopped_at_cut(plan, day, origin, dialed, trail, line) {
        fate_of_route(plan, day, origin.start, dialed, trail, :done)
      }

      prove every table: TableId {
        if comes_to(plan, day, origin, dialed, trail, table)
            and (is_too_short(plan, day, table, digits_after(dialed, trail), line)
              or is_stopped_by_dates(plan, day, table, digits_after(dialed, trail), line)) {
          not is_billable(plan, day, origin, dialed)
        }
      } by {
        dead_end(plan, day, origin, dialed, trail, table)
      }
    }
    :rejected(_) =>
      dead_end(plan, day, origin, dialed, trail[..trail.size - 1], trail[trail.size - 1].table)
    :looping(lines) => lap_never_ends(plan, day, origin.start, dialed, trail, lines, 10_000)
    :too_many_steps => {
      prove every table: TableId {
        if is_route(plan, day, origin.start, dialed, trail, :to(table)) {
          not is_billable(plan, day, origin, dialed)
        }
      } by {
        fate_follows_route(plan, day, origin.start, dialed, trail, table, 10_000)
      }
    }
    :unknown_origin | :not_a_number | :too_long | :bad_date | :extra_digits => {}
  }
}
