// Why a billed call goes the same way on another day, or in another plan, that finds the same
// rules.

import ../days { Day }
import ../meaning {
  cutter, fate, first_fit, first_taker, is_changed_by_cut, is_plan_of_day, is_route, lacks_day,
  listing, numbers_for, rule_for, rules_of_day, taker_for, takes, taking_section, trimmed,
  type_ahead, type_given, without_dates,
}
import ../plan { Origin, Plan, TableId }
import ../rule { Next, Rule }
import ../walk { Step }

// If the first is no rule, or one that a call may use, then the other is the same but for its
// dates.
spec fn is_followed(found: Rule?, day: Day?, other: Rule?, other_day: Day?) -> Bool {
  rule = found else return other is none
  lacks_day(rule, day)
    or (other is some(same)
      and without_dates(same) == without_dates(rule)
      and not lacks_day(same, other_day))
}

// A number's fate knows no limit on its length, but `every number: [u8]` would have one.
spec data Number { digits: List<u8> }

pub spec fn follows(plan: Plan, day: Day?, other: Plan, other_day: Day?) -> Bool {
  every table: TableId {
    every number: Number {
      is_followed(
        rule_for(plan, day, table, number.digits),
        day,
        rule_for(other, other_day, table, number.digits),
        other_day,
      )
        and is_followed(
          taker_for(plan, day, table, number.digits),
          day,
          taker_for(other, other_day, table, number.digits),
          other_day,
        )
    }
  }
}

pub proof fn any_day_follows_no_day(plan: Plan, day: Day) { claim follows(plan, none, plan, day) }

proof fn first_of_day(rules: [Rule], day: Day, number: [u8]) {
  spec plain = rules_of_day(rules, day)
  claim if first_fit(rules, day, number) is some(at) {
    first_fit(plain, none, number) is some(same) and plain[same] == without_dates(rules[at])
  } else {
    first_fit(plain, none, number) is none
  }

  claim if first_taker(rules, day, number) is some(at) {
    first_taker(plain, none, number) is some(same) and plain[same] == without_dates(rules[at])
  } else {
    first_taker(plain, none, number) is none
  }

  if rules.size > 0 { first_of_day(rules[..rules.size - 1], day, number) }
}

pub proof fn plan_of_day_follows(plan: Plan, day: Day, plain: Plan) {
  require is_plan_of_day(plan, day, plain)
  claim follows(plan, day, plain, none) and follows(plain, none, plan, day)

  prove every table: TableId {
    every number: Number {
      digits = number.digits
      rule_for(plain, none, table, digits) == rule_for(plan, day, table, digits).map(without_dates)
        and taker_for(plain, none, table, digits)
          == taker_for(plan, day, table, digits).map(without_dates)
    }
  } by {
    if table < plan.tables.size { first_of_day(plan.tables[table].rules, day, number.digits) }
  }
}

pub proof fn listing_carries_over(
  plan: Plan,
  day: Day?,
  other: Plan,
  other_day: Day?,
  origin: Origin,
  number: [u8],
) {
  require follows(plan, day, other, other_day)
  claim if listing(plan, day, origin, number) is some(rule) {
    listing(other, other_day, origin, number) is some(same)
      and without_dates(same) == without_dates(rule)
      and numbers_for(other, other_day, origin, number) == numbers_for(plan, day, origin, number)
  }
}

pub proof fn cut_carries_over(
  plan: Plan,
  day: Day?,
  other: Plan,
  other_day: Day?,
  origin: Origin,
  number: [u8],
) {
  require follows(plan, day, other, other_day)
  claim if trimmed(plan, day, origin, number) is some(left)
      and listing(plan, day, origin, left) is not none {
    trimmed(other, other_day, origin, number) == left
      and cutter(other, other_day, origin, number)?.line == cutter(plan, day, origin, number)?.line
      and taking_section(other, other_day, origin, number)
        == taking_section(plan, day, origin, number)
  }
}

pub proof fn route_carries_over(
  plan: Plan,
  day: Day?,
  other: Plan,
  other_day: Day?,
  start: TableId,
  dialed: [u8],
  trail: [Step],
  next: Next,
) {
  require follows(plan, day, other, other_day), is_route(plan, day, start, dialed, trail, next)
  claim is_route(other, other_day, start, dialed, trail, next)
  claim type_given(other, other_day, dialed, trail) == type_given(plan, day, dialed, trail)

  if trail.last() is some(last) {
    route_carries_over(
      plan,
      day,
      other,
      other_day,
      start,
      dialed,
      trail[..trail.size - 1],
      :to(last.table),
    )
  }
}

proof fn fate_carries_over(
  plan: Plan,
  day: Day?,
  other: Plan,
  other_day: Day?,
  table: TableId,
  number: Number,
  steps: Int,
) {
  require follows(plan, day, other, other_day)

  spec digits = number.digits
  claim if fate(plan, day, table, digits, steps) is :done(_) {
    fate(other, other_day, table, digits, steps) == fate(plan, day, table, digits, steps)
      and type_ahead(other, other_day, table, digits, steps)
        == type_ahead(plan, day, table, digits, steps)
  }

  decreases steps

  if steps > 0 and rule_for(plan, day, table, digits) is some(rule) and takes(rule, day, digits) {
    prove is_followed(rule, day, rule_for(other, other_day, table, digits), other_day)
    :to(next) = rule.next else return
    rewritten = Number { digits: rule.add.bytes + digits[rule.strip..] }
    fate_carries_over(plan, day, other, other_day, next, rewritten, steps - 1)
  }
}

pub proof fn harmless_cut_carries_over(
  plan: Plan,
  day: Day?,
  other: Plan,
  other_day: Day?,
  origin: Origin,
  dialed: [u8],
  whole: [u8],
) {
  require follows(plan, day, other, other_day)
  require fate(plan, day, origin.start, dialed, 10_000) == :done(whole)
  claim if trimmed(plan, day, origin, whole) is some(left)
      and listing(plan, day, origin, left) is not none
      and not is_changed_by_cut(plan, day, origin, dialed) {
    not is_changed_by_cut(other, other_day, origin, dialed)
  }

  left = trimmed(plan, day, origin, whole) else return
  fate_carries_over(plan, day, other, other_day, origin.start, Number { digits: dialed }, 10_000)
  cut_carries_over(plan, day, other, other_day, origin, whole)
  listing_carries_over(plan, day, other, other_day, origin, left)
  cut = whole.size - left.size
  if 0 < cut < dialed.size {
    shorter = Number { digits: dialed[..dialed.size - cut] }
    fate_carries_over(plan, day, other, other_day, origin.start, shorter, 10_000)
  }
}

// Of two routes of one call, the shorter is the beginning of the longer.
proof fn routes_agree(
  plan: Plan,
  day: Day?,
  start: TableId,
  dialed: [u8],
  short: [Step],
  short_next: Next,
  long: [Step],
  long_next: Next,
) {
  require is_route(plan, day, start, dialed, short, short_next),
    is_route(plan, day, start, dialed, long, long_next)
  require short.size <= long.size
  claim if short.size == long.size {
    short == long and short_next == long_next
  } else {
    short_next is :to(_)
  }

  decreases long.size

  if long.last() is some(last) {
    earlier = long[..long.size - 1]
    if short.size < long.size {
      routes_agree(plan, day, start, dialed, short, short_next, earlier, :to(last.table))
    } else {
      routes_agree(
        plan,
        day,
        start,
        dialed,
        short[..short.size - 1],
        :to(short[short.size - 1].table),
        earlier,
        :to(last.table),
      )
    }
  }
}

pub proof fn one_way_to_be_done(
  plan: Plan,
  day: Day?,
  start: TableId,
  dialed: [u8],
  a: [Step],
  b: [Step],
) {
  require is_route(plan, day, start, dialed, a, :done), is_route(plan, day, start, dialed, b, :done)
  claim a == b

  if a.size <= b.size {
    routes_agree(plan, day, start, dialed, a, :done, b, :done)
  } else {
    routes_agree(plan, day, start, dialed, b, :done, a, :done)
  }
}
