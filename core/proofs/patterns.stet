// What it means for a number to fit a rule's pattern, and what follows for the rule that's found.

import ../days { Day }
import ../meaning { all_digits, fits, is_in_force, is_origin, listing, matches, rule_for }
import ../plan { Origin, Plan, TableId }
import ../rule { Pattern }

// These two show that `fits` means what README.md says: the number matches, or would match with
// more digits.
pub proof fn fits_if_it_could_match(pattern: Pattern, number: [u8], more: [u8]) {
  claim if matches(pattern, number + more) { fits(pattern, number) }

  if matches(pattern, number + more) {
    width = min(pattern.low.size, number.size)
    front = (number + more)[..pattern.low.size]
    prefixes_keep_order(pattern.low.bytes, front, width)
    prefixes_keep_order(front, pattern.high.bytes, width)
  }
}

pub proof fn could_match_if_it_fits(pattern: Pattern, number: [u8]) {
  spec more = least_completion(pattern, number)
  claim if fits(pattern, number) { all_digits(more) and matches(pattern, number + more) }

  low = pattern.low.bytes
  high = pattern.high.bytes
  front = (number + more)[..low.size]
  if fits(pattern, number) and number.size < low.size and number != low[..number.size] {
    less_before(front, low, number.size)
    if number == high[..number.size] {
      less_past(high, front, number.size)
      between_zeros_and_nines(high[number.size..])
    } else {
      less_before(high, front, number.size)
    }
  }
}

// The rest of the range's low end, if the number begins it, and then zeros up to the least length.
spec fn least_completion(pattern: Pattern, number: [u8]) -> [u8] {
  low = pattern.low.bytes
  rest = low[if number.is_prefix_of(low) { number.size } else { low.size }..]
  rest + repeated_byte('0', max(0, pattern.shortest - number.size - rest.size))
}

proof fn prefixes_keep_order(a: [u8], b: [u8], width: Int) {
  require a <= b, 0 <= width <= a.size, width <= b.size
  claim a[..width] <= b[..width]
}

pub proof fn between_zeros_and_nines(digits: [u8]) {
  require all_digits(digits)
  claim repeated_byte('0', digits.size) <= digits <= repeated_byte('9', digits.size)

  if digits.size > 0 { between_zeros_and_nines(digits[1..]) }
}

// An incomplete number doesn't fall through to a rule below the one for the whole number.
pub proof fn found_no_later(plan: Plan, day: Day?, table: TableId, number: [u8], more: [u8]) {
  require table < plan.tables.size
  claim every rule in plan.tables[table].rules {
    if is_in_force(rule, day) and matches(rule.pattern, number + more) {
      rule_for(plan, day, table, number) is some(found) and found.line <= rule.line
    }
  } by {
    fits_if_it_could_match(rule.pattern, number, more)
  }
}

pub proof fn listed_is_international(plan: Plan, day: Day?, origin: Origin, digits: [u8]) {
  claim if is_origin(plan.tables, origin) and listing(plan, day, origin, digits) is not none {
    1 <= digits.size <= 15 and digits[0] != '0'
  }

  if is_origin(plan.tables, origin) and listing(plan, day, origin, digits) is some(rule) {
    low = rule.pattern.low.bytes
    prove low[0] > '0'
  }
}
