// What follows from the terms in meaning.stet.

import ./meaning { is_destination, is_origin, listing }
import ./plan { Origin, Plan }

pub proof fn listed_is_international(plan: Plan, origin: Origin, digits: [u8]) {
  claim if is_origin(plan.tables, origin) and listing(plan, origin, digits) is not none {
    1 <= digits.size <= 15 and digits[0] != '0'
  }

  if is_origin(plan.tables, origin) and listing(plan, origin, digits) is some(rule) {
    prove is_destination(rule)
    low = rule.pattern.low.bytes
    prove low[0] > '0'
    prove low[0] <= digits[..low.size][0]
  }
}
