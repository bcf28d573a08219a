// What follows from the terms in meaning.stet.

import ./meaning { is_call_type, is_destination, is_origin, listing, type_given }
import ./plan { Origin, Plan }
import ./walk { Step }

pub proof fn listed_is_international(plan: Plan, origin: Origin, digits: [u8]) {
  claim if is_origin(plan.tables, origin) and listing(plan, origin, digits) is not none {
    1 <= digits.size <= 15 and digits[0] != '0'
  }

  if is_origin(plan.tables, origin) and listing(plan, origin, digits) is some(rule) {
    prove is_destination(rule)
    low = rule.pattern.low.bytes
    prove low[0] > '0'
    prove low[0] <= digits[..low.size][0]
  }
}

pub proof fn given_type_is_named(plan: Plan, dialed: [u8], trail: [Step]) {
  claim if type_given(plan, dialed, trail) is some(name) { is_call_type(plan.tables, name) }
}
