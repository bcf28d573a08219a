// Why a call that's set aside for a true reason couldn't have been billed.

import ../days { Day }
import ../meaning {
  all_digits, comes_to, digits_after, fate, is_changed_by_cut, is_route, is_stopped_at_cut,
  is_stopped_by_dates, is_too_short, is_true_reason, listing, rewrites_in, rule_for, takes, trimmed,
}
import ../plan { Origin, Plan, TableId }
import ../walk { Reason, Step }
import ./laps { lap_never_ends }
import ./trails { fate_follows_route, fate_of_route }

spec fn is_billable(plan: Plan, day: Day?, origin: Origin, dialed: [u8]) -> Bool {
  fate(plan, day, origin.start, dialed, 10_000) is :done(whole)
    and trimmed(plan, day, origin, whole) is some(digits)
    and listing(plan, day, origin, digits) is not none
    and not is_changed_by_cut(plan, day, origin, dialed)
}

// A call isn't billable if it comes to a table that has no rule that takes it, or that rejects
// it.
proof fn dead_end(
  plan: Plan,
  day: Day?,
  origin: Origin,
  dialed: [u8],
  trail: [Step],
  table: TableId,
) {
  require all_digits(dialed), comes_to(plan, day, origin, dialed, trail, table)

  spec digits = digits_after(dialed, trail)

  require if rule_for(plan, day, table, digits) is some(rule) {
    not takes(rule, day, digits) or rule.next is :reject
  }

  claim not is_billable(plan, day, origin, dialed)

  if is_route(plan, day, origin.start, dialed, trail, :to(table)) {
    fate_follows_route(plan, day, origin.start, dialed, trail, table, 10_000)
  } else {
    rewrites = rewrites_in(plan, day, origin, dialed, trail)
    fate_of_route(plan, day, origin.start, dialed, rewrites, :done)
  }
}

pub proof fn reason_rules_out_billing(
  plan: Plan,
  day: Day?,
  origin: Origin,
  dialed: [u8],
  trail: [Step],
  reason: Reason,
) {
  require all_digits(dialed),
    dialed.size <= 32,
    is_true_reason(plan, day, origin, dialed, trail, reason)
  claim not is_billable(plan, day, origin, dialed)

  match reason {
    :no_rule(table) => dead_end(plan, day, origin, dialed, trail, table)
    :incomplete(line) | :needs_date(line) => {
      if is_stopped_at_cut(plan, day, origin, dialed, trail, line) {
        fate_of_route(plan, day, origin.start, dialed, trail, :done)
      }

      prove every table: TableId {
        if comes_to(plan, day, origin, dialed, trail, table)
            and (is_too_short(plan, day, table, digits_after(dialed, trail), line)
              or is_stopped_by_dates(plan, day, table, digits_after(dialed, trail), line)) {
          not is_billable(plan, day, origin, dialed)
        }
      } by {
        dead_end(plan, day, origin, dialed, trail, table)
      }
    }
    :rejected(_) =>
      dead_end(plan, day, origin, dialed, trail[..trail.size - 1], trail[trail.size - 1].table)
    :looping(lines) => lap_never_ends(plan, day, origin.start, dialed, trail, lines, 10_000)
    :too_many_steps => {
      prove every table: TableId {
        if is_route(plan, day, origin.start, dialed, trail, :to(table)) {
          not is_billable(plan, day, origin, dialed)
        }
      } by {
        fate_follows_route(plan, day, origin.start, dialed, trail, table, 10_000)
      }
    }
    :unknown_origin | :not_a_number | :too_long | :bad_date | :extra_digits => {}
  }
}
