// Rewrites dialed numbers to one standard form, for a billing job in C.

// A panic would end the billing job, so no index or sum may be left to a test at run time.
must only panic explicitly

import ./core/audit
import ./core/compiler { compile }
import ./core/days { Day, read_day }
import ./core/meaning {
  all_digits, bare, comes_around, cutter, digits_after, fate, has_trim, is_changed_by_cut, is_cut,
  is_in_force, is_origin, is_plan_of_day, is_route, is_true_reason, lacks_day, leads_to_numbers,
  listing, matches, numbers_for, rewrites_in, trimmed, type_as, type_given,
}
import ./core/plan { Origin, Plan, shared_numbers }
import ./core/proofs/cuts
import ./core/proofs/dates
import ./core/proofs/laps
import ./core/proofs/patterns
import ./core/proofs/reasons
import ./core/proofs/trails
import ./core/rule { Digits, max_digits }
import ./core/walk { Reason, Step, Walk, max_steps }

// What billing needs to know: the number, as a + and its international digits, and the call type.
pub data Call { number: Text, call_type: Text }

// A number that's set aside has no destination and no call type.
pub type Outcome = standard(Call) | set_aside(Reason)

// The trail has each rule that was used, in order. For a standard number, the last of them is the
// line of `numbers` that accepted it. A line that cut digits off the number has a step of its own
// before that.
pub data Answer { outcome: Outcome, trail: List<Step> }

// Gives the standard form of a number that was dialed at an origin, such as "london/street".
// Both may be any bytes at all, as they stand in a call record. The call has no day, so it's set
// aside if a rule that's found for it has dates.
export fn normalize(plan: Plan, origin: [u8], dialed: [u8]) -> Answer {
  claim result == answer_for(plan, none, origin, dialed)
  claim terminates
  claim never panics

  answer_for(plan, none, origin, dialed)
}

// Does the same by the rules that are in force on a day, such as "2027-03-01". That may be any
// bytes too.
export fn normalize_on(plan: Plan, origin: [u8], dialed: [u8], day: [u8]) -> Answer {
  // **Bad date.** It comes before any other reason, whatever the plan.
  claim if read_day(day) is some(today) {
    result == answer_for(plan, today, origin, dialed)
  } else {
    result.outcome is :set_aside(:bad_date) and result.trail.size == 0
  }

  claim terminates
  claim never panics

  today = read_day(day) else return set_aside(:bad_date, [])
  answer_for(plan, today, origin, dialed)
}

// The claims here, and the lemmas below, are about calls both with a day and without one.
pub fn answer_for(plan: Plan, day: Day?, origin: [u8], dialed: [u8]) -> Answer {
  // **Unchanged.** A number with a + is never rewritten or cut, whatever the plan says.
  claim if dialed.starts_with("+") {
    every step in result.trail { step.digits.bytes == dialed[1..] }
      and if result.outcome is :standard(call) { call.number.bytes == dialed }
  }

  // **Accepted.** It comes back if it's listed, and only then.
  claim if dialed.starts_with("+") and plan.origins.get(origin) is some(source) {
    (result.outcome is :standard(_))
      == (all_digits(dialed[1..]) and listing(plan, day, source, dialed[1..]) is not none)
  }

  // **No guess.** A billed number is one that the origin's switch lists as whole, and the trail
  // ends with the line that does so.
  claim if result.outcome is :standard(call) {
    plan.origins.get(origin) is some(source)
      and result.trail.last() is some(last)
      and last.table == numbers_for(plan, day, source, last.digits.bytes)
      and listing(plan, day, source, last.digits.bytes)?.line == last.line
      and call.number.bytes == ['+'] + last.digits.bytes
  }

  // **Standard form.** What's billed is a + and an international number, whatever the plan says.
  claim if result.outcome is :standard(call) {
    2 <= call.number.size <= 16
      and call.number[0] == '+'
      and call.number[1] != '0'
      and all_digits(call.number.bytes[1..])
  }

  // **True trail.** The steps before that lead from the dialed digits to the billed ones.
  claim if result.outcome is :standard(call) and not dialed.starts_with("+") {
    steps = result.trail[..result.trail.size - 1]
    plan.origins.get(origin) is some(source)
      and leads_to_numbers(plan, day, source, dialed, steps)
      and call.number.bytes == ['+'] + digits_after(dialed, steps)
  }

  // **Call type.** It's from the last rewrite that gave one, or else from the line of `numbers`.
  claim if result.outcome is :standard(call) and plan.origins.get(origin) is some(source) {
    rewrites = rewrites_in(plan, day, source, dialed, result.trail[..result.trail.size - 1])
    given = type_given(plan, day, dialed, rewrites)
    call.call_type == (given else listing(plan, day, source, call.number.bytes[1..])?.call_type)
  }

  // **True reason.** A call that's set aside has a true trail too, and the line or table that its
  // reason names is the one that stopped it.
  claim if result.outcome is :set_aside(reason) {
    if plan.origins.get(origin) is some(source) {
      is_true_reason(plan, day, source, dialed, result.trail, reason)
    } else {
      reason is :unknown_origin and result.trail.size == 0
    }
  }

  // Only a number of up to 32 digits gets as far as a table.
  claim if not all_digits(bare(dialed)) or bare(dialed).size > 32 {
    result.outcome is :set_aside(:unknown_origin | :not_a_number | :too_long)
  }

  // **Always stops,** and with an answer.
  claim terminates
  claim never panics
  claim result.trail.size <= max_steps + if has_trim(plan) { 2 } else { 1 }

  source = plan.origins.get(origin) else return set_aside(:unknown_origin, [])
  after_plus = dialed.strip_prefix("+")
  digits = as_digits(after_plus else dialed) else return set_aside(:not_a_number, [])
  if digits.size > max_digits { return set_aside(:too_long, []) }
  if after_plus is not none { return look_up(plan, day, source, digits, [], none) }

  var walk = Walk { table: source.start, digits }
  match walk.finish(plan, day) {
    :done => cut_and_look_up(plan, day, source, dialed, walk)
    :stopped(reason) => set_aside(reason, take walk.trail)
  }
}

fn as_digits(bytes: [u8]) -> Digits? { Digits.of(try bytes.utf8()) }

fn set_aside(take reason: Reason, take trail: List<Step>) -> Answer {
  Answer { outcome: :set_aside(reason), trail }
}

// Accepts international digits only if the switch's `numbers`, or else the shared ones, say that
// they're a whole number.
fn look_up(
  plan: Plan,
  day: Day?,
  origin: Origin,
  digits: Digits,
  take trail: List<Step>,
  take call_type: Text?,
) -> Answer {
  proved require is_origin(plan.tables, origin)
  claim never panics

  proof patterns.listed_is_international(plan, day, origin, digits.bytes)
  is_own = plan.table(origin.numbers).find(day, digits) is not none
  table = if is_own { origin.numbers } else { shared_numbers }
  rule = plan.table(table).find(day, digits) else return set_aside(:no_rule(table), trail)
  if rule.needs_date(day) { return set_aside(:needs_date(rule.line), trail) }
  if digits.size < rule.pattern.shortest { return set_aside(:incomplete(rule.line), trail) }

  trail.push(Step { table, line: rule.line, digits })
  if rule.next is :reject { return set_aside(:rejected(rule.line), trail) }
  listed_type = rule.call_type else panic("a line of `numbers` has a type unless it rejects")
  Answer {
    outcome: :standard(Call { number: "+{digits}", call_type: call_type else listed_type }),
    trail,
  }
}

// Extra digits

// Answers a call that the tables are done with. Most calls come here, so it's inline.
inline fn cut_and_look_up(
  plan: Plan,
  day: Day?,
  origin: Origin,
  dialed: [u8],
  take walk: Walk,
) -> Answer {
  proved require all_digits(dialed), is_origin(plan.tables, origin)
  proved require is_route(plan, day, origin.start, dialed, walk.trail, :done)
  proved require walk.trail.size <= max_steps, walk.digits.bytes == digits_after(dialed, walk.trail)
  proved require walk.call_type == type_given(plan, day, dialed, walk.trail)
  claim if result.outcome is :set_aside(reason) {
    is_true_reason(plan, day, origin, dialed, result.trail, reason)
  }

  spec rewrites = walk.trail
  proof trails.fate_of_route(plan, day, origin.start, dialed, rewrites, :done)
  proof trails.type_of_route(plan, day, origin.start, dialed, rewrites, :done)
  uncut_size = walk.digits.size
  if trim(plan, day, origin, edit walk) is some(reason) {
    return set_aside(reason, take walk.trail)
  }

  proof cuts.done_is_last(plan, day, origin.start, dialed, rewrites, walk.trail)

  // Every reason from here on rests on this.
  prove leads_to_numbers(plan, day, origin, dialed, walk.trail)
    and walk.digits.bytes == digits_after(dialed, walk.trail)

  extra_count = uncut_size - walk.digits.size
  answer = look_up(plan, day, origin, walk.digits, take walk.trail, take walk.call_type)
  :standard(call) = answer.outcome else return answer
  if extra_digits_change_bill(plan, day, origin, dialed, extra_count, call) {
    return set_aside(:extra_digits, take answer.trail)
  }

  answer
}

// Extra digits could take a call past a rule that bars it, redirects it or gives it a type. So if
// some were cut, the call without that many of its last dialed digits has to be billed the same.
fn extra_digits_change_bill(
  plan: Plan,
  day: Day?,
  origin: Origin,
  dialed: [u8],
  extra_count: Size,
  billed: Call,
) -> Bool {
  proved require all_digits(dialed), is_origin(plan.tables, origin)

  if extra_count == 0 { return false }
  extra_count >= dialed.size
    or uncut_call(plan, day, origin, dialed[..dialed.size - extra_count]) != billed
}

// Cuts the number if the line of `numbers` that takes it is for shorter ones, or gives a reason to
// set the call aside. That line matches what's left, and an earlier one that would cut that would
// have taken the whole number, so there's never a second cut.
fn trim(plan: Plan, day: Day?, origin: Origin, edit walk: Walk) -> Reason? {
  spec before = old walk
  spec cutting = cutter(plan, day, origin, before.digits.bytes)

  claim if cutting is some(rule) and lacks_day(rule, day) {
    result is some(:needs_date(line)) and line == rule.line
  } else {
    result is none
  }

  claim if cutting is not none and result is none {
    walk.trail.last() is some(step)
      and is_cut(plan, day, origin, before.digits.bytes, step)
      and walk.trail == before.trail + [step]
      and walk.digits == step.digits
      and walk.call_type == before.call_type
  } else {
    identical(walk, before)
  }

  own = plan.table(origin.numbers)
  if not own.has_trim() and not plan.table(shared_numbers).has_trim() { return none }

  is_own = own.find_with_trim(day, walk.digits) is not none
  table = if is_own { origin.numbers } else { shared_numbers }
  rule = try plan.table(table).find_with_trim(day, walk.digits)
  length = try rule.pattern.longest
  if walk.digits.size <= length { return none }
  if rule.needs_date(day) { return :needs_date(rule.line) }

  walk.digits = walk.digits[..length]
  walk.trail.push(Step { table, line: rule.line, digits: walk.digits })
  none
}

// What these digits would be billed as if no line said `trim`. If that's a number that a cut has
// left, then no line would cut it, so the call is really billed so.
fn uncut_call(plan: Plan, day: Day?, origin: Origin, dialed: [u8]) -> Call? {
  proved require all_digits(dialed), is_origin(plan.tables, origin)
  claim if fate(plan, day, origin.start, dialed, 10_000) is :done(digits)
      and listing(plan, day, origin, digits) is not none {
    result is some(call)
      and call.number.bytes == ['+'] + digits
      and call.call_type == type_as(plan, day, origin, dialed, digits)
  } else {
    result is none
  }

  var walk = Walk { table: origin.start, digits: try as_digits(dialed) }
  end = walk.finish(plan, day)
  proof trails.fate_of_walk(plan, day, origin.start, dialed, walk, end)
  if end is not :done { return none }

  proof trails.type_of_route(plan, day, origin.start, dialed, walk.trail, :done)
  :standard(call) =
    look_up(plan, day, origin, walk.digits, [], take walk.call_type).outcome else return none
  call
}

// What follows for callers

// A billed number that's given again from the same origin and day is billed as the same number.
pub proof fn billed_number_comes_back(plan: Plan, day: Day?, origin: [u8], dialed: [u8]) {
  claim if answer_for(plan, day, origin, dialed).outcome is :standard(call) {
    answer_for(plan, day, origin, call.number.bytes).outcome is :standard(again)
      and again.number == call.number
  }
}

// A billed number never slips past a line of `numbers` in force that was meant for it, or for a
// longer number that begins with it. That could be a `reject` line, or its switch's own.
pub proof fn no_line_is_passed_over(plan: Plan, day: Day?, origin: [u8], dialed: [u8], more: [u8]) {
  spec answer = answer_for(plan, day, origin, dialed)
  claim if answer.outcome is :standard(call) and plan.origins.get(origin) is some(source) {
    billed = answer.trail[answer.trail.size - 1]
    every table in [source.numbers, billed.table] {
      every rule in plan.tables[table].rules {
        if is_in_force(rule, day) and matches(rule.pattern, call.number.bytes[1..] + more) {
          table == billed.table and billed.line <= rule.line
        }
      }
    }
  }

  if answer.outcome is :standard(call) and plan.origins.get(origin) is some(source) {
    billed = answer.trail[answer.trail.size - 1]
    patterns.found_no_later(plan, day, source.numbers, call.number.bytes[1..], more)
    patterns.found_no_later(plan, day, billed.table, call.number.bytes[1..], more)
  }
}

// A caller that has a price for each of a plan's `call_types` has one for every call.
pub proof fn billed_type_is_announced(plan: Plan, day: Day?, origin: [u8], dialed: [u8]) {
  spec answer = answer_for(plan, day, origin, dialed)
  claim if answer.outcome is :standard(call) { plan.call_types().has(call.call_type) }

  if answer.outcome is :standard(_) and plan.origins.get(origin) is some(source) {
    rewrites = rewrites_in(plan, day, source, dialed, answer.trail[..answer.trail.size - 1])
    trails.given_type_is_named(plan, day, dialed, rewrites)
  }
}

// No good call is lost, and no other is billed. A dialed number is billed exactly if reading the
// tables from top to bottom, and making any cut that's due, makes a listed number of it, unless
// its extra digits change the answer. Then it's billed as that number.
pub proof fn bills_what_the_tables_say(plan: Plan, day: Day?, origin: [u8], dialed: [u8]) {
  require all_digits(dialed), dialed.size <= 32

  spec answer = answer_for(plan, day, origin, dialed)
  claim if plan.origins.get(origin) is some(source) {
    if fate(plan, day, source.start, dialed, 10_000) is :done(whole)
        and trimmed(plan, day, source, whole) is some(digits)
        and listing(plan, day, source, digits) is not none
        and not is_changed_by_cut(plan, day, source, dialed) {
      answer.outcome is :standard(call)
        and call.number.bytes == ['+'] + digits
        and call.call_type == type_as(plan, day, source, dialed, digits)
    } else {
      answer.outcome is :set_aside(_)
    }
  }

  if plan.origins.get(origin) is some(source) {
    match answer.outcome {
      :standard(_) => {
        rewrites = rewrites_in(plan, day, source, dialed, answer.trail[..answer.trail.size - 1])
        trails.fate_of_route(plan, day, source.start, dialed, rewrites, :done)
        trails.type_of_route(plan, day, source.start, dialed, rewrites, :done)
      }
      :set_aside(reason) =>
        reasons.reason_rules_out_billing(plan, day, source, dialed, answer.trail, reason)
    }
  }
}

// A billed number is the front of what the tables made. If digits are missing from its end, then a
// line in force says `trim`, is for that very number, and allows none longer.
pub proof fn only_trim_cuts(plan: Plan, day: Day?, origin: [u8], dialed: [u8]) {
  require all_digits(dialed), dialed.size <= 32

  spec answer = answer_for(plan, day, origin, dialed)
  claim if answer.outcome is :standard(call) and plan.origins.get(origin) is some(source) {
    billed = call.number.bytes[1..]
    fate(plan, day, source.start, dialed, 10_000) is :done(whole)
      and billed.is_prefix_of(whole)
      and if billed != whole {
        any table in [source.numbers, shared_numbers] {
          any rule in plan.tables[table].rules {
            rule.trims
              and is_in_force(rule, day)
              and not lacks_day(rule, day)
              and matches(rule.pattern, billed)
              and rule.pattern.longest == billed.size
          }
        }
      }
  }

  bills_what_the_tables_say(plan, day, origin, dialed)
  if plan.origins.get(origin) is some(source)
      and fate(plan, day, source.start, dialed, 10_000) is :done(whole) {
    cuts.cutter_matches_what_is_left(plan, day, source, whole)
  }
}

// Digits that are cut never change the billed number or type, or get a barred call billed. The call
// without that many of its last digits is billed the same, and has none cut.
pub proof fn cut_digits_change_no_bill(plan: Plan, day: Day?, origin: [u8], dialed: [u8]) {
  require all_digits(dialed), dialed.size <= 32

  spec answer = answer_for(plan, day, origin, dialed)
  claim if answer.outcome is :standard(call)
      and plan.origins.get(origin) is some(source)
      and fate(plan, day, source.start, dialed, 10_000) is :done(whole) {
    billed = call.number.bytes[1..]
    kept = dialed.size - (whole.size - billed.size)
    0 < kept <= dialed.size
      and answer_for(plan, day, origin, dialed[..kept]).outcome == answer.outcome
      and fate(plan, day, source.start, dialed[..kept], 10_000) == :done(billed)
  }

  if answer.outcome is :standard(call)
      and plan.origins.get(origin) is some(source)
      and fate(plan, day, source.start, dialed, 10_000) is :done(whole) {
    bills_what_the_tables_say(plan, day, origin, dialed)
    cuts.one_cut_is_enough(plan, day, source, whole)
    bills_what_the_tables_say(
      plan,
      day,
      origin,
      dialed[..dialed.size - (whole.size - (call.number.size - 1))],
    )
  }
}

// Nothing else is called a loop: however long the tables went on, the number would never get out.
pub proof fn reported_loop_never_ends(
  plan: Plan,
  day: Day?,
  origin: [u8],
  dialed: [u8],
  steps: Int,
) {
  spec answer = answer_for(plan, day, origin, dialed)
  claim if answer.outcome is :set_aside(:looping(_)) {
    plan.origins.get(origin) is some(source)
      and fate(plan, day, source.start, dialed, steps) is :going_on
  }

  if answer.outcome is :set_aside(:looping(lines)) and plan.origins.get(origin) is some(source) {
    laps.lap_never_ends(plan, day, source.start, dialed, answer.trail, lines, steps)
  }
}

// A call that has come around to where it was is reported as a loop, and never just given up.
pub proof fn no_lap_is_missed(
  plan: Plan,
  day: Day?,
  origin: [u8],
  dialed: [u8],
  first: Size,
  last: Size,
) {
  spec answer = answer_for(plan, day, origin, dialed)
  claim if answer.outcome is :set_aside(:too_many_steps) and first < last < answer.trail.size {
    answer.trail[first] != answer.trail[last] and not comes_around(answer.trail, first, last)
  }

  if answer.outcome is :set_aside(:too_many_steps)
      and plan.origins.get(origin) is some(source)
      and comes_around(answer.trail, first, last) {
    laps.lap_lasts_to_the_end(plan, day, source.start, dialed, answer.trail, first, last)
  }
}

// A call that's billed with no day gets the same answer and trail on every day.
pub proof fn billed_with_no_day_is_billed_on_any(plan: Plan, origin: [u8], dialed: [u8], day: Day) {
  spec answer = answer_for(plan, none, origin, dialed)
  claim if answer.outcome is :standard(_) { answer_for(plan, day, origin, dialed) == answer }

  // The first rule of all has no dates, so it's also the first that's in force on any day.
  dates.any_day_follows_no_day(plan, day)
  billed_alike(plan, none, plan, day, origin, dialed)
}

// A call with a day is billed exactly if that day's rules alone would bill it, and with the same
// number, type and trail.
pub proof fn billed_by_the_plan_of_its_day(
  plan: Plan,
  day: Day,
  plain: Plan,
  origin: [u8],
  dialed: [u8],
) {
  require is_plan_of_day(plan, day, plain)

  spec answer = answer_for(plan, day, origin, dialed)
  spec expected = answer_for(plain, none, origin, dialed)
  claim if answer.outcome is :standard(_) or expected.outcome is :standard(_) { answer == expected }

  dates.plan_of_day_follows(plan, day, plain)
  billed_alike(plan, day, plain, none, origin, dialed)
  billed_alike(plain, none, plan, day, origin, dialed)
}

proof fn billed_alike(
  plan: Plan,
  day: Day?,
  other: Plan,
  other_day: Day?,
  origin: [u8],
  dialed: [u8],
) {
  require identical(plan.origins, other.origins), dates.follows(plan, day, other, other_day)

  spec answer = answer_for(plan, day, origin, dialed)
  spec again = answer_for(other, other_day, origin, dialed)
  claim if answer.outcome is :standard(_) { again == answer }

  if answer.outcome is :standard(call) and plan.origins.get(origin) is some(source) {
    dates.listing_carries_over(plan, day, other, other_day, source, call.number.bytes[1..])
    if not dialed.starts_with("+") {
      rewrites = rewrites_in(plan, day, source, dialed, answer.trail[..answer.trail.size - 1])
      whole = digits_after(dialed, rewrites)
      dates.cut_carries_over(plan, day, other, other_day, source, whole)
      dates.route_carries_over(plan, day, other, other_day, source.start, dialed, rewrites, :done)
      trails.fate_of_route(other, other_day, source.start, dialed, rewrites, :done)
      trails.fate_of_route(plan, day, source.start, dialed, rewrites, :done)
      bills_what_the_tables_say(plan, day, origin, dialed)
      dates.harmless_cut_carries_over(plan, day, other, other_day, source, dialed, whole)
      bills_what_the_tables_say(other, other_day, origin, dialed)
      if again.outcome is :standard(_) {
        dates.one_way_to_be_done(
          other,
          other_day,
          source.start,
          dialed,
          rewrites,
          rewrites_in(other, other_day, source, dialed, again.trail[..again.trail.size - 1]),
        )
      }
    }
  }
}
