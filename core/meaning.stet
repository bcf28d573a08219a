// What rules and trails mean, in the terms that the claims use. None of this is compiled, and it
// calls none of the code that it's about.

import ./days { Day }
import ./plan { Origin, Plan, Table, TableId, shared_numbers }
import ./rule { Next, Pattern, Rule }
import ./walk { Reason, Step }

// One of the characters that end a line in Unicode begins here, in UTF-8. They're LF, VT, FF, CR,
// U+0085, U+2028 and U+2029.
spec fn is_line_break(text: [u8], at: Int) -> Bool {
  text.get(at) is some(0x0a..=0x0d)
    or (text.get(at) == 0xc2 and text.get(at + 1) == 0x85)
    or (text.get(at) == 0xe2 and text.get(at + 1) == 0x80 and text.get(at + 2) is some(0xa8 | 0xa9))
}

// Every line break is an LF or a CR LF.
pub spec fn has_plain_line_ends(text: [u8]) -> Bool {
  every at in 0..text.size {
    if is_line_break(text, at) {
      text[at] == '\n' or (text[at] == '\r' and text.get(at + 1) == '\n')
    }
  }
}

// The number is in the pattern's range, and has one of its lengths.
pub spec fn matches(pattern: Pattern, number: [u8]) -> Bool {
  number.size >= pattern.shortest
    and number.size <= (pattern.longest else number.size)
    and pattern.low.bytes <= number[..pattern.low.size] <= pattern.high.bytes
}

pub spec fn all_digits(bytes: [u8]) -> Bool {
  every byte in bytes { '0' <= byte <= '9' }
}

// The number is between the ends of a range, as far as it and they both go.
pub spec fn begins_within(low: [u8], high: [u8], number: [u8]) -> Bool {
  width = min(low.size, number.size)
  width <= high.size and low[..width] <= number[..width] <= high[..width]
}

// The number matches, or would match with more digits.
pub spec fn fits(pattern: Pattern, number: [u8]) -> Bool {
  number.size <= (pattern.longest else number.size)
    and begins_within(pattern.low.bytes, pattern.high.bytes, number)
}

// With no day, every rule is read as if it were in force.
pub spec fn is_in_force(rule: Rule, day: Day?) -> Bool {
  if day is some(today) and rule.dates is some(dates) { dates.first <= today <= dates.last }
}

// The position of the rule that's found by reading a table from top to bottom, skipping the rules
// that aren't in force.
pub spec fn first_fit(rules: [Rule], day: Day?, number: [u8]) -> Int? {
  rules.find_where(rule => is_in_force(rule, day) and fits(rule.pattern, number))
}

// The rule is a line of `numbers`. It's for international numbers, changes no digits, and either
// gives a type or rejects.
pub spec fn is_destination(rule: Rule) -> Bool {
  rule.pattern.longest is some(most)
    and most <= 15
    and rule.pattern.low.size > 0
    and rule.pattern.low[0] != '0'
    and rule.strip == 0
    and rule.add.size == 0
    and (rule.next is :reject or (rule.next is :done and rule.call_type is not none))
}

pub spec fn is_numbers(tables: [Table], id: TableId) -> Bool {
  id < tables.size and every rule in tables[id].rules { is_destination(rule) }
}

pub spec fn is_origin(tables: [Table], origin: Origin) -> Bool {
  origin.start < tables.size and is_numbers(tables, origin.numbers)
}

// Every table that a rule passes a number to exists.
pub spec fn is_linked(tables: [Table]) -> Bool {
  every table in tables {
    every rule in table.rules {
      if rule.next is :to(id) { id < tables.size }
    }
  }
}

// No two rules are on one line, so a line that's reported names one rule.
pub spec fn has_distinct_lines(tables: [Table]) -> Bool {
  every a in 0..tables.size {
    every b in 0..tables.size {
      every i in 0..tables[a].rules.size {
        every j in 0..tables[b].rules.size {
          if tables[a].rules[i].line == tables[b].rules[j].line { a == b and i == j }
        }
      }
    }
  }
}

// Each table's rules are in the order of their lines.
pub spec fn is_in_order(tables: [Table]) -> Bool {
  every table in tables {
    every j in 0..table.rules.size {
      every i in 0..j { table.rules[i].line < table.rules[j].line }
    }
  }
}

// The rule that decides what a table does with a number.
pub spec fn rule_for(plan: Plan, day: Day?, table: TableId, number: [u8]) -> Rule? {
  rules = (try plan.tables.get(table)).rules
  rules[try first_fit(rules, day, number)]
}

// The rule has dates, and the call has no day to say whether it's in force.
pub spec fn lacks_day(rule: Rule, day: Day?) -> Bool { day is none and rule.dates is not none }

// The rule may be used for the number.
pub spec fn takes(rule: Rule, day: Day?, number: [u8]) -> Bool {
  matches(rule.pattern, number) and not lacks_day(rule, day)
}

// The step names its table's rule for `before`. That rule matches, makes the step's digits, and
// sends them on to `next`.
pub spec fn is_rewrite(plan: Plan, day: Day?, before: [u8], step: Step, next: Next) -> Bool {
  rule_for(plan, day, step.table, before) is some(rule)
    and rule.line == step.line
    and takes(rule, day, before)
    and step.digits.bytes == rule.add.bytes + before[rule.strip..]
    and rule.next == next
}

pub spec fn digits_after(dialed: [u8], trail: [Step]) -> [u8] {
  if trail.size == 0 { dialed } else { trail[trail.size - 1].digits.bytes }
}

// The trail is an unbroken chain of rewrites, from the dialed number in table `start` to `next`.
pub spec fn is_route(
  plan: Plan,
  day: Day?,
  start: TableId,
  dialed: [u8],
  trail: [Step],
  next: Next,
) -> Bool {
  last = trail.last() else return next == :to(start)
  earlier = trail[..trail.size - 1]
  is_route(plan, day, start, dialed, earlier, :to(last.table))
    and is_rewrite(plan, day, digits_after(dialed, earlier), last, next)
}

// The type from the last rule of a trail that gives one.
pub spec fn type_given(plan: Plan, day: Day?, dialed: [u8], trail: [Step]) -> Text? {
  last = try trail.last()
  earlier = trail[..trail.size - 1]
  rule = try rule_for(plan, day, last.table, digits_after(dialed, earlier))
  rule.call_type else type_given(plan, day, dialed, earlier)
}

// Some rule of these tables gives this type.
pub spec fn is_call_type(tables: [Table], name: Text) -> Bool {
  any table in tables {
    any rule in table.rules { rule.call_type == name }
  }
}

// The section that decides whether a number is whole. It's the switch's own if any line there fits.
pub spec fn numbers_for(plan: Plan, day: Day?, origin: Origin, number: [u8]) -> TableId {
  if rule_for(plan, day, origin.numbers, number) is none { shared_numbers } else { origin.numbers }
}

// The line of `numbers` that accepts these digits as a whole number, for calls from an origin.
pub spec fn listing(plan: Plan, day: Day?, origin: Origin, number: [u8]) -> Rule? {
  rule = try rule_for(plan, day, numbers_for(plan, day, origin, number), number)
  if takes(rule, day, number) and rule.next is not :reject { rule } else { none }
}

pub spec fn has_trim(plan: Plan) -> Bool {
  any table in plan.tables {
    any rule in table.rules { rule.trims }
  }
}

// The rule says `trim`, and the number begins with its digits and is longer than it allows.
pub spec fn overruns(rule: Rule, number: [u8]) -> Bool {
  rule.trims
    and number.size > (rule.pattern.longest else number.size)
    and begins_within(rule.pattern.low.bytes, rule.pattern.high.bytes, number)
}

// The position of the first line in force that takes a number from the tables.
pub spec fn first_taker(rules: [Rule], day: Day?, number: [u8]) -> Int? {
  rules.find_where(
    rule => is_in_force(rule, day) and (fits(rule.pattern, number) or overruns(rule, number))
  )
}

pub spec fn taker_for(plan: Plan, day: Day?, table: TableId, number: [u8]) -> Rule? {
  rules = (try plan.tables.get(table)).rules
  rules[try first_taker(rules, day, number)]
}

// The section that decides whether a number is cut. It's the switch's own if any line there takes
// it.
pub spec fn taking_section(plan: Plan, day: Day?, origin: Origin, number: [u8]) -> TableId {
  if taker_for(plan, day, origin.numbers, number) is none { shared_numbers } else { origin.numbers }
}

// The line of `numbers` that takes a number from the tables, if the number overruns it.
pub spec fn cutter(plan: Plan, day: Day?, origin: Origin, number: [u8]) -> Rule? {
  rule = try taker_for(plan, day, taking_section(plan, day, origin, number), number)
  if overruns(rule, number) { rule } else { none }
}

// What's left of a number from the tables, to be looked up. It's none if cutting it needs a day.
pub spec fn trimmed(plan: Plan, day: Day?, origin: Origin, number: [u8]) -> [u8]? {
  rule = cutter(plan, day, origin, number) else return number
  if lacks_day(rule, day) { none } else { number[..try rule.pattern.longest] }
}

// The step names the line that cuts `before`, and has what's left.
pub spec fn is_cut(plan: Plan, day: Day?, origin: Origin, before: [u8], step: Step) -> Bool {
  step.table == taking_section(plan, day, origin, before)
    and cutter(plan, day, origin, before)?.line == step.line
    and trimmed(plan, day, origin, before) == step.digits.bytes
}

// A trail that leads to `numbers`, without any cut at its end.
pub spec fn rewrites_in(
  plan: Plan,
  day: Day?,
  origin: Origin,
  dialed: [u8],
  trail: [Step],
) -> [Step] {
  is_uncut = trail.size == 0 or is_route(plan, day, origin.start, dialed, trail, :done)
  if is_uncut { trail } else { trail[..trail.size - 1] }
}

// The trail is a chain of rewrites as far as `done`, and then a cut exactly if one is due.
pub spec fn leads_to_numbers(
  plan: Plan,
  day: Day?,
  origin: Origin,
  dialed: [u8],
  trail: [Step],
) -> Bool {
  rewrites = rewrites_in(plan, day, origin, dialed, trail)
  number = digits_after(dialed, rewrites)
  is_route(plan, day, origin.start, dialed, rewrites, :done)
    and if rewrites.size < trail.size {
      is_cut(plan, day, origin, number, trail[trail.size - 1])
    } else {
      cutter(plan, day, origin, number) is none
    }
}

// A dialed number without its +.
pub spec fn bare(dialed: [u8]) -> [u8] {
  if dialed.starts_with("+") { dialed[1..] } else { dialed }
}

// The trail takes a call to this table, which may be a `numbers` section. A number with a + goes
// straight there.
pub spec fn comes_to(
  plan: Plan,
  day: Day?,
  origin: Origin,
  dialed: [u8],
  trail: [Step],
  table: TableId,
) -> Bool {
  is_its_section = table == numbers_for(plan, day, origin, digits_after(bare(dialed), trail))
  if dialed.starts_with("+") { return trail.size == 0 and is_its_section }
  is_route(plan, day, origin.start, dialed, trail, :to(table))
    or (leads_to_numbers(plan, day, origin, dialed, trail) and is_its_section)
}

// The table's rule for the number is on this line, and needs more digits.
pub spec fn is_too_short(plan: Plan, day: Day?, table: TableId, number: [u8], line: Int) -> Bool {
  rule_for(plan, day, table, number) is some(rule)
    and rule.line == line
    and number.size < rule.pattern.shortest
    and not lacks_day(rule, day)
}

// The table's rule for the number is on this line, and needs a day.
pub spec fn is_stopped_by_dates(
  plan: Plan,
  day: Day?,
  table: TableId,
  number: [u8],
  line: Int,
) -> Bool {
  rule_for(plan, day, table, number) is some(rule) and rule.line == line and lacks_day(rule, day)
}

// The tables are done with a call, and the line that would cut its number needs a day.
pub spec fn is_stopped_at_cut(
  plan: Plan,
  day: Day?,
  origin: Origin,
  dialed: [u8],
  trail: [Step],
  line: Int,
) -> Bool {
  not dialed.starts_with("+")
    and is_route(plan, day, origin.start, dialed, trail, :done)
    and cutter(plan, day, origin, digits_after(dialed, trail)) is some(rule)
    and rule.line == line
    and lacks_day(rule, day)
}

// The trail is what happened to a call, and the reason is why it went no further.
pub spec fn is_true_reason(
  plan: Plan,
  day: Day?,
  origin: Origin,
  dialed: [u8],
  trail: [Step],
  reason: Reason,
) -> Bool {
  digits = digits_after(bare(dialed), trail)
  match reason {
    :unknown_origin | :bad_date => false
    :not_a_number => trail.size == 0 and not all_digits(digits)
    :too_long => trail.size == 0 and all_digits(digits) and digits.size > 32
    :no_rule(table) => {
      comes_to(plan, day, origin, dialed, trail, table)
        and rule_for(plan, day, table, digits) is none
    }
    :incomplete(line) => any table: TableId {
      comes_to(plan, day, origin, dialed, trail, table)
        and is_too_short(plan, day, table, digits, line)
    }
    :needs_date(line) => {
      is_stopped_at_cut(plan, day, origin, dialed, trail, line) or any table: TableId {
        comes_to(plan, day, origin, dialed, trail, table)
          and is_stopped_by_dates(plan, day, table, digits, line)
      }
    }
    :rejected(line) => {
      last = trail.last() else return false
      earlier = trail[..trail.size - 1]
      last.line == line
        and comes_to(plan, day, origin, dialed, earlier, last.table)
        and is_rewrite(plan, day, digits_after(bare(dialed), earlier), last, :reject)
    }
    :extra_digits => {
      last = trail.last() else return false
      earlier = trail[..trail.size - 1]
      not dialed.starts_with("+")
        and leads_to_numbers(plan, day, origin, dialed, earlier)
        and digits == digits_after(dialed, earlier)
        and last.table == numbers_for(plan, day, origin, digits)
        and listing(plan, day, origin, digits)?.line == last.line
        and is_changed_by_cut(plan, day, origin, dialed)
    }
    :looping(lines) => is_lap(trail, lines) and is_under_way(plan, day, origin.start, dialed, trail)
    :too_many_steps => {
      trail.size == 10_000
        and is_under_way(plan, day, origin.start, dialed, trail)
        and not ends_in_lap(trail)
    }
  }
}

// The trail is a chain of rewrites, whose last passes the number to some table.
pub spec fn is_under_way(
  plan: Plan,
  day: Day?,
  start: TableId,
  dialed: [u8],
  trail: [Step],
) -> Bool {
  any table: TableId { is_route(plan, day, start, dialed, trail, :to(table)) }
}

// The fewest digits that any step from `first` to `last` left.
pub spec fn fewest_digits(trail: [Step], first: Int, last: Int) -> Int {
  require 0 <= first <= last < trail.size
  claim every at in first..=last { result <= trail[at].digits.size }
  claim any at in first..=last { result == trail[at].digits.size }
  decreases last - first

  size = trail[first].digits.size
  if first == last { size } else { min(size, fewest_digits(trail, first + 1, last)) }
}

// Two steps use the same rule, and the second leaves a number that's no shorter. It's the same as
// far as its 33rd digit, and further by as many as the number was ever shorter in between.
pub spec fn comes_around(trail: [Step], first: Int, last: Int) -> Bool {
  if not 0 <= first < last < trail.size { return false }
  before = trail[first].digits.bytes
  after = trail[last].digits.bytes
  width = 33 + before.size - fewest_digits(trail, first, last)
  trail[first].line == trail[last].line
    and before.size <= after.size
    and before.first_items(width) == after.first_items(width)
}

pub spec fn ends_in_lap(trail: [Step]) -> Bool {
  any first in 0..trail.size { comes_around(trail, first, trail.size - 1) }
}

// The lines are those of the trail's last steps, in which the number comes around.
pub spec fn is_lap(trail: [Step], lines: [Int]) -> Bool {
  comes_around(trail, trail.size - lines.size - 1, trail.size - 1)
    and every i in 0..lines.size { lines[i] == trail[trail.size - lines.size + i].line }
}

// What has become of a number: a rule said `done`, it was stopped, or it's still being passed on.
pub spec type Fate = done(List<u8>) | stopped | going_on

// Reads the tables from top to bottom for some number of steps. It knows nothing of loops or
// limits.
pub spec fn fate(plan: Plan, day: Day?, table: TableId, number: [u8], steps: Int) -> Fate {
  decreases steps

  if steps <= 0 { return :going_on }
  rule = rule_for(plan, day, table, number) else return :stopped
  if not takes(rule, day, number) { return :stopped }
  rewritten = rule.add.bytes + number[rule.strip..]
  match rule.next {
    :to(next) => fate(plan, day, next, rewritten, steps - 1)
    :done => :done(rewritten)
    :reject => :stopped
  }
}

// The type from the last rule that gives one, on the way to a number's fate.
pub spec fn type_ahead(plan: Plan, day: Day?, table: TableId, number: [u8], steps: Int) -> Text? {
  decreases steps

  if steps <= 0 { return none }
  rule = try rule_for(plan, day, table, number)
  if not takes(rule, day, number) { return none }
  :to(next) = rule.next else return rule.call_type
  type_ahead(plan, day, next, rule.add.bytes + number[rule.strip..], steps - 1) else rule.call_type
}

// The type that a call gets if it's billed as this number.
pub spec fn type_as(plan: Plan, day: Day?, origin: Origin, dialed: [u8], number: [u8]) -> Text? {
  type_ahead(plan, day, origin.start, dialed, 10_000)
    else listing(plan, day, origin, number)?.call_type
}

// Digits are cut from the call's number. Without that many of its last dialed digits, none would be
// left, or the tables wouldn't make just what's left of the number, or it would have another type.
pub spec fn is_changed_by_cut(plan: Plan, day: Day?, origin: Origin, dialed: [u8]) -> Bool {
  :done(whole) = fate(plan, day, origin.start, dialed, 10_000) else return false
  left = trimmed(plan, day, origin, whole) else return false
  cut = whole.size - left.size
  if cut <= 0 { return false }
  if cut >= dialed.size { return true }
  shorter = dialed[..dialed.size - cut]
  fate(plan, day, origin.start, shorter, 10_000) != :done(left)
    or type_as(plan, day, origin, shorter, left) != type_as(plan, day, origin, dialed, left)
}

// The second plan is what the first would be if the rules that aren't in force on the day were
// blank lines, and the others had no dates.
pub spec fn is_plan_of_day(plan: Plan, day: Day, plain: Plan) -> Bool {
  identical(plain.origins, plan.origins)
    and plain.tables.size == plan.tables.size
    and every id in 0..plan.tables.size {
      plain.tables[id].rules == rules_of_day(plan.tables[id].rules, day)
    }
}

pub spec fn rules_of_day(rules: [Rule], day: Day) -> [Rule] {
  rules.filter(rule => is_in_force(rule, day)).map(rule => without_dates(rule))
}

pub spec fn without_dates(rule: Rule) -> Rule { Rule { ..rule, dates: none } }
