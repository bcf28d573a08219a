// Takes a number through the tables, one rule at a time.

import ./days { Day }
import ./meaning {
  comes_around, digits_after, ends_in_lap, fewest_digits, is_lap, is_rewrite, is_route,
  is_stopped_by_dates, is_too_short, rule_for, type_given,
}
import ./plan { Plan, TableId }
import ./rule { Digits, Line, Next, max_digits }

// The most rewrites that one number gets. Real plans need a handful, but tables can be made to
// count through every long number without repeating themselves.
export const max_steps = 10_000

pub type Steps = Int where 0 <= it <= max_steps

// One use of a rule, with the digits as it left them.
pub data Step { table: TableId, line: Line, digits: Digits }

// Why a number was set aside.
pub type Reason =
  // The plan has no such origin.
  | unknown_origin
  // It has something other than digits, apart from a + at the front.
  | not_a_number
  // It has more than `max_digits` digits.
  | too_long
  // It's too short for the rule on this line, which is the first that it could have matched.
  | incomplete(Line)
  // No rule of this table is for it.
  | no_rule(TableId)
  // The rule on this line says `reject`.
  | rejected(Line)
  // The rules on these lines would pass it around forever, in this order.
  | looping(List<Line>)
  // It was still being rewritten after `max_steps` rules, with no loop found.
  | too_many_steps
  // The call has no day, and the rule that was found for it, on this line, has dates.
  | needs_date(Line)
  // Its day isn't a real one from 1900 to 9999, written as 2027-03-01.
  | bad_date
  // Digits were cut from it, and without that many of its last dialed digits it wouldn't be billed,
  // with no cut, as the same number and type.
  | extra_digits

pub type End = done | stopped(Reason)

// A number on its way through the tables.
pub data Walk {
  table: TableId,
  digits: Digits,
  trail: List<Step> = [],
  // The type from the latest rule that gave one.
  call_type: Text? = none,
}

// Uses the current table's rule for the number. Returns none if that passes it to another table.
pub fn Walk.advance(edit self, plan: Plan, day: Day?) -> End? {
  claim if result is :stopped(:too_many_steps | :no_rule(_) | :incomplete(_) | :needs_date(_)) {
    identical(self, old self)
  } else {
    @trail.size == old @trail.size + 1
      and @trail.size <= max_steps
      and @trail[..old @trail.size] == old @trail
      and @trail[old @trail.size].table == old @table
      and @trail[old @trail.size].digits == @digits
      and is_rewrite(plan, day, old @digits.bytes, @trail[old @trail.size], @next(result))
      and @call_type
        == (rule_for(plan, day, old @table, old @digits.bytes)?.call_type else old @call_type)
  }

  claim if result is :stopped(reason) { @is_stopped_by(plan, day, reason) }
  claim if result is :stopped(:looping(lines)) { is_lap(@trail, lines) }
  claim if result is none and @trail.size == max_steps { not ends_in_lap(@trail) }

  if @trail.size >= max_steps { return :stopped(:too_many_steps) }
  rule = plan.table(@table).find(day, @digits) else return :stopped(:no_rule(@table))
  if rule.needs_date(day) { return :stopped(:needs_date(rule.line)) }
  if @digits.size < rule.pattern.shortest { return :stopped(:incomplete(rule.line)) }

  @digits = rule.rewrite(@digits)
  @trail.push(Step { table: @table, line: rule.line, digits: @digits })
  if rule.call_type is some(name) { @call_type = name }
  match rule.next {
    :done => :done
    :reject => :stopped(:rejected(rule.line))
    :to(table) => {
      @table = table
      if not is_time_to_search(@trail.size) { return none }
      :stopped(:looping(try find_lap(@trail)))
    }
  }
}

// Once a number has been round a loop, every later step ends a lap too. So a search at each power
// of two, and at the last step, misses none.
fn is_time_to_search(steps: Size) -> Bool { (steps & (steps - 1)) == 0 or steps == max_steps }

// Returns the lines of one lap, if the latest step shows that the number will go around forever.
//
// That's so if it repeats an earlier step, is no shorter, and has the same digits as far as any
// rule since then could see. Merely using a rule twice is no loop, since a prefix may be dialed
// twice.
fn find_lap(trail: [Step]) -> List<Line>? {
  require not trail.is_empty()
  claim if result is some(lines) { is_lap(trail, lines) } else { not ends_in_lap(trail) }

  now = trail.size - 1
  latest = trail[now]
  var fewest = latest.digits.size
  for at in reverse 0..now {
    invariant fewest == fewest_digits(trail, at, now)

    earlier = trail[at]
    fewest = min(fewest, earlier.digits.size)
    if earlier.line != latest.line or earlier.digits.size > latest.digits.size { continue }

    // A rule sees `max_digits` digits, and whether there are more. Stripping uncovers others.
    seen = max_digits + 1 + earlier.digits.size - fewest
    if earlier.digits.bytes.first_items(seen) == latest.digits.bytes.first_items(seen) {
      return trail[at + 1..].map(step => step.line)
    }
  }

  none
}

// Where the latest rule sent the number.
pub spec fn Walk.next(self, end: End?) -> Next {
  if end is :done { :done } else if end is :stopped(:rejected(_)) { :reject } else { :to(@table) }
}

// The reason is true of where the walk stands. `is_lap` says what a loop's lines are.
pub spec fn Walk.is_stopped_by(self, plan: Plan, day: Day?, reason: Reason) -> Bool {
  match reason {
    :no_rule(table) => table == @table and rule_for(plan, day, table, @digits.bytes) is none
    :incomplete(line) => is_too_short(plan, day, @table, @digits.bytes, line)
    :needs_date(line) => is_stopped_by_dates(plan, day, @table, @digits.bytes, line)
    :rejected(line) => @trail.last()?.line == line
    :looping(_) => true
    :too_many_steps => @trail.size >= max_steps
    :unknown_origin | :not_a_number | :too_long | :bad_date | :extra_digits => false
  }
}

// Takes a new walk to its end.
pub fn Walk.finish(edit self, plan: Plan, day: Day?) -> End {
  proved require @trail.is_empty(), @call_type is none
  claim terminates
  claim @trail.size <= max_steps
  claim is_route(plan, day, old @table, old @digits.bytes, @trail, @next(result))
  claim @digits.bytes == digits_after(old @digits.bytes, @trail)
  claim @call_type == type_given(plan, day, old @digits.bytes, @trail)
  claim if result is :stopped(reason) { @is_stopped_by(plan, day, reason) }
  claim if result is :stopped(:looping(lines)) { is_lap(@trail, lines) }
  claim if result is :stopped(:too_many_steps) { not ends_in_lap(@trail) }

  loop {
    decreases max_steps - @trail.size
    invariant is_route(plan, day, old @table, old @digits.bytes, @trail, :to(@table))
    invariant @digits.bytes == digits_after(old @digits.bytes, @trail)
    invariant @call_type == type_given(plan, day, old @digits.bytes, @trail)
    invariant if @trail.size == max_steps { not ends_in_lap(@trail) }

    if @advance(plan, day) is some(end) { return end }
  }
}
