// Takes a number through the tables, one rule at a time.

import ./meaning {
  digits_after, is_lap, is_rewrite, is_route, is_shortest_from, is_too_short, rule_for, type_given,
}
import ./plan { Plan, TableId }
import ./rule { Digits, Line, Next, max_digits }

// The most rewrites that one number gets. Real plans need a handful, but tables can be made to
// count through every long number without repeating themselves.
export const max_steps = 10_000

// One use of a rule, with the digits as it left them.
pub data Step { table: TableId, line: Line, digits: Digits }

// Why a number was set aside.
pub type Reason =
  // The plan has no such origin.
  | unknown_origin
  // It has something other than digits, apart from a + at the front.
  | not_a_number
  // It has more than `max_digits` digits.
  | too_long
  // It's too short for the rule on this line, which is the first that it could have matched.
  | incomplete(Line)
  // No rule of this table is for it.
  | no_rule(TableId)
  // The rule on this line says `reject`.
  | rejected(Line)
  // The rules on these lines would pass it around forever, in this order.
  | looping(List<Line>)
  // It was still being rewritten after `max_steps` rules, with no loop found.
  | too_many_steps

pub type End = done | stopped(Reason)

// A number on its way through the tables.
pub data Walk {
  table: TableId,
  digits: Digits,
  trail: List<Step> = [],
  // The type from the latest rule that gave one.
  call_type: Text? = none,
  // The step that later ones are compared with, to find a loop. None of them left fewer digits.
  mark: Size = 0,
} where mark == 0 or mark < trail.size

// Uses the current table's rule for the number. Returns none if that passes it to another table.
pub fn Walk.advance(edit self, plan: Plan) -> End? {
  claim if result is :stopped(:too_many_steps | :no_rule(_) | :incomplete(_)) {
    identical(self, old self)
  } else {
    @trail.size == old @trail.size + 1
      and @trail.size <= max_steps
      and @trail[..old @trail.size] == old @trail
      and @trail[old @trail.size].table == old @table
      and @trail[old @trail.size].digits == @digits
      and is_rewrite(plan, old @digits.bytes, @trail[old @trail.size], @next(result))
      and @call_type
        == (rule_for(plan, old @table, old @digits.bytes)?.call_type else old @call_type)
  }

  claim if result is :stopped(reason) { @is_stopped_by(plan, reason) }
  claim if old is_shortest_from(@trail, @mark) {
    if result is :stopped(:looping(lines)) {
      is_lap(@trail, lines)
    } else if result is none {
      is_shortest_from(@trail, @mark)
    }
  }

  if @trail.size >= max_steps { return :stopped(:too_many_steps) }
  rule = plan.table(@table).find(@digits) else return :stopped(:no_rule(@table))
  if @digits.size < rule.pattern.shortest { return :stopped(:incomplete(rule.line)) }

  @digits = rule.rewrite(@digits)
  @trail.push(Step { table: @table, line: rule.line, digits: @digits })
  if rule.call_type is some(name) { @call_type = name }
  match rule.next {
    :done => :done
    :reject => :stopped(:rejected(rule.line))
    :to(table) => {
      @table = table
      :stopped(:looping(try @find_loop()))
    }
  }
}

// Returns the lines of one lap, if the latest step shows that the number will go around forever.
//
// That's so if it repeats the marked step, and the number hasn't been shorter in between. The lap
// then never uncovered a digit beyond those that a rule could see at its start, so the next lap
// will do the same. Merely using a rule twice is no loop, since a prefix may be dialed twice.
fn Walk.find_loop(edit self) -> List<Line>? {
  require not @trail.is_empty()
  claim if is_shortest_from(@trail[..@trail.size - 1], old @mark) {
    if result is some(lines) { is_lap(@trail, lines) } else { is_shortest_from(@trail, @mark) }
  }

  claim identical(self, Walk { ..old self, mark: @mark })

  now = @trail.size - 1
  if now == @mark { return none }

  marked = @trail[@mark]
  latest = @trail[now]
  is_shorter = latest.digits.size < marked.digits.size
  looks_the_same = visible_part(latest.digits) == visible_part(marked.digits)
  if latest.line == marked.line and looks_the_same and not is_shorter {
    return @trail[@mark + 1..].map(step => step.line)
  }

  // As in Brent's algorithm, moving the mark at each power of two gets it into the loop, with time
  // for whole laps. It then settles where the number is shortest.
  if is_shorter or (now & (now - 1)) == 0 { @mark = now }
  none
}

// All that a rule can tell about a number: its first digits, and whether it's longer than any
// length that can be written. So a loop is found even if the number grows on each lap.
fn visible_part(digits: Digits) -> [u8] { digits.bytes.first_items(max_digits + 1) }

// Where the latest rule sent the number.
pub spec fn Walk.next(self, end: End?) -> Next {
  if end is :done { :done } else if end is :stopped(:rejected(_)) { :reject } else { :to(@table) }
}

// The reason is true of where the walk stands. `is_lap` says what a loop's lines are.
pub spec fn Walk.is_stopped_by(self, plan: Plan, reason: Reason) -> Bool {
  match reason {
    :no_rule(table) => table == @table and rule_for(plan, table, @digits.bytes) is none
    :incomplete(line) => is_too_short(plan, @table, @digits.bytes, line)
    :rejected(line) => @trail.last()?.line == line
    :looping(_) => true
    :too_many_steps => @trail.size >= max_steps
    :unknown_origin | :not_a_number | :too_long => false
  }
}

// Takes a new walk to its end.
pub fn Walk.finish(edit self, plan: Plan) -> End {
  proved require @trail.is_empty(), @call_type is none
  claim terminates
  claim @trail.size <= max_steps
  claim is_route(plan, old @table, old @digits.bytes, @trail, @next(result))
  claim @digits.bytes == digits_after(old @digits.bytes, @trail)
  claim @call_type == type_given(plan, old @digits.bytes, @trail)
  claim if result is :stopped(reason) { @is_stopped_by(plan, reason) }
  claim if result is :stopped(:looping(lines)) { is_lap(@trail, lines) }

  loop {
    decreases max_steps - @trail.size
    invariant is_route(plan, old @table, old @digits.bytes, @trail, :to(@table))
    invariant @digits.bytes == digits_after(old @digits.bytes, @trail)
    invariant @call_type == type_given(plan, old @digits.bytes, @trail)

    if @advance(plan) is some(end) { return end }
  }
}
