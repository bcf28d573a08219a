// Takes a number through the tables, one rule at a time.

import ./plan { Plan, TableId }
import ./rule { Digits, Line }

// The most rewrites that one number gets. Real plans need a handful, but tables can be made to
// count through every long number without repeating themselves.
export const max_steps = 10_000

// One use of a rule, with the digits as it left them.
pub data Step { table: TableId, line: Line, digits: Digits }

// Why a number was set aside.
pub type Reason =
  // The plan has no such origin.
  | unknown_origin
  // It has something other than digits, apart from a + at the front.
  | not_a_number
  // It has more than `max_digits` digits.
  | too_long
  // It's too short for the rule on this line, which is the first that it could have matched.
  | incomplete(Line)
  // No rule of this table is for it.
  | no_rule(TableId)
  // The rule on this line says `reject`.
  | rejected(Line)
  // It was still being rewritten after `max_steps` rules.
  | too_many_steps

pub type End = done | stopped(Reason)

// A number on its way through the tables.
pub data Walk {
  table: TableId,
  digits: Digits,
  trail: List<Step> = [],
  // The type from the latest rule that gave one.
  call_type: Text? = none,
}

// Uses the current table's rule for the number. Returns none if that passes it to another table.
pub fn Walk.advance(edit self, plan: Plan) -> End? {
  if @trail.size >= max_steps { return :stopped(:too_many_steps) }
  rule = plan.table(@table).find(@digits) else return :stopped(:no_rule(@table))
  if @digits.size < rule.pattern.shortest { return :stopped(:incomplete(rule.line)) }

  @digits = rule.rewrite(@digits)
  @trail.push(Step { table: @table, line: rule.line, digits: @digits })
  if rule.call_type is some(name) { @call_type = name }
  match rule.next {
    :done => :done
    :reject => :stopped(:rejected(rule.line))
    :to(table) => {
      @table = table
      none
    }
  }
}

pub fn Walk.finish(edit self, plan: Plan) -> End {
  loop {
    if @advance(plan) is some(end) { return end }
  }
}
