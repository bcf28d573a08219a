// Takes a group of calls through the tables, by the same Walk as a real call.

import ./block { Block }
import ./days { Days }
import ./index { NodeId }
import ./periods { Period }
import ./plan { Plan, TableId, shared_numbers }
import ./repeats { Spot }
import ./routes { Leg, Place }
import ./rule { Digits, Line }
import ./walk { End, Steps, Walk, max_steps }

// A number in standard form was given with a +, and goes straight to `numbers`.
pub type Form = dialed | standard

// A block as it enters a table. Rules only edit a number's front, so its free digits are the last
// that were dialed too.
pub data Group {
  form: Form,
  table: TableId,
  block: Block,
  // The way here from where its calls began, or where groups last met. Each call dialed the front
  // of its route to that place, then the leg's digits, and then the block's free ones.
  leg: Leg,
}

// The group's calls whose first free digit is this one.
pub fn Group.dialing(self, digit: u8) -> Group {
  require @block.free > 0, digit is '0'..='9'

  var digits: Text = ""
  digits.reserve(@leg.digits.size + 1)
  digits.add(@leg.digits)
  digits.push(digit)
  Group { form: @form, table: @table, block: @block.part(digit), leg: Leg { ..@leg, digits } }
}

// A group on its way through the tables, on the first of some days.
pub type Trip {
  pub readonly group: read Group,
  // How many digits the group's quickest calls dialed.
  pub readonly dialed: Int,
  // No call took more steps to get to the place where the group's leg begins.
  most_steps_before: Steps,
  pub readonly walk: Walk,
  // How many of the walk's last digits are still free.
  free: Size,
  // The days on which it has gone the same way so far.
  pub readonly days: Days,
  // That day's calls, once one of them may be at its last step. Until then they make no difference.
  pub readonly period: Period? = none,
  // The spots where its rule depends on the day, with the steps that it took to get to each.
  pub readonly spots: List<(Spot, Size)> = [],
}
  claim @free <= @walk.digits.size and @free <= @group.block.free

// How a trip ended.
pub data Ending {
  end: End,
  // The steps from the start of the group's leg to the table where it did.
  steps: Steps,
  // Whether any of its calls had a step left there.
  is_in_time: Bool,
}

// The place is where the group's leg begins.
pub fn Trip.new(group: Group, place: Place, days: Days) -> Trip {
  from group

  Trip {
    group,
    dialed: place.dialed + group.leg.digits.size + group.block.free,
    most_steps_before: place.most_steps,
    walk: Walk { table: group.table, digits: group.block.digits },
    free: group.block.free,
    days,
  }
}

// Uses the current table's rule, and reports its line if any call gets to use it. Returns none if
// the numbers go on to another table.
pub fn Trip.advance(edit self, plan: Plan, note_use: fn(Line)) -> Ending? {
  (steps, is_in_time, taken) = (@steps(), @has_step_left(), @walk.trail.size)
  @free = @free_after_rule(plan)
  stop = @walk.advance(plan, @days.first)
  if is_in_time and @walk.trail.get(taken) is some(step) { note_use(step.line) }

  end = try stop
  if @group.form is :standard and end is :stopped(:no_rule(table)) and table != shared_numbers {
    @walk.table = shared_numbers
    return none
  }

  Ending { end, steps, is_in_time }
}

// How many free digits the current table's rule doesn't strip.
fn Trip.free_after_rule(self, plan: Plan) -> Size {
  table = plan.table(@walk.table)
  size = @walk.digits.size

  // The walk finds the rule too, so it's only looked up here if it could matter.
  if @free == 0 or size - @free >= table.most_stripped { return @free }

  rule = table.find(@days.first, @walk.digits) else return @free
  if size < rule.pattern.shortest { @free } else { min(@free, size - rule.strip) }
}

// Where it is

// This is inline, so that a caller that only reads the block needn't copy its digits.
pub inline fn Trip.block(self) -> Block { Block { digits: @walk.digits, free: @free } }

// The node at which the current table tells its numbers apart, if it does.
pub fn Trip.fork(self, plan: Plan) -> NodeId? {
  plan.table(@walk.table).index.fork(@days.first, @block())
}

// Where another group may come with just the same numbers.
pub fn Trip.spot(self, plan: Plan) -> Spot? {
  // Groups that were split in this table are all different.
  if @walk.table == @group.table { return none }

  reach = plan.table(@walk.table).index.reach(@block().prefix())
  if reach.leaves_tree { return none }
  Spot { table: @walk.table, node: reach.node, free: @free, dialed: @dialed }
}

// The group as it enters the current table. Free digits that were stripped count as dialed zeros.
pub fn Trip.group_here(self) -> Group {
  leg = Leg {
    from: @group.leg.from,
    days: @days,
    digits: @group.leg.digits + "0".repeat(@group.block.free - @free),
    steps: @steps(),
  }

  Group { form: @group.form, table: @walk.table, block: @block(), leg }
}

// Its days

// Gives up the days from where these next begin or end.
pub fn Trip.end_with(edit self, days: Days) { @days = @days.before_an_end_of(days) }

// Notes that the trip's rule here depends on the day.
pub fn Trip.pass(edit self, spot: Spot) { @spots.push((spot, @walk.trail.size)) }

// Its steps

// The steps since the start of the group's leg.
fn Trip.steps(self) -> Steps { min(@group.leg.steps + @walk.trail.size, max_steps) }

// None of its calls has taken more steps than this since it was dialed.
pub fn Trip.most_steps(self) -> Int { @most_steps_before + @steps() }

// From now on, it counts the steps of this period's calls.
pub fn Trip.keep_to(edit self, take period: Period) {
  @end_with(period.days)
  @period = period
}

// Whether any of its calls has a step left.
pub fn Trip.has_step_left(self) -> Bool {
  not (@period else return true).quickest.runs_out(@steps())
}
