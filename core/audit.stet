// Finds a plan's loops and unreachable rules, by following every number that can be dialed.
//
// Numbers are followed in groups. A group is a number whose last digits are free to be anything,
// with zeros standing in for them. It goes through the same Walk as a real call, until some table's
// choice depends on a free digit, and there it splits in ten. A group can only split at a node of
// that table's index, and needs to do so only once for each length, so the work grows with the size
// of the plan and not with the count of numbers. Groups that come to the same node wait there for
// each other, since their days and the steps that they have left may differ.
//
// A group is also for a run of days. It's followed on the first of them, which stands for the rest
// until a rule on its way changes, and then again from the day of that change. So a rule's dates
// only make work for the numbers that it fits.

part cuts

import ./arrivals { Arrivals }
import ./block { Block, ten_digits }
import ./days { Day, DaySet, Days, day_text, every_day, read_day }
import ./exits { Blocks, Exits }
import ./index { NodeId, Reach }
import ./periods { Period, Route }
import ./plan { Origin, Plan, Table, TableId, shared_numbers }
import ./repeats { Repeats, Spot }
import ./routes { Leg, PlaceId, Routes }
import ./rule { Digits, Line, Rule, max_digits }
import ./syntax { max_standard_digits }
import ./traps { Future, Traps }
import ./walk { End, Steps, Walk, max_steps }

// A call that shows a finding, when it's given to `normalize_on`. If the plan has no dates, it has
// no day, and is for `normalize`.
pub data Example { origin: Text, dialed: Text, day: Text? = none }

// The lines of rules that pass a number around forever, in the order that they do so. The example
// leads into the loop, though if the way is very long, `normalize` may run out of steps first.
pub data Loop { lines: List<Line>, example: Example }

// Why no number uses a rule, on the days when it's in force.
pub type Cause =
  // No number gets to its table.
  | unused_table
  // Numbers that it matches get to its table, but earlier rules are found for them all, such as the
  // one on this line.
  | hidden_by(Line)
  // Numbers get to its table, but none that it matches.
  | never_sent
  // It ended before the first day that was checked. This comes before any other cause.
  | ended

pub data Unreachable { line: Line, cause: Cause }

// A rule that's only ever found for numbers that are too short for it, such as the example's.
// Without it, those would fall through to later rules, and might be billed.
pub data Unmatched { line: Line, example: Example }

// What's wrong with a plan. All four lists are empty if nothing is.
pub data Findings {
  // One for each set of rules that forms a loop.
  loops: List<Loop>,
  // In the order of their lines. Deleting them changes no call's answer on a day that was checked.
  unreachable: List<Unreachable>,
  // In the order of their lines.
  unmatched: List<Unmatched>,
  // A call that's given up after `max_steps` rules. Origins that share the cause may share one.
  too_many_steps: List<Example>,
}

// Finds the loops that a call from some origin can enter, and the rules that no call can use on
// any day.
export fn check(plan: Plan) -> Findings { check_with(plan, every_day, Traps()) }

// It isn't a real day from 1900 to 9999, written as 2027-03-01.
pub type Refusal = bad_first_day

// Does what `check` does, but counts only a first day, such as "2027-04-01", and later ones.
export fn check_from(plan: Plan, first_day: [u8]) -> Findings fails Refusal {
  first = read_day(first_day) else fail :bad_first_day
  check_with(plan, Days { first }, Traps())
}

// The traps only save time, and change no finding.
internal fn check_with(plan: Plan, days: Days, take traps: Traps) -> Findings {
  var survey = Survey { days, has_dates: plan.has_dates(), traps }
  for _, origin in plan.origins {
    place = survey.routes.add_origin(origin.name, days)
    for length in 1..=max_digits { survey.start(plan, place, :dialed, origin.start, length) }

    // Whatever the tables give to `numbers` could also have come with a +, though then it wouldn't
    // be cut.
    for length in 1..=max_standard_digits {
      survey.start(plan, place, :standard, origin.numbers, length)
    }
  }

  survey.split_forks(plan)

  var findings = Findings {
    loops: survey.loops.map((_, lap) => Loop {
      lines: lap.lines,
      example: survey.example(lap.sample),
    }),
    unreachable: survey.unreachable(plan),
    unmatched: survey.unmatched(),
    too_many_steps: survey.too_many_steps.values(),
  }

  if plan.tables.any(table => table.has_trim()) { findings.allow_for_cuts(plan, days) }
  findings
}

type Form = dialed | standard

// A block as it enters a table. Rules only edit a number's front, so its free digits are the last
// that were dialed too.
type Group {
  form: Form,
  table: TableId,
  block: Block,
  // The way here from where its calls began, or where groups last met. Each call dialed the front
  // of its route to that place, then the leg's digits, and then the block's free ones.
  leg: Leg,
}

// The group's calls whose first free digit is this one.
fn Group.dialing(self, digit: u8) -> Group {
  require @block.free > 0, digit is '0'..='9'

  var digits: Text = ""
  digits.reserve(@leg.digits.size + 1)
  digits.add(@leg.digits)
  digits.push(digit)
  Group { form: @form, table: @table, block: @block.part(digit), leg: Leg { ..@leg, digits } }
}

// Groups with the same numbers, which are waiting to be split. Most forks have just the first, and
// no legs.
type Fork { first: Group, legs: List<Leg> = [] }

fn Fork.add(edit self, routes: Routes, take leg: Leg) {
  if @legs.is_empty() { @legs.push(@first.leg) }
  if not routes.is_outdone(leg, @legs) { @legs.push(leg) }
}

// Makes one group of them all, or one for each run of days if there are days when none came.
fn Fork.groups(take self, edit routes: Routes) -> List<Group> {
  Fork { first, legs } = take self
  if legs.size <= 1 { return [first] }
  routes.meet(legs).map(((days, from)) => Group { ..first, leg: Leg { from, days } })
}

// A call that shows a finding, and about how many digits it has. Its route is only looked for if
// it's reported.
type Sample { from: PlaceId, ending: Digits, day: Day, dialed: Int }

type Lap { lines: List<Line>, sample: Sample }

type Survey {
  // The days that are checked.
  days: Days,
  has_dates: Bool,
  // This is only kept in a search for cuts.
  exits: Exits? = none,
  // The groups that are waiting to be split, by their count of free digits, table and node.
  forks: Map<Size, Map<(TableId, NodeId), Fork>> = Map(),
  routes: Routes = Routes(),
  arrivals: Map<TableId, Arrivals> = Map(),
  traps: Traps,
  repeats: Repeats = Repeats(),
  used: Set<Line> = Set(),
  // A call that's too short for the rule on each line.
  incomplete: Map<Line, Sample> = Map(),
  // By the sorted lines, and by the origin's name.
  loops: Map<List<Line>, Lap> = Map(),
  too_many_steps: Map<Text, Example> = Map(),
  // The loops whose example doesn't run out of steps on the way.
  shown_in_time: Set<List<Line>> = Set(),
}
  claim every free, waiting in @forks {
    every _, fork in waiting { fork.first.block.free == free }
  }

// Sends off every number of one length from an origin.
fn Survey.start(edit self, plan: Plan, from: PlaceId, form: Form, table: TableId, length: Size) {
  block = Block("", length)
  @arrive(plan, table, @days, block)
  @follow(plan, Group { form, table, block, leg: Leg { from, days: @days } })
}

// A group never gains a free digit, so in this order, none comes to a fork that's been split.
fn Survey.split_forks(edit self, plan: Plan) {
  for free in reverse 1..=max_digits {
    forks = @forks.swap_remove(free) else continue
    for _, fork in take forks {
      for group in fork.groups(edit @routes) {
        for digit in ten_digits { @follow(plan, group.dialing(digit)) }
      }
    }
  }
}

fn Survey.follow(edit self, plan: Plan, group: Group) {
  var days = group.leg.days
  loop {
    days = days.after(@follow_from(plan, group, days)) else return
  }
}

// A group on its way through the tables, on the first of some days.
type Trip {
  walk: Walk,
  // How many of the walk's last digits are still free.
  free: Size,
  // The days on which it has gone the same way so far.
  days: Days,
  // That day's calls, once one of them may be at its last step. Until then they make no difference.
  period: Period? = none,
  // The spots where its rule depends on the day, with the steps that it took to get to each.
  spots: List<(Spot, Size)> = [],
}

inline fn Trip.block(self) -> Block {
  require @free <= @walk.digits.size

  Block { digits: @walk.digits, free: @free }
}

// Whether any of its calls has a step left, once it has taken this many since the group's place.
fn Trip.has_step_left(self, steps: Int) -> Bool {
  not (@period else return true).quickest.runs_out(steps)
}

// Moves a group on for as long as all of its numbers go the same way. It goes on even if its calls
// have run out of steps, since that may be because of a loop. It stops at a trap or a repeat,
// beyond which there's nothing new to find. Returns the last of these days up to which it goes as
// on the first.
fn Survey.follow_from(edit self, plan: Plan, group: Group, days: Days) -> Day {
  day = days.first
  most_steps = @routes.place(group.leg.from).most_steps
  dialed = @dialed(group)
  walk = Walk { table: group.table, digits: group.block.digits }
  var trip = Trip { walk, free: group.block.free, days }
  loop {
    table = plan.table(trip.walk.table)
    size = trip.walk.digits.size
    steps = group.leg.steps + trip.walk.trail.size
    fixed = trip.walk.digits.bytes[..size - trip.free]
    if table.index.fork(day, trip.block()) is some(node) {
      @wait_at(node, group.after(trip))
      return trip.days.last
    }

    if @has_dates {
      // Groups that were split in this table are all different.
      reach: Reach? = if trip.walk.table == group.table { none } else { table.index.reach(fixed) }
      spot: Spot? = if reach is some(Reach { node, leaves_tree: false, .. }) {
        Spot { table: trip.walk.table, node, free: trip.free, dialed }
      } else {
        none
      }

      if spot is some(here)
          and @repeats.find(here, day, most_steps + steps) is some((last, ahead)) {
        trip.days = trip.days.before_an_end_of(Days { last })
        @note_repeats(group, trip, ahead)
        return trip.days.last
      }

      steady = table.index.steady_days(trip.days, trip.walk.digits)
      if spot is some(here) and (steady != trip.days or @repeats.has(here)) {
        trip.spots.push((here, trip.walk.trail.size))
      }

      trip.days = steady
    }

    if trip.period is none and most_steps + steps + 1 >= max_steps {
      period = @routes.period(group.leg.from, day)
      trip.days = trip.days.before_an_end_of(period.days)
      trip.period = period
    }

    if table.find(day, trip.walk.digits) is some(rule) and size >= rule.pattern.shortest {
      if trip.has_step_left(steps) { @used.add(rule.line) }
      trip.free = min(trip.free, size - rule.strip)
    }

    match trip.walk.advance(plan, day) {
      none => {}
      some(:stopped(:no_rule(id))) if group.form is :standard and id != shared_numbers => {
        trip.walk.table = shared_numbers
      }
      some(end) => {
        // An exit is never a repeat, since another switch's calls may come next.
        if end is :done
            and edit @exits is some(exits)
            and exits.as_listed(trip.block()) is some(block) {
          exits.add(group.leg.from, block, min(steps, max_steps), trip.days)
          return trip.days.last
        }

        @record_end(group, trip, steps, end)
        if end is :stopped(:looping(lines)) {
          future = Future.of_loop(plan, trip.walk, lines.size, dialed) else return trip.days.last
          @set_traps(plan, group, trip, future)
        } else {
          @note_repeats(group, trip, 0)
        }

        return trip.days.last
      }
    }

    if trip.has_step_left(group.leg.steps + trip.walk.trail.size) {
      @arrive(plan, trip.walk.table, trip.days, trip.block())
    }

    if @traps.find(trip.walk, trip.days, trip.block(), dialed) is some(future) {
      @set_traps(plan, group, trip, future)
      return trip.days.last
    }
  }
}

// The group where a trip has taken it. Free digits that were stripped count as zeros that were
// dialed.
fn Group.after(self, trip: Trip) -> Group {
  require trip.free <= @block.free, trip.free <= trip.walk.digits.size

  leg = Leg {
    from: @leg.from,
    days: trip.days,
    digits: @leg.digits + "0".repeat(@block.free - trip.free),
    steps: min(@leg.steps + trip.walk.trail.size, max_steps),
  }

  Group { form: @form, table: trip.walk.table, block: trip.block(), leg }
}

// Later groups that go this way needn't be followed, if all the rules and arrivals on it are noted.
fn Survey.set_traps(edit self, plan: Plan, group: Group, trip: Trip, future: Future) {
  if not trip.has_step_left(group.leg.steps + trip.walk.trail.size) { return }
  @traps.add(plan, trip.walk.trail, trip.days, group.block, future)
  @note_repeats(group, trip, future.steps)
}

// The same goes for those that come to a trip's spots, if its calls have the steps that lie ahead.
fn Survey.note_repeats(edit self, group: Group, trip: Trip, ahead: Steps) {
  total = trip.walk.trail.size + ahead
  if @routes.place(group.leg.from).most_steps + group.leg.steps + total < max_steps {
    @repeats.add(trip.spots, trip.days, total)
  }
}

// Keeps a group until it's time to split it, as one with any other that has the same numbers.
fn Survey.wait_at(edit self, node: NodeId, take group: Group) {
  edit waiting = @forks.get_or_insert(group.block.free, Map())
  key = (group.table, node)
  if edit waiting.get(key) is some(fork) {
    fork.add(@routes, take group.leg)
  } else {
    waiting[key] = Fork { first: group }
  }
}

// Notes what became of a group on a day, in the table that it came to this many steps after its
// place.
fn Survey.record_end(edit self, group: Group, trip: Trip, steps: Int, end: End) {
  day = trip.days.first
  if end is :stopped(:looping(lines)) {
    // In a plan with dates, a call that's sure to get this far is a better example than any other.
    key = Set.of(lines).keys().sorted()
    is_shorter = @is_better(group, @loops.get(key)?.sample.dialed)
    is_better = if @has_dates and not trip.has_step_left(steps) {
      is_shorter and not @shown_in_time.has(key)
    } else {
      @shown_in_time.add(key) or is_shorter
    }

    if is_better { @loops[key] = Lap { lines, sample: @sample(group, day) } }
  } else if trip.period is some(period) and period.slowest.runs_out(steps) {
    example = @example_by(period.slowest, @sample(group, day))
    edit known = @too_many_steps.get_or_insert(example.origin, example)
    if example.dialed.size < known.dialed.size { known = example }
  }

  if end is :stopped(:incomplete(line))
      and trip.has_step_left(steps)
      and @is_better(group, @incomplete.get(line)?.dialed) {
    @incomplete[line] = @sample(group, day)
  }
}

fn Survey.dialed(self, group: Group) -> Int {
  @routes.place(group.leg.from).dialed + group.leg.digits.size + group.block.free
}

// Of two calls that show a finding, the shorter is the better example.
fn Survey.is_better(self, group: Group, known: Int?) -> Bool {
  @dialed(group) < (known else return true)
}

fn Survey.sample(self, group: Group, day: Day) -> Sample {
  Sample {
    from: group.leg.from,
    ending: group.leg.digits + "0".repeat(group.block.free),
    day,
    dialed: @dialed(group),
  }
}

fn Survey.example(self, sample: Sample) -> Example {
  @example_by(@routes.route(sample.from, sample.day), sample)
}

fn Survey.example_by(self, route: Route, sample: Sample) -> Example {
  Example {
    origin: route.origin,
    dialed: "{route.front}{sample.ending}",
    day: if @has_dates { day_text(sample.day) } else { none },
  }
}

fn Survey.arrive(edit self, plan: Plan, table: TableId, days: Days, block: Block) {
  @arrivals.get_or_insert(table, Arrivals()).add(plan.table(table), days, block)
}

fn Survey.unmatched(self) -> List<Unmatched> {
  var found = List<Unmatched>()
  for line, sample in @incomplete {
    if not @used.has(line) { found.push(Unmatched { line, example: @example(sample) }) }
  }

  found.sorted_by(rule => rule.line)
}

fn Survey.unreachable(self, plan: Plan) -> List<Unreachable> {
  var found = List<Unreachable>()
  for id, table in plan.tables {
    rules = table.rules.filter(rule => not @used.has(rule.line) and not @incomplete.has(rule.line))
    if rules.is_empty() { continue }

    none_came = Arrivals()
    arrivals = @arrivals.get(id) else none_came
    lines = arrivals.lines_found(rules, (day, number) => table.find(day, number)?.line)
    busy_days = arrivals.days()
    for rule in rules {
      cause: Cause = if rule.days().last < @days.first {
        :ended
      } else if lines.get(rule.line) is some(line) {
        :hidden_by(line)
      } else if busy_days.any(days => days.shared_with(rule.days()) is not none) {
        :never_sent
      } else {
        :unused_table
      }

      found.push(Unreachable { line: rule.line, cause })
    }
  }

  found.sorted_by(each => each.line)
}
