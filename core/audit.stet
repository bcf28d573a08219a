// Finds a plan's loops and unreachable rules, by following every number that can be dialed.
//
// Numbers are followed in groups. A group is a number whose last digits are free to be anything,
// with zeros standing in for them. It goes through the same Walk as a real call, until some table's
// choice depends on a free digit, and there it splits in ten. A group can only split at a node of
// that table's index, and needs to do so only once for each length, so the work grows with the size
// of the plan and not with the count of numbers. Groups that come to the same node wait there for
// each other, since their days and the steps that they have left may differ.
//
// A group is also for a run of days. It's followed on the first of them, which stands for the rest
// until a rule on its way changes, and then again from the day of that change. So a rule's dates
// only make work for the numbers that it fits.

part cuts

import ./arrivals { Arrivals }
import ./block { Block, ten_digits }
import ./days { Day, DaySet, Days, day_text, every_day, read_day }
import ./exits { Blocks, Exits }
import ./index { NodeId }
import ./periods { Route }
import ./plan { Origin, Plan, Table, TableId, shared_numbers }
import ./repeats { Repeat, Repeats, Spot }
import ./routes { Leg, PlaceId, Routes }
import ./rule { Digits, Line, Rule, max_digits }
import ./syntax { max_standard_digits }
import ./traps { Future, Traps }
import ./trip { Ending, Form, Group, Trip }
import ./walk { Steps, max_steps }

// A call that shows a finding, when it's given to `normalize_on`. If the plan has no dates, it has
// no day, and is for `normalize`.
pub data Example { origin: Text, dialed: Text, day: Text? = none }

// The lines of rules that pass a number around forever, in the order that they do so. The example
// leads into the loop, though if the way is very long, `normalize` may run out of steps first.
pub data Loop { lines: List<Line>, example: Example }

// Why no number uses a rule, on the days when it's in force.
pub type Cause =
  // No number gets to its table.
  | unused_table
  // Numbers that it matches get to its table, but earlier rules are found for them all, such as the
  // one on this line.
  | hidden_by(Line)
  // Numbers get to its table, but none that it matches.
  | never_sent
  // It ended before the first day that was checked. This comes before any other cause.
  | ended

pub data Unreachable { line: Line, cause: Cause }

// A rule that's only ever found for numbers that are too short for it, such as the example's.
// Without it, those would fall through to later rules, and might be billed.
pub data Unmatched { line: Line, example: Example }

// What's wrong with a plan. All four lists are empty if nothing is.
pub data Findings {
  // One for each set of rules that forms a loop.
  loops: List<Loop>,
  // In the order of their lines. Deleting them changes no call's answer on a day that was checked.
  unreachable: List<Unreachable>,
  // In the order of their lines.
  unmatched: List<Unmatched>,
  // A call that's given up after `max_steps` rules. Origins that share the cause may share one.
  too_many_steps: List<Example>,
}

// Finds the loops that a call from some origin can enter, and the rules that no call can use on
// any day.
export fn check(plan: Plan) -> Findings { check_with(plan, every_day, Traps()) }

// It isn't a real day from 1900 to 9999, written as 2027-03-01.
pub type Refusal = bad_first_day

// Does what `check` does, but counts only a first day, such as "2027-04-01", and later ones.
export fn check_from(plan: Plan, first_day: [u8]) -> Findings fails Refusal {
  first = read_day(first_day) else fail :bad_first_day
  check_with(plan, Days { first }, Traps())
}

// The traps only save time, and change no finding.
internal fn check_with(plan: Plan, days: Days, take traps: Traps) -> Findings {
  var survey = Survey { days, has_dates: plan.has_dates(), traps }
  for _, origin in plan.origins {
    place = survey.routes.add_origin(origin.name, days)
    for length in 1..=max_digits { survey.start(plan, place, :dialed, origin.start, length) }

    // Whatever the tables give to `numbers` could also have come with a +, though then it wouldn't
    // be cut.
    for length in 1..=max_standard_digits {
      survey.start(plan, place, :standard, origin.numbers, length)
    }
  }

  survey.split_forks(plan)

  var findings = Findings {
    loops: survey.loops.map((_, lap) => Loop {
      lines: lap.lines,
      example: survey.example(lap.sample),
    }),
    unreachable: survey.unreachable(plan),
    unmatched: survey.unmatched(),
    too_many_steps: survey.too_many_steps.values(),
  }

  if plan.tables.any(table => table.has_trim()) { findings.allow_for_cuts(plan, days) }
  findings
}

// Groups with the same numbers, which are waiting to be split. Most forks have just the first, and
// no legs.
type Fork { first: Group, legs: List<Leg> = [] }

fn Fork.add(edit self, routes: Routes, take leg: Leg) {
  if @legs.is_empty() { @legs.push(@first.leg) }
  if not routes.is_outdone(leg, @legs) { @legs.push(leg) }
}

// Makes one group of them all, or one for each run of days if there are days when none came.
fn Fork.groups(take self, edit routes: Routes) -> List<Group> {
  Fork { first, legs } = take self
  if legs.size <= 1 { return [first] }
  routes.meet(legs).map(((days, from)) => Group { ..first, leg: Leg { from, days } })
}

// A call that shows a finding, and about how many digits it has. Its route is only looked for if
// it's reported.
type Sample { from: PlaceId, last_digits: Digits, day: Day, dialed: Int }

fn Sample.new(trip: Trip) -> Sample {
  Group { leg, block, .. } = trip.group
  last_digits: Digits = leg.digits + "0".repeat(block.free)
  Sample { from: leg.from, last_digits, day: trip.days.first, dialed: trip.dialed }
}

// A loop's call is late if it runs out of steps on the way. That only counts in a plan with dates.
type Lap { lines: List<Line>, sample: Sample, is_late: Bool }

type Survey {
  // The days that are checked.
  days: Days,
  has_dates: Bool,
  // This is only kept in a search for cuts.
  exits: Exits? = none,
  // The groups that are waiting to be split, by their count of free digits, table and node.
  forks: Map<Size, Map<(TableId, NodeId), Fork>> = Map(),
  routes: Routes = Routes(),
  arrivals: Map<TableId, Arrivals> = Map(),
  traps: Traps,
  repeats: Repeats = Repeats(),
  used: Set<Line> = Set(),
  // A call that's too short for the rule on each line.
  incomplete: Map<Line, Sample> = Map(),
  // By the sorted lines, and by the origin's name.
  loops: Map<List<Line>, Lap> = Map(),
  too_many_steps: Map<Text, Example> = Map(),
}
  claim every free, waiting in @forks {
    every _, fork in waiting { fork.first.block.free == free }
  }

// Sends off every number of one length from an origin.
fn Survey.start(edit self, plan: Plan, from: PlaceId, form: Form, table: TableId, length: Size) {
  block = Block("", length)
  @arrive(plan, table, @days, block)
  @follow(plan, Group { form, table, block, leg: Leg { from, days: @days } })
}

// A group never gains a free digit, so in this order, none comes to a fork that's been split.
fn Survey.split_forks(edit self, plan: Plan) {
  for free in reverse 1..=max_digits {
    forks = @forks.swap_remove(free) else continue
    for _, fork in take forks {
      for group in fork.groups(edit @routes) {
        for digit in ten_digits { @follow(plan, group.dialing(digit)) }
      }
    }
  }
}

// Follows a group on its first day, and again from each day when it may go another way.
fn Survey.follow(edit self, plan: Plan, group: Group) {
  var days = group.leg.days
  loop {
    var trip = Trip(group, @routes.place(group.leg.from), days)
    match @travel(plan, edit trip) {
      :fork(node) => @wait_at(node, trip.group_here())
      :end(ending) => @end(plan, trip, ending)
      :trap(future) => @remember_loop(plan, trip, future)
      :repeat(repeat) => {
        trip.end_with(repeat.days)
        @note_repeats(trip, repeat.steps)
      }
    }

    days = days.after(trip.days.last) else return
  }
}

// Why a trip goes no further. Beyond a trap or a repeat, there's nothing new to find.
type Stop = fork(NodeId) | end(Ending) | trap(Future) | repeat(Repeat)

// Moves a trip on for as long as all of its numbers go the same way. It goes on even if its calls
// have run out of steps, since that may be because of a loop.
fn Survey.travel(edit self, plan: Plan, edit trip: Trip) -> Stop {
  loop {
    if trip.fork(plan) is some(node) { return :fork(node) }

    spot = if @has_dates { trip.spot(plan) } else { none }
    if @find_repeat(trip, spot) is some(repeat) { return :repeat(repeat) }

    if @has_dates { @allow_for_dates(plan, edit trip, spot) }
    @allow_for_step_limit(edit trip)
    if @take_step(plan, edit trip) is some(ending) { return :end(ending) }
    if @find_trap(trip) is some(future) { return :trap(future) }
  }
}

fn Survey.take_step(edit self, plan: Plan, edit trip: Trip) -> Ending? {
  ending = trip.advance(plan, line => { @used.add(line) })
  if ending is none and trip.has_step_left() {
    @arrive(plan, trip.walk.table, trip.days, trip.block())
  }

  ending
}

// Keeps just the days on which the current table has the same rule for the trip.
fn Survey.allow_for_dates(self, plan: Plan, edit trip: Trip, spot: Spot?) {
  steady = plan.table(trip.walk.table).index.steady_days(trip.days, trip.walk.digits)
  if spot is some(here) and (steady != trip.days or @repeats.has(here)) { trip.pass(here) }
  trip.end_with(steady)
}

// Works out that day's calls, once one of them may be at its last step.
fn Survey.allow_for_step_limit(edit self, edit trip: Trip) {
  if trip.period is none and trip.most_steps() + 1 >= max_steps {
    trip.keep_to(@routes.period(trip.group.leg.from, trip.days.first))
  }
}

fn Survey.end(edit self, plan: Plan, trip: Trip, ending: Ending) {
  proved require if ending.end is :stopped(:looping(lines)) { lines.size < trip.walk.trail.size }

  // An exit is never a repeat, since another switch's calls may come next.
  if ending.end is :done
      and edit @exits is some(exits)
      and exits.as_listed(trip.block()) is some(block) {
    exits.add(trip.group.leg.from, block, ending.steps, trip.days)
    return
  }

  @note_ending(trip, ending)
  if ending.end is :stopped(:looping(lines)) {
    future = Future.of_loop(plan, trip.walk, lines.size, trip.dialed) else return
    @remember_loop(plan, trip, future)
  } else {
    @note_repeats(trip, 0)
  }
}

// Shortcuts

fn Survey.find_trap(self, trip: Trip) -> Future? {
  @traps.find(trip.walk, trip.days, trip.block(), trip.dialed)
}

fn Survey.find_repeat(self, trip: Trip, spot: Spot?) -> Repeat? {
  @repeats.find(try spot, trip.days.first, trip.most_steps())
}

// A trip that's bound for a loop leaves both kinds of shortcut.
fn Survey.remember_loop(edit self, plan: Plan, trip: Trip, future: Future) {
  @set_traps(plan, trip, future)
  @note_repeats(trip, future.steps)
}

// Later groups that go this way needn't be followed, if all the rules and arrivals on it are noted.
fn Survey.set_traps(edit self, plan: Plan, trip: Trip, future: Future) {
  if trip.has_step_left() {
    @traps.add(plan, trip.walk.trail, trip.days, trip.group.block, future)
  }
}

// The same goes for those that come to a trip's spots, if its calls have the steps that lie ahead.
fn Survey.note_repeats(edit self, trip: Trip, ahead: Steps) {
  if trip.most_steps() + ahead < max_steps {
    @repeats.add(trip.spots, trip.days, trip.walk.trail.size + ahead)
  }
}

// Keeps a group until it's time to split it, as one with any other that has the same numbers.
fn Survey.wait_at(edit self, node: NodeId, take group: Group) {
  edit waiting = @forks.get_or_insert(group.block.free, Map())
  key = (group.table, node)
  if edit waiting.get(key) is some(fork) {
    fork.add(@routes, take group.leg)
  } else {
    waiting[key] = Fork { first: group }
  }
}

fn Survey.note_ending(edit self, trip: Trip, ending: Ending) {
  if ending.end is :stopped(:looping(lines)) {
    @note_loop(trip, lines, is_late: @has_dates and not ending.is_in_time)
  } else if trip.period is some(period) and period.slowest.runs_out(ending.steps) {
    @note_too_many_steps(@example_by(period.slowest, Sample(trip)))
  }

  if ending.end is :stopped(:incomplete(line)) and ending.is_in_time {
    @note_incomplete(trip, line)
  }
}

// Of two calls that show a finding, the shorter is the better example. For a loop, it matters more
// that the call isn't late.
fn Survey.note_loop(edit self, trip: Trip, lines: [Line], is_late: Bool) {
  key = Set.of(lines).keys().sorted()
  if @loops.get(key) is some(known)
      and (known.is_late, known.sample.dialed) <= (is_late, trip.dialed) {
    return
  }

  @loops[key] = Lap { lines, sample: Sample(trip), is_late }
}

fn Survey.note_incomplete(edit self, trip: Trip, line: Line) {
  if @incomplete.get(line) is some(known) and known.dialed <= trip.dialed { return }
  @incomplete[line] = Sample(trip)
}

fn Survey.note_too_many_steps(edit self, take example: Example) {
  edit known = @too_many_steps.get_or_insert(example.origin, example)
  if example.dialed.size < known.dialed.size { known = example }
}

fn Survey.example(self, sample: Sample) -> Example {
  @example_by(@routes.route(sample.from, sample.day), sample)
}

fn Survey.example_by(self, route: Route, sample: Sample) -> Example {
  Example {
    origin: route.origin,
    dialed: "{route.front}{sample.last_digits}",
    day: if @has_dates { day_text(sample.day) } else { none },
  }
}

fn Survey.arrive(edit self, plan: Plan, table: TableId, days: Days, block: Block) {
  @arrivals.get_or_insert(table, Arrivals()).add(plan.table(table), days, block)
}

fn Survey.unmatched(self) -> List<Unmatched> {
  var found = List<Unmatched>()
  for line, sample in @incomplete {
    if not @used.has(line) { found.push(Unmatched { line, example: @example(sample) }) }
  }

  found.sorted_by(rule => rule.line)
}

fn Survey.unreachable(self, plan: Plan) -> List<Unreachable> {
  var found = List<Unreachable>()
  for id, table in plan.tables {
    rules = table.rules.filter(rule => not @used.has(rule.line) and not @incomplete.has(rule.line))
    if rules.is_empty() { continue }

    none_came = Arrivals()
    arrivals = @arrivals.get(id) else none_came
    lines = arrivals.lines_found(rules, (day, number) => table.find(day, number)?.line)
    busy_days = arrivals.days()
    for rule in rules {
      cause: Cause = if rule.days().last < @days.first {
        :ended
      } else if lines.get(rule.line) is some(line) {
        :hidden_by(line)
      } else if busy_days.any(days => days.shared_with(rule.days()) is not none) {
        :never_sent
      } else {
        :unused_table
      }

      found.push(Unreachable { line: rule.line, cause })
    }
  }

  found.sorted_by(each => each.line)
}
