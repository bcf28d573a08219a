// Follows every number that can be dialed, on every day, and tells an observer what happens.
//
// Calls are followed in groups, each with a block of numbers. A group goes through the same Walk as
// a real call, until some table's choice depends on a free digit, and there it splits in ten. A
// group can only split at a node of that table's index, and needs to do so only once for each
// length, so the work grows with the size of the plan and not with the count of numbers. Groups
// that come to the same node wait there for each other, since their days and the steps that they
// have left may differ.
//
// A group is also for a run of days. It's followed on the first of them, which stands for the rest
// until a rule on its way changes, and then again from the day of that change. So a rule's dates
// only make work for the numbers that it fits.

import ./block { Block, ten_digits }
import ./days { Days }
import ./index { NodeId }
import ./plan { Plan, TableId }
import ./repeats { Repeat, Repeats, Spot }
import ./routes { Leg, PlaceId, Routes }
import ./rule { Line, max_digits }
import ./syntax { max_standard_digits }
import ./traps { Future, Traps }
import ./trip { Ending, Form, Group, Trip }
import ./walk { Steps, max_steps }

// What a search is for.
pub trait Observer: Owned {
  // Whether it needs each origin's quickest routes, and not just the quickest of all.
  const tells_origins_apart: Bool

  // A block comes to a table, and some call of it has a step left.
  note_arrival(edit self, _plan: Plan, _table: TableId, _days: Days, _block: Block) {}

  // Some call is rewritten by the rule on this line.
  note_use(edit self, _line: Line) {}

  note_ending(edit self, trip: Trip, ending: Ending) -> Revisit
}

// Whether an observer has to hear of other calls that come to the same end with the same numbers.
pub type Revisit = needed | needless

pub type Search<O: Observer> {
  observer: O,
  days: Days,
  has_dates: Bool,
  routes: Routes = Routes(),
  // The groups that are waiting to be split, by their count of free digits, table and node.
  forks: Map<Size, Map<(TableId, NodeId), Fork>> = Map(),
  traps: Traps,
  repeats: Repeats = Repeats(),
}
  claim every free, waiting in @forks {
    every _, fork in waiting { fork.first.block.free == free }
  }

pub fn Search.new(plan: Plan, days: Days, take observer: O, take traps: Traps) -> Search<O> {
  Search { observer, days, has_dates: plan.has_dates(), traps }
}

// Returns the place where the origin's calls begin.
pub fn Search.add_origin(edit self, name: Str) -> PlaceId { @routes.add_origin(name, @days) }

// Sends every number of one form from an origin to a table.
pub fn Search.send(edit self, plan: Plan, from: PlaceId, form: Form, table: TableId) {
  longest = if form is :dialed { max_digits } else { max_standard_digits }
  for length in 1..=longest {
    block = Block("", length)
    @observer.note_arrival(plan, table, @days, block)
    @follow(plan, Group { form, table, block, leg: Leg { from, days: @days } })
  }
}

// Follows all that was sent to its end. Returns the observer, and the routes that the calls took.
pub fn Search.finish(take self, plan: Plan) -> (O, Routes) {
  // A group never gains a free digit, so in this order, none comes to a fork that's been split.
  for free in reverse 1..=max_digits {
    forks = @forks.swap_remove(free) else continue
    for _, fork in take forks {
      for group in fork.groups(edit @routes) {
        for digit in ten_digits { @follow(plan, group.dialing(digit)) }
      }
    }
  }

  (take @observer, take @routes)
}

// Following a group

// Follows a group on its first day, and again from each day when it may go another way.
fn Search.follow(edit self, plan: Plan, group: Group) {
  var days = group.leg.days
  loop {
    var trip = Trip(group, @routes.place(group.leg.from), days)
    match @travel(plan, edit trip) {
      :fork(node) => @wait_at(node, trip.group_here())
      :end(ending) => @end(plan, trip, ending)
      :trap(future) => @remember_loop(plan, trip, future)
      :repeat(repeat) => {
        trip.end_with(repeat.days)
        @note_repeats(trip, repeat.steps)
      }
    }

    days = days.after(trip.days.last) else return
  }
}

// Why a trip goes no further. Beyond a trap or a repeat, there's nothing new to find.
type Stop = fork(NodeId) | end(Ending) | trap(Future) | repeat(Repeat)

// Moves a trip on for as long as all of its numbers go the same way. It goes on even if its calls
// have run out of steps, since that may be because of a loop.
fn Search.travel(edit self, plan: Plan, edit trip: Trip) -> Stop {
  loop {
    if trip.fork(plan) is some(node) { return :fork(node) }

    spot = if @has_dates { trip.spot(plan) } else { none }
    if @find_repeat(trip, spot) is some(repeat) { return :repeat(repeat) }

    if @has_dates { @allow_for_dates(plan, edit trip, spot) }
    @allow_for_step_limit(edit trip)
    if @take_step(plan, edit trip) is some(ending) { return :end(ending) }
    if @find_trap(trip) is some(future) { return :trap(future) }
  }
}

fn Search.take_step(edit self, plan: Plan, edit trip: Trip) -> Ending? {
  ending = trip.advance(plan, line => @observer.note_use(line))
  if ending is none and trip.has_step_left() {
    @observer.note_arrival(plan, trip.walk.table, trip.days, trip.block())
  }

  ending
}

// Keeps just the days on which the current table has the same rule for the trip.
fn Search.allow_for_dates(self, plan: Plan, edit trip: Trip, spot: Spot?) {
  steady = plan.table(trip.walk.table).index.steady_days(trip.days, trip.walk.digits)
  if spot is some(here) and (steady != trip.days or @repeats.has(here)) { trip.pass(here) }
  trip.end_with(steady)
}

// Works out that day's calls, once one of them may be at its last step.
fn Search.allow_for_step_limit(edit self, edit trip: Trip) {
  if trip.period is none and trip.most_steps() + 1 >= max_steps {
    trip.keep_to(@routes.period(trip.group.leg.from, trip.days.first))
  }
}

// Tells the observer how a trip ended, and leaves shortcuts for later groups if it allows that.
fn Search.end(edit self, plan: Plan, trip: Trip, ending: Ending) {
  proved require if ending.end is :stopped(:looping(lines)) { lines.size < trip.walk.trail.size }

  revisit = @observer.note_ending(trip, ending)
  if revisit is :needed { return }

  if ending.end is :stopped(:looping(lines)) {
    future = Future.of_loop(plan, trip.walk, lines.size, trip.dialed) else return
    @remember_loop(plan, trip, future)
  } else {
    @note_repeats(trip, 0)
  }
}

// Forks

// Groups with the same numbers, which are waiting to be split. Most forks have just the first, and
// no legs.
type Fork { first: Group, legs: List<Leg> = [] }

fn Fork.add(edit self, routes: Routes, take leg: Leg, tells_origins_apart: Bool) {
  if @legs.is_empty() { @legs.push(@first.leg) }
  if not routes.is_outdone(leg, @legs, tells_origins_apart) { @legs.push(leg) }
}

// Makes one group of them all, or one for each run of days if there are days when none came.
fn Fork.groups(take self, edit routes: Routes) -> List<Group> {
  Fork { first, legs } = take self
  if legs.size <= 1 { return [first] }
  routes.meet(legs).map(((days, from)) => Group { ..first, leg: Leg { from, days } })
}

// Keeps a group until it's time to split it, as one with any other that has the same numbers.
fn Search.wait_at(edit self, node: NodeId, take group: Group) {
  edit waiting = @forks.get_or_insert(group.block.free, Map())
  key = (group.table, node)
  if edit waiting.get(key) is some(fork) {
    fork.add(@routes, take group.leg, O.tells_origins_apart)
  } else {
    waiting[key] = Fork { first: group }
  }
}

// Shortcuts

fn Search.find_trap(self, trip: Trip) -> Future? {
  @traps.find(trip.walk, trip.days, trip.block(), trip.dialed)
}

fn Search.find_repeat(self, trip: Trip, spot: Spot?) -> Repeat? {
  @repeats.find(try spot, trip.days.first, trip.most_steps())
}

// A trip that's bound for a loop leaves both kinds of shortcut.
fn Search.remember_loop(edit self, plan: Plan, trip: Trip, future: Future) {
  @set_traps(plan, trip, future)
  @note_repeats(trip, future.steps)
}

// Later groups that go this way needn't be followed, if all the rules and arrivals on it are noted.
fn Search.set_traps(edit self, plan: Plan, trip: Trip, future: Future) {
  if trip.has_step_left() {
    @traps.add(plan, trip.walk.trail, trip.days, trip.group.block, future)
  }
}

// The same goes for those that come to a trip's spots, if its calls have the steps that lie ahead.
fn Search.note_repeats(edit self, trip: Trip, ahead: Steps) {
  if trip.most_steps() + ahead < max_steps {
    @repeats.add(trip.spots, trip.days, trip.walk.trail.size + ahead)
  }
}
