// The ways that calls take to the places where `check`'s groups meet.
//
// - A Place is an origin, or where groups with the same numbers met.
// - A Leg leads on from one place. It's shared by all the calls that go on from there that way.
// - A Route is one call's whole way from its origin to a place, and is made by joining legs.
// - Routes has every place and the legs between them, and works out a Route when it's asked.
// - A Trip (trip.stet) is a group that's being followed now. It lengthens the group's leg.
// - Timings (exits.stet) sum up many legs or routes by just their steps and days.
//
// A large table may be reached by another call on each of a thousand days, and groups may meet at
// each of its nodes. So a place only keeps the last leg of each route there. Each day's routes are
// worked out from those for an example, or if some call may be running out of steps.

import ./days { Day, DaySet, Days }
import ./periods { Period, Periods }
import ./rule { Digits }
import ./walk { Steps, max_steps }

// Places are numbered in order, and every leg is from an earlier one.
pub type PlaceId = Size

// On these days, calls go on from a place by dialing more digits and taking more steps.
pub data Leg { from: PlaceId, days: Days, digits: Digits = "", steps: Steps = 0 }

// An origin, which has no legs, or where groups met.
pub type Place {
  pub readonly legs: List<Leg> = [],
  // No call takes fewer steps to get here, or more.
  fewest_steps: Steps = 0,
  pub readonly most_steps: Steps = 0,
  // Whether both of those are known to be taken on each of the place's days.
  is_even: Bool = true,
  // How many digits a call with the fewest steps has dialed.
  pub readonly dialed: Size = 0,
}

// A call that gets to a place by dialing `front`, and how many of its `max_steps` it has used.
pub data Route { origin: Text, front: Digits = "", steps: Size = 0 }

pub fn Route.extended(self, digits: Digits, steps: Size) -> Route {
  Route { origin: @origin, front: "{@front}{digits}", steps: min(@steps + steps, max_steps) }
}

// Whether the call has no step left, once it has taken this many more.
pub fn Route.runs_out(self, steps: Int) -> Bool { steps >= max_steps - @steps }

pub type Routes { pub readonly places: List<Place> = [], worked_out: Map<PlaceId, Periods> = Map() }

pub fn Routes.new() -> Routes { Routes {} }

pub fn Routes.place(self, id: PlaceId) -> read Place {
  @places.get(id) else panic("places are never removed")
}

pub fn Routes.add_origin(edit self, origin: Str, days: Days) -> PlaceId {
  id = @places.size
  route = Route { origin }
  @places.push(Place {})
  @worked_out.get_or_insert(id, Periods()).add(Period { days, quickest: route, slowest: route })
  id
}

fn Routes.fewest_steps(self, leg: Leg) -> Steps {
  min(@place(leg.from).fewest_steps + leg.steps, max_steps)
}

fn Routes.most_steps(self, leg: Leg) -> Steps {
  min(@place(leg.from).most_steps + leg.steps, max_steps)
}

// Legs that are alike mostly come one after another, so only the latest few are compared.
const compared_legs = 4

// Whether it's plain that a new leg is neither the quickest nor the slowest way on any day. To tell
// origins apart, it's only compared with legs from the same place.
pub fn Routes.is_outdone(self, new: Leg, legs: [Leg], tells_origins_apart: Bool) -> Bool {
  var has_as_quick = false, has_as_slow = false
  for leg in legs.last_items(compared_legs) {
    if tells_origins_apart and leg.from != new.from { continue }
    if not leg.days.has_all(new.days) or not @place(leg.from).is_even { continue }
    if @fewest_steps(leg) <= @fewest_steps(new) { has_as_quick = true }
    if @most_steps(leg) >= @most_steps(new) { has_as_slow = true }
  }

  has_as_quick and has_as_slow
}

// Adds the place where these legs meet, or one for each run of days if there are days with none.
pub fn Routes.meet(edit self, take legs: List<Leg>) -> List<(Days, PlaceId)> {
  var days = DaySet()
  for leg in legs { days.add(leg.days) }

  var by_run = days.runs.map(_ => List<Leg>())
  for leg in take legs {
    edit its_run = by_run.get(days.position(leg.days.first)) else panic("its days were added")
    its_run.push(leg)
  }

  var met = List<(Days, PlaceId)>()
  for at, its_legs in take by_run {
    met.push((days.runs[at], @places.size))
    @places.push(@meeting(days.runs[at], its_legs))
  }

  met
}

fn Routes.meeting(self, days: Days, take legs: List<Leg>) -> Place {
  quickest = legs.min_by(leg => @fewest_steps(leg)) else panic("each run has a leg")
  slowest = legs.max_by(leg => @most_steps(leg)) else panic("each run has a leg")
  Place {
    fewest_steps: @fewest_steps(quickest),
    most_steps: @most_steps(slowest),
    is_even: legs.all(leg => leg.days == days and @place(leg.from).is_even),
    dialed: Size.of(@place(quickest.from).dialed + quickest.digits.size)
      else panic("no call dials more than 32 digits"),
    legs,
  }
}

// The calls that take the fewest steps and the most to get to a place, on one of its days.
pub fn Routes.period(edit self, id: PlaceId, day: Day) -> Period {
  @work_out(id)
  @periods(id).on(day)
}

fn Routes.periods(self, id: PlaceId) -> read Periods {
  @worked_out.get(id) else panic("it was just worked out")
}

fn Routes.work_out(edit self, id: PlaceId) {
  if @worked_out.has(id) { return }

  var periods = Periods()
  for leg in copy @place(id).legs {
    @work_out(leg.from)
    for period in @periods(leg.from).extended(leg.days, leg.digits, leg.steps) {
      periods.add(period)
    }
  }

  @worked_out[id] = periods
}

// A call that gets to a place on one of its days. It's the quickest if `period` has been asked
// about that place.
pub fn Routes.route(self, id: PlaceId, day: Day) -> Route {
  if @worked_out.get(id) is some(periods) { return periods.on(day).quickest }

  leg = @place(id).legs.min_by(leg => (not leg.days.has(day), @fewest_steps(leg)))
    else panic("only an origin has no legs")
  @route(leg.from, day).extended(leg.digits, leg.steps)
}
