// The calls that lead to a group of numbers, which may differ from day to day.
//
// A large table may be reached by another call on each of a thousand days. `check` still goes
// through it just once, with all of its groups sharing the list of those calls.

import ./days { Day, Days }
import ./rule { Digits }
import ./walk { max_steps }

// A call, and how many of its `max_steps` it has used. It dialed `front`, and then the digits that
// the group keeps.
pub data Route { origin: Text, front: Digits = "", steps: Size = 0 }

// The routes that take the fewest steps and the most, on each of some days.
pub data Period { days: Days, quickest: Route, slowest: Route }

// Periods in order, with no day missing between them.
pub type Routes { periods: List<Period>, pub readonly most_steps: Size }

pub fn Routes.new(periods: [Period]) -> Routes {
  var most_steps: Size = 0
  for period in periods { most_steps = max(most_steps, period.slowest.steps) }
  Routes { periods, most_steps }
}

fn position(periods: [Period], day: Day) -> Size {
  claim result <= periods.size

  periods.partition_point(period => period.days.last < day)
}

pub fn Routes.on(self, day: Day) -> read Period {
  @periods.get(position(@periods, day)) else panic("a group has a route on each of its days")
}

// The routes on some of the days, once they've dialed more digits and taken more steps.
pub fn Routes.extended(self, days: Days, digits: Digits, steps: Size) -> List<Period> {
  var found = List<Period>()
  for period in @periods[position(@periods, days.first)..] {
    found.push(Period {
      days: period.days.shared_with(days) else break,
      quickest: period.quickest.extended(digits, steps),
      slowest: period.slowest.extended(digits, steps),
    })
  }

  found
}

pub fn Route.extended(self, digits: Digits, steps: Size) -> Route {
  Route { origin: @origin, front: "{@front}{digits}", steps: min(@steps + steps, max_steps) }
}

// Whether the call has no step left, once it has taken this many more.
pub fn Route.runs_out(self, steps: Int) -> Bool { steps >= max_steps - @steps }

// The routes of all the groups that have come to one place. Its periods are in order, but there may
// be days between them.
pub type Meeting { periods: List<Period> }

pub fn Meeting.new(take periods: List<Period>) -> Meeting { Meeting { periods } }

// Keeps the period's routes for the days that have none, or none as quick or as slow.
pub fn Meeting.add(edit self, new: Period) {
  var rest = new.days, at = position(@periods, rest.first)
  loop {
    days = rest.before_an_end_of(@periods.get(at)?.days else rest)
    if @periods.get(at) is some(known) and known.days.has(days.first) {
      is_quicker = new.quickest.steps < known.quickest.steps
      is_slower = new.slowest.steps > known.slowest.steps
      if is_quicker or is_slower {
        at = @cut_out(at, days)
        if is_quicker { @periods[at].quickest = new.quickest }
        if is_slower { @periods[at].slowest = new.slowest }
      }
    } else {
      @periods.insert(at, Period { ..new, days })
    }

    rest = rest.after(days.last) else return
    at += 1
  }
}

// Gives some of a period's days a period of their own, and returns its position.
fn Meeting.cut_out(edit self, at: Size, days: Days) -> Size {
  require at < @periods.size
  claim result < @periods.size

  whole = @periods[at].days
  @periods[at].days = days
  if whole.after(days.last) is some(later) {
    @periods.insert(at + 1, Period { ..@periods[at], days: later })
  }

  earlier = whole.before(days.first) else return at
  @periods.insert(at, Period { ..@periods[at], days: earlier })
  at + 1
}

// Returns each unbroken run of days that have a route, with those routes.
pub fn Meeting.runs(self) -> List<(Days, Routes)> {
  var runs = List<(Days, Routes)>(), start: Size = 0
  for at, period in @periods {
    if @periods.get(at + 1)?.days.first == period.days.last + 1 { continue }
    first = @periods[start].days.first
    if first > period.days.last { panic("periods are in order") }
    days = Days { first, last: period.days.last }
    runs.push((days, Routes(@periods[start..=at])))
    start = at + 1
  }

  runs
}
