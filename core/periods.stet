// The quickest and the slowest of the calls that lead to one place, which may differ from day to
// day.

import ./days { Day, Days }
import ./routes { Route }
import ./rule { Digits }

// The routes that take the fewest steps and the most, on each of some days.
pub data Period { days: Days, quickest: Route, slowest: Route }

// They're in order, but there may be days between them.
pub type Periods { periods: List<Period> = [] }

pub fn Periods.new() -> Periods { Periods {} }

fn position(periods: [Period], day: Day) -> Size {
  claim result <= periods.size

  periods.partition_point(period => period.days.last < day)
}

pub fn Periods.on(self, day: Day) -> read Period {
  @periods.get(position(@periods, day)) else panic("a group has a route on each of its days")
}

// The routes on some of the days, once they've dialed more digits and taken more steps.
pub fn Periods.extended(self, days: Days, digits: Digits, steps: Size) -> List<Period> {
  var found = List<Period>()
  for period in @periods[position(@periods, days.first)..] {
    found.push(Period {
      days: period.days.shared_with(days) else break,
      quickest: period.quickest.extended(digits, steps),
      slowest: period.slowest.extended(digits, steps),
    })
  }

  found
}

// Keeps the period's routes for the days that have none, or none as quick or as slow.
pub fn Periods.add(edit self, new: Period) {
  var rest = new.days, at = position(@periods, rest.first)
  loop {
    days = rest.before_an_end_of(@periods.get(at)?.days else rest)
    if @periods.get(at) is some(known) and known.days.has(days.first) {
      is_quicker = new.quickest.steps < known.quickest.steps
      is_slower = new.slowest.steps > known.slowest.steps
      if is_quicker or is_slower {
        at = @cut_out(at, days)
        if is_quicker { @periods[at].quickest = new.quickest }
        if is_slower { @periods[at].slowest = new.slowest }
      }
    } else {
      @periods.insert(at, Period { ..new, days })
    }

    rest = rest.after(days.last) else return
    at += 1
  }
}

// Gives some of a period's days a period of their own, and returns its position.
fn Periods.cut_out(edit self, at: Size, days: Days) -> Size {
  require at < @periods.size
  claim result < @periods.size

  whole = @periods[at].days
  @periods[at].days = days
  if whole.after(days.last) is some(later) {
    @periods.insert(at + 1, Period { ..@periods[at], days: later })
  }

  earlier = whole.before(days.first) else return at
  @periods.insert(at, Period { ..@periods[at], days: earlier })
  at + 1
}
