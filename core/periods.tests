type Near = i32 where 1 <= it <= 8
type Offer { ends: (Near, Near), quickest: Near, slowest: Near }

fn Offer.period(self, name: Int) -> Period {
  Period {
    days: Days { first: min(@ends.0, @ends.1), last: max(@ends.0, @ends.1) },
    quickest: Route { origin: "{name}", steps: @quickest },
    slowest: Route { origin: "{name}", steps: @slowest },
  }
}

fn periods_of(periods: [Period]) -> Periods {
  var all = Periods()
  for period in periods { all.add(period) }
  all
}

test "periods keep each day's quickest and slowest routes, and no other day" (offers: List<Offer>) {
  periods = List.filled_by(offers.size, at => offers[at].period(at))
  all = periods_of(periods)
  for day in List.filled_by(10, n => i32(n)) {
    that_day = periods.filter(period => period.days.has(day))
    expect all.periods.count(period => period.days.has(day)) == min(that_day.size, 1)
    if that_day.is_empty() { continue }

    kept = all.on(day)
    expect kept.days.has(day)
    expect kept.quickest == that_day.min_by(period => period.quickest.steps)?.quickest
    expect kept.slowest == that_day.min_by(period => -period.slowest.steps)?.slowest
  }
}

test "routes are extended on just the days that are asked for" {
  periods = [i32(1), 3, 5, 7].map(
    first => Offer { ends: (first, first + 1), quickest: 1, slowest: 2 }.period(0)
  )
  extended = periods_of(periods).extended(Days { first: 4, last: 5 }, "12", 9_999)
  route = Route { origin: "0", front: "12", steps: 10_000 }
  expect extended == [i32(4), 5].map(day => Period {
    days: Days { first: day, last: day },
    quickest: route,
    slowest: route,
  })
}
