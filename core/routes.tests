type Near = i32 where 1 <= it <= 4
type Sketch { from: u8, ends: (Near, Near), steps: Near }

// A place, with every call that gets there and its day.
type Known { id: PlaceId, days: Days, calls: List<(Day, Route)> }

test "a place has the quickest and the slowest of each day's calls" (meetings: List<List<Sketch>>) {
  var routes = Routes()
  week = Days { first: 1, last: 4 }
  all_days: List<Day> = [1, 2, 3, 4]
  starts = all_days.map(day => (day, Route { origin: "o" }))
  var places: List<Known> = [Known { id: routes.add_origin("o", week), days: week, calls: starts }]
  for sketches in meetings.first_items(5) {
    var legs = List<Leg>(), calls = List<(Day, Route)>()
    for at, sketch in sketches.first_items(8) {
      from = places[Int(sketch.from) % places.size]
      (a, b) = sketch.ends
      days = from.days.shared_with(Days { first: min(a, b), last: max(a, b) }) else continue
      leg = Leg { from: from.id, days, digits: "{at}", steps: sketch.steps }
      for (day, route) in from.calls {
        if days.has(day) { calls.push((day, route.extended(leg.digits, leg.steps))) }
      }

      if not routes.is_outdone(leg, legs, tells_origins_apart: false) { legs.push(leg) }
    }

    met = routes.meet(legs)
    for day in all_days {
      expect met.count(run => run.0.has(day)) == min(calls.count(call => call.0 == day), 1)
    }

    for (days, id) in met { places.push(Known { id, days, calls }) }
  }

  for place in places {
    for day in all_days.filter(day => place.days.has(day)) {
      calls = place.calls.filter(call => call.0 == day).map(call => call.1)
      expect calls.has(routes.route(place.id, day))

      period = routes.period(place.id, day)
      expect period.quickest == calls.min_by(route => route.steps)
      expect period.slowest == calls.min_by(route => -route.steps)
      expect period.slowest.steps <= routes.place(place.id).most_steps
      expect routes.route(place.id, day) == period.quickest
    }
  }
}
