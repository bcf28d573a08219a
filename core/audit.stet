// Finds a plan's loops and unreachable rules. A Search follows every number that can be dialed, and
// a Survey notes what happens to them.

part cuts

import ./arrivals { Arrivals }
import ./block { Block, ten_digits }
import ./days { Day, DaySet, Days, day_text, every_day, read_day }
import ./exits { Blocks, Exits }
import ./plan { Origin, Plan, Table, TableId, shared_numbers }
import ./routes { PlaceId, Route, Routes }
import ./rule { Digits, Line, Rule }
import ./search { Observer, Revisit, Search }
import ./traps { Traps }
import ./trip { Ending, Group, Trip }

// A call that shows a finding, when it's given to `normalize_on`. If the plan has no dates, it has
// no day, and is for `normalize`.
pub data Example { origin: Text, dialed: Text, day: Text? = none }

// The lines of rules that pass a number around forever, in the order that they do so. The example
// leads into the loop, though if the way is very long, `normalize` may run out of steps first.
pub data Loop { lines: List<Line>, example: Example }

// Why no number uses a rule, on the days when it's in force.
pub type Cause =
  // No number gets to its table.
  | unused_table
  // Numbers that it matches get to its table, but earlier rules are found for them all, such as the
  // one on this line.
  | hidden_by(Line)
  // Numbers get to its table, but none that it matches.
  | never_sent
  // It ended before the first day that was checked. This comes before any other cause.
  | ended

pub data Unreachable { line: Line, cause: Cause }

// A rule that's only ever found for numbers that are too short for it, such as the example's.
// Without it, those would fall through to later rules, and might be billed.
pub data Unmatched { line: Line, example: Example }

// What's wrong with a plan. All four lists are empty if nothing is.
pub data Findings {
  // One for each set of rules that forms a loop.
  loops: List<Loop>,
  // In the order of their lines. Deleting them changes no call's answer on a day that was checked.
  unreachable: List<Unreachable>,
  // In the order of their lines.
  unmatched: List<Unmatched>,
  // A call that's given up after `max_steps` rules. Origins that share the cause may share one.
  too_many_steps: List<Example>,
}

// Finds the loops that a call from some origin can enter, and the rules that no call can use on
// any day.
export fn check(plan: Plan) -> Findings { check_with(plan, every_day, Traps()) }

// It isn't a real day from 1900 to 9999, written as 2027-03-01.
pub type Refusal = bad_first_day

// Does what `check` does, but counts only a first day, such as "2027-04-01", and later ones.
export fn check_from(plan: Plan, first_day: [u8]) -> Findings fails Refusal {
  first = read_day(first_day) else fail :bad_first_day
  check_with(plan, Days { first }, Traps())
}

// The traps only save time, and change no finding.
internal fn check_with(plan: Plan, days: Days, take traps: Traps) -> Findings {
  var search = Search(plan, days, Survey { days, has_dates: plan.has_dates() }, traps)
  for _, origin in plan.origins {
    start = search.add_origin(origin.name)
    search.send(plan, start, :dialed, origin.start)

    // Whatever the tables give to `numbers` could also have come with a +, though then it wouldn't
    // be cut.
    search.send(plan, start, :standard, origin.numbers)
  }

  (survey, routes) = search.finish(plan)
  var findings = Findings {
    loops: survey.loops.map((_, lap) => Loop {
      lines: lap.lines,
      example: survey.example(routes, lap.sample),
    }),
    unreachable: survey.unreachable(plan),
    unmatched: survey.unmatched(routes),
    too_many_steps: survey.too_many_steps.values(),
  }

  if plan.tables.any(table => table.has_trim()) { findings.allow_for_cuts(plan, days) }
  findings
}

// A call that shows a finding, and about how many digits it has. Its route is only looked for if
// it's reported.
type Sample { from: PlaceId, last_digits: Digits, day: Day, dialed: Int }

fn Sample.new(trip: Trip) -> Sample {
  Group { leg, block, .. } = trip.group
  last_digits: Digits = leg.digits + "0".repeat(block.free)
  Sample { from: leg.from, last_digits, day: trip.days.first, dialed: trip.dialed }
}

// A loop's call is late if it runs out of steps on the way. That only counts in a plan with dates.
type Lap { lines: List<Line>, sample: Sample, is_late: Bool }

// What a search has shown about the rules.
type Survey {
  // The days that are checked.
  days: Days,
  has_dates: Bool,
  arrivals: Map<TableId, Arrivals> = Map(),
  used: Set<Line> = Set(),
  // A call that's too short for the rule on each line.
  incomplete: Map<Line, Sample> = Map(),
  // By the sorted lines, and by the origin's name.
  loops: Map<List<Line>, Lap> = Map(),
  too_many_steps: Map<Text, Example> = Map(),
}

// It asks whether any call uses a rule or enters a loop, so one call may stand for others.
Survey is Observer {
  tells_origins_apart = false

  fn note_arrival(edit self, plan: Plan, table: TableId, days: Days, block: Block) {
    @arrivals.get_or_insert(table, Arrivals()).add(plan.table(table), days, block)
  }

  fn note_use(edit self, line: Line) { @used.add(line) }

  fn note_ending(edit self, trip: Trip, ending: Ending) -> Revisit {
    if ending.end is :stopped(:looping(lines)) {
      @note_loop(trip, lines, is_late: @has_dates and not ending.is_in_time)
    } else if trip.period is some(period) and period.slowest.runs_out(ending.steps) {
      @note_too_many_steps(@example_by(period.slowest, Sample(trip)))
    }

    if ending.end is :stopped(:incomplete(line)) and ending.is_in_time {
      @note_incomplete(trip, line)
    }

    :needless
  }
}

// Of two calls that show a finding, the shorter is the better example. For a loop, it matters more
// that the call isn't late.
fn Survey.note_loop(edit self, trip: Trip, lines: [Line], is_late: Bool) {
  key = Set.of(lines).keys().sorted()
  if @loops.get(key) is some(known)
      and (known.is_late, known.sample.dialed) <= (is_late, trip.dialed) {
    return
  }

  @loops[key] = Lap { lines, sample: Sample(trip), is_late }
}

fn Survey.note_incomplete(edit self, trip: Trip, line: Line) {
  if @incomplete.get(line) is some(known) and known.dialed <= trip.dialed { return }
  @incomplete[line] = Sample(trip)
}

fn Survey.note_too_many_steps(edit self, take example: Example) {
  edit known = @too_many_steps.get_or_insert(example.origin, example)
  if example.dialed.size < known.dialed.size { known = example }
}

fn Survey.example(self, routes: Routes, sample: Sample) -> Example {
  @example_by(routes.route(sample.from, sample.day), sample)
}

fn Survey.example_by(self, route: Route, sample: Sample) -> Example {
  Example {
    origin: route.origin,
    dialed: "{route.front}{sample.last_digits}",
    day: if @has_dates { day_text(sample.day) } else { none },
  }
}

fn Survey.unmatched(self, routes: Routes) -> List<Unmatched> {
  var found = List<Unmatched>()
  for line, sample in @incomplete {
    if not @used.has(line) {
      found.push(Unmatched { line, example: @example(routes, sample) })
    }
  }

  found.sorted_by(rule => rule.line)
}

fn Survey.unreachable(self, plan: Plan) -> List<Unreachable> {
  var found = List<Unreachable>()
  for id, table in plan.tables {
    rules = table.rules.filter(rule => not @used.has(rule.line) and not @incomplete.has(rule.line))
    if rules.is_empty() { continue }

    none_came = Arrivals()
    arrivals = @arrivals.get(id) else none_came
    lines = arrivals.lines_found(rules, (day, number) => table.find(day, number)?.line)
    busy_days = arrivals.days()
    for rule in rules {
      cause: Cause = if rule.days().last < @days.first {
        :ended
      } else if lines.get(rule.line) is some(line) {
        :hidden_by(line)
      } else if busy_days.any(days => days.shared_with(rule.days()) is not none) {
        :never_sent
      } else {
        :unused_table
      }

      found.push(Unreachable { line: rule.line, cause })
    }
  }

  found.sorted_by(each => each.line)
}
