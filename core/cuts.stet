// Finds out whether the lines with `trim` that seem unused cut any call's number.
//
// A number with a + is never cut, so that depends on what each switch's own calls bring to
// `numbers`. The tables are gone through just once more, for all the switches together, to find
// the long numbers that leave them and the ways there. Then each switch follows only those ways.

part of audit

// For a line with `trim`, the line that's found for some number that it would take. If it's ever
// the line itself, then it's that.
type Takers = Map<Line, Line>

// Drops the lines that cut a number, and corrects the cause of those that only long numbers match.
// No line of `numbers` is ever `unmatched`, since a number with a + could always be completed.
fn Findings.allow_for_cuts(edit self, plan: Plan, days: Days) {
  takers = @takers(plan, days)
  @unreachable.retain(rule => takers.get(rule.line) != rule.line)
  for edit rule in @unreachable {
    if rule.cause is :never_sent and takers.get(rule.line) is some(line) {
      rule.cause = :hidden_by(line)
    }
  }
}

// Gives the takers that change any of these findings.
fn Findings.takers(self, plan: Plan, days: Days) -> Takers {
  unused = @lines_with(cause => cause is not :ended)
  never_sent = @lines_with(cause => cause is :never_sent)
  switches = plan.origins.values().group_by(origin => origin.numbers)
  shared = plan.table(shared_numbers)
  listed = shared.rules + switches.keys().flat_map(numbers => plan.table(numbers).rules)
  wanted = trims_among(listed, unused)
  if wanted.is_empty() { return Takers() }

  // Every number with a + gets to a switch's own section, so only a shared line's cause can change.
  unsent = trims_among(shared.rules, never_sent).map(rule => rule.widened())
  (exits, starts) = find_exits(plan, days, switches, Exits(listed, wanted))
  var takers = Takers(), cutting = Set<Line>(), passed_on = Blocks()
  for numbers, start in starts {
    var arrivals = Arrivals()
    brought = exits.brought_from(start, days)
    own = lines_that_cut(plan.table(numbers), brought, (block, run) => {
      passed_on.get_or_insert(block, DaySet()).add(run)
      if not unsent.is_empty() { arrivals.add(shared, run, block) }
    })

    cutting.add_all(own)
    found = arrivals.lines_found(unsent, (day, number) => shared.find_with_trim(day, number)?.line)
    for line, taker in found { takers[line] = taker }
  }

  // The shared lines are the same for every switch, so they're only gone through once.
  cutting.add_all(lines_that_cut(shared, passed_on, (_, _) => {}))
  for line in cutting { takers[line] = line }
  takers
}

fn Findings.lines_with(self, is_wanted: fn(Cause) -> Bool) -> Set<Line> {
  Set.of(@unreachable.filter(rule => is_wanted(rule.cause)).map(rule => rule.line))
}

fn trims_among(rules: [Rule], lines: Set<Line>) -> List<Rule> {
  rules.filter(rule => rule.trims and lines.has(rule.line))
}

// Follows every dialed number. Also returns the place where each switch's calls begin, by its
// section of `numbers`.
fn find_exits(
  plan: Plan,
  days: Days,
  switches: Map<TableId, List<Origin>>,
  take exits: Exits,
) -> (Exits, Map<TableId, PlaceId>) {
  routes = Routes(tells_origins_apart: true)
  var survey = Survey { days, has_dates: plan.has_dates(), exits, routes, traps: Traps() }
  var starts = Map<TableId, PlaceId>()
  for numbers, origins in switches {
    // No example is needed, so a switch's origins can count as one.
    start = survey.routes.add_origin(plan.table(numbers).name, days)
    starts[numbers] = start
    for origin in origins {
      for length in 1..=max_digits { survey.start(plan, start, :dialed, origin.start, length) }
    }
  }

  survey.split_forks(plan)
  var found = survey.exits.take() else panic("a survey keeps its exits")
  found.add_legs(survey.routes)
  (found, starts)
}

// Returns the lines of a section that cut any of these numbers, and passes on those that no line
// takes.
fn lines_that_cut(section: Table, blocks: Blocks, pass_on: fn(Block, Days)) -> Set<Line> {
  index = section.index_with_trim()
  var lines = Set<Line>(), waiting = Deque<(Block, Days)>()
  for block, days in blocks {
    for run in days.runs { waiting.push_back((block, run)) }
  }

  while waiting.pop_front() is some((block, days)) {
    if index.fork(days.first, block) is not none {
      for digit in ten_digits { waiting.push_back((block.part(digit), days)) }
      continue
    }

    steady = index.steady_days(days, block.digits)
    if days.after(steady.last) is some(later) { waiting.push_back((block, later)) }
    if section.find_with_trim(days.first, block.digits) is some(rule) {
      if rule.pattern.is_too_long(block.digits.size) { lines.add(rule.line) }
    } else {
      pass_on(block, steady)
    }
  }

  lines
}
