// Finds out whether the lines with `trim` that seem unused cut any call's number.
//
// A number with a + is never cut, so that depends on what each switch's own calls bring to
// `numbers`. The tables are gone through just once more, for all the switches together, to find
// the long numbers that leave them and the ways there. Then each switch follows only those ways.

part of audit

// What the long numbers that leave the tables show about the lines with `trim`.
type Cuts {
  // The lines that cut some call's number.
  cutting: Set<Line> = Set(),
  // For a line that only long numbers match, the line that's found for one of them.
  hidden_by: Map<Line, Line> = Map(),
}

// Drops the lines that cut a number, and corrects the cause of those that only long numbers match.
// No line of `numbers` is ever `unmatched`, since a number with a + could always be completed.
fn Findings.allow_for_cuts(edit self, plan: Plan, days: Days) {
  cuts = @find_cuts(plan, days)
  @unreachable.retain(rule => not cuts.cutting.has(rule.line))
  for edit rule in @unreachable {
    if rule.cause is :never_sent and cuts.hidden_by.get(rule.line) is some(line) {
      rule.cause = :hidden_by(line)
    }
  }
}

// Looks only for the cuts that could change one of these findings.
fn Findings.find_cuts(self, plan: Plan, days: Days) -> Cuts {
  unused = @lines_with(cause => cause is not :ended)
  never_sent = @lines_with(cause => cause is :never_sent)
  switches = plan.origins.values().group_by(origin => origin.numbers)
  shared = plan.table(shared_numbers)
  listed = shared.rules + switches.keys().flat_map(numbers => plan.table(numbers).rules)
  wanted = trims_among(listed, unused)
  if wanted.is_empty() { return Cuts {} }

  // Every number with a + gets to a switch's own section, so only a shared line's cause can change.
  unsent = trims_among(shared.rules, never_sent).map(rule => rule.widened())
  (exits, starts) = find_exits(plan, days, switches, Exits(listed, wanted))
  var cuts = Cuts {}, passed_on = Blocks()
  for numbers, start in starts {
    var arrivals = Arrivals()
    brought = exits.brought_from(start, days)
    own = lines_that_cut(plan.table(numbers), brought, (block, run) => {
      passed_on.get_or_insert(block, DaySet()).add(run)
      if not unsent.is_empty() { arrivals.add(shared, run, block) }
    })

    cuts.cutting.add_all(own)
    found = arrivals.lines_found(unsent, (day, number) => shared.find_with_trim(day, number)?.line)
    for line, first in found { cuts.hidden_by[line] = first }
  }

  // The shared lines are the same for every switch, so they're only gone through once.
  cuts.cutting.add_all(lines_that_cut(shared, passed_on, (_, _) => {}))
  cuts
}

fn Findings.lines_with(self, is_wanted: fn(Cause) -> Bool) -> Set<Line> {
  Set.of(@unreachable.filter(rule => is_wanted(rule.cause)).map(rule => rule.line))
}

fn trims_among(rules: [Rule], lines: Set<Line>) -> List<Rule> {
  rules.filter(rule => rule.trims and lines.has(rule.line))
}

// Follows every dialed number. Also returns the place where each switch's calls begin, by its
// section of `numbers`.
fn find_exits(
  plan: Plan,
  days: Days,
  switches: Map<TableId, List<Origin>>,
  take exits: Exits,
) -> (Exits, Map<TableId, PlaceId>) {
  var search = Search(plan, days, exits, Traps()), starts = Map<TableId, PlaceId>()
  for numbers, origins in switches {
    // No example is needed, so a switch's origins can count as one.
    start = search.add_origin(plan.table(numbers).name)
    starts[numbers] = start
    for origin in origins { search.send(plan, start, :dialed, origin.start) }
  }

  var (found, routes) = search.finish(plan)
  found.add_legs(routes)
  (found, starts)
}

// Returns the lines of a section that cut any of these numbers, and passes on those that no line
// takes.
fn lines_that_cut(section: Table, blocks: Blocks, pass_on: fn(Block, Days)) -> Set<Line> {
  index = section.index_with_trim()
  var lines = Set<Line>(), waiting = Deque<(Block, Days)>()
  for block, days in blocks {
    for run in days.runs { waiting.push_back((block, run)) }
  }

  while waiting.pop_front() is some((block, days)) {
    if index.fork(days.first, block) is not none {
      for digit in ten_digits { waiting.push_back((block.part(digit), days)) }
      continue
    }

    steady = index.steady_days(days, block.digits)
    if days.after(steady.last) is some(later) { waiting.push_back((block, later)) }
    if section.find_with_trim(days.first, block.digits) is some(rule) {
      if rule.pattern.is_too_long(block.digits.size) { lines.add(rule.line) }
    } else {
      pass_on(block, steady)
    }
  }

  lines
}
