// Finds out whether the lines with `trim` that seem unused cut any call's number.
//
// A number with a + is never cut, so that depends on what each switch's own calls bring to
// `numbers`. Groups from different switches meet in shared tables, so a switch needs a survey of
// its own. It only gets one if there's a line that it may clear.

part of audit

// For a line with `trim`, the line that's found for some number that it would take. If it's ever
// the line itself, then it's that.
type Takers = Map<Line, Line>

// Drops the lines that cut a number, and corrects the cause of those that only long numbers match.
// No line of `numbers` is ever `unmatched`, since a number with a + could always be completed.
fn Findings.allow_for_cuts(edit self, plan: Plan, days: Days) {
  takers = @takers(plan, days)
  @unreachable.retain(rule => takers.get(rule.line) != rule.line)
  for edit rule in @unreachable {
    if rule.cause is :never_sent and takers.get(rule.line) is some(line) {
      rule.cause = :hidden_by(line)
    }
  }
}

// Gives the takers that change any of these findings.
fn Findings.takers(self, plan: Plan, days: Days) -> Takers {
  unused = @lines_with(cause => cause is not :ended)
  never_sent = @lines_with(cause => cause is :never_sent)
  origins = plan.origins.values()

  // No shared line gets more numbers than it would if no switch had lines of its own.
  var shared = trims_among(plan, shared_numbers, unused)
  possible = find_takers(plan, days, origins, shared_numbers, shared)
  shared.retain(rule => {
    possible.get(rule.line) is some(line) and (line == rule.line or never_sent.has(rule.line))
  })

  unhidden = lines_that_could_cut(plan, days, unused)
  var takers = Takers()
  for numbers, its_origins in origins.group_by(origin => origin.numbers) {
    rules = trims_among(plan, numbers, unhidden) + copy shared
    for line, taker in find_takers(plan, days, its_origins, numbers, rules) { takers[line] = taker }
    shared.retain(rule => takers.get(rule.line) != rule.line)
  }

  takers
}

fn Findings.lines_with(self, is_wanted: fn(Cause) -> Bool) -> Set<Line> {
  Set.of(@unreachable.filter(rule => is_wanted(rule.cause)).map(rule => rule.line))
}

// Those of the switches' unused lines that would cut some number, if it came. One that's too long
// for every line gets past the most others, so only that length is tried.
fn lines_that_could_cut(plan: Plan, days: Days, unused: Set<Line>) -> Set<Line> {
  var survey = Survey { days, has_dates: plan.has_dates(), traps: Traps() }
  digits: Digits = "0".repeat(max_standard_digits + 1)
  for _, origin in plan.origins {
    if trims_among(plan, origin.numbers, unused).is_empty() { continue }
    from = survey.routes.add_origin(origin.name, days)
    survey.look_up(plan, Group {
      form: :rewritten,
      table: origin.numbers,
      days,
      digits,
      free: digits.size,
      from,
      ending: digits,
    })
  }

  for free in reverse 1..=digits.size { survey.split_forks(plan, free) }

  survey.used.intersection(unused)
}

// A section's rules that say `trim` and are on any of these lines, widened.
fn trims_among(plan: Plan, numbers: TableId, lines: Set<Line>) -> List<Rule> {
  rules = plan.table(numbers).rules.filter(rule => rule.trims and lines.has(rule.line))
  rules.map(rule => rule.widened())
}

// Follows the origins' calls into a section and on to the shared one, until all of these rules have
// cut a number or there are no calls left.
fn find_takers(
  plan: Plan,
  days: Days,
  origins: [Origin],
  numbers: TableId,
  rules: [Rule],
) -> Takers {
  if rules.is_empty() { return Takers() }

  var survey = Survey { days, has_dates: plan.has_dates(), numbers, traps: Traps() }
  for origin in origins {
    place = survey.routes.add_origin(origin.name, days)
    for length in 1..=max_digits { survey.start(plan, place, :dialed, origin.start, length) }
  }

  for free in reverse 1..=max_digits {
    if rules.all(rule => survey.used.has(rule.line)) { break }
    survey.split_forks(plan, free)
  }

  // Every number with a + gets to a switch's own section, so only a shared line's cause can change.
  var takers = Takers()
  if survey.arrivals.get(shared_numbers) is some(arrivals) {
    table = plan.table(shared_numbers)
    shared = trims_among(plan, shared_numbers, Set.of(rules.map(rule => rule.line)))
    takers = arrivals.lines_found(shared, (day, number) => table.find_with_trim(day, number)?.line)
  }

  for rule in rules {
    if survey.used.has(rule.line) { takers[rule.line] = rule.line }
  }

  takers
}

fn Survey.look_up(edit self, plan: Plan, group: Group) {
  var days = group.days
  loop {
    days = days.after(@look_up_from(plan, group, days)) else return
  }
}

// Notes the line that cuts a group's numbers, if any does. Returns the last of these days up to
// which they go as on the first.
fn Survey.look_up_from(edit self, plan: Plan, group: Group, all_days: Days) -> Day {
  Group { digits, free, .. } = group
  var days = all_days
  for id in [group.table, shared_numbers] {
    table = plan.table(id)
    index = table.index_with_trim()
    @arrive(plan, id, days, digits, free)
    if index.fork(days.first, digits.bytes[..digits.size - free], digits.size) is some(prefix) {
      @wait_at(prefix, Group { ..group, table: id, days })
      break
    }

    days = index.steady_days(days, digits)
    if table.find_with_trim(days.first, digits) is some(rule) {
      if rule.pattern.is_too_long(digits.size) { @used.add(rule.line) }
      break
    }
  }

  days.last
}
