// Remembers which numbers came to a table on which days, to tell why a rule of it was never used.

import ./block { Block }
import ./days { Day, Days }
import ./index { NodeId, Reach }
import ./plan { Table }
import ./rule { Digits, Line, Rule, max_digits }

// No rule can tell a greater length from this one.
const longest = max_digits + 1

type Length = Int where 0 <= it <= longest

// Only what the table's rules can tell apart is kept, which is at most two arrivals for each node
// of its index and each run of days.
pub type Arrivals { by_reach: Map<(NodeId, Size, Days), Arrival> = Map() }

// Any digits may follow the prefix. There's a bit for each length that came.
type Arrival { prefix: Digits, days: Days, lengths: u64 = 0 }

fn bit(length: Length) -> u64 { u64(1) << length }

pub fn Arrivals.new() -> Arrivals { Arrivals {} }

pub fn Arrivals.add(edit self, table: Table, days: Days, block: Block) {
  Reach { node, digits_read, .. } = table.index.reach(block.prefix())
  key = (node, digits_read, days)
  edit arrival =
    @by_reach.get_or_insert_by(key, () => Arrival { prefix: block.digits[..digits_read], days })
  arrival.lengths |= bit(min(block.digits.size, longest))
}

// The runs of days on which any number came.
pub fn Arrivals.days(self) -> Set<Days> {
  var runs = Set<Days>()
  for _, arrival in @by_reach { runs.add(arrival.days) }
  runs
}

// For each of these rules that matches a number that came while it was in force, gives the line
// that's found for one on such a day.
pub fn Arrivals.lines_found(
  self,
  rules: [Rule],
  find: fn(Day, Digits) -> Line?,
) -> Map<Line, Line> {
  in_order = @by_reach.values().sorted_by(arrival => arrival.prefix[..])
  var found = Map<Line, Line>()
  for length in 1..=longest {
    came = in_order.filter(arrival => (arrival.lengths & bit(length)) != 0)
    if came.is_empty() { continue }
    for rule in rules {
      if found.has(rule.line) { continue }
      (number, day) = number_matching(rule, came, length) else continue
      found[rule.line] = find(day, number) else panic("a rule covers the numbers that it matches")
    }
  }

  found
}

// Returns a number of this length that the rule matches and that has an arrival's prefix, with a
// day of both.
fn number_matching(rule: Rule, in_order: [Arrival], length: Length) -> (Digits, Day)? {
  pattern = rule.pattern
  if length < pattern.shortest or pattern.is_too_long(length) { return none }

  // A prefix that meets the range either begins its low end, or sorts after that.
  low = pattern.low
  for width in 0..low.size {
    for arrival in starting_from(in_order, low[..width]) {
      if arrival.prefix != low[..width] { break }
      days = arrival.days.shared_with(rule.days()) else continue
      return (padded(low, length), days.first)
    }
  }

  for arrival in starting_from(in_order, low) {
    if not pattern.covers(arrival.prefix) { break }
    days = arrival.days.shared_with(rule.days()) else continue
    return (padded(arrival.prefix, length), days.first)
  }

  none
}

// Returns the arrivals whose prefix doesn't sort before `start`.
fn starting_from(in_order: [Arrival], start: Str) -> [Arrival] {
  from in_order

  in_order[in_order.partition_point(arrival => arrival.prefix < start)..]
}

fn padded(prefix: Digits, length: Length) -> Digits { prefix.pad_end(length, '0') }
