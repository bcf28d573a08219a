// Remembers which numbers came to a table, to tell why a rule of it was never used.

import ./plan { Table }
import ./rule { Digits, Line, Pattern, Rule, max_digits }

// No rule can tell a greater length from this one.
const longest = max_digits + 1

type Length = Int where 0 <= it <= longest

// Only what the table's rules can tell apart is kept, which is at most two arrivals for each node
// of its index.
pub type Arrivals { by_place: Map<(Size, Size), Arrival> = Map() }

// Any digits may follow the prefix. There's a bit for each length that came.
type Arrival { prefix: Digits, lengths: u64 = 0 }

fn bit(length: Length) -> u64 { u64(1) << length }

pub fn Arrivals.new() -> Arrivals { Arrivals {} }

// Adds the numbers that differ from `digits` only in their last `free` digits.
pub fn Arrivals.add(edit self, table: Table, digits: Digits, free: Size) {
  require free <= digits.size

  (node, width) = table.index.place(digits.bytes[..digits.size - free])
  edit arrival =
    @by_place.get_or_insert_by((node, width), () => Arrival { prefix: digits[..width] })
  arrival.lengths |= bit(min(digits.size, longest))
}

// For each of these rules that matches a number that came, gives the line that's found for one.
pub fn Arrivals.lines_found(self, table: Table, rules: [Rule]) -> Map<Line, Line> {
  in_order = @by_place.values().sorted_by(arrival => arrival.prefix[..])
  var found = Map<Line, Line>()
  for length in 1..=longest {
    came = in_order.filter(arrival => (arrival.lengths & bit(length)) != 0)
    for rule in rules {
      if found.has(rule.line) { continue }
      number = number_matching(rule.pattern, came, length) else continue
      first = table.find(none, number) else panic("a rule covers the numbers that it matches")
      found[rule.line] = first.line
    }
  }

  found
}

// Returns a number of this length that the pattern matches, and that has an arrival's prefix.
fn number_matching(pattern: Pattern, in_order: [Arrival], length: Length) -> Digits? {
  if length < pattern.shortest or pattern.is_too_long(length) { return none }

  // A prefix that meets the range either begins its low end, or sorts after that.
  low = pattern.low
  for width in 0..low.size {
    if first_from(in_order, low[..width]) == low[..width] { return padded(low, length) }
  }

  prefix = try first_from(in_order, low)
  if pattern.covers(prefix) { padded(prefix, length) } else { none }
}

// Returns the first prefix that doesn't sort before `start`.
fn first_from(in_order: [Arrival], start: Str) -> Digits? {
  in_order.get(in_order.partition_point(arrival => arrival.prefix < start))?.prefix
}

fn padded(prefix: Digits, length: Length) -> Digits { prefix.pad_end(length, '0') }
