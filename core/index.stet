// Finds the first rule of a table that covers a number on a day, in one step for each digit, and
// one for each rule that it passes over because of its dates.

part proofs/index

import ./block { Block }
import ./days { Day, Days }
import ./meaning { all_digits, begins_within, first_fit, fits, is_in_force }
import ./proofs/patterns { between_zeros_and_nines }
import ./rule { Digits, Rule, max_digits }

// A position in a table's list of rules.
pub type Position = Size

// A position in an index's list of nodes.
pub type NodeId = Size

// A tree with a node for each prefix that the rules tell apart. The root is node 0. Proofs also
// know the rules that it was built from.
pub type Index { nodes: List<Node>, pub readonly rules: ProofOnly<List<Rule>> = proof_only([]) }

pub spec fn Index.is_valid(self) -> Bool {
  opaque

  is_sound(@nodes, @rules) and is_complete(@nodes, @rules)
}

type Node {
  // The node for each next digit. The root is nobody's child, so 0 means that there's none.
  children: [NodeId; 10] = [0; 10],
  // The rules whose range has every number with this prefix, in the table's order. A rule is left
  // out if the one before it here allows all of its lengths and days.
  entries: List<Entry> = [],
  // The first rule that's in any deeper node, and the greatest length that those allow.
  deeper: Entry? = none,
  // The other rules in deeper nodes, in order, for the days when the first isn't in force. A rule
  // is left out if the one before it allows all of its days, so without dates there are none.
  more_deeper: List<Entry> = [],
  // The digits that lead here from the root.
  prefix: ProofOnly<List<u8>> = proof_only([]),
}

type Entry { position: Position, longest: Int, days: Days }

fn Entry.is_in_force(self, day: Day?) -> Bool { @days.has(day else return true) }

pub fn Index.of(rules: [Rule]) -> Index {
  claim result.is_valid() and result.rules == rules

  var index = Index { nodes: [Node {}] }
  for position, rule in rules {
    // The tree is right for the rules so far, and adding one takes nothing out of it.
    invariant is_sound(index.nodes, index.rules) and is_complete(index.nodes, index.rules)

    spec before = index
    index.rules = proof_only(index.rules + [rule])
    entry = Entry {
      position,
      longest: rule.pattern.longest else Int.max_value(),
      days: rule.days(),
    }

    index.insert(0, rule.pattern.low.bytes, rule.pattern.high.bytes, entry)
    proof still_complete(before.nodes, index.nodes, before.rules, rule)
  }

  index
}

fn Index.node(self, at: NodeId) -> edit Node {
  @nodes.get(at) else panic("nodes are never removed")
}

type Digit = Int where 0 <= it <= 9

fn digit_value(byte: u8) -> Digit {
  Int(byte.to_digit(10) else panic("only digits reach an index"))
}

const zeros: [u8; max_digits] = ['0'; max_digits]
const nines: [u8; max_digits] = ['9'; max_digits]

// Splits the range into whole prefixes below a node, so that 195-399 goes in 195 to 199, 2 and 3.
fn Index.insert(edit self, at: NodeId, low: [u8], high: [u8], entry: Entry) {
  spec range = Range { low, high }
  require low.size == high.size, low.size <= max_digits
  proved require is_sound(@nodes, @rules), at < @nodes.size, range.is_valid()
  proved require is_rest_of_last(@rules, entry, @nodes[at].prefix, range)
  claim @rules == old @rules and is_sound(@nodes, @rules) and keeps(@nodes, old @nodes)
  claim holds(@nodes, at, range, entry.position, entry.longest, entry.days)
  decreases low.size

  if low == zeros[..low.size] and high == nines[..low.size] {
    @add_entry(at, entry)
    return
  }

  @add_deeper(at, entry)
  rest = low.size - 1
  for digit in digit_value(low[0])..digit_value(high[0]) + 1 {
    invariant @nodes[at].has_deeper(entry.position, entry.days)
    invariant holds_below(@nodes, at, range, entry, digit)

    spec before = @nodes
    child = @child(at, digit)
    from = if digit == digit_value(low[0]) { low[1..] } else { zeros[..rest] }
    to = if digit == digit_value(high[0]) { high[1..] } else { nines[..rest] }
    prove from == range.after(digit).low
    proof rest_of_child(@rules, entry, @nodes[at].prefix, range, digit)
    @insert(child, from, to, entry)
    proof still_holds_below(before, @nodes, at, range, entry, digit)
  }
}

fn Index.add_entry(edit self, at: NodeId, entry: Entry) {
  proved require is_sound(@nodes, @rules), at < @nodes.size
  proved require entry.position == @rules.size - 1, is_entry_at(@rules, entry, @nodes[at].prefix)
  claim @rules == old @rules and is_sound(@nodes, @rules) and keeps(@nodes, old @nodes)
  claim @nodes[at].has_entry(entry.position, entry.longest, entry.days)

  edit node = @node(at)
  is_hidden = node.entries.last() is some(last)
    and last.longest >= entry.longest
    and last.days.has_all(entry.days)
  if not is_hidden { node.entries.push(entry) }
}

fn Index.add_deeper(edit self, at: NodeId, entry: Entry) {
  proved require is_sound(@nodes, @rules), at < @nodes.size
  proved require entry.position == @rules.size - 1
  proved require is_deeper_than(@rules, entry, @nodes[at].prefix)
  claim @rules == old @rules and is_sound(@nodes, @rules) and keeps(@nodes, old @nodes)
  claim @nodes[at].has_deeper(entry.position, entry.days)

  edit node = @node(at)
  first = node.deeper else entry
  node.deeper = Entry { ..first, longest: max(first.longest, entry.longest) }
  last_days = node.more_deeper.last()?.days else first.days
  if not last_days.has_all(entry.days) { node.more_deeper.push(entry) }
}

// Returns a node's child for a digit, adding it if there's none yet.
fn Index.child(edit self, at: NodeId, digit: Digit) -> NodeId {
  proved require is_sound(@nodes, @rules), at < @nodes.size
  claim @rules == old @rules and is_sound(@nodes, @rules) and keeps(@nodes, old @nodes)
  claim result != 0 and result == @nodes[at].children[digit]
  claim is_child(@nodes, result, @nodes[at].prefix, digit)

  if @node(at).children[digit] == 0 {
    @node(at).children[digit] = @nodes.size
    @nodes.push(Node { prefix: proof_only(@nodes[at].prefix + [u8(digit + '0')]) })
  }

  @node(at).children[digit]
}

// What a number's first digits say about its rule: the first rule whose range has them, and the
// node that they lead to, if they don't leave the tree.
type Descent { first: Position?, end: NodeId? }

fn Index.descend(self, day: Day?, prefix: [u8], length: Size) -> Descent {
  spec found = found_from(@nodes, day, 0, prefix, length)
  claim found
    == if result.end is some(end) {
      earlier(result.first, found_beyond(@nodes, day, end, [], length))
    } else {
      result.first
    }

  var at: NodeId = 0, first = @node(0).first_for(day, length)
  for depth, byte in prefix {
    invariant found == earlier(first, found_beyond(@nodes, day, at, prefix[depth..], length))

    at = @node(at).children[digit_value(byte)]
    if at == 0 { return Descent { first, end: none } }
    first = earlier(first, @node(at).first_for(day, length))
  }

  Descent { first, end: at }
}

fn Node.first_for(self, day: Day?, length: Size) -> Position? {
  @entries.first_where(entry => length <= entry.longest and entry.is_in_force(day))?.position
}

fn Node.first_deeper(self, day: Day?) -> Position? {
  first = try @deeper
  if first.is_in_force(day) { return first.position }
  @more_deeper.first_where(entry => entry.is_in_force(day))?.position
}

fn earlier(a: Position?, b: Position?) -> Position? { min(a else return b, b else return a) }

// Returns the position of the first rule in force that covers the number.
pub fn Index.find(self, day: Day?, number: Digits) -> Position? {
  proved require @is_valid()
  claim result == first_fit(@rules, day, number.bytes)

  proof finds_the_first(@nodes, @rules, day, number)
  descent = @descend(day, number.bytes, number.size)
  end = descent.end else return descent.first

  // The number is the beginning of every deeper rule's digits, so those cover it too.
  earlier(descent.first, @node(end).first_deeper(day))
}

// Returns the first of these days, and as many after it as the number keeps that day's rule, or
// keeps having none.
pub fn Index.steady_days(self, days: Days, number: Digits) -> Days {
  proved require @is_valid()
  claim result.first == days.first and result.last <= days.last

  found = @find(days.first, number) else Int.max_value()
  var steady = days, at: NodeId = 0
  for byte in number.bytes {
    steady = before_change(steady, @node(at).entries, found, number.size)
    at = @node(at).children[digit_value(byte)]
    if at == 0 { return steady }
  }

  node = @node(at)
  steady = before_change(steady, node.entries, found, number.size)
  if node.deeper is some(first) { steady = before_change(steady, [first], found, number.size) }
  before_change(steady, node.more_deeper, found, number.size)
}

// Ends the days before the rule that was found ends, or an earlier one for this length begins.
fn before_change(days: Days, entries: [Entry], found: Int, length: Size) -> Days {
  claim result.first == days.first and result.last <= days.last

  var steady = days
  for entry in entries {
    if entry.position > found { break }
    if length <= entry.longest { steady = steady.before_an_end_of(entry.days) }
  }

  steady
}

// Tells whether the rule for a block's numbers may depend on their free digits. If so, it returns
// the node of their prefix. If not, `find` gives one answer for them all, and so does `steady_days`
// from that day.
pub fn Index.fork(self, day: Day, block: Block) -> NodeId? {
  claim if result is not none { block.free > 0 }

  if block.free == 0 { return none }
  length = block.digits.size
  descent = @descend(day, block.prefix(), length)
  end = try descent.end
  deeper = try @node(end).deeper
  is_settled = descent.first is some(first) and first < deeper.position
  if is_settled or length > deeper.longest { none } else { end }
}

// How far a prefix goes into the tree. No rule, even one that's hidden, tells apart prefixes that
// have the same node and the same count of digits read.
pub data Reach {
  // The last node that it leads to.
  node: NodeId,
  // This counts a digit that leaves the tree.
  digits_read: Size,
  leaves_tree: Bool,
}

pub fn Index.reach(self, prefix: [u8]) -> Reach {
  claim result.digits_read <= prefix.size

  var node: NodeId = 0
  for depth, byte in prefix {
    child = @node(node).children[digit_value(byte)]
    if child == 0 {
      return Reach { node, digits_read: depth + 1, leaves_tree: true }
    }

    node = child
  }

  Reach { node, digits_read: prefix.size, leaves_tree: false }
}
