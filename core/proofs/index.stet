// Why an index finds the rule that a search from the top would find.
//
// The tree is *sound* if it has a rule only under prefixes of that rule's range, and
// it's *complete* if it has every rule under all of them. So what a search finds fits the number,
// and it comes no later than any other rule that does.

part of index

// Ranges

// The ends of a range, or what's left of them after a prefix.
spec data Range { low: List<u8>, high: List<u8> }

spec fn range_of(rule: Rule) -> Range {
  Range { low: rule.pattern.low.bytes, high: rule.pattern.high.bytes }
}

spec fn Range.is_valid(self) -> Bool {
  @low.size == @high.size and all_digits(@low) and all_digits(@high)
}

spec fn Range.is_whole(self) -> Bool {
  (every byte in @low { byte == '0' }) and (every byte in @high { byte == '9' })
}

spec fn Range.allows(self, digit: Int) -> Bool {
  @low.size > 0 and @high.size > 0 and @low[0] <= digit + '0' <= @high[0]
}

// What's left of the range after a digit that it allows.
spec fn Range.after(self, digit: Int) -> Range {
  if not @allows(digit) { return self }
  Range {
    low: if @low[0] == digit + '0' { @low[1..] } else { repeated_byte('0', @low.size - 1) },
    high: if @high[0] == digit + '0' { @high[1..] } else { repeated_byte('9', @high.size - 1) },
  }
}

// What's left of the range after a prefix, or none if that's outside it.
spec fn Range.under(self, prefix: [u8]) -> Range? {
  last = prefix.last() else return self
  before = try @under(prefix[..prefix.size - 1])
  if before.allows(last - '0') { before.after(last - '0') } else { none }
}

spec fn Range.has(self, number: [u8]) -> Bool { begins_within(@low, @high, number) }

proof fn whole_range_has(range: Range, number: [u8]) {
  require range.is_valid(), range.is_whole(), all_digits(number)
  claim range.has(number)

  width = min(range.low.size, number.size)
  between_zeros_and_nines(number[..width])
}

proof fn one_digit(range: Range, number: [u8]) {
  require range.is_valid(), range.low.size > 0, all_digits(number), number.size > 0

  spec digit = number[0] - '0'
  claim range.has(number) == (range.allows(digit) and range.after(digit).has(number[1..]))
  claim range.after(digit).is_valid()

  width = min(range.low.size, number.size)
  between_zeros_and_nines(number[1..width])
}

proof fn many_digits(range: Range, number: [u8], depth: Int, rest: Range) {
  require range.is_valid(), all_digits(number), 0 <= depth <= number.size
  require range.under(number[..depth]) == rest
  claim rest.is_valid() and rest.low.size == range.low.size - depth
  claim range.has(number) == rest.has(number[depth..])
  decreases depth

  if depth > 0 {
    if range.under(number[..depth - 1]) is some(before) {
      many_digits(range, number, depth - 1, before)
      one_digit(before, number[depth - 1..])
    }
  }
}

// Soundness

spec fn longest_of(rule: Rule) -> Int { rule.pattern.longest else Int.max_value() }

spec fn is_entry_at(rules: [Rule], entry: Entry, prefix: [u8]) -> Bool {
  entry.position < rules.size
    and entry.longest == longest_of(rules[entry.position])
    and entry.days == rules[entry.position].days()
    and range_of(rules[entry.position]).under(prefix) is some(rest)
    and rest.is_whole()
}

spec fn is_deeper_than(rules: [Rule], entry: Entry, prefix: [u8]) -> Bool {
  entry.position < rules.size
    and entry.days == rules[entry.position].days()
    and range_of(rules[entry.position]).under(prefix) is not none
}

spec fn are_in_order(entries: [Entry]) -> Bool {
  every j in 0..entries.size {
    every i in 0..j { entries[i].position <= entries[j].position }
  }
}

spec fn Node.is_sound(self, rules: [Rule]) -> Bool {
  (every entry in @entries { is_entry_at(rules, entry, @prefix) })
    and are_in_order(@entries)
    and (if @deeper is some(entry) { is_deeper_than(rules, entry, @prefix) })
    and are_in_order(@more_deeper)
    and every entry in @more_deeper {
      is_deeper_than(rules, entry, @prefix)
        and @deeper is some(first)
        and first.position <= entry.position
    }
}

spec fn is_child(nodes: [Node], child: Size, prefix: [u8], digit: Int) -> Bool {
  0 <= digit <= 9 and child < nodes.size and nodes[child].prefix == prefix + [u8(digit + '0')]
}

spec fn is_tree(nodes: [Node]) -> Bool {
  nodes.size > 0 and nodes[0].prefix.size == 0 and every node in nodes {
    every digit in 0..10 {
      node.children[digit] == 0 or is_child(nodes, node.children[digit], node.prefix, digit)
    }
  }
}

spec fn is_sound(nodes: [Node], rules: [Rule]) -> Bool {
  is_tree(nodes) and every node in nodes { node.is_sound(rules) }
}

// Completeness

spec fn Entry.stands_for(self, position: Int, days: Days) -> Bool {
  @position <= position and @days.has_all(days)
}

spec fn Node.has_entry(self, position: Int, longest: Int, days: Days) -> Bool {
  any entry in @entries {
    entry.stands_for(position, days) and entry.longest >= longest
  }
}

spec fn Node.has_deeper(self, position: Int, days: Days) -> Bool {
  (@deeper is some(first) and first.stands_for(position, days))
    or any entry in @more_deeper { entry.stands_for(position, days) }
}

// The entry, or an earlier one that allows all of its lengths and days, is under every prefix of
// the range.
spec fn holds(
  nodes: [Node],
  at: Size,
  range: Range,
  position: Int,
  longest: Int,
  days: Days,
) -> Bool {
  decreases range.low.size

  node = nodes.get(at) else return false
  if range.is_whole() { return node.has_entry(position, longest, days) }
  node.has_deeper(position, days) and every digit in 0..10 {
    if range.allows(digit) {
      node.children[digit] != 0
        and holds(nodes, node.children[digit], range.after(digit), position, longest, days)
    }
  }
}

spec fn is_complete(nodes: [Node], rules: [Rule]) -> Bool {
  every position in 0..rules.size {
    holds(
      nodes,
      0,
      range_of(rules[position]),
      position,
      longest_of(rules[position]),
      rules[position].days(),
    )
  }
}

spec fn Node.keeps(self, before: Node) -> Bool {
  @prefix == before.prefix
    and before.entries.is_prefix_of(@entries)
    and (if before.deeper is some(first) {
      @deeper?.position == first.position and @deeper?.days == first.days
    })
    and before.more_deeper.is_prefix_of(@more_deeper)
    and every digit in 0..10 {
      before.children[digit] == 0 or @children[digit] == before.children[digit]
    }
}

// Nothing has been taken out of the tree, or moved.
spec fn keeps(after: [Node], before: [Node]) -> Bool {
  before.size <= after.size and every at in 0..before.size { after[at].keeps(before[at]) }
}

proof fn still_holds(
  before: [Node],
  after: [Node],
  at: Size,
  range: Range,
  position: Int,
  longest: Int,
  days: Days,
) {
  require keeps(after, before), holds(before, at, range, position, longest, days)
  claim holds(after, at, range, position, longest, days)
  decreases range.low.size

  if not range.is_whole() {
    prove every digit in 0..10 {
      if range.allows(digit) {
        holds(after, before[at].children[digit], range.after(digit), position, longest, days)
      }
    } by {
      still_holds(
        before,
        after,
        before[at].children[digit],
        range.after(digit),
        position,
        longest,
        days,
      )
    }
  }
}

// Inserting

// The entry is for the last rule, and the range is what's left of that rule's after the prefix.
spec fn is_rest_of_last(rules: [Rule], entry: Entry, prefix: [u8], range: Range) -> Bool {
  entry.position == rules.size - 1
    and entry.longest == longest_of(rules[entry.position])
    and entry.days == rules[entry.position].days()
    and range_of(rules[entry.position]).under(prefix) == range
}

proof fn rest_of_child(rules: [Rule], entry: Entry, prefix: [u8], range: Range, digit: Digit) {
  require is_rest_of_last(rules, entry, prefix, range), range.is_valid(), range.allows(digit)
  claim is_rest_of_last(rules, entry, prefix + [u8(digit + '0')], range.after(digit))
  claim range.after(digit).is_valid()
}

// A node's children hold their parts of the range, for the digits before `end`.
spec fn holds_below(nodes: [Node], at: Size, range: Range, entry: Entry, end: Int) -> Bool {
  at < nodes.size and every digit in 0..10 {
    if digit < end and range.allows(digit) {
      nodes[at].children[digit] != 0
        and holds(
          nodes,
          nodes[at].children[digit],
          range.after(digit),
          entry.position,
          entry.longest,
          entry.days,
        )
    }
  }
}

proof fn still_holds_below(
  before: [Node],
  after: [Node],
  at: Size,
  range: Range,
  entry: Entry,
  end: Int,
) {
  require keeps(after, before), holds_below(before, at, range, entry, end)
  claim holds_below(after, at, range, entry, end)

  prove every digit in 0..10 {
    if digit < end and range.allows(digit) {
      holds(
        after,
        before[at].children[digit],
        range.after(digit),
        entry.position,
        entry.longest,
        entry.days,
      )
    }
  } by {
    still_holds(
      before,
      after,
      before[at].children[digit],
      range.after(digit),
      entry.position,
      entry.longest,
      entry.days,
    )
  }
}

proof fn still_complete(before: [Node], after: [Node], rules: [Rule], rule: Rule) {
  require is_complete(before, rules), keeps(after, before)
  require holds(after, 0, range_of(rule), rules.size, longest_of(rule), rule.days())
  claim is_complete(after, rules + [rule])

  prove every position in 0..rules.size {
    holds(
      after,
      0,
      range_of(rules[position]),
      position,
      longest_of(rules[position]),
      rules[position].days(),
    )
  } by {
    still_holds(
      before,
      after,
      0,
      range_of(rules[position]),
      position,
      longest_of(rules[position]),
      rules[position].days(),
    )
  }
}

// Searching

// The first rule that a search finds beyond a node, with these digits still to read.
spec fn found_beyond(nodes: [Node], day: Day?, at: Size, rest: [u8], length: Size) -> Position? {
  decreases rest.size

  node = try nodes.get(at)
  if rest.size == 0 { return node.first_deeper(day) }
  child = try node.children.get(rest[0] - '0')
  if child == 0 { return none }
  earlier(
    (try nodes.get(child)).first_for(day, length),
    found_beyond(nodes, day, child, rest[1..], length),
  )
}

spec fn found_from(nodes: [Node], day: Day?, at: Size, rest: [u8], length: Size) -> Position? {
  earlier((try nodes.get(at)).first_for(day, length), found_beyond(nodes, day, at, rest, length))
}

proof fn finds_what_fits(
  nodes: [Node],
  rules: [Rule],
  day: Day?,
  number: Digits,
  depth: Int,
  at: Size,
) {
  require is_sound(nodes, rules), 0 <= depth <= number.size, at < nodes.size
  require nodes[at].prefix == number.bytes[..depth]
  claim if found_from(nodes, day, at, number.bytes[depth..], number.size) is some(position) {
    position < rules.size
      and is_in_force(rules[position], day)
      and fits(rules[position].pattern, number.bytes)
  }

  decreases number.size - depth

  node = nodes[at]
  prove every entry in node.entries {
    if number.size <= entry.longest { fits(rules[entry.position].pattern, number.bytes) }
  } by {
    if range_of(rules[entry.position]).under(node.prefix) is some(rest) {
      many_digits(range_of(rules[entry.position]), number.bytes, depth, rest)
      whole_range_has(rest, number.bytes[depth..])
    }
  }

  if depth < number.size {
    child = node.children[number[depth] - '0']
    if child != 0 { finds_what_fits(nodes, rules, day, number, depth + 1, child) }
  } else if node.first_deeper(day) is some(position) {
    if range_of(rules[position]).under(node.prefix) is some(rest) {
      many_digits(range_of(rules[position]), number.bytes, depth, rest)
    }
  }
}

proof fn finds_no_later(
  nodes: [Node],
  rules: [Rule],
  at: Size,
  range: Range,
  position: Int,
  longest: Int,
  days: Days,
  day: Day?,
  rest: [u8],
  length: Size,
) {
  require is_sound(nodes, rules),
    holds(nodes, at, range, position, longest, days),
    length <= longest
  require range.is_valid(), all_digits(rest), range.has(rest)
  require if day is some(today) { days.has(today) }
  claim found_from(nodes, day, at, rest, length) is some(found) and found <= position
  decreases rest.size

  if not range.is_whole() and rest.size > 0 {
    digit = rest[0] - '0'
    one_digit(range, rest)
    finds_no_later(
      nodes,
      rules,
      nodes[at].children[digit],
      range.after(digit),
      position,
      longest,
      days,
      day,
      rest[1..],
      length,
    )
  }
}

proof fn finds_the_first(nodes: [Node], rules: [Rule], day: Day?, number: Digits) {
  require is_sound(nodes, rules), is_complete(nodes, rules)

  spec found = found_from(nodes, day, 0, number.bytes, number.size)
  claim found == first_fit(rules, day, number.bytes)

  finds_what_fits(nodes, rules, day, number, 0, 0)
  prove every position in 0..rules.size {
    if is_in_force(rules[position], day) and fits(rules[position].pattern, number.bytes) {
      found is some(first) and first <= position
    }
  } by {
    finds_no_later(
      nodes,
      rules,
      0,
      range_of(rules[position]),
      position,
      longest_of(rules[position]),
      rules[position].days(),
      day,
      number.bytes,
      number.size,
    )
  }
}
