// The compiled tables of every switch.

import ./days { Day }
import ./index { Index }
import ./meaning {
  first_fit, first_taker, has_distinct_lines, is_call_type, is_in_order, is_linked, is_numbers,
  is_origin,
}
import ./rule { Digits, Line, Rule }

// A position in the plan's list of tables.
pub type TableId = Size

// A `table` or `numbers` section. Other modules can't write its rules, so the indexes stay true.
pub type Table {
  pub readonly name: Text,
  pub readonly rules: List<Rule>,
  pub readonly index: Index,
  // The most digits that one of its rules strips.
  pub readonly most_stripped: Size,
  // The index of the widened rules. It's none if no line says `trim`.
  widened: Index?,
}
  claim @index.is_valid() and @index.rules == @rules
  claim every rule in @rules { rule.strip <= @most_stripped }
  claim if @widened is some(index) {
    index.is_valid() and index.rules == @rules.map(rule => rule.widened())
  } else {
    every rule in @rules { not rule.trims }
  }

pub fn Table.new(name: Str, take rules: List<Rule>) -> Table {
  claim result.rules == rules

  index = Index.of(rules)
  widened: Index? = if rules.any(rule => rule.trims) {
    Index.of(rules.map(rule => rule.widened()))
  } else {
    none
  }

  most_stripped = rules.max_by(rule => rule.strip)?.strip else 0
  Table { name, rules, index, most_stripped, widened }
}

// Returns the first rule in force that the number matches, or would match if it were longer. With
// no day, they're all in force.
pub fn Table.find(self, day: Day?, number: Digits) -> read Rule? {
  from self

  claim if first_fit(@rules, day, number.bytes) is some(position) {
    result == @rules[position]
  } else {
    result is none
  }

  @rules[try @index.find(day, number)]
}

pub fn Table.has_trim(self) -> Bool { @widened is not none }

pub fn Table.index_with_trim(self) -> read Index { @widened else @index }

// Does what `find` does, but a line that says `trim` also takes a number that's too long for it.
pub fn Table.find_with_trim(self, day: Day?, number: Digits) -> read Rule? {
  from self

  claim if first_taker(@rules, day, number.bytes) is some(position) {
    result == @rules[position]
  } else {
    result is none
  }

  @rules[try @index_with_trim().find(day, number)]
}

// Where calls come from, such as an office's lines on one switch.
pub data Origin {
  name: Text,
  // The table that its dialed numbers start in.
  start: TableId,
  // Its switch's own `numbers` section, which may be empty.
  numbers: TableId,
}

// The `numbers` section that every switch shares.
pub const shared_numbers: TableId = 0

// The compiled tables of every switch. Nothing changes a plan, so threads may share one.
pub type Plan {
  pub readonly tables: List<Table>,
  pub readonly origins: Map<List<u8>, Origin>,
  // Each line of the plan's text, without its comment.
  lines: List<Text>,
}
  claim is_linked(@tables) and is_numbers(@tables, shared_numbers)
  claim has_distinct_lines(@tables) and is_in_order(@tables)
  claim every _, origin in @origins { is_origin(@tables, origin) }

pub fn Plan.new(take tables: List<Table>, origins: [Origin], take lines: List<Text>) -> Plan {
  proved require is_linked(tables), is_numbers(tables, shared_numbers)
  proved require has_distinct_lines(tables), is_in_order(tables)
  proved require every origin in origins { is_origin(tables, origin) }

  Plan { tables, origins: Map.of(origins, origin => (copy origin.name.bytes, origin)), lines }
}

pub fn Plan.table(self, id: TableId) -> read Table {
  @tables.get(id) else panic("a TableId comes from compiling this plan")
}

pub fn Plan.has_dates(self) -> Bool {
  @tables.any(table => table.rules.any(rule => rule.dates is not none))
}

// Returns what's written on a line, such as one that a trail or a finding names, without its
// comment. It's none if the plan has no such line.
export fn Plan.line_text(self, line: Line) -> Str? {
  if line < 1 { return none }
  try @lines.get(line - 1)
}

// Returns each call type that the plan names, in alphabetical order, so that the caller can make
// sure that it has a price for each.
export fn Plan.call_types(self) -> List<Text> {
  claim every name: Text { result.has(name) == is_call_type(@tables, name) }

  var names = Set<Text>()
  for id, table in @tables {
    invariant every name: Text { names.has(name) == is_call_type(@tables[..id], name) }

    for at, rule in table.rules {
      invariant every name: Text {
        names.has(name)
          == (is_call_type(@tables[..id], name)
            or table.rules[..at].any(each => each.call_type == name))
      }

      if rule.call_type is some(name) { names.add(name) }
    }
  }

  names.keys().sorted()
}

// Returns the name of a table that a step or a reason gives, such as "london/public". It's none if
// the plan has no such table.
export fn Plan.table_name(self, table: Int) -> Str? { (try @tables.get(table)).name }
