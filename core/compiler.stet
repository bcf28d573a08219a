// Turns a plan's text into a Plan.

import ./meaning { has_plain_line_ends, is_destination }
import ./plan { Origin, Plan, Table, TableId, shared_numbers }
import ./rule { Line, Rule }
import ./syntax { Mistake, read_destination, read_name, read_rule, refuse }

// Compiles a plan, or fails with a line that's wrong. README.md describes the text. A plan with
// loops or unreachable rules still compiles, and `check` reports them.
export fn compile(text: [u8]) -> Plan fails Mistake {
  // No plan compiles if it's unclear where one of its lines ends.
  claim if succeeds { has_plain_line_ends(text) }

  check_line_ends(text)

  // Bytes that aren't UTF-8 do no harm in a comment, and no name or number may have them.
  source = text.utf8_lossy()
  lines = source.trim_prefix("\u{feff}").lines().map(line => words_of(line).join(" "))

  // A rule may name a table that's further down, so the headings are all read first.
  var outline = Outline {}
  for at, line in lines {
    invariant outline.is_before(at + 1)

    outline.read(at + 1, line)
  }

  tables = outline.sections.map(section => outline.table(section))
  origins = outline.origins.values().map(heading => outline.origin(heading))
  Plan.new(tables, origins, lines)
}

// Any other line break than LF or CR LF may or may not be meant to end its line. A wrong guess
// would lose a rule in a comment, or make a rule of a comment's last words.
fn check_line_ends(text: [u8]) fails Mistake {
  claim succeeds == has_plain_line_ends(text)

  for at in 0..text.size {
    if starts_with_stray_break(text[at..]) {
      refuse(text[..at].count(each => each == '\n') + 1, "lines must end with LF or CR LF")
    }
  }
}

fn starts_with_stray_break(text: [u8]) -> Bool {
  match text {
    ['\r', '\n', ..] => false
    // A lone CR, a vertical tab or a form feed.
    ['\r' | 0x0b | 0x0c, ..] => true
    // U+0085, U+2028 or U+2029.
    [0xc2, 0x85, ..] | [0xe2, 0x80, 0xa8 | 0xa9, ..] => true
    else => false
  }
}

fn words_of(line: Str) -> List<Str> { line.cut('#').0.words().list() }

// What the headings declare, with the rules still unread.
type Outline {
  sections: List<Section> = [Section { scope: "", name: "numbers", is_numbers: true }],
  // The sections that have a heading, by scope and name.
  ids: Map<(Text, Text), TableId> = Map(),
  switches: Set<Text> = Set(),
  origins: Map<Text, OriginHeading> = Map(),
  // The switch that's being read, or "" above the first one, where sections are shared.
  scope: Text = "",
  // That switch's `numbers`, and the section that the next rule belongs to.
  numbers: TableId = shared_numbers,
  open: TableId? = none,
}
  claim is_numbers_section(@sections, shared_numbers) and is_numbers_section(@sections, @numbers)
  claim every _, heading in @origins { is_numbers_section(@sections, heading.numbers) }
  claim every _, id in @ids { id < @sections.size }
  // Lines are kept in order, and none is read twice.
  claim every section in @sections {
    every j in 0..section.rules.size {
      every i in 0..j { section.rules[i].0 < section.rules[j].0 }
    }
  }
  claim every a in 0..@sections.size {
    every b in 0..@sections.size {
      every i in 0..@sections[a].rules.size {
        every j in 0..@sections[b].rules.size {
          if @sections[a].rules[i].0 == @sections[b].rules[j].0 { a == b and i == j }
        }
      }
    }
  }

spec fn is_numbers_section(sections: [Section], id: TableId) -> Bool {
  id < sections.size and sections[id].is_numbers
}

// Every rule so far is on an earlier line than this.
spec fn Outline.is_before(self, line: Int) -> Bool {
  every section in @sections {
    every rule in section.rules { rule.0 < line }
  }
}

type Section { scope: Text, name: Text, is_numbers: Bool, rules: List<(Line, Text)> = [] }
type OriginHeading { line: Line, scope: Text, name: Text, start: Text, numbers: TableId }

fn Outline.read(edit self, line: Line, text: Str) fails Mistake {
  proved require @is_before(line)
  claim @is_before(line + 1)

  match text.words().list() {
    [] => {}
    ["switch", name] => @begin_switch(line, read_name(line, name))
    ["numbers"] => @open_section(line, "numbers", @numbers)
    ["table", name] => @begin_table(line, read_name(line, name))
    ["origin", name, "to", start] => @add_origin(line, read_name(line, name), start)
    ["switch", ..] => refuse(line, "expected switch NAME")
    ["numbers", ..] => refuse(line, "expected nothing after numbers")
    ["table", ..] => refuse(line, "expected table NAME")
    ["origin", ..] => refuse(line, "expected origin NAME to TABLE")
    else => {
      id = @open else refuse(line, "a rule has to be under a table or numbers heading")
      edit section = @sections.get(id) else panic("sections are never removed")
      section.rules.push((line, text))
    }
  }
}

fn Outline.begin_switch(edit self, line: Line, name: Str) fails Mistake {
  if not @switches.add(name) { refuse(line, "there's already a switch '{name}'") }
  @scope = name
  @numbers = @sections.size
  @sections.push(Section { scope: name, name: "numbers", is_numbers: true })
  @open = none
}

fn Outline.begin_table(edit self, line: Line, name: Str) fails Mistake {
  if name == "numbers" { refuse(line, "a table can't be called 'numbers'") }
  if @find_table("", name) is not none { refuse(line, "there's already a shared table '{name}'") }
  @sections.push(Section { scope: @scope, name, is_numbers: false })
  @open_section(line, name, @sections.size - 1)
}

fn Outline.open_section(edit self, line: Line, name: Str, id: TableId) fails Mistake {
  proved require id < @sections.size

  key: (Text, Text) = (@scope, name)
  if @ids.has(key) {
    refuse(line, "there's already a section '{full_name(@scope, name)}'")
  }

  @ids[key] = id
  @open = id
}

fn Outline.add_origin(edit self, line: Line, name: Str, start: Str) fails Mistake {
  if @scope.is_empty() { refuse(line, "an origin has to be under a switch heading") }
  key = full_name(@scope, name)
  if @origins.has(key) { refuse(line, "there's already an origin '{key}'") }
  @origins[key] = OriginHeading { line, scope: @scope, name: key, start, numbers: @numbers }
  @open = none
}

fn full_name(scope: Str, name: Str) -> Text {
  if scope.is_empty() { name } else { "{scope}/{name}" }
}

// A switch sees its own tables and the shared ones. Only `done` leads to a `numbers` section.
fn Outline.find_table(self, scope: Str, name: Str) -> TableId? {
  if name == "numbers" { return none }
  @ids.get((scope, name)) else @ids.get(("", name))
}

fn Outline.table(self, section: Section) -> Table fails Mistake {
  claim if succeeds { @are_read(section, result.rules, section.rules.size) }

  var rules = List<Rule>()
  for at, (line, text) in section.rules {
    invariant @are_read(section, rules, at)

    words = text.words().list()
    rules.push(
      if section.is_numbers {
        read_destination(line, words)
      } else {
        read_rule(line, words, name => @find_table(section.scope, name))
      }
    )
  }

  Table.new(full_name(section.scope, section.name), rules)
}

// The rules are what a section's first `count` lines may be read as.
spec fn Outline.are_read(self, section: Section, rules: [Rule], count: Int) -> Bool {
  rules.size == count and count <= section.rules.size and every at in 0..count {
    rules[at].line == section.rules[at].0
      and (if section.is_numbers { is_destination(rules[at]) })
      and (if rules[at].next is :to(id) { id < @sections.size })
  }
}

fn Outline.origin(self, heading: OriginHeading) -> Origin fails Mistake {
  start = @find_table(heading.scope, heading.start)
    else refuse(heading.line, "there's no table '{heading.start}' here")
  Origin { name: heading.name, start, numbers: heading.numbers }
}
