// Reads the words of one rule.

import ./days { Day, Days, earliest_day, latest_day, read_day }
import ./meaning { is_destination }
import ./rule { Digits, Line, Next, Pattern, Rule, is_digits, max_digits }

// The most digits in an international number, by ITU-T E.164.
export const max_standard_digits = 15

// Why a plan can't be compiled.
pub data Mistake { line: Line, message: Text }

Mistake is Shown {
  fn text(self) -> Text { "line {@line}: {@message}" }
}

pub fn refuse(line: Line, message: Str) -> never fails Mistake { fail Mistake { line, message } }

const name_bytes = ascii_set_where(c => c is 'a'..='z' | 'A'..='Z' | '0'..='9' | '_' | '-' | '.')

pub fn read_name(line: Line, word: Str) -> Text fails Mistake {
  if not word.bytes.all(byte => name_bytes.has(byte)) {
    refuse(line, "a name has only letters, digits, '_', '-' and '.', unlike '{word}'")
  }

  word
}

fn read_digits(line: Line, word: Str) -> Digits fails Mistake {
  if not 1 <= word.size <= max_digits or not is_digits(word) {
    refuse(line, "expected 1 to {max_digits} digits, but found '{word}'")
  }

  word
}

type Count = Int where 1 <= it <= max_digits

fn read_count(line: Line, word: Str) -> Count fails Mistake {
  if word.to_u64() is some(count) and 1 <= count <= max_digits { return Int(count) }
  refuse(line, "expected a count from 1 to {max_digits}, but found '{word}'")
}

// Reads `any`, `020` or `200-349`.
fn read_range(line: Line, word: Str) -> (Digits, Digits) fails Mistake {
  if word == "any" { return ("", "") }
  (first, last) = word.cut('-')
  (read_digits(line, first), read_digits(line, last else first))
}

// Reads `any`, `8`, `8-11` or `8+`.
fn read_lengths(line: Line, word: Str) -> (Count, Count?) fails Mistake {
  if word == "any" { return (1, none) }
  if word.strip_suffix("+") is some(least) { return (read_count(line, least), none) }
  (first, last) = word.cut('-')
  (read_count(line, first), read_count(line, last else first))
}

fn read_pattern(line: Line, range: Str, lengths: Str) -> Pattern fails Mistake {
  (low, high) = read_range(line, range)
  if low.size != high.size {
    refuse(line, "the ends of {range} need the same number of digits")
  }

  if low > high { refuse(line, "the range {range} runs backward") }

  (least, longest) = read_lengths(line, lengths)
  if longest is some(most) {
    if least > most { refuse(line, "the lengths {lengths} run backward") }
    if low.size > most { refuse(line, "{range} doesn't fit in a length of {lengths}") }
  }

  Pattern { low, high, shortest: max(least, low.size), longest }
}

fn read_date(line: Line, word: Str) -> Day fails Mistake {
  read_day(word)
    else refuse(line, "expected a real day from 1900-01-01 to 9999-12-31, but found '{word}'")
}

const dates_form = "[from DAY] [until DAY]"

// Returns the words without any dates that follow the first `count` of them, and those dates.
// Counting from the front keeps `from` and `until` usable as names.
fn cut_dates(line: Line, words: [Str], count: Size) -> ([Str], Days?) fails Mistake {
  if words.get(count) is not some("from" | "until") { return (words, none) }

  var rest = words[count..], first: Day = earliest_day, last: Day = latest_day
  if rest is ["from", day, ..] { (first, rest) = (read_date(line, day), rest[2..]) }
  if rest is ["until", day, ..] { (last, rest) = (read_date(line, day), rest[2..]) }
  if not rest.is_empty() { refuse(line, "expected the line to end with {dates_form}") }
  if first > last { refuse(line, "the dates run backward") }
  (words[..count], Days { first, last })
}

const rule_form = "DIGITS LENGTH [strip COUNT] [add DIGITS] [type NAME] (to TABLE | done | reject)"

// Reads a line of a `table` section.
pub fn read_rule(line: Line, words: [Str], find_table: fn(Str) -> Size?) -> Rule fails Mistake {
  [range, lengths, ..] = words else refuse(line, "expected {rule_form}")
  pattern = read_pattern(line, range, lengths)

  var rest = words[2..], strip: Size = 0, add: Digits = "", call_type: Text? = none
  if rest is ["strip", count, ..] { (strip, rest) = (read_count(line, count), rest[2..]) }
  if rest is ["add", digits, ..] { (add, rest) = (read_digits(line, digits), rest[2..]) }
  if rest is ["type", name, ..] { (call_type, rest) = (read_name(line, name), rest[2..]) }
  (ending, dates) = cut_dates(line, rest, if rest is ["to", ..] { 2 } else { 1 })
  next: Next = match ending {
    ["to", name] => :to(find_table(name) else refuse(line, "there's no table '{name}' here"))
    ["done"] => :done
    ["reject"] => :reject
    else => refuse(line, "expected {rule_form}")
  }

  if strip > pattern.shortest {
    refuse(line, "can't strip {strip} digits from a number that may have only {pattern.shortest}")
  }

  Rule { line, pattern, strip, add, call_type, next, dates }
}

const destination_form = "DIGITS LENGTH (type NAME [trim] | reject)"

// Reads a line of a `numbers` section, as a rule that changes no digits.
pub fn read_destination(line: Line, words: [Str]) -> Rule fails Mistake {
  claim if succeeds { result.line == line and is_destination(result) }

  [range, lengths, ..] = words else refuse(line, "expected {destination_form}")
  pattern = read_pattern(line, range, lengths)
  if pattern.low.is_empty() or pattern.low[0] == '0' {
    refuse(line, "a standard number begins with a digit from 1 to 9")
  }

  if not pattern.is_too_long(max_standard_digits + 1) {
    refuse(line, "a standard number has at most {max_standard_digits} digits")
  }

  rest = words[2..]
  trims = rest is ["type", _, "trim", ..]
  before_dates: Size = if trims { 3 } else if rest is ["type", ..] { 2 } else { 1 }
  (ending, dates) = cut_dates(line, rest, before_dates)
  match ending {
    ["type", name] | ["type", name, "trim"] => Rule {
      line,
      pattern,
      call_type: read_name(line, name),
      next: :done,
      trims,
      dates,
    }
    ["reject"] => Rule { line, pattern, next: :reject, dates }
    else => refuse(line, "expected {destination_form}")
  }
}
