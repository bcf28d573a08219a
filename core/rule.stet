// One rewriting rule: which numbers it's for, and what it does to them.

import ./days { Day, Days, every_day }

// The most digits in a dialed number. No rule can name a greater length, or look further in.
export const max_digits = 32

pub fn is_digits(text: [u8]) -> Bool { text.all(byte => byte is '0'..='9') }

pub type Digits = Text where is_digits(it.bytes)

// A line of the plan's text, counted from 1. Each rule is known by its line.
pub type Line = Int

// The numbers that begin with digits from `low` to `high`, and have a length from `shortest` to
// `longest`. With no `longest`, they may be of any greater length.
pub data Pattern { low: Digits, high: Digits, shortest: Size, longest: Size? }
  where low.size == high.size,
    low <= high,
    low.size <= shortest,
    1 <= shortest <= max_digits,
    longest is none or (longest is some(most) and shortest <= most <= max_digits)

pub fn Pattern.is_too_long(self, length: Int) -> Bool { @longest is some(most) and length > most }

// Whether the number matches, or would match if more digits had been dialed.
pub fn Pattern.covers(self, number: [u8]) -> Bool {
  width = min(@low.size, number.size)
  not @is_too_long(number.size) and @low.bytes[..width] <= number[..width] <= @high.bytes[..width]
}

// Where a rule sends a number. A table is given by its position in the plan.
pub type Next = to(Size) | done | reject

pub data Rule {
  line: Line,
  pattern: Pattern,
  strip: Size = 0,
  add: Digits = "",
  call_type: Text? = none,
  next: Next,
  // Whether it says `trim`, which only a line of `numbers` with a type may.
  trims: Bool = false,
  // This is none if it says neither `from` nor `until`.
  dates: Days? = none,
} where strip <= pattern.shortest

// The days on which the rule is in force.
pub fn Rule.days(self) -> Days { @dates else every_day }

// Whether it takes a day that the call doesn't have to tell if the rule is in force.
pub fn Rule.needs_date(self, day: Day?) -> Bool { day is none and @dates is not none }

// The rule with no greatest length if it says `trim`, since it then takes longer numbers too.
pub fn Rule.widened(self) -> Rule {
  if @trims {
    Rule { ..self, pattern: Pattern { ..@pattern, longest: none } }
  } else {
    self
  }
}

pub fn Rule.rewrite(self, number: Digits) -> Digits {
  require number.size >= @pattern.shortest
  claim result.bytes == @add.bytes + number.bytes[@strip..]

  "{@add}{number[@strip..]}"
}
