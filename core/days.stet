// Calendar days, and the runs of them on which a rule is in force.

import time { Date }

// 1900-01-01 and 9999-12-31, counted from 1970-01-01.
pub const earliest_day = -25_567
pub const latest_day = 2_932_896

// Each rule and each node of an index has room for two, and as Ints they slowed calls by 6%.
pub type Day = i32 where earliest_day <= it <= latest_day

// Reads a real day that's written exactly as 2027-03-01.
pub fn read_day(text: [u8]) -> Day? { Day.of((try Date.parse(text)).day_number()) }

pub fn day_text(day: Day) -> Text { "{Date.from_day_number(day)}" }

// Both ends are included.
pub data Days { first: Day = earliest_day, last: Day = latest_day } where first <= last

pub const every_day = Days {}

pub fn Days.has(self, day: Day) -> Bool { @first <= day <= @last }

pub fn Days.has_all(self, other: Days) -> Bool { @first <= other.first and other.last <= @last }

pub fn Days.shared_with(self, other: Days) -> Days? {
  (first, last) = (max(@first, other.first), min(@last, other.last))
  if first <= last { Days { first, last } } else { none }
}

// Keeps the first days, up to where the other run next begins or ends.
pub fn Days.before_an_end_of(self, other: Days) -> Days {
  claim result.first == @first and result.last <= @last

  if other.last < @first { return self }
  Days { ..self, last: min(@last, if other.first > @first { other.first - 1 } else { other.last }) }
}

// The days that come before this one.
pub fn Days.before(self, day: Day) -> Days? {
  if day > @first { Days { ..self, last: min(@last, day - 1) } } else { none }
}

// The days that are left after this one.
pub fn Days.after(self, day: Day) -> Days? {
  if day < @last { Days { ..self, first: max(@first, day + 1) } } else { none }
}

// Any days, as runs that are in order and have days between them.
pub type DaySet { pub readonly runs: List<Days> = [] }

pub fn DaySet.new() -> DaySet { DaySet {} }

// The position of the first run that doesn't end before this day.
pub fn DaySet.position(self, day: Int) -> Size {
  claim result <= @runs.size

  @runs.partition_point(run => run.last < day)
}

// Returns whether any of the days is new.
pub fn DaySet.add(edit self, days: Days) -> ignorable Bool {
  at = @position(days.first - 1)
  if @runs.get(at) is some(run) and run.has_all(days) { return false }

  var joined = days
  while @runs.get(at) is some(run) and run.first <= days.last + 1 {
    joined = Days { first: min(joined.first, run.first), last: max(joined.last, run.last) }
    _ = @runs.remove(at)
  }

  @runs.insert(at, joined)
  true
}

// The runs of days that are in both sets.
pub fn DaySet.shared_with(self, other: DaySet) -> List<Days> {
  var shared = List<Days>()
  for run in @runs {
    for other_run in other.runs[other.position(run.first)..] {
      shared.push(run.shared_with(other_run) else break)
    }
  }

  shared
}
