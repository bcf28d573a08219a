fn month_length(year: Int, month: Int) -> Int {
  is_leap = year % 4 == 0 and (year % 100 != 0 or year % 400 == 0)
  [31, if is_leap { 29 } else { 28 }, 31, 30, 31, 30, 31, 31, 30, 31, 30, 31][month - 1]
}

test "the real days from 1900 to 9999 are read in order, and no others" {
  set_time_limit(120s)
  var next: i32 = earliest_day
  for year in 1899..=9999 {
    for month in 0..=13 {
      for day in 0..=32 {
        text = "{year}-{month.zero_pad(2)}-{day.zero_pad(2)}"
        if year >= 1900 and 1 <= month <= 12 and 1 <= day <= month_length(year, month) {
          expect read_day(text) == next and day_text(next) == text
          next += 1
        } else {
          expect read_day(text) is none
        }
      }
    }
  }

  expect next == latest_day + 1
}

test "a day has only one spelling" {
  expect read_day(each("", "2027-3-1", "20270301", "27-03-01", "10000-01-01")) is none
  expect read_day(each(" 2027-03-01", "2027-03-01 ", "+2027-03-01", "2027-03-01T00:00")) is none

  var text = copy "2027-03-01".bytes
  text[each(0..10)] = u8(each(0..256))
  if read_day(text) is some(day) { expect day_text(day).bytes == text }
}

test "runs of days include both of their ends" {
  days = Days { first: 3, last: 5 }
  expect days.has(each(3, 5)) and not days.has(each(2, 6))
  expect days.has_all(days) and not days.has_all(each(Days { ..days, first: 2 }, Days { first: 3 }))
  expect days.shared_with(Days { first: 5 }) == Days { first: 5, last: 5 }
  expect days.shared_with(each(Days { first: 6 }, Days { last: 2 })) is none
}

type Near = i32 where 1 <= it <= 12

test "a set has just the days that were added, in as few runs as can be" (
  ends: List<(Near, Near)>,
) {
  var set = DaySet(), added = Set<Day>()
  all = List.filled_by(14, n => Day(n))
  for (a, b) in ends {
    days = Days { first: min(a, b), last: max(a, b) }
    listed = all.filter(day => days.has(day))
    expect set.add(days) == listed.any(day => not added.has(day))
    added.extend(listed)
    for day in all { expect set.runs.any(run => run.has(day)) == added.has(day) }
    for at in 1..set.runs.size { expect set.runs[at - 1].last + 1 < set.runs[at].first }
  }
}

fn set_of(days: [Near]) -> DaySet {
  var set = DaySet()
  for day in days { set.add(Days { first: day, last: day }) }
  set
}

test "two sets share the days that are in both" (a: List<Near>, b: List<Near>) {
  expect set_of(a).shared_with(set_of(b)) == set_of(a.filter(day => b.has(day))).runs
}
