import ./rule { Pattern }

// With few digits, ranges often overlap. These have both ends of the ten, and neighbors.
table Key | digit: Str {
  zero    | "0"
  one     | "1"
  two     | "2"
  nine    | "9"
}

type Length = Int where 1 <= it <= 5
type Near = i32 where 1 <= it <= 3
type Sketch { ends: List<(Key, Key)>, longest: Length?, dates: (Near, Near)? }

fn Sketch.rule(self) -> Rule {
  ends = @ends.first_items(3)
  a = ends.map(end => end.0.digit).join("")
  b = ends.map(end => end.1.digit).join("")
  shortest = max(a.size, 1)
  longest = @longest.map(most => max(most, shortest))
  (low, high) = if a <= b { (a, b) } else { (b, a) }
  dates = @dates.map(((one, other)) => Days { first: min(one, other), last: max(one, other) })
  Rule { line: 1, pattern: Pattern { low, high, shortest, longest }, next: :done, dates }
}

test "an index finds the rule that a search from the top finds" (sketches: List<Sketch>) {
  rules = sketches.first_items(12).map(sketch => sketch.rule())
  index = Index.of(rules)
  days: List<Day> = [0, 1, 2, 3, 4]
  var numbers: List<Text> = [""]
  for _ in 0..=4 {
    for number in numbers {
      expect index.find(none, number) == rules.find_where(rule => rule.pattern.covers(number))
      for day in days {
        first = rules.find_where(rule => rule.days().has(day) and rule.pattern.covers(number))
        expect index.find(day, number) == first

        change = days.first_where(next => next > day and index.find(next, number) != first)
        steady = index.steady_days(Days { first: day, last: 9 }, number)
        expect steady == Days { first: day, last: (change else 10) - 1 }
      }
    }

    numbers = numbers.flat_map(number => ["0", "1", "2", "5", "9"].map(digit => "{number}{digit}"))
  }
}

test "the widest range takes few nodes, and has exact ends" {
  low = "0".repeat(31) + "1"
  high = "9".repeat(31) + "8"
  pattern = Pattern { low, high, shortest: 32, longest: 32 }
  index = Index.of([Rule { line: 1, pattern, next: :done }])
  expect index.nodes.size < 640
  expect index.find(none, each(low, high, "5".repeat(32))) == 0
  expect index.find(none, each("0".repeat(32), "9".repeat(32), "5".repeat(33))) is none
}
