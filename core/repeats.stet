// Remembers the days on which `check` has followed a number to its end, if its rule keeps changing.
//
// A short number such as 08 fits every rule that begins so, and may find another on each day. Each
// office that bars 09 sends it on by itself, but it only has to be followed through those days
// once.

import ./days { Day, DaySet, Days }
import ./index { NodeId }
import ./plan { TableId }
import ./walk { Steps, max_steps }

// The numbers that have a node's prefix and then `free` more digits, for calls that dialed this
// many. A shorter call would be a better example, so it isn't a repeat.
pub data Spot { table: TableId, node: NodeId, free: Size, dialed: Int }

pub type Repeats { followed: Map<Spot, Followed> = Map() }

// On each of these days, the numbers end or show their loop within this many more steps.
type Followed { days: DaySet = DaySet(), steps: Steps = 0 }

pub fn Repeats.new() -> Repeats { Repeats {} }

pub fn Repeats.has(self, spot: Spot) -> Bool { @followed.has(spot) }

// Days on which there's nothing new to find beyond a spot, and the most steps that lie ahead.
pub data Repeat { days: Days, steps: Steps }

// Finds the repeat for a call on this day that has taken up to this many steps.
pub fn Repeats.find(self, spot: Spot, day: Day, taken: Int) -> Repeat? {
  Followed { days, steps } = try @followed.get(spot)
  run = try days.runs.get(days.position(day))
  if run.has(day) and taken < max_steps - steps { Repeat { days: run, steps } } else { none }
}

// Notes a walk of `total` steps, which passed each spot after some of them.
pub fn Repeats.add(edit self, passed: [(Spot, Size)], days: Days, total: Steps) {
  for (spot, taken) in passed {
    steps = Steps.of(total - taken) else panic("a spot is passed before the walk ends")
    edit followed = @followed.get_or_insert(spot, Followed {})
    followed.days.add(days)
    followed.steps = max(followed.steps, steps)
  }
}
