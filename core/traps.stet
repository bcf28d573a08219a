// Remembers ways into loops, so that `check` needn't follow every group of numbers around them.
//
// A loop that adds digits takes dozens of laps to show, but it soon buries what was dialed where no
// table reads it. From there on, all numbers with the same length and front go the same way.

import ./block { Block }
import ./days { Days }
import ./plan { Plan, TableId }
import ./rule { Digits, max_digits }
import ./walk { Step, Steps, Walk, max_steps }

// Only the latest trap is kept for each table, length and run of days, so a large table takes no
// more memory than a small one. That's enough, since groups that are alike are followed one after
// another. A trap is just for its own days, since the arrivals beyond it were noted for no others.
pub type Traps { kept_steps: Size, latest: Map<(TableId, Size, Days), Trap> = Map() }

// Numbers that begin with the front have this future. None of their other digits will be read.
type Trap { front: Digits, future: Future }

// What lies ahead of a number that's bound for a loop.
pub type Future {
  // No table will read this many of its last digits.
  unread: Size,
  // Whatever those are, the loop shows within this many more steps.
  pub readonly steps: Steps,
  // The length of a call that was followed all the way. A shorter one would be a better example.
  dialed: Int,
}

// By then, a number that grows on each lap has pushed its unread digits out of any rule's sight.
const laps_to_show = max_digits + 2

// Groups that go the same way meet early, so traps are only set on a walk's first steps.
pub fn Traps.new(kept_steps: Size = 32) -> Traps { Traps { kept_steps } }

// The future of a call whose trail ends with a lap of this many steps. It's none if other calls
// that go the same way may run out of steps before the loop shows.
pub fn Future.of_loop(plan: Plan, walk: Walk, lap: Size, dialed: Int) -> Future? {
  require lap < walk.trail.size

  steps = try Steps.of(laps_to_show * lap)
  var unread: Size = walk.digits.size
  for at in walk.trail.size - lap..walk.trail.size {
    unread = min(unread, unread_by(plan, walk.trail, at))
  }

  Future { unread, steps, dialed }
}

// How many of the number's last digits a step didn't read.
fn unread_by(plan: Plan, trail: [Step], at: Size) -> Size {
  require 0 < at < trail.size
  claim result <= trail[at - 1].digits.size

  digits = trail[at - 1].digits
  digits.size - plan.table(trail[at].table).index.reach(digits.bytes).digits_read
}

// Returns the future of a block that a walk has brought to its table, if that's known and is the
// same for all of its numbers.
pub fn Traps.find(self, walk: Walk, days: Days, block: Block, dialed: Int) -> Future? {
  Trap { front, future } = try @latest.get((walk.table, block.digits.size, days))
  is_caught = block.free <= future.unread
    and dialed >= future.dialed
    and walk.trail.size + future.steps <= max_steps
    and block.digits.starts_with(front)
  if is_caught { future } else { none }
}

// Sets traps back along a block's trail, which has this future. It stops where all but the free
// digits are read, since a trap there would be for just this block.
pub fn Traps.add(edit self, plan: Plan, trail: [Step], days: Days, block: Block, future: Future) {
  var unread = future.unread
  for at in reverse 1..trail.size {
    steps = Steps.of(trail.size - at + future.steps) else return
    unread = min(unread, unread_by(plan, trail, at))
    if unread <= block.free { return }
    if at > @kept_steps { continue }

    digits = trail[at - 1].digits
    @latest[(trail[at].table, digits.size, days)] = Trap {
      front: digits[..digits.size - unread],
      future: Future { ..future, unread, steps },
    }
  }
}
