// Remembers the long numbers that leave the tables, to tell which of them a switch's calls bring.

import sorted { SortedMap }
import ./block { Block }
import ./days { DaySet, Days }
import ./plan { Table }
import ./routes { PlaceId, Routes }
import ./rule { Digits, Rule }
import ./search { Observer, Revisit }
import ./syntax { max_standard_digits }
import ./trip { Ending, Trip }
import ./walk { Steps, max_steps }

// The days on which each block comes.
pub type Blocks = Map<Block, DaySet>

// The days on which calls get somewhere, for each count of steps that they take.
type Timings { by_steps: List<(Steps, DaySet)> = [] }

fn Timings.add(edit self, steps: Steps, days: Days) {
  at = @by_steps.partition_point(timing => timing.0 < steps)
  if @by_steps.get(at)?.0 != steps { @by_steps.insert(at, (steps, DaySet())) }
  @by_steps[at].1.add(days)
}

// Drops the timings that are on no day the quickest.
fn Timings.quickest(self) -> Timings {
  var kept = Timings {}, seen = DaySet()
  for (steps, days) in @by_steps {
    for run in days.runs {
      if seen.add(run) { kept.add(steps, run) }
    }
  }

  kept
}

// Gives the steps and days of each call that comes with one of these timings, goes on with one of
// the others, and has a step left.
fn Timings.each_through(self, onward: Timings, visit: fn(Steps, Days)) {
  for (taken, days) in @by_steps {
    for (more, later_days) in onward.by_steps {
      if taken + more >= max_steps { break }
      for run in days.shared_with(later_days) { visit(taken + more, run) }
    }
  }
}

// Where calls go from a place.
type Onward { places: Map<PlaceId, Timings> = Map(), blocks: Map<Block, Timings> = Map() }

pub type Exits {
  // Every line of `numbers`. Only what those can tell apart is kept.
  listed: Table,
  // The lines that are asked about, by their greatest length.
  wanted: Map<Size?, Table>,
  // Just the places that lead to a number which one of those lines would cut.
  onward: Map<PlaceId, Onward> = Map(),
}

pub fn Exits.new(take listed: List<Rule>, wanted: [Rule]) -> Exits {
  by_length = wanted.group_by(rule => rule.pattern.longest)
  Exits {
    listed: Table("listed", listed),
    wanted: Map.of_pairs(by_length.map((longest, rules) => (longest, Table("wanted", rules)))),
  }
}

// Gives a block that `numbers` can't tell from this one, with only the digits that it reads. It's
// none if no wanted line would cut any of the numbers.
fn Exits.as_listed(self, block: Block) -> Block? {
  prefix: Digits = block.prefix()
  size = block.digits.size
  is_wanted = @wanted.any((longest, lines) => {
    longest is some(most) and size > most and lines.find_with_trim(none, prefix) is not none
  })

  if not is_wanted { return none }

  // No line can tell a greater length from this one, or reads further.
  length = min(size, max_standard_digits + 1)
  Block(prefix[..min(@listed.index.reach(prefix).digits_read, length)], length)
}

// It asks which switches' calls bring each number, so one switch's call can't stand for another's.
pub Exits is Observer {
  tells_origins_apart = true

  fn note_ending(edit self, trip: Trip, ending: Ending) -> Revisit {
    if ending.end is not :done { return :needless }
    block = @as_listed(trip.block()) else return :needless
    edit blocks = @onward.get_or_insert(trip.group.leg.from, Onward {}).blocks
    blocks.get_or_insert(block, Timings {}).add(ending.steps, trip.days)
    :needed
  }
}

// Adds the legs that lead to the blocks, once those have all been added.
pub fn Exits.add_legs(edit self, routes: Routes) {
  for id, place in reverse routes.places {
    if not @onward.has(id) { continue }
    for leg in place.legs {
      edit places = @onward.get_or_insert(leg.from, Onward {}).places
      places.get_or_insert(id, Timings {}).add(leg.steps, leg.days)
    }
  }
}

// What the calls that begin at a place on these days bring, before they run out of steps.
pub fn Exits.brought_from(self, start: PlaceId, days: Days) -> Blocks {
  var brought = Blocks(), waiting = SortedMap<PlaceId, Timings>()
  waiting.get_or_insert(start, Timings {}).add(0, days)

  // Legs only lead to later places, so all the ways to the first one are known.
  while waiting.pop_first() is some(place) {
    onward = @onward.get(place.key) else continue
    here = place.value.quickest()
    for id, timings in onward.places {
      here.each_through(
        timings,
        (steps, run) => waiting.get_or_insert(id, Timings {}).add(steps, run),
      )
    }

    for block, timings in onward.blocks {
      here.each_through(timings, (_, run) => { brought.get_or_insert(block, DaySet()).add(run) })
    }
  }

  brought
}
