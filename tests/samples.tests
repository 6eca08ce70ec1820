// Rounds for the tests.

import random
import ./model
import /src/round { Household, Minutes, Round }

pub fn window(ready: Minutes, due: Minutes) -> Household { Household { ready, due } }

// A round on a straight two-way road, with a minute between each mark and the next. `marks` says
// where each household is, then the start, and then the station. The carrier sets off at 0.
pub fn on_a_road(marks: [Int], households: [Household], train_time: Minutes = 1000) -> Round {
  travel = marks.flat_map(from => marks.map(to => u32((from - to).abs())))
  Round { households, travel, start_time: 0, train_time }
}

// The same, where the carrier sets off from mark 0 and the station is at mark 6.
pub fn road(marks: [Int], households: [Household], train_time: Minutes = 30) -> Round {
  on_a_road(marks + [0, 6], households, train_time)
}

// The train leaves at `minute`, or as near to it as a time can be.
pub fn with_train_at(round: Round, minute: Int) -> Round {
  Round { ..round, train_time: u32(minute.clamp(0, u32.max_value())) }
}

// A longest run may be more than a sample's stops.
pub type RunLength = Int where 1 <= it <= 10
pub type StopCount = Int where 0 <= it <= 9

// A small scale makes many ties, and a huge one makes totals that don't fit in a u32.
pub table Scale | longest_leg: Int {
  tiny          | 2
  city          | 12
  huge          | 4_294_967_295
}

pub data Sample { seed: u32, stops: StopCount, scale: Scale }

// Makes a round whose travel times have no pattern at all, and a shuffled order for it.
pub fn Sample.make(self) -> (Round, List<Size>) {
  var rng = random.new(@seed)
  longest_leg = @scale.longest_leg
  latest = min(longest_leg * (@stops + 1), u32.max_value())

  var households = List<Household>(), travel = List<Minutes>()
  for _ in 0..@stops {
    a = u32(rng.below(latest + 1))
    b = u32(rng.below(latest + 1))
    households.push(Household { ready: min(a, b), due: max(a, b), is_pinned: rng.below(5) == 0 })
  }

  for _ in 0..(@stops + 2) * (@stops + 2) { travel.push(u32(rng.below(longest_leg + 1))) }

  var order = List<Size>.filled_by(@stops, household => household)
  rng.shuffle(edit order)
  start_time = u32(rng.below(longest_leg))
  (Round { households, travel, start_time, train_time: u32(rng.below(latest + 1)) }, order)
}

// The same, but the train leaves `margin` minutes before that order gets to the station.
pub fn Sample.with_margin(self, margin: Int) -> (Round, List<Size>) {
  (round, order) = @make()
  (with_train_at(round, model.station_arrival(round, order) - margin), order)
}
