// What the planner says about a round, and the check that an order of stops fits it.

import ./rules

// A time of day, counted from any zero that the planner likes, or a length of time.
pub type Minutes = u32

// A door on the round. Its tin can be collected from `ready` until `due`, both included.
pub data Household {
  ready: Minutes,
  due: Minutes,
  // A pinned household keeps its position in the order.
  is_pinned: Bool = false,
} where ready <= due, "a window can't close before it opens"

// All that's known about a round, apart from the order of its stops.
pub data Round {
  // A household's number is its index here.
  households: List<Household>,
  // The minutes from each place (a row) to each place (a column), row after row. The places are
  // the households, then the carrier's starting point, and then the station. Only a relief
  // rides from the station.
  travel: List<Minutes>,
  // When the carrier sets off.
  start_time: Minutes,
  // The last minute at which reaching the station catches the train.
  train_time: Minutes,
}
  where travel.size == (households.size + 2) * (households.size + 2),
    "the matrix needs a row and a column for each household, the start and the station"

pub fn Round.start(self) -> Size {
  claim result == rules.place_at(self, [], -1)

  @households.size
}

pub fn Round.station(self) -> Size {
  claim result == rules.place_at(self, [], 0)

  @households.size + 1
}

pub fn Round.travel_time(self, from: Size, to: Size) -> Minutes {
  require from <= @station(), to <= @station()

  @travel[from * (@households.size + 2) + to]
}

// The same round for a rider who sets off from the station, so its row is the start's row too.
pub fn Round.from_station(self, start_time: Minutes) -> Round {
  claim identical(result, rules.from_station(self, start_time))

  places = @households.size + 2
  from_station = @travel[@station() * places..]
  Round { ..self, travel: @travel[..@start() * places] + from_station + from_station, start_time }
}

// What following an order relies on: no more stops than households, and no number that isn't one.
// A rider who shares the round has only some of them.
pub spec fn Round.fits(self, order: [Size]) -> Bool {
  order.size <= @households.size and every household in order { household < @households.size }
}

// Why an order was refused. Each case holds a household's number.
pub type BadOrder = unknown(Size) | repeated(Size) | missing(Size)

BadOrder is Shown {
  fn text(self) -> Text {
    match self {
      :unknown(household) => "there is no household {household}"
      :repeated(household) => "household {household} is in the order more than once"
      :missing(household) => "household {household} isn't in the order"
    }
  }
}

// Fails unless the order has every household exactly once, and nothing else.
pub fn Round.check_order(self, order: [Size]) fails BadOrder {
  claim succeeds == rules.visits_each_once(self, order)
  claim if succeeds { @fits(order) and order.size == @households.size }
  claim if fails fault { rules.has_fault(self, order, fault) }

  var is_seen = List.filled(@households.size, false)
  for at, household in order {
    invariant every other, seen in is_seen { order[..at].count(each => each == other) == Int(seen) }
    invariant is_seen.count(seen => seen) == at

    if household >= is_seen.size { fail :unknown(household) }

    // A household that was seen is counted both before this position and at it.
    proof count_join(order[..at], order[at..], each => each == household)
    prove order[at..].count(each => each == household) >= 1
    if is_seen[household] { fail :repeated(household) }
    is_seen[household] = true
  }

  if is_seen.find(false) is some(household) { fail :missing(household) }
}
