// A slow, plain version of the library, which calls none of its code.

import /src/handover { Relief }
import /src/moves { Move }
import /src/round { Minutes, Round }

pub data Ride {
  // When each door is reached, and then the station.
  arrivals: List<Int>,
  door_lateness: Int,
  train_lateness: Int,
  riding: Int,
}

// The carrier is held up for `delay` minutes on the way to position `delayed_at`.
pub fn ride(round: Round, order: [Size], delayed_at: Size = 0, delay: Int = 0) -> Ride {
  count = round.households.size
  var arrivals = List<Int>(), here = count, now = Int(round.start_time)
  var door_lateness = 0, riding = 0
  for at, next in order + [count + 1] {
    if at == delayed_at { now += delay }
    minutes = round.travel[here * (count + 2) + next]
    (here, now, riding) = (next, now + minutes, riding + minutes)
    arrivals.push(now)
    if round.households.get(next) is some(door) {
      if now > door.due { door_lateness += now - door.due }
      if now < door.ready { now = door.ready }
    }
  }

  Ride { arrivals, door_lateness, train_lateness: max(now - round.train_time, 0), riding }
}

pub fn station_arrival(round: Round, order: [Size]) -> Int {
  ride(round, order).arrivals[order.size]
}

// Cuts a run out of the unpinned stops, puts it back elsewhere, and deals them around the pins.
pub fn moved(round: Round, order: [Size], move: Move) -> List<Size> {
  free = order.filter(household => not round.households[household].is_pinned)
  var run = copy free[move.from..move.from + move.size]
  if move.is_reversed { run.reverse() }
  rest = free[..move.from] + free[move.from + move.size..]

  var to_deal = rest[..move.to] + run + rest[move.to..], dealt = List<Size>()
  for household in order {
    dealt.push(if round.households[household].is_pinned { household } else { to_deal.remove(0) })
  }

  dealt
}

pub fn all_moves(round: Round, longest_run: Size) -> List<Move> {
  free = round.households.count(door => not door.is_pinned)
  var moves = List<Move>()
  for from in 0..free {
    for size in 1..=min(longest_run, free - from) {
      for to in 0..=free - size {
        for is_reversed in [false, true] { moves.push(Move { from, size, to, is_reversed }) }
      }
    }
  }

  moves
}

pub fn Ride.is_better(self, other: Ride) -> Bool {
  if @train_lateness > other.train_lateness { return false }
  if @door_lateness != other.door_lateness { return @door_lateness < other.door_lateness }
  station = @arrivals.size - 1
  saved = other.arrivals[station] - @arrivals[station]
  saved > 0 or (saved == 0 and @riding < other.riding)
}

// True if this catches a train that `other` misses, with the doors no later in total than `given`.
pub fn Ride.saves_train(self, other: Ride, given: Ride) -> Bool {
  @train_lateness == 0 and other.train_lateness > 0 and @door_lateness <= given.door_lateness
}

// The order made by the first move that saves the train.
pub fn caught_by_one_move(round: Round, given: [Size], longest_run: Size) -> List<Size>? {
  as_given = ride(round, given)
  all_moves(round, longest_run)
    .map(move => moved(round, given, move))
    .first_where(order => ride(round, order).saves_train(as_given, as_given))
}

// The order that gives up nothing at the doors.
pub fn doors_first(round: Round, given: [Size], longest_run: Size) -> List<Size> {
  settled(round, given, longest_run, (trial, best) => trial.is_better(best))
}

pub fn improved(round: Round, given: [Size], longest_run: Size) -> List<Size> {
  as_given = ride(round, given)
  order = train_first(round, doors_first(round, given, longest_run), longest_run, as_given)
  if ride(round, order).train_lateness == 0 { return order }

  caught = caught_by_one_move(round, given, longest_run) else return order
  train_first(round, caught, longest_run, as_given)
}

// The relief's order in his own round, where the carrier is `carrier_lateness` late at the doors.
pub fn relief_order(
  round: Round,
  longest_run: Size,
  carrier_lateness: Int,
  given: Ride,
) -> List<Size> {
  order = improved(round, in_number_order(round), longest_run)
  settled(round, order, longest_run, (trial, best) => {
    both = Ride { ..trial, door_lateness: carrier_lateness + trial.door_lateness }
    both.saves_train(best, given) or trial.is_better(best)
  })
}

fn train_first(round: Round, first: [Size], longest_run: Size, given: Ride) -> List<Size> {
  settled(round, first, longest_run, (trial, best) => {
    trial.saves_train(best, given) or trial.is_better(best)
  })
}

// The minutes that this saves on `given` at the doors, at the station and in riding.
pub fn Ride.savings(self, given: Ride) -> List<Int> {
  station = @arrivals.size - 1
  [
    given.door_lateness - @door_lateness,
    given.arrivals[station] - @arrivals[station],
    given.riding - @riding,
  ]
}

// The order that improving gives with a least saving.
pub fn to_ride(round: Round, given: [Size], longest_run: Size, least_saving: Int) -> List<Size> {
  order = improved(round, given, longest_run)
  (before, after) = (ride(round, given), ride(round, order))
  if before.train_lateness > 0 and after.train_lateness == 0 { return order }
  if after.savings(before).any(minutes => minutes >= least_saving) { order } else { copy given }
}

// Makes each move on a copy, and rides the whole of it.
fn settled(
  round: Round,
  first: [Size],
  longest_run: Size,
  is_kept: fn(Ride, Ride) -> Bool,
) -> List<Size> {
  var order = copy first
  loop {
    before = order
    for move in all_moves(round, longest_run) {
      trial = moved(round, order, move)
      if is_kept(ride(round, trial), ride(round, order)) { order = trial }
    }

    if order == before { return order }
  }
}

// A round of just these stops, for a rider who sets off from the place `start`. They're numbered
// from 0, in the order that they're listed.
pub fn own_round(round: Round, stops: [Size], start: Size, start_time: Minutes) -> Round {
  count = round.households.size
  places = stops + [start, count + 1]
  Round {
    households: stops.map(household => round.households[household]),
    travel: places.flat_map(from => places.map(to => round.travel[from * (count + 2) + to])),
    start_time,
    train_time: round.train_time,
  }
}

pub fn in_number_order(round: Round) -> List<Size> {
  List<Size>.filled_by(round.households.size, household => household)
}

// One rider's share. `stops` has the original number of each household in his own `round`.
pub data Rider { round: Round, stops: List<Size> }

pub fn Rider.as_left(self) -> Ride { ride(@round, in_number_order(@round)) }

pub data Handover { carrier: Rider, relief: Rider }

pub fn Handover.missed_lunches(self) -> Size {
  if @relief.as_left().train_lateness > 0 { @relief.stops.size } else { 0 }
}

pub fn Handover.door_lateness(self) -> Int {
  @carrier.as_left().door_lateness + @relief.as_left().door_lateness
}

// Lists the fewest tins first, then the earliest stretch, and then forward.
pub fn allowed_handovers(
  round: Round,
  order: [Size],
  given: Ride,
  relief: Relief,
) -> List<Handover> {
  free = order.filter(household => not round.households[household].is_pinned)
  var handovers = List<Handover>()
  for size in 1..=min(relief.room, free.size) {
    for from in 0..=free.size - size {
      stretch = copy free[from..from + size]
      kept = order.filter(household => not stretch.has(household))
      for taken in [stretch, stretch.reversed()] {
        handovers.push(Handover {
          carrier: Rider {
            round: own_round(round, kept, round.start(), round.start_time),
            stops: kept,
          },
          relief: Rider {
            round: own_round(round, taken, round.station(), relief.start_time),
            stops: taken,
          },
        })
      }
    }
  }

  handovers.filter(handover => {
    handover.carrier.stops.size >= 1
      and handover.carrier.as_left().train_lateness == 0
      and handover.door_lateness() <= given.door_lateness
      and handover.relief.as_left().train_lateness <= given.train_lateness
  })
}

// Returns none if the relief isn't sent.
pub fn chosen_handover(
  round: Round,
  given: [Size],
  longest_run: Size,
  relief: Relief,
) -> Handover? {
  order = improved(round, given, longest_run)
  if ride(round, order).train_lateness == 0 { return none }

  allowed_handovers(round, order, ride(round, given), relief)
    .sorted_by(handover => (handover.missed_lunches(), handover.door_lateness()))
    .first()
}
