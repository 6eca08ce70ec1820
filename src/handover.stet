// Chooses which tins a relief carrier should fetch, so that the carrier catches the train.

import ./outcome { Outcome }
import ./round { Minutes, Round }

// The most tins that a relief can carry.
pub type Room = Int where it >= 0

// A spare carrier, who sets off from the station and rides back to it.
pub data Relief { start_time: Minutes, room: Room }

// `size` stops that follow one another, counting just those that aren't pinned.
data Stretch { from: Size, size: Size, is_reversed: Bool }

// Each rider's stops, in the order that he'd ride them.
pub data Handover { kept: List<Size>, taken: List<Size> }

// The lowest is chosen: by the lunches that miss the train, the lateness at all the doors, the
// tins handed over, where the stretch begins, and then forward before backward.
type Rank = (Size, i128, Size, Size, Bool)

// Returns the best handover from `order` that's allowed. `given` is how the planner's own order
// went, which sets the limits.
pub fn best(round: Round, order: [Size], given: Outcome, relief: Relief) -> Handover? {
  relief_round = round.from_station(relief.start_time)
  unpinned = order.filter(household => not round.households[household].is_pinned)

  var chosen: (Stretch, Rank)? = none
  for from in 0..unpinned.size {
    for size in 1..min(relief.room, unpinned.size - from) + 1 {
      for is_reversed in [false, true] {
        stretch = Stretch { from, size, is_reversed }
        handover = stretch.hand_over(round, order, unpinned)
        rank = handover.rank(round, relief_round, given, stretch) else continue
        if chosen is some((_, lowest)) and lowest <= rank { continue }
        chosen = (stretch, rank)
      }
    }
  }

  (try chosen).0.hand_over(round, order, unpinned)
}

fn Stretch.hand_over(self, round: Round, order: [Size], unpinned: [Size]) -> Handover {
  stops = unpinned[@from..@from + @size]
  var is_taken = List.filled(round.households.size, false)
  for household in stops { is_taken[household] = true }

  Handover {
    kept: order.filter(household => not is_taken[household]),
    taken: if @is_reversed { stops.reversed() } else { copy stops },
  }
}

// Returns none if the handover isn't allowed.
fn Handover.rank(
  self,
  round: Round,
  relief_round: Round,
  given: Outcome,
  stretch: Stretch,
) -> Rank? {
  carrier = Outcome.of(round, @kept)
  if @kept.is_empty() or carrier.train_lateness > 0 { return none }

  relief = Outcome.of(relief_round, @taken)
  door_lateness = carrier.door_lateness + relief.door_lateness
  if door_lateness > given.door_lateness or relief.train_lateness > given.train_lateness {
    return none
  }

  missed_lunches = if relief.train_lateness > 0 { stretch.size } else { 0 }
  (missed_lunches, door_lateness, stretch.size, stretch.from, stretch.is_reversed)
}
