// Chooses which tins a relief carrier should fetch, so that the carrier catches the train.

import ./outcome { Outcome }
import ./round { Minutes, Round }
import ./rules

// The most tins that a relief can carry.
pub type Room = Int where it >= 0

// A spare carrier, who sets off from the station and rides back to it.
pub data Relief { start_time: Minutes, room: Room }

// `size` stops that follow one another, counting just those that aren't pinned.
pub data Stretch { from: Size, size: Size, is_reversed: Bool }

// The same stretch, in the claims' terms.
pub spec fn Stretch.meaning(self) -> rules.Stretch {
  rules.Stretch { from: @from, size: @size, is_reversed: @is_reversed }
}

// Each rider's stops, in the order that he'd ride them, once `stretch` is handed over.
pub data Handover { stretch: Stretch, kept: List<Size>, taken: List<Size> }

pub spec fn Handover.is_from(self, round: Round, order: [Size]) -> Bool {
  @stretch.meaning().fits(round, order)
    and @kept == @stretch.meaning().kept(round, order)
    and @taken == @stretch.meaning().taken(round, order)
    and round.fits(@kept)
    and round.fits(@taken)
    and @taken.size == @stretch.size
}

// The lowest is chosen: by the lunches that miss the train, the lateness at all the doors, the
// tins handed over, where the stretch begins, and then forward before backward.
type Rank = (Size, i128, Size, Size, Bool)

// Returns the best handover from `order` that's allowed, or none if `order` catches the train as it
// is. The limits come from the `given` order.
pub fn choose(round: Round, order: [Size], given: [Size], relief: Relief) -> Handover? {
  proved require round.fits(order), round.fits(given)
  claim if result is some(handover) {
    not rules.catches_train(round, order)
      and handover.is_from(round, order)
      and handover.stretch.meaning().is_best(round, order, given, relief)
  } else {
    rules.catches_train(round, order)
      or every stretch: rules.Stretch { not stretch.is_allowed(round, order, given, relief) }
  }

  if Outcome.of(round, order).train_lateness == 0 { return none }

  limits = Outcome.of(round, given)
  relief_round = round.from_station(relief.start_time)
  unpinned = order.filter(household => not round.households[household].is_pinned)

  var chosen: (Stretch, Rank)? = none
  for from in 0..unpinned.size {
    for size in 1..min(relief.room, unpinned.size - from) + 1 {
      invariant is_best_before(chosen, round, order, given, relief, (from, size, 0))

      for turn, is_reversed in [false, true] {
        invariant is_best_before(chosen, round, order, given, relief, (from, size, turn))

        stretch = Stretch { from, size, is_reversed }
        handover = stretch.hand_over(round, order, unpinned)
        ranked = handover.rank(round, relief_round, limits)

        // The code's test is the claims' own, so no allowed handover is skipped.
        prove (ranked is not none) == stretch.meaning().is_allowed(round, order, given, relief)
        rank = ranked else continue
        prove rank == stretch.meaning().merits(round, order, relief)
        if chosen is some((_, lowest)) and lowest <= rank { continue }
        chosen = (stretch, rank)
      }
    }
  }

  (try chosen).0.hand_over(round, order, unpinned)
}

// True if `chosen` is allowed, and beats each allowed stretch whose (from, size, direction) comes
// before `next`.
spec fn is_best_before(
  chosen: (Stretch, Rank)?,
  round: Round,
  order: [Size],
  given: [Size],
  relief: Relief,
  next: (Int, Int, Int),
) -> Bool {
  (if chosen is some((stretch, rank)) {
    stretch.meaning().is_allowed(round, order, given, relief)
      and rank == stretch.meaning().merits(round, order, relief)
  })
    and every other: rules.Stretch {
      if other.is_allowed(round, order, given, relief)
          and (other.from, other.size, Int(other.is_reversed)) < next {
        chosen is some((_, lowest)) and lowest <= other.merits(round, order, relief)
      }
    }
}

fn Stretch.hand_over(self, round: Round, order: [Size], unpinned: [Size]) -> Handover {
  proved require round.fits(order),
    unpinned == rules.unpinned(round, order),
    @meaning().fits(round, order)
  claim result.stretch == self, result.is_from(round, order)

  stops = unpinned[@from..@from + @size]
  var is_taken = List.filled(round.households.size, false)
  for at, household in stops {
    invariant every other, is_marked in is_taken { is_marked == stops[..at].has(other) }

    is_taken[household] = true
  }

  spec taken = @meaning().taken(round, order)
  prove taken == if @is_reversed { stops.reversed() } else { stops }
  prove every household in order { is_taken[household] == taken.has(household) }
  proof filter_same(
    order,
    household => not (is_taken.get(household) else false),
    household => not taken.has(household),
  )
  prove order.filter(household => not is_taken[household])
    == order.filter(household => not taken.has(household))

  Handover {
    stretch: self,
    kept: order.filter(household => not is_taken[household]),
    taken: if @is_reversed { stops.reversed() } else { copy stops },
  }
}

// Returns none if the handover isn't allowed. `limits` is how the given order went.
fn Handover.rank(self, round: Round, relief_round: Round, limits: Outcome) -> Rank? {
  proved require round.fits(@kept), relief_round.fits(@taken)

  carrier = Outcome.of(round, @kept)
  if @kept.is_empty() or carrier.train_lateness > 0 { return none }

  relief = Outcome.of(relief_round, @taken)
  door_lateness = carrier.door_lateness + relief.door_lateness
  if door_lateness > limits.door_lateness or relief.train_lateness > limits.train_lateness {
    return none
  }

  missed_lunches = if relief.train_lateness > 0 { @stretch.size } else { 0 }
  (missed_lunches, door_lateness, @stretch.size, @stretch.from, @stretch.is_reversed)
}
