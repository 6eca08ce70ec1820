// Tries every move in turn and keeps those that help, until none does.

import ./moves { Move, are_slots_in, slots_of }
import ./outcome { Outcome }
import ./round { Round }
import ./rules

// The most stops that one move may reverse or relocate.
pub type RunLength = Int where it >= 1

// What every step of the search keeps true of the order that it was given.
pub spec fn is_improved(round: Round, given: [Size], order: [Size]) -> Bool {
  is_permutation(order, given)
    and round.fits(order)
    and rules.keeps_pins(round, given, order)
    and (order == given or rules.is_better(round, order, given))
}

// `order` is the best that has been found so far.
type Search { round: read Round, slots: List<Size>, order: List<Size>, outcome: Outcome }
  claim @round.fits(@order), are_slots_in(@slots, @order.size)
  claim every at, household in @order {
    @slots.has(at) == not @round.households[household].is_pinned
  }
  claim @outcome.is_true_of(@round, @order)
  claim every method { @continues(old self) }

// Returns an order that no move improves.
pub fn descend(round: Round, given: [Size], longest_run: RunLength) -> List<Size> {
  proved require round.fits(given)
  claim is_improved(round, given, result)

  slots = slots_of(round, given)
  var search = Search { round, slots, order: given, outcome: Outcome.of(round, given) }
  loop {
    invariant identical(search.round, round), is_improved(round, given, search.order)
    decreases (search.outcome.door_lateness, search.outcome.station_arrival, search.outcome.riding)

    before = search.outcome
    search.sweep(longest_run)
    if not search.outcome.beats(before) { return search.order }
  }
}

// Tries each move once.
fn Search.sweep(edit self, longest_run: RunLength) {
  for from in 0..@slots.size {
    invariant @continues(old self)

    for size in 1..=min(longest_run, @slots.size - from) {
      invariant @continues(old self)

      for to in 0..=@slots.size - size {
        invariant @continues(old self)

        @keep_if_better(Move { from, size, to, is_reversed: false })
        @keep_if_better(Move { from, size, to, is_reversed: true })
      }
    }
  }
}

spec fn Search.continues(self, earlier: Search) -> Bool {
  identical(@round, earlier.round)
    and @slots == earlier.slots
    and is_improved(@round, earlier.order, @order)
}

fn Search.keep_if_better(edit self, move: Move) {
  proved require move.fits(@slots.size)

  var order = copy @order
  move.apply(edit order, @slots)
  outcome = Outcome.of(@round, order)
  if outcome.beats(@outcome) { (@order, @outcome) = (order, outcome) }
}
