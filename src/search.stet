// Tries every move in turn and keeps those that help, until none does.

import ./moves { Move, are_slots_in, slots_of }
import ./outcome { Outcome }
import ./progress { Progress, is_trail_of, trail_of }
import ./round { Round }
import ./rules

// The most stops that one move may reverse or relocate.
pub type RunLength = Int where it >= 1

// What every step of the search keeps true of the order that it was given.
pub spec fn is_improved(round: Round, given: [Size], order: [Size]) -> Bool {
  is_permutation(order, given)
    and round.fits(order)
    and rules.keeps_pins(round, given, order)
    and (order == given or rules.is_better(round, order, given))
}

// `order` is the best that has been found so far.
type Search {
  round: read Round,
  slots: List<Size>,
  order: List<Size>,
  trail: List<Progress>,
  outcome: Outcome,
}
  claim @round.fits(@order), are_slots_in(@slots, @order.size)
  claim every at, household in @order {
    @slots.has(at) == not @round.households[household].is_pinned
  }
  claim is_trail_of(@trail, @round, @order), @outcome.is_true_of(@round, @order)
  claim every method { @continues(old self) }

// Returns an order that no move improves.
pub fn descend(round: Round, given: [Size], longest_run: RunLength) -> List<Size> {
  proved require round.fits(given)
  claim is_improved(round, given, result)

  slots = slots_of(round, given)
  trail = trail_of(round, given)
  outcome = Outcome.after(round, trail[given.size])
  var search = Search { round, slots, order: given, trail, outcome }
  loop {
    invariant identical(search.round, round), is_improved(round, given, search.order)
    decreases (search.outcome.door_lateness, search.outcome.station_arrival, search.outcome.riding)

    before = search.outcome
    search.sweep(longest_run)
    if not search.outcome.beats(before) { return search.order }
  }
}

// Tries each move once.
fn Search.sweep(edit self, longest_run: RunLength) {
  for from in 0..@slots.size {
    invariant @continues(old self)

    for size in 1..=min(longest_run, @slots.size - from) {
      invariant @continues(old self)

      for to in 0..=@slots.size - size {
        invariant @continues(old self)

        @keep_if_better(Move { from, size, to, is_reversed: false })
        @keep_if_better(Move { from, size, to, is_reversed: true })
      }
    }
  }
}

spec fn Search.continues(self, earlier: Search) -> Bool {
  identical(@round, earlier.round)
    and @slots == earlier.slots
    and is_improved(@round, earlier.order, @order)
}

fn Search.keep_if_better(edit self, move: Move) {
  proved require move.fits(@slots.size)

  if not @would_help(move) { return }

  var order = copy @order
  move.apply(edit order, @slots)
  trail = trail_of(@round, order)
  outcome = Outcome.after(@round, trail[order.size])
  if outcome.beats(@outcome) { (@order, @trail, @outcome) = (order, trail, outcome) }
}

// Rides the round that a move would make, without making it. It starts at the first stop that
// changes, and gives up as soon as the move is sure not to help.
fn Search.would_help(self, move: Move) -> Bool {
  proved require move.fits(@slots.size)

  var slot = move.first(), progress = @trail[@slots[slot]]
  for at in @slots[move.first()]..@order.size {
    invariant progress.legs == at, progress.place <= @round.start(), slot <= move.end()

    var household = @order[at]
    if slot == move.end() {
      if progress.is_no_better_than(@trail[at]) { return false }
    } else if @slots[slot] == at {
      household = @order[@slots[move.source(slot)]]
      slot += 1
    }

    progress = progress.collect(@round, household)
    if progress.lateness > @outcome.door_lateness { return false }
  }

  Outcome.after(@round, progress).beats(@outcome)
}
