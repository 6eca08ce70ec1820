// Looks for one move that would get an order onto a train that it misses.

import ./moves { Move, slots_of }
import ./outcome { Outcome }
import ./progress { Progress, trail_of }
import ./round { Round }
import ./search { RunLength }

// True if the order misses the train, and one move would catch it with the doors no later in total.
pub fn one_move_saves_train(round: Round, order: [Size], longest_run: RunLength) -> Bool {
  proved require round.fits(order)

  trail = trail_of(round, order)
  if Outcome.after(round, trail[order.size]).train_lateness == 0 { return false }

  slots = slots_of(round, order)
  for from in 0..slots.size {
    for size in 1..min(longest_run, slots.size - from) + 1 {
      for to in 0..slots.size - size + 1 {
        for is_reversed in [false, true] {
          move = Move { from, size, to, is_reversed }
          if would_save_train(round, order, slots, trail, move) { return true }
        }
      }
    }
  }

  false
}

// Rides the round that a move would make, as the search's `would_help` does. But only the train
// matters here, so this can give up much sooner.
fn would_save_train(
  round: Round,
  order: [Size],
  slots: [Size],
  trail: [Progress],
  move: Move,
) -> Bool {
  door_limit = trail[order.size].lateness
  var slot = move.first(), progress = trail[slots[slot]]
  for at in slots[move.first()]..order.size {
    var household = order[at]
    if slot == move.end() {
      // The rest is as in the order that misses the train, so it has to begin sooner.
      if progress.place == trail[at].place and progress.time >= trail[at].time { return false }
    } else if slots[slot] == at {
      household = order[slots[move.source(slot)]]
      slot += 1
    }

    progress = progress.collect(round, household)
    if progress.lateness > door_limit or progress.time > round.train_time { return false }
  }

  Outcome.after(round, progress).train_lateness == 0
}
