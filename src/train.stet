// Looks for one move that would get an order onto a train that it misses.

import ./moves { Move, slots_of }
import ./outcome { Outcome }
import ./progress { Progress, is_trail_of, trail_of }
import ./round { Round }
import ./rules
import ./search { RunLength }

// If the order misses the train, makes the first move that catches it with the doors no later in
// total, and returns the new order.
pub fn caught_by_one_move(round: Round, order: [Size], longest_run: RunLength) -> List<Size>? {
  proved require round.fits(order)
  claim (result is not none) == rules.one_move_saves_train(round, order, longest_run)
  claim if result is some(moved) {
    rules.catches_train(round, moved)
      and search.is_same_or_better(round, order, moved, rules.door_lateness(round, order))
  }

  trail = trail_of(round, order)
  if Outcome.after(round, trail[order.size]).train_lateness == 0 { return none }

  slots = slots_of(round, order)
  for from in 0..slots.size {
    for size in 1..min(longest_run, slots.size - from) + 1 {
      for to in 0..slots.size - size + 1 {
        for turn, is_reversed in [false, true] {
          invariant none_saves_before(round, order, slots, longest_run, (from, size, to, turn))

          move = Move { from, size, to, is_reversed }
          if would_save_train(round, order, slots, trail, move) {
            var moved = copy order
            move.apply(edit moved, slots)
            return moved
          }
        }
      }
    }
  }

  none
}

spec fn move_saves_train(round: Round, order: [Size], slots: [Int], move: rules.Move) -> Bool {
  rules.saves_train(round, move.applied(order, slots), order, rules.door_lateness(round, order))
}

// True if no move whose (from, size, to, direction) comes before `next` saves the train.
spec fn none_saves_before(
  round: Round,
  order: [Size],
  slots: [Int],
  longest_run: Int,
  next: (Int, Int, Int, Int),
) -> Bool {
  every move: rules.Move {
    if move.fits(slots.size)
        and move.size <= longest_run
        and (move.from, move.size, move.to, Int(move.is_reversed)) < next {
      not move_saves_train(round, order, slots, move)
    }
  }
}

// Rides the round that a move would make, as the search's `would_help` does. But only the train
// matters here, so this can give up much sooner.
fn would_save_train(
  round: Round,
  order: [Size],
  slots: [Size],
  trail: [Progress],
  move: Move,
) -> Bool {
  proved require round.fits(order), not rules.catches_train(round, order)
  proved require rules.are_slots_in(slots, order.size), move.meaning().fits(slots.size)
  proved require is_trail_of(trail, round, order)
  claim result == move_saves_train(round, order, slots, move.meaning())

  spec moved = move.meaning().applied(order, slots)
  proof move.meaning().describe(order, slots)
  prove every at in 0..slots[move.first()] { moved[at] == order[at] }
  prove every at in slots[move.end() - 1] + 1..order.size { moved[at] == order[at] }
  proof rules.same_start(round, moved, order, slots[move.first()])

  proof rules.lateness_only_grows(round, order, slots[move.first()])

  door_limit = trail[order.size].lateness
  var slot = move.first(), progress = trail[slots[slot]]
  for at in slots[move.first()]..order.size {
    invariant progress.legs == at,
      progress.place <= round.start(),
      move.first() <= slot <= move.end()
    invariant progress.follows(round, moved), progress.lateness <= door_limit
    invariant if slot < move.end() { at <= slots[slot] }
    invariant every done in 0..slot { slots[done] < at }

    var household = order[at]
    if slot == move.end() {
      // The rest is as in the order that misses the train, so it has to begin sooner.
      if progress.place == trail[at].place and progress.time >= trail[at].time {
        proof rules.same_finish(round, moved, order, at)
        return false
      }
    } else if slots[slot] == at {
      household = order[slots[move.source(slot)]]
      slot += 1
    }

    prove household == moved[at]
    proof rules.lateness_only_grows(round, moved, at + 1)
    proof rules.time_only_grows(round, moved, at + 1)
    progress = progress.collect(round, household)
    if progress.lateness > door_limit or progress.time > round.train_time { return false }
  }

  Outcome.after(round, progress).train_lateness == 0
}
