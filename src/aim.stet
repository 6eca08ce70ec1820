// What the search looks for in a move, and how soon it can tell that a move won't give it.

import ./outcome { Outcome }
import ./progress { Progress }
import ./round { Round }
import ./rules

// An order is better if it saves the train, or if it's better with the doors first. An aim says
// which of those a move has to do.
pub type Aim =
  // It has to be better with the doors first.
  | doors_first
  // Either will do.
  | train_first
  // It has to save the train, so no move is made once that's caught.
  | train_only

// True if the aim would take `order` in place of `other`.
pub spec fn Aim.prefers(self, round: Round, order: [Size], other: [Size], door_limit: Int) -> Bool {
  match self {
    :doors_first => rules.is_better_doors_first(round, order, other)
    :train_first => rules.is_better(round, order, other, door_limit)
    :train_only => rules.saves_train(round, order, other, door_limit)
  }
}

// The code's own `prefers`, where `best` is the outcome to beat.
pub inline fn Aim.accepts(self, outcome: Outcome, best: Outcome, door_limit: i128) -> Bool {
  match self {
    :doors_first => outcome.beats_doors_first(best)
    :train_first => outcome.saves_train(best, door_limit) or outcome.beats_doors_first(best)
    :train_only => outcome.saves_train(best, door_limit)
  }
}

// No order that's later than this at the doors is accepted.
pub inline fn Aim.most_lateness(self, best: Outcome, door_limit: i128) -> i128 {
  match self {
    :train_first if best.train_lateness > 0 => max(best.door_lateness, door_limit)
    :train_first | :doors_first => best.door_lateness
    :train_only => door_limit
  }
}

// True if a ride that has got this far can't be accepted, given that it has the same stops left as
// the best order has at `best`.
pub inline fn Aim.cannot_catch_up(self, progress: Progress, best: Progress) -> Bool {
  is_no_sooner = progress.place == best.place and progress.time >= best.time
  match self {
    :doors_first | :train_first =>
      is_no_sooner and (progress.lateness, progress.riding) >= (best.lateness, best.riding)
    :train_only => is_no_sooner
  }
}
