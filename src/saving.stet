// Decides whether a carrier, who rides from memory, is given a new order to learn.

import ./outcome { Outcome }
import ./round { Round }
import ./rules
import ./search { RunLength }
import ./train

// The fewest minutes for which a new order is worth learning.
pub type LeastSaving = Int where it >= 0

// Returns `improved` if it's worth learning, and otherwise `given`. But no carrier is left to miss
// a train that one move would catch, however little that saves.
pub fn order_to_ride(
  round: Round,
  given: [Size],
  improved: [Size],
  longest_run: RunLength,
  least_saving: LeastSaving,
) -> List<Size> {
  proved require round.fits(given), round.fits(improved)
  claim result == rules.to_ride(round, given, improved, longest_run, least_saving)

  // Looking for a move is by far the slowest of these, so it comes last.
  is_changed = improved != given
    and (Outcome.of(round, improved).saves(least_saving, Outcome.of(round, given))
      or train.caught_by_one_move(round, given, longest_run) is not none)

  if is_changed { copy improved } else { copy given }
}
