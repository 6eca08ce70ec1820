// Decides whether a carrier, who rides from memory, is given a new order to learn.

import ./outcome { Outcome }
import ./round { Round }
import ./rules

// The fewest minutes for which a new order is worth learning.
pub type LeastSaving = Int where it >= 0

// Returns `improved` if it's worth learning, and otherwise `given`. Catching a train that `given`
// misses is always worth it, however little that saves.
pub fn order_to_ride(
  round: Round,
  given: [Size],
  improved: [Size],
  least_saving: LeastSaving,
) -> List<Size> {
  proved require round.fits(given), round.fits(improved)
  claim result == rules.to_ride(round, given, improved, least_saving)

  before = Outcome.of(round, given)
  after = Outcome.of(round, improved)
  is_worth_learning =
    after.catches_missed_train(before) or after.has_saving_of(least_saving, before)
  if is_worth_learning { copy improved } else { copy given }
}
