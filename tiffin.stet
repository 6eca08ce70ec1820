// Improves the order of a tiffin carrier's pickups, and works out when each door is reached.

must not panic

import ./src/round { BadOrder, Round }
import ./src/rules
import ./src/timetable { Timetable }

// Returns the timetable of an order as it stands. The order lists each household's number once.
export fn timetable_of(round: Round, order: [Size]) -> Timetable fails BadOrder {
  claim succeeds == rules.visits_each_once(round, order)
  claim if succeeds { result.is_true_of(round, order) }

  round.check_order(order)
  Timetable.of(round, order)
}
