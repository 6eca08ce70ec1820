// Shares a round between the carrier and a relief, once handover.stet has chosen the relief's tins.

import ./handover { Handover, Relief }
import ./outcome { Outcome }
import ./round { Round }
import ./rules
import ./search { RunLength }
import ./timetable { Timetable }

// One morning's round, which a relief may have shared.
pub data SharedRound {
  carrier: Timetable,
  // This is none if the relief isn't sent.
  relief: Timetable?,
  // The number of lunches that miss the train, with either rider.
  missed_lunches: Int,
}

// The carrier rides the whole of `order`, and the relief isn't sent.
pub fn SharedRound.alone(round: Round, order: [Size]) -> SharedRound {
  proved require round.fits(order)
  claim result.relief is none, rules.carrier_stops(result) == order
  claim rules.is_timetable(round, order, result.carrier)
  claim result.missed_lunches == rules.missed_lunches(round, order)

  SharedRound.of(Timetable.of(round, order), none)
}

// Each rider's stops are improved as a round of their own, and no more tins change hands.
pub fn SharedRound.after(
  chosen: Handover,
  round: Round,
  given: [Size],
  longest_run: RunLength,
  relief: Relief,
) -> SharedRound {
  spec from_station = rules.from_station(round, relief.start_time)
  spec door_limit = rules.door_lateness(round, given)
  spec carrier_stops = rules.carrier_stops(result)
  spec relief_stops = rules.relief_stops(result)

  proved require round.fits(given), round.fits(chosen.kept), round.fits(chosen.taken)
  proved require rules.door_lateness(round, chosen.kept)
      + rules.door_lateness(from_station, chosen.taken)
    <= door_limit

  claim carrier_stops == search.improved(round, chosen.kept, longest_run)
  claim search.is_same_or_better(round, chosen.kept, carrier_stops, door_limit)
  claim rules.is_timetable(round, carrier_stops, result.carrier)

  spec relief_limit = door_limit - result.carrier.door_lateness
  claim 0 <= relief_limit <= i128.max_value()
  claim relief_stops
    == search.improved_for_relief(from_station, chosen.taken, longest_run, relief_limit)
  claim search.is_same_or_better(from_station, chosen.taken, relief_stops, relief_limit)
  claim rules.is_settled(from_station, relief_stops, longest_run, relief_limit)
  claim result.relief is some(times) and rules.is_timetable(from_station, relief_stops, times)

  claim result.missed_lunches
    == rules.missed_lunches(round, carrier_stops) + rules.missed_lunches(from_station, relief_stops)

  kept = search.improved(round, chosen.kept, longest_run)

  // The relief's train is worth whatever the carrier leaves of the given total at the doors.
  relief_door_limit = Outcome.of(round, given).door_lateness - Outcome.of(round, kept).door_lateness
  relief_round = round.from_station(relief.start_time)
  taken = search.improved_for_relief(relief_round, chosen.taken, longest_run, relief_door_limit)
  shared = SharedRound.of(Timetable.of(round, kept), Timetable.of(relief_round, taken))

  // The claims read each rider's stops back from his timetable.
  prove rules.carrier_stops(shared) == kept, rules.relief_stops(shared) == taken
  shared
}

fn SharedRound.of(take carrier: Timetable, take relief: Timetable?) -> SharedRound {
  missed_lunches = lunches_missed_by(carrier) + (relief.map(lunches_missed_by) else 0)
  SharedRound { carrier, relief, missed_lunches }
}

fn lunches_missed_by(rider: Timetable) -> Size {
  if rider.train_lateness > 0 { rider.visits.size } else { 0 }
}
