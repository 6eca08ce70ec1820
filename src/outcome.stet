// Decides whether one order of stops is better than another.

import ./progress { Progress }
import ./round { Round }
import ./rules

pub data Outcome { door_lateness: i128, train_lateness: Int, station_arrival: Int, riding: Int }
  where door_lateness >= 0, station_arrival >= 0, riding >= 0

pub spec fn Outcome.is_true_of(self, round: Round, order: [Size]) -> Bool {
  @door_lateness == rules.door_lateness(round, order)
    and @train_lateness == rules.train_lateness(round, order)
    and @station_arrival == rules.arrival(round, order, order.size)
    and @riding == rules.riding(round, order)
}

// Rides from the last door to the station.
pub fn Outcome.after(round: Round, last: Progress) -> Outcome {
  proved require last.legs <= round.households.size, last.place <= round.start()

  station_arrival = last.arrival_at(round, round.station())
  Outcome {
    door_lateness: last.lateness,
    train_lateness: max(station_arrival - round.train_time, 0),
    station_arrival,
    riding: last.riding + (station_arrival - last.time),
  }
}

// The doors come first, but never at the cost of more lateness for the train, since missing it
// makes every lunch late. Catching a train that `other` misses doesn't make up for a later door.
pub fn Outcome.beats(self, other: Outcome) -> Bool {
  @train_lateness <= other.train_lateness
    and (@door_lateness, @station_arrival, @riding)
      < (other.door_lateness, other.station_arrival, other.riding)
}
