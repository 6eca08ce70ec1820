// Decides whether one order of stops is better than another.

import ./progress { Progress, trail_of }
import ./round { Round }
import ./rules

pub data Outcome { door_lateness: i128, train_lateness: Int, station_arrival: Int, riding: Int }
  where door_lateness >= 0, station_arrival >= 0, riding >= 0

pub spec fn Outcome.is_true_of(self, round: Round, order: [Size]) -> Bool {
  @door_lateness == rules.door_lateness(round, order)
    and @train_lateness == rules.train_lateness(round, order)
    and @station_arrival == rules.arrival(round, order, order.size)
    and @riding == rules.riding(round, order)
}

// Rides the whole of an order.
pub fn Outcome.of(round: Round, order: [Size]) -> Outcome {
  proved require round.fits(order)
  claim result.is_true_of(round, order)

  Outcome.after(round, trail_of(round, order)[order.size])
}

// Rides from the last door to the station.
pub fn Outcome.after(round: Round, last: Progress) -> Outcome {
  proved require last.legs <= round.households.size, last.place <= round.start()

  station_arrival = last.arrival_at(round, round.station())
  Outcome {
    door_lateness: last.lateness,
    train_lateness: max(station_arrival - round.train_time, 0),
    station_arrival,
    riding: last.riding + (station_arrival - last.time),
  }
}

// True if this catches a train that `other` misses, whatever that costs at the doors.
pub fn Outcome.catches_missed_train(self, other: Outcome) -> Bool {
  @train_lateness == 0 and other.train_lateness > 0
}

// Missing the train makes every lunch late, so catching it is worth a total of up to `door_limit`
// at the doors.
pub fn Outcome.saves_train(self, other: Outcome, door_limit: i128) -> Bool {
  @catches_missed_train(other) and @door_lateness <= door_limit
}

// The doors come first here, but never at the cost of more lateness for the train.
pub fn Outcome.beats_doors_first(self, other: Outcome) -> Bool {
  @train_lateness <= other.train_lateness
    and (@door_lateness, @station_arrival, @riding)
      < (other.door_lateness, other.station_arrival, other.riding)
}

// True if this saves at least `minutes` on `other` in any one thing, whatever it loses in the rest.
pub fn Outcome.has_saving_of(self, minutes: Int, other: Outcome) -> Bool {
  other.door_lateness - @door_lateness >= minutes
    or other.station_arrival - @station_arrival >= minutes
    or other.riding - @riding >= minutes
}
