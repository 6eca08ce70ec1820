// Works out what happens at each door and at the station, for a given order of stops.

import ./outcome { Outcome }
import ./progress { Progress }
import ./round { Round }
import ./rules

// One stop of a round. All its times are in minutes.
pub data Visit {
  household: Size,
  arrival: Int,
  // How long the carrier waits for the tin.
  wait: Int,
  // How long the window stays open after the carrier arrives, or 0 if it has closed.
  slack: Int,
  // How long ago the window closed, or 0 if the carrier is on time.
  late: Int,
  // How much later the carrier could arrive without adding to the lateness here, at a later door
  // or at the train.
  leeway: Int = 0,
}

pub data LateStop { household: Size, minutes: Int }

pub data Timetable {
  // A visit for each stop, in the order that they're made.
  visits: List<Visit>,
  // The visits that are late, in the same order.
  late_stops: List<LateStop>,
  // The sum of the late stops' minutes. It doesn't count the train.
  door_lateness: i128,
  station_arrival: Int,
  // The minutes by which the train is missed, or 0 if it's caught.
  train_lateness: Int,
  // The minutes on the bicycle, without the waits.
  riding: Int,
}

pub fn Timetable.of(round: Round, order: [Size]) -> Timetable {
  proved require round.fits(order)
  claim rules.is_timetable(round, order, result)

  var visits = List<Visit>(), progress = Progress.at_start(round)
  for at, household in order {
    invariant progress.legs == at, progress.follows(round, order), visits.size == at
    invariant every done, visit in visits { rules.is_visit(round, order, done, visit) }

    arrival = progress.arrival_at(round, household)
    progress = progress.collect(round, household)
    spare = round.households[household].due - arrival
    wait = progress.time - arrival
    visits.push(Visit { household, arrival, wait, slack: max(spare, 0), late: max(-spare, 0) })
  }

  Outcome { door_lateness, train_lateness, station_arrival, riding } =
    Outcome.after(round, progress)

  // A wait absorbs that much of a delay, and the rest is passed on to the next stop.
  var leeway = max(round.train_time - station_arrival, 0)
  for at in reverse 0..visits.size {
    invariant visits.size == order.size, rules.is_leeway(round, order, at, leeway), leeway < 1 << 32
    invariant every each, visit in visits { rules.is_visit(round, order, each, visit) }
    invariant every done in at..visits.size {
      rules.is_leeway(round, order, done, visits[done].leeway)
    }

    proof rules.leeway_from_next(round, order, at, leeway)
    leeway = min(visits[at].slack, visits[at].wait + leeway)
    visits[at].leeway = leeway
  }

  late_stops = visits
    .filter(visit => visit.late > 0)
    .map(visit => LateStop { household: visit.household, minutes: visit.late })

  Timetable { visits, late_stops, door_lateness, station_arrival, train_lateness, riding }
}
