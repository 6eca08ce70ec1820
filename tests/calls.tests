// Short ways for the tests to call the library and read its answers.

import ./model
import /src/handover { Relief }
import /src/round { Minutes, Round }
import /src/sharing { SharedRound }
import /src/timetable { Timetable }
import /tiffin { improve, share, usual_longest_run }

// Improves a copy of `given`, which by default is the households in number order. This checks that
// the order is rewritten to the timetable's stops, so a test can read it from there.
pub fn improved(
  round: Round,
  given: List<Size>? = none,
  longest_run: Int = usual_longest_run,
  least_saving: Int = 0,
) -> Timetable {
  var order = copy (given else model.in_number_order(round))
  times = improve(round, edit order, longest_run, least_saving)
  expect order == stops(times)
  times
}

// Shares the households in number order with a relief who sets off at `start_time`.
pub fn shared_with(
  round: Round,
  start_time: Minutes,
  room: Size = 3,
  least_saving: Size = 0,
) -> SharedRound {
  relief = Relief { start_time, room }
  share(round, model.in_number_order(round), usual_longest_run, relief, least_saving)
}

// What sharing gives if the relief isn't sent.
pub fn not_sent(carrier: Timetable, missed_lunches: Int) -> SharedRound {
  SharedRound { carrier, relief: none, missed_lunches }
}

pub fn stops(times: Timetable) -> List<Size> { times.visits.map(visit => visit.household) }

// Returns when each door is reached, and then the station.
pub fn arrivals(times: Timetable) -> List<Int> {
  times.visits.map(visit => visit.arrival) + [times.station_arrival]
}
