// A rider may have only some of a round's stops, and may set off from the station.

import ./model
import ./samples { Sample, window }
import /src/round { Round }
import /src/search
import /src/timetable { Timetable }

test "a rider from the station goes by the station's row of the matrix" {
  travel: List<u32> = [0, 1, 2, 3, 4, 5, 6, 7, 8]
  round = Round { households: [window(0, 999)], travel, start_time: 100, train_time: 105 }
  times = Timetable.of(round.from_station(50), [0])
  expect (times.visits[0].arrival, times.station_arrival) == (56, 58)
}

test "some of the stops are improved as a round of their own would be" (sample: Sample) {
  (round, order) = sample.make()
  stops = order[..order.size * 2 / 3]
  (whole, own) = if each(false, true) {
    (round.from_station(1), model.own_round(round, stops, round.station(), 1))
  } else {
    (round, model.own_round(round, stops, round.start(), round.start_time))
  }

  expected = model.improved(own, model.in_number_order(own), 3)
  expect search.improved(whole, stops, 3) == expected.map(number => stops[number])
}
