import ./calls { arrivals }
import ./model
import ./samples { Sample, on_a_road, road, window }
import /src/round { BadOrder, Round }
import /src/timetable { LateStop }
import /tiffin { timetable_of }

test "an early carrier waits, and a late one is reported to the minute" {
  round = on_a_road([2, 5, 9, 0, 12], [window(6, 10), window(0, 7), window(13, 13)], train_time: 15)
  times = timetable_of(round, [0, 1, 2])
  expect times.visits.map(visit => visit.arrival) == [2, 9, 13]
  expect times.visits.map(visit => visit.wait) == [4, 0, 0]
  expect times.visits.map(visit => visit.slack) == [8, 0, 0]
  expect times.visits.map(visit => visit.late) == [0, 2, 0]
  expect times.late_stops == [LateStop { household: 1, minutes: 2 }]
  expect (times.door_lateness, times.riding) == (2, 12)
  expect (times.station_arrival, times.train_lateness) == (16, 1)
}

test "a row of the matrix is where a leg starts" {
  travel: List<u32> = [0, 1, 2, 3, 4, 5, 6, 7, 8]
  round = Round { households: [window(0, 999)], travel, start_time: 100, train_time: 105 }
  times = timetable_of(round, [0])
  expect times.visits[0].arrival == 103
  expect (times.station_arrival, times.train_lateness) == (105, 0)
}

test "with no households the carrier rides straight to the station" {
  times = timetable_of(on_a_road([0, 7], []), [])
  expect times.visits.is_empty() and times.station_arrival == 7
}

test "an order has to list each household once" {
  round = on_a_road([1, 2, 0, 3], [window(0, 9), window(0, 9)])
  expect timetable_of(round, [0, 2]) fails :unknown(2)
  expect timetable_of(round, [1, 1]) fails :repeated(1)
  expect timetable_of(round, [0, 1, 0]) fails :repeated(0)
  expect timetable_of(round, [0]) fails :missing(1)
}

test "of several faults, a refusal names the first in the order, or else the lowest one missing" {
  round = on_a_road([1, 2, 3, 0, 4], [window(0, 9); 3])
  expect timetable_of(round, [2, 7, 2]) fails :unknown(7)
  expect timetable_of(round, [2, 2, 7]) fails :repeated(2)
  expect timetable_of(round, [0, 1, 1, 0]) fails :repeated(1)
  expect timetable_of(round, [1]) fails :missing(0)
  expect timetable_of(round, []) fails :missing(0)
}

test "a refusal's message says what's wrong with which household" {
  expect "{BadOrder.unknown(7)}" == "there is no household 7"
  expect "{BadOrder.repeated(2)}" == "household 2 is in the order more than once"
  expect "{BadOrder.missing(1)}" == "household 1 isn't in the order"
}

test "the timetable agrees with the plain model" (sample: Sample) {
  (round, order) = sample.make()
  times = timetable_of(round, order)
  ride = model.ride(round, order)
  expect arrivals(times) == ride.arrivals
  expect times.late_stops.sum(stop => stop.minutes) == ride.door_lateness
  expect times.door_lateness == ride.door_lateness
  expect (times.train_lateness, times.riding) == (ride.train_lateness, ride.riding)
}

test "leeway is limited by later doors and the train, and a wait adds to it" {
  households = [window(0, 50), window(6, 50), window(0, 9)]
  relaxed = timetable_of(on_a_road([1, 2, 3, 0, 4], households), [0, 1, 2])
  expect relaxed.visits.map(visit => visit.leeway) == [6, 6, 2]
  hurried = timetable_of(on_a_road([1, 2, 3, 0, 4], households, train_time: 8), [0, 1, 2])
  expect hurried.visits.map(visit => visit.leeway) == [4, 4, 0]
}

test "once the train is missed, only a wait gives leeway" {
  round = road([2, 4], [window(5, 20), window(0, 20)], train_time: 6)
  times = timetable_of(round, [0, 1])
  expect times.visits.map(visit => visit.arrival) == [2, 7]
  expect times.visits.map(visit => visit.wait) == [3, 0]
  expect times.visits.map(visit => visit.slack) == [18, 13]
  expect times.visits.map(visit => visit.leeway) == [3, 0]
  expect times.train_lateness == 3
}

test "a delay of the leeway costs nothing, and a minute more does" (sample: Sample) {
  (round, order) = sample.make()
  for at, visit in timetable_of(round, order).visits {
    costs = [0, visit.leeway, visit.leeway + 1].map(delay => {
      ride = model.ride(round, order, at, delay)
      ride.door_lateness + ride.train_lateness
    })

    expect costs[0] == costs[1] < costs[2]
  }
}
