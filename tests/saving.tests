// A carrier is given a new order only if it saves enough to be worth learning.

import ./calls { improved, not_sent, shared_with, stops }
import ./model
import ./samples { RunLength, Sample, road, window }
import /src/handover { Relief }
import /src/round { Minutes, Round }
import /src/timetable { LateStop }
import /tiffin { improve, share, timetable_of }

// Improves the households' own order, and checks that the timetable is that of `expected` too.
fn expect_order(round: Round, least_saving: Size, expected: [Size], longest_run: Size = 3) {
  times = improved(round, longest_run: longest_run, least_saving: least_saving)
  expect stops(times) == expected and times == timetable_of(round, expected)
}

// Returns the minutes that an order saves at the doors, at the station and in riding.
fn savings(round: Round, order: [Size]) -> List<Int> {
  model.ride(round, order).savings(model.ride(round, model.in_number_order(round)))
}

fn four_minutes_less_riding() -> Round {
  road([3, 1, 5], [window(0, 20), window(0, 20), window(12, 20)])
}

test "less riding is worth learning, and equal is enough" {
  round = four_minutes_less_riding()
  expect savings(round, [1, 0, 2]) == [0, 0, 4]
  expect_order(round, each(0, 4), [1, 0, 2])
  expect_order(round, 5, [0, 1, 2])
  expect improved(round, least_saving: 5).visits.map(visit => visit.arrival) == [3, 5, 9]
}

test "an earlier arrival at the station is worth learning" {
  round = road([7, 9], [window(12, 20), window(0, 20)])
  expect savings(round, [1, 0]) == [0, 4, 0]
  expect_order(round, 4, [1, 0])
  expect_order(round, 5, [0, 1])
}

test "less lateness at the doors is worth learning, whatever is lost elsewhere" {
  round = road([1, 4], [window(4, 20), window(0, 4)])
  expect savings(round, [1, 0]) == [3, -3, -6]
  expect_order(round, 3, [1, 0])
  expect_order(round, 4, [0, 1])
  expect improved(round, least_saving: 4).late_stops == [LateStop { household: 1, minutes: 3 }]
}

test "the three savings aren't added together" {
  round = road([3, 1, 5], [window(0, 20), window(0, 2), window(0, 20)])
  expect savings(round, [1, 0, 2]) == [3, 4, 4]
  expect_order(round, 0, [1, 0, 2])
  expect_order(round, 5, [0, 1, 2])
  expect improved(round, least_saving: 5).late_stops == [LateStop { household: 1, minutes: 3 }]
}

test "the saving is that of the whole result, and not of each move" {
  round = road([2, 1, 3, 5, 4], [window(0, 30); 5])
  for move in model.all_moves(round, 3) {
    expect savings(round, model.moved(round, [0, 1, 2, 3, 4], move)).all(minutes => minutes <= 2)
  }

  expect_order(round, 4, [1, 0, 2, 4, 3])
  expect_order(round, 5, [0, 1, 2, 3, 4])
}

test "missing the train by less is a saving like any other" {
  round = road([3, 1, 8], [window(0, 20); 3], train_time: 8)
  expect savings(round, [1, 0, 2]) == [0, 4, 4]
  expect_order(round, 4, [1, 0, 2])
  expect_order(round, 5, [0, 1, 2])
  expect improved(round, least_saving: 5).train_lateness == 6
}

// This and the next are rule 7 in NOTES.md.
test "an order isn't kept if it misses a train that one move would catch" {
  round = road([3, 1, 8], [window(0, 20); 3], train_time: each(10, 13))
  expect_order(round, each(5, 1000), [1, 0, 2])
  expect_order(Round { ..round, train_time: each(9, 14) }, 5, [0, 1, 2])
}

test "the carrier then catches it, even if putting the doors first would miss it" {
  households = [window(8, 11), window(1, 5), window(5, 7), window(10, 14)]
  round = road([5, 5, 1, 2], households, train_time: 15)
  expect timetable_of(round, [1, 2, 3, 0]).train_lateness == 0
  expect timetable_of(round, [2, 1, 0, 3]).train_lateness == 1
  expect_order(round, 1000, [1, 2, 3, 0])
}

// The given order is at the station at 10, one move gets there at 8, and two at 6.
fn two_moves_from_the_train(train_time: Minutes) -> Round {
  road([2, 1, 3, 5, 4], [window(0, 30); 5], train_time)
}

test "an order that catches a missed train is worth learning, however little it saves" {
  round = two_moves_from_the_train(train_time: each(6, 7))
  expect_order(round, each(4, 5, 1000), [1, 0, 2, 4, 3])
  expect improved(round, least_saving: 5).station_arrival == 6
}

test "if both orders miss the train, or both catch it, the least saving decides" {
  (train_time, missed_by) = each((5, 5), (10, 0))
  round = two_moves_from_the_train(u32(train_time))
  expect_order(round, 4, [1, 0, 2, 4, 3])
  expect_order(round, 5, [0, 1, 2, 3, 4])
  expect improved(round, least_saving: 5).train_lateness == missed_by
}

test "the train is worth learning whatever the longest run" {
  round = road([3, 2, 1], [window(0, 30); 3], train_time: 6)
  expect_order(round, each(0, 5), [2, 1, 0], longest_run: each(1, 2))
}

test "if the relief isn't needed, the carrier gets what improving gives" {
  round = four_minutes_less_riding()
  expect shared_with(round, 0, room: 3, least_saving: each(0, 4))
    == not_sent(timetable_of(round, [1, 0, 2]), 0)
  expect shared_with(round, 0, room: 3, least_saving: 5)
    == not_sent(timetable_of(round, [0, 1, 2]), 0)
}

test "if no handover is allowed, the carrier gets what improving gives" {
  round = road([3, 1, 8], [window(0, 20); 3], train_time: 8)
  expect shared_with(round, 0, room: 0, least_saving: 4)
    == not_sent(timetable_of(round, [1, 0, 2]), 3)
  expect shared_with(round, 0, room: 0, least_saving: 5)
    == not_sent(timetable_of(round, [0, 1, 2]), 3)
}

test "if the relief is sent, the least saving changes nothing" {
  round = road([2, 5, 7], [window(10, 14), window(6, 8), window(6, 10)], train_time: 12)
  shared = shared_with(round, 4, room: 3, least_saving: 20)
  expect shared == shared_with(round, 4, room: 3, least_saving: 0)
  expect shared.relief?.visits.map(visit => visit.household) == [0]
  expect shared.carrier.visits.map(visit => (visit.household, visit.arrival)) == [(1, 5), (2, 8)]
}

test "a relief who isn't sent doesn't decide whether the train is caught" {
  round = two_moves_from_the_train(train_time: each(6, 7))
  expect shared_with(round, each(0, 30), room: each(0, 3), least_saving: 5)
    == not_sent(timetable_of(round, [1, 0, 2, 4, 3]), 0)
}

test "a bad order is refused whatever the least saving" {
  var order: List<Size> = [2, 0, 0]
  expect improve(four_minutes_less_riding(), edit order, 3, each(0, 1000)) fails :repeated(0)
  expect order == [2, 0, 0]

  relief = Relief { start_time: 0, room: 3 }
  expect share(four_minutes_less_riding(), order, 3, relief, 1000) fails :repeated(0)
}

// Returns the least savings at which an answer might change, and the largest that there is.
fn edges(round: Round, given: [Size], longest_run: Size) -> List<Int> {
  after = model.ride(round, model.improved(round, given, longest_run))
  most = after.savings(model.ride(round, given)).max() else panic("there are three savings")
  [0, most, most + 1, Int.max_value()]
}

type Margin = Int where -2 <= it <= 20

test "improving agrees with the plain model on each side of the saving" (
  sample: Sample,
  run: RunLength,
  margin: Margin,
) {
  (round, given) = sample.with_margin(margin)
  for least_saving in edges(round, given, run) {
    times = improved(round, given, run, least_saving)
    order = stops(times)
    expect order == model.to_ride(round, given, run, least_saving)
    expect times == timetable_of(round, order)
    expect model.caught_by_one_move(round, order, run) is none
    expect times.train_lateness == 0 or model.caught_by_one_move(round, given, run) is none
  }
}

type Room = Int where 0 <= it <= 4

test "sharing agrees with the plain model on each side of the saving" (
  sample: Sample,
  run: RunLength,
  margin: Margin,
  room: Room,
) {
  (round, given) = sample.with_margin(margin)
  relief = Relief { start_time: round.train_time / 2, room }
  is_sent = model.chosen_handover(round, given, run, relief) is not none
  for least_saving in edges(round, given, run) {
    shared = share(round, given, run, relief, least_saving)
    if is_sent {
      expect shared == share(round, given, run, relief, 0)
    } else {
      order = model.to_ride(round, given, run, least_saving)
      missed_lunches = if model.ride(round, order).train_lateness > 0 { order.size } else { 0 }
      expect shared == not_sent(timetable_of(round, order), missed_lunches)
    }
  }
}
