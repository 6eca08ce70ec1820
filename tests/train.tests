// The train comes before the doors, within the given order's total lateness at them.

import ./calls { improved, not_sent, shared_with, stops }
import ./model
import ./samples { RunLength, Sample, Scale, road, window, with_train_at }
import /src/round { Household, Minutes, Round }
import /src/search
import /src/timetable { LateStop }

// Returns the doors' total lateness, and then the train's.
fn lateness(round: Round, order: [Size]) -> (Int, Int) {
  ride = model.ride(round, order)
  (ride.door_lateness, ride.train_lateness)
}

// [2, 1, 0] meets every window and is at the station by 13. [2, 0, 1] is there by 10.
fn three_minutes_for_one(train_time: Minutes) -> Round {
  road([2, 4, 0], [window(6, 9), window(5, 7), window(3, 6)], train_time)
}

test "a minute at a door is spent to catch the train" {
  round = three_minutes_for_one(train_time: 10)
  expect lateness(round, [0, 1, 2]) == (7, 8)
  expect model.doors_first(round, [0, 1, 2], 3) == [2, 1, 0]

  times = improved(round, [0, 1, 2])
  expect stops(times) == [2, 0, 1]
  expect times.visits.map(visit => visit.arrival) == [0, 5, 8]
  expect times.late_stops == [LateStop { household: 1, minutes: 1 }]
  expect (times.station_arrival, times.train_lateness) == (10, 0)
}

test "a round that's given with every window met keeps them, and misses the train" {
  times = improved(three_minutes_for_one(train_time: 10), [2, 1, 0])
  expect stops(times) == [2, 1, 0]
  expect times.late_stops.is_empty() and times.train_lateness == 3
}

test "no minute at a door is spent to miss the train by less" {
  round = three_minutes_for_one(train_time: 9)
  expect lateness(round, [2, 0, 1]) == (1, 1)

  times = improved(round, [0, 1, 2])
  expect stops(times) == [2, 1, 0]
  expect times.late_stops.is_empty() and times.train_lateness == 4
}

test "a pinned stop isn't moved to catch the train" {
  var round = three_minutes_for_one(train_time: 10)
  round.households[1] = Household { ..round.households[1], is_pinned: true }
  times = improved(round, [0, 1, 2])
  expect stops(times) == [2, 1, 0]
  expect times.late_stops.is_empty() and times.train_lateness == 3
}

// Only [0, 2, 1] catches the train, and it's 2 minutes late at the doors.
fn caught_for_two_minutes() -> Round {
  road([1, 3, 2], [window(8, 9), window(7, 8), window(9, 12)], train_time: 13)
}

test "the train is worth exactly the given total at the doors" {
  round = caught_for_two_minutes()
  expect lateness(round, [0, 1, 2]) == (2, 2)
  expect model.doors_first(round, [0, 1, 2], 3) == [1, 0, 2]

  times = improved(round, [0, 1, 2])
  expect stops(times) == [0, 2, 1]
  expect times.visits.map(visit => visit.arrival) == [1, 9, 10]
  expect times.late_stops == [LateStop { household: 1, minutes: 2 }]
  expect (times.station_arrival, times.train_lateness) == (13, 0)
}

test "the train isn't worth a minute more than the given total" {
  round = caught_for_two_minutes()
  expect lateness(round, [1, 2, 0]) == (1, 2)

  times = improved(round, [1, 2, 0])
  expect stops(times) == [1, 0, 2]
  expect times.late_stops.is_empty() and times.train_lateness == 1
}

test "once the train is caught, the order goes on improving" {
  round = road([3, 5, 2], [window(6, 9), window(2, 5), window(5, 6)], train_time: 11)
  expect lateness(round, [0, 1, 2]) == (8, 4)
  expect lateness(round, [0, 2, 1]) == (6, 0)
  expect model.doors_first(round, [0, 1, 2], 3) == [1, 0, 2]

  times = improved(round, [0, 1, 2])
  expect stops(times) == [2, 0, 1]
  expect times.visits.map(visit => visit.arrival) == [2, 6, 8]
  expect times.late_stops == [LateStop { household: 1, minutes: 3 }]
  expect (times.station_arrival, times.train_lateness) == (9, 0)
}

test "an order that caught the train with the doors first is the one that's still returned" {
  // Trading for the train from the first move on would end at [3, 1, 2, 0], which is just as good.
  households = [window(5, 9), window(2, 5), window(6, 9), window(1, 3)]
  round = road([3, 0, 0, 1], households, train_time: 12)
  expect lateness(round, [0, 1, 2, 3]) == (9, 2)
  expect model.doors_first(round, [0, 1, 2, 3], 3) == [1, 3, 2, 0]
  expect stops(improved(round, [0, 1, 2, 3])) == [1, 3, 2, 0]
}

// This is rule 7 in NOTES.md.
test "the move that would catch the train is looked for from the given order too" {
  households = [window(8, 11), window(1, 5), window(5, 7), window(10, 14)]
  round = road([5, 5, 1, 2], households, train_time: 15)
  expect model.doors_first(round, [0, 1, 2, 3], 3) == [2, 1, 0, 3]
  expect stops(improved(round, [0, 1, 2, 3])) == [1, 2, 3, 0]
  expect lateness(round, [0, 1, 2, 3]) == (8, 2)
  expect lateness(round, [2, 1, 0, 3]) == (4, 1)
  expect lateness(round, [1, 2, 3, 0]) == (4, 0)
}

// Putting the doors first leads to [1, 0, 2, 3], and no move from there catches the train.
fn led_away(last_due: Minutes) -> Round {
  households = [window(8, 12), window(0, 8), window(13, 15), window(8, last_due)]
  road([7, 9, 9, 0], households, train_time: 20)
}

test "a train that's one move from the given order is caught, with no relief" {
  round = led_away(last_due: 10)
  expect lateness(round, [0, 1, 2, 3]) == (14, 8)
  expect model.doors_first(round, [0, 1, 2, 3], 3) == [1, 0, 2, 3]

  least_saving = each(0, 20)
  times = improved(round, [0, 1, 2, 3], 3, least_saving)
  expect stops(times) == [3, 0, 1, 2]
  expect times.visits.map(visit => visit.arrival) == [0, 15, 17, 17]
  expect times.late_stops.map(stop => (stop.household, stop.minutes)) == [(0, 3), (1, 9), (2, 2)]
  expect times.station_arrival == 20
  expect shared_with(round, 0, room: 3, least_saving: least_saving) == not_sent(times, 0)
}

test "a move from the given order isn't worth a minute more than its total either" {
  round = led_away(last_due: 11)
  expect lateness(round, [0, 1, 2, 3]) == (13, 8)
  expect lateness(round, [3, 0, 1, 2]) == (14, 0)

  times = improved(round, [0, 1, 2, 3])
  expect stops(times) == [1, 0, 2, 3]
  expect (times.door_lateness, times.train_lateness) == (12, 8)
  expect stops(improved(round, [0, 1, 2, 3], least_saving: 2)) == [0, 1, 2, 3]
}

test "the carrier doesn't learn an order that saves too little, only to miss the train" {
  households = [window(7, 9), window(10, 18), window(4, 10), window(12, 14)]
  round = road([7, 6, 2, 2], households, train_time: 17)

  times = improved(round, [0, 1, 2, 3], least_saving: 5)
  expect stops(times) == [0, 2, 3, 1] or stops(times) == [0, 3, 2, 1]
  expect times.late_stops == [LateStop { household: 2, minutes: 2 }]
  expect times.station_arrival == 16
}

test "after the move from the given order, the order goes on improving" {
  households = [window(5, 12), window(10, 16), window(3, 10), window(12, 16)]
  round = road([4, 5, 7, 2], households, train_time: 16)
  expect lateness(round, [2, 3, 0, 1]) == (2, 0)

  times = improved(round, [0, 1, 2, 3])
  expect stops(times) == [2, 0, 3, 1]
  expect times.visits.map(visit => visit.arrival) == [7, 10, 12, 15]
  expect times.late_stops.is_empty() and times.station_arrival == 16
}

test "a move from the given order may pass a pinned stop" {
  households = [window(5, 6), window(8, 16), window(4, 5), window(6, 14), window(7, 9)]
  var round = road([0, 3, 5, 3, 1], households, train_time: 13)
  round.households[3].is_pinned = true
  expect model.doors_first(round, [0, 1, 2, 3, 4], 3) == [2, 4, 0, 3, 1]
  expect lateness(round, [2, 4, 0, 3, 1]).1 == 3

  times = improved(round, [0, 1, 2, 3, 4], least_saving: each(0, 20))
  expect stops(times) == [0, 4, 1, 3, 2]
  expect times.visits.map(visit => visit.arrival) == [0, 6, 9, 9, 11]
  expect times.late_stops == [LateStop { household: 2, minutes: 6 }]
  expect times.station_arrival == 12
}

test "going back to the given order is a last resort" {
  households = [window(1, 2), window(0, 4), window(2, 6), window(6, 8)]
  round = road([3, 2, 5, 1], households, train_time: 12)
  expect model.doors_first(round, [0, 1, 2, 3], 3) == [1, 0, 2, 3]
  expect lateness(round, [1, 0, 2, 3]).1 == 2

  times = improved(round, [0, 1, 2, 3])
  expect stops(times) == [1, 0, 3, 2]
  expect times.visits.map(visit => visit.arrival) == [2, 3, 5, 10]
  expect times.late_stops.map(stop => (stop.household, stop.minutes)) == [(0, 1), (2, 4)]
  expect times.station_arrival == 11

  // One move from the given order would have been just as good.
  expect model.caught_by_one_move(round, [0, 1, 2, 3], 3) == [0, 1, 3, 2]
  (ridden, other) = (model.ride(round, stops(times)), model.ride(round, [0, 1, 3, 2]))
  expect not ridden.is_better(other) and not other.is_better(ridden)
}

// A sample's own train is seldom one move away, so this has it leave just too soon for the order
// that puts the doors first.
fn near_miss(sample: Sample, longest_run: Size, minutes: Int) -> (Round, List<Size>) {
  (round, given) = sample.make()
  doors_first = model.doors_first(with_train_at(round, 0), given, longest_run)
  (with_train_at(round, model.station_arrival(round, doors_first) - minutes), given)
}

// Checks the rules about the train by the plain model, and returns whether they changed the answer.
fn check_near_miss(sample: Sample, longest_run: Size, minutes: Int) -> Bool {
  (round, given) = near_miss(sample, longest_run, minutes)
  order = stops(improved(round, given, longest_run))
  expect order == model.improved(round, given, longest_run)

  before = model.ride(round, given)
  after = model.ride(round, order)
  expect after.door_lateness <= before.door_lateness
  expect after.train_lateness <= before.train_lateness
  for move in model.all_moves(round, longest_run) {
    trial = model.ride(round, model.moved(round, order, move))
    expect not trial.saves_train(after, before) and not trial.is_better(after)
  }

  known = model.doors_first(round, given, longest_run)
  expect order == known or after.saves_train(model.ride(round, known), before)
  order != known
}

type Margin = Int where 0 <= it <= 5

test "the rules hold where the train is only just missed" (
  sample: Sample,
  run: RunLength,
  minutes: Margin,
) {
  _ = check_near_miss(sample, run, minutes)
}

// At the huge scale, few rounds end by the latest time that a train can have.
test "some near misses are caught and some aren't" {
  scale = each(Scale.tiny, Scale.city)
  var caught = 0
  for seed in 0..100 {
    if check_near_miss(Sample { seed: u32(seed), stops: 4, scale }, 3, 1) { caught += 1 }
  }

  expect 0 < caught < 100
}

fn caught_by_one_move(round: Round, given: [Size], longest_run: Size) -> List<Size>? {
  search.caught_by_one_move(round, given, longest_run)?.order
}

test "one move saves the train only if it's missed, and the doors end up no later" {
  expect caught_by_one_move(caught_for_two_minutes(), [0, 1, 2], 3) == [0, 2, 1]
  expect caught_by_one_move(caught_for_two_minutes(), [1, 2, 0], 3) is none
  expect caught_by_one_move(three_minutes_for_one(train_time: 18), [0, 1, 2], 3) is none
}

test "a move that's longer than the longest run doesn't count" {
  round = road([3, 2, 1], [window(0, 30); 3], train_time: 6)
  expect caught_by_one_move(round, [0, 1, 2], 1) is none
  expect caught_by_one_move(round, [0, 1, 2], 2) == [2, 1, 0]
}

test "a move that saves the train is found just where the plain model finds one" (
  sample: Sample,
  run: RunLength,
  minutes: Margin,
) {
  (round, given) = sample.with_margin(minutes)
  expect caught_by_one_move(round, given, run) == model.caught_by_one_move(round, given, run)
}
