import ./calls { improved, stops }
import ./model
import ./samples { RunLength, Sample, on_a_road, window }
import /src/round { Household, Round }
import /src/timetable { LateStop }
import /tiffin { improve, timetable_of }

const any_time = window(0, 1000)
const pinned = Household { ..any_time, is_pinned: true }

test "a zigzag is straightened" {
  round = on_a_road([1, 2, 3, 4, 0, 5], [any_time; 4])
  expect stops(improved(round, [2, 0, 3, 1])) == [0, 1, 2, 3]
}

test "a run isn't reversed into a one-way street" {
  // The start is beside household 1 and the station beside 0, but from 1 to 0 is a long way round.
  travel: List<u32> = [0, 1, 9, 1] + [20, 0, 9, 2] + [2, 1, 0, 9] + [9, 9, 9, 0]
  round = Round { households: [any_time, any_time], travel, start_time: 0, train_time: 99 }
  expect stops(improved(round, [0, 1])) == [0, 1]
  expect stops(improved(round, [1, 0])) == [0, 1]
}

test "the carrier rides further if waiting would make another door late" {
  round = on_a_road([1, 3, 0, 4], [window(10, 12), window(0, 5)])
  expect stops(improved(round, [0, 1])) == [1, 0]
}

test "with the same arrival at the station, less riding wins" {
  round = on_a_road([1, 2, 3, 0, 4], [any_time, any_time, window(50, 55)])
  expect stops(improved(round, [1, 0, 2])) == [0, 1, 2]
}

test "two stops change places across a pinned one" {
  round = on_a_road([1, 2, 3, 0, 4], [any_time, pinned, any_time])
  expect stops(improved(round, [2, 1, 0])) == [0, 1, 2]
}

test "a pinned stop stays, even though it's late there" {
  round = on_a_road([1, 2, 0, 3], [Household { ready: 0, due: 1, is_pinned: true }, any_time])
  var order: List<Size> = [1, 0]
  expect improve(round, edit order, 3).late_stops == [LateStop { household: 0, minutes: 2 }]
  expect order == [1, 0]
}

test "the train and the doors aren't traded for each other" {
  // [0, 1] is a minute late at a door, and at the station by 5. [1, 0] is on time, and there by 6.
  marks = [1, 2, 0, 4]
  households = [window(2, 9), window(0, 2)]
  expect stops(improved(on_a_road(marks, households, train_time: 5), [0, 1])) == [0, 1]
  expect stops(improved(on_a_road(marks, households, train_time: 5), [1, 0])) == [1, 0]
  expect stops(improved(on_a_road(marks, households, train_time: 6), [0, 1])) == [1, 0]
}

test "an order that's as good as any other is left alone" {
  round = on_a_road([1, 1, 1, 0, 2], [any_time; 3])
  expect stops(improved(round, [2, 0, 1])) == [2, 0, 1]
}

test "rounds with nothing to move" {
  expect stops(improved(on_a_road([0, 1], []), [])) == []
  expect stops(improved(on_a_road([5, 0, 1], [any_time]), [0])) == [0]
  expect stops(improved(on_a_road([1, 2, 0, 3], [pinned, pinned]), [1, 0])) == [1, 0]
}

test "a refused order isn't touched" {
  var order: List<Size> = [2, 0, 0]
  expect improve(on_a_road([1, 2, 3, 0, 4], [any_time; 3]), edit order, 3) fails :repeated(0)
  expect order == [2, 0, 0]
}

test "by the plain model, the rules hold and no move is left" (sample: Sample, run: RunLength) {
  (round, given) = sample.make()
  var order = copy given
  times = improve(round, edit order, run)
  expect times == timetable_of(round, order)
  expect order.sorted() == given.sorted()
  for at, household in given {
    if round.households[household].is_pinned { expect order[at] == household }
  }

  before = model.ride(round, given)
  after = model.ride(round, order)
  expect after.door_lateness <= before.door_lateness
  expect after.train_lateness <= before.train_lateness
  for move in model.all_moves(round, run) {
    expect not model.ride(round, model.moved(round, order, move)).is_better(after)
  }
}

test "giving up on moves early changes no answer" (sample: Sample, run: RunLength) {
  (round, given) = sample.make()
  expect stops(improved(round, given, run)) == model.improved(round, given, run)
}
