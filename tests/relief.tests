// A relief fetches some of the tins, if that gets the carrier onto the train.

import ./calls { arrivals, improved, not_sent, shared_with, stops }
import ./model
import ./samples { RunLength, Sample, Scale, road, window, with_train_at }
import /src/handover { Relief }
import /src/round { Minutes, Round }
import /src/sharing { SharedRound }
import /src/timetable { LateStop, Timetable }
import /tiffin { share, timetable_of }

fn riders(shared: SharedRound) -> (Timetable, Timetable) {
  (shared.carrier, shared.relief else panic("the relief wasn't sent"))
}

fn late(household: Size, minutes: Int) -> LateStop { LateStop { household, minutes } }

fn past_the_station(train_time: Minutes = 12) -> Round {
  road([2, 5, 8], [window(8, 12), window(6, 9), window(3, 4)], train_time)
}

test "the relief rides a stretch backward, and both riders catch the train" {
  round = past_the_station()
  expect improved(round) == timetable_of(round, [0, 1, 2])
  expect (improved(round).door_lateness, improved(round).train_lateness) == (12, 4)

  shared = shared_with(round, start_time: 4)
  (carrier, relief) = riders(shared)
  expect stops(carrier) == [0] and carrier.station_arrival == 12
  expect stops(relief) == [2, 1] and arrivals(relief) == [6, 9, 10]
  expect carrier.late_stops.is_empty() and relief.late_stops == [late(2, 2)]
  expect shared.missed_lunches == 0
}

test "the relief's room limits the stretch" {
  shared = shared_with(past_the_station(), start_time: 4, room: 1)
  (carrier, relief) = riders(shared)
  expect stops(carrier) == [0, 1] and stops(relief) == [2]
  expect carrier.late_stops == [late(1, 2)] and relief.late_stops == [late(2, 2)]
  expect shared.missed_lunches == 0
}

test "a relief with no room isn't sent" {
  round = past_the_station()
  expect shared_with(round, start_time: 4, room: 0) == not_sent(improved(round), missed_lunches: 3)
}

test "the relief isn't sent if the train is caught, however late the doors are" {
  round = past_the_station(train_time: 16)
  expect shared_with(round, start_time: 4) == not_sent(improved(round), missed_lunches: 0)
  expect stops(improved(round)) == [0, 1, 2] and improved(round).door_lateness == 12
}

test "a pinned stop stays with the carrier, and comes one place sooner" {
  var round = past_the_station()
  round.households[2].is_pinned = true
  (carrier, relief) = riders(shared_with(round, start_time: 4))
  expect stops(relief) == [0] and arrivals(relief) == [8, 12]
  expect stops(carrier) == [1, 2] and arrivals(carrier) == [5, 9, 11]
  expect carrier.late_stops == [late(2, 5)] and relief.late_stops.is_empty()
}

fn setting_off_at_ten() -> Round {
  Round { ..road([3, 10], [window(0, 30), window(0, 8)], train_time: 16), start_time: 10 }
}

test "the relief may set off before the carrier" {
  shared = shared_with(setting_off_at_ten(), start_time: 2)
  (carrier, relief) = riders(shared)
  expect stops(carrier) == [0] and arrivals(carrier) == [13, 16]
  expect stops(relief) == [1] and arrivals(relief) == [6, 10]
  expect carrier.late_stops.is_empty() and relief.late_stops.is_empty()
  expect shared.missed_lunches == 0
}

test "the relief isn't sent if every stop is pinned" {
  var round = setting_off_at_ten()
  for edit door in round.households { door.is_pinned = true }
  shared = shared_with(round, start_time: 2)
  expect shared.relief is none and stops(shared.carrier) == [0, 1]
  expect shared.carrier.late_stops == [late(1, 12)]
  expect (shared.missed_lunches, shared.carrier.train_lateness) == (2, 8)
}

test "a stretch passes over a pinned stop" {
  var round = road([8, 3, 7], [window(0, 20); 3], train_time: 7)
  round.households[1].is_pinned = true
  (carrier, relief) = riders(shared_with(round, start_time: 0))
  expect stops(relief) == [0, 2] and arrivals(relief) == [2, 3, 4]
  expect stops(carrier) == [1] and carrier.station_arrival == 6

  expect shared_with(round, start_time: 0, room: 1) == not_sent(improved(round), missed_lunches: 3)
  expect improved(round).train_lateness == 11
}

test "the relief may miss the train, and the carrier's stops are improved afterward" {
  round = road([2, 5, 7], [window(10, 14), window(6, 8), window(6, 10)], train_time: 12)
  expect stops(improved(round)) == [2, 1, 0] and improved(round).train_lateness == 4

  shared = shared_with(round, start_time: 4)
  (carrier, relief) = riders(shared)
  expect stops(relief) == [0] and relief.train_lateness == 2
  expect (relief.visits[0].arrival, relief.visits[0].wait) == (8, 2)
  expect stops(carrier) == [1, 2] and arrivals(carrier) == [5, 8, 9]
  expect carrier.late_stops.is_empty() and relief.late_stops.is_empty()
  expect shared.missed_lunches == 1
}

test "lunches on the train come before lateness at the doors" {
  round = road([5, 4, 1], [window(4, 5), window(9, 10), window(6, 10)], train_time: 12)
  expect stops(improved(round)) == [0, 2, 1]

  shared = shared_with(round, start_time: 5)
  (carrier, relief) = riders(shared)
  expect stops(relief) == [0] and relief.late_stops == [late(0, 1)] and relief.station_arrival == 7
  expect stops(carrier) == [2, 1] and carrier.station_arrival == 11
  expect shared.missed_lunches == 0
}

test "the doors may be just as late as in the given order, and no later" {
  round = road([2, 5, 3], [window(1, 2), window(1, 3), window(5, 6)], train_time: 9)
  given = timetable_of(round, [0, 1, 2])
  expect (given.door_lateness, given.train_lateness) == (3, 1)

  (carrier, relief) = riders(shared_with(round, start_time: 5))
  expect stops(relief) == [1] and relief.late_stops == [late(1, 3)]
  expect stops(carrier) == [0, 2]
  expect shared_with(round, start_time: 6) == not_sent(improved(round), missed_lunches: 3)
}

test "the relief may be just as late for the train as the given order, and no later" {
  round = road([3, 8], [window(0, 30); 2], train_time: 8)
  expect timetable_of(round, [0, 1]).train_lateness == 2

  shared = shared_with(round, start_time: 6)
  (_, relief) = riders(shared)
  expect stops(relief) == [1] and relief.train_lateness == 2
  expect shared.missed_lunches == 1
  expect shared_with(round, start_time: 7) == not_sent(improved(round), missed_lunches: 2)
}

test "ties go to the fewest tins, and then to the earliest stretch" {
  round = road([5, 6, 3], [window(3, 6), window(4, 6), window(7, 8)], train_time: 11)
  expect stops(improved(round)) == [0, 1, 2] and improved(round).train_lateness == 1

  (carrier, relief) = riders(shared_with(round, start_time: 3))
  expect stops(relief) == [1]
  expect stops(carrier) == [0, 2] and arrivals(carrier)[..2] == [5, 7]
}

// The carrier can only catch the train with household 0 alone. The others share a building.
fn three_in_one_building() -> Round { road([3, 8, 8, 8], [window(0, 30); 4], train_time: 6) }

test "a tie between the two directions goes to forward" {
  (_, relief) = riders(shared_with(three_in_one_building(), start_time: 0))
  expect stops(relief) == [1, 2, 3]
}

test "the longest run doesn't limit the stretch" {
  relief = Relief { start_time: 0, room: Int.max_value() }
  shared = share(three_in_one_building(), [0, 1, 2, 3], 1, relief)
  expect stops(shared.carrier) == [0] and shared.missed_lunches == 0
}

test "the lunches that miss the train are counted after the relief's stops are improved" {
  households = [window(11, 14), window(6, 9), window(9, 13), window(9, 15), window(7, 10)]
  round = road([8, 2, 10, 9, 3], households, train_time: 13)
  expect stops(improved(round)) == [1, 4, 0, 2, 3]
  expect Timetable.of(round.from_station(3), [0, 2, 3]).train_lateness == 4

  shared = shared_with(round, start_time: 3)
  expect stops(riders(shared).1) == [2, 3, 0] and shared.missed_lunches == 0
}

test "the relief spends minutes at the doors to catch the train, within the given order's total" {
  households = [window(8, 11), window(8, 12), window(9, 17), window(6, 7)]
  round = road([1, 4, 9, 4], households, train_time: 13)
  expect timetable_of(round, [0, 1, 2, 3]).door_lateness == 14

  shared = shared_with(round, start_time: 3)
  (carrier, relief) = riders(shared)
  expect stops(carrier) == [2]
  expect stops(relief) == [0, 1, 3] or stops(relief) == [0, 3, 1]
  expect relief.late_stops == [late(3, 4)] and relief.station_arrival == 13
  expect shared.missed_lunches == 0
}

test "the carrier's minutes at the doors count against what the relief may spend" {
  households = [window(4, 5), window(8, 9), window(8, 13), window(9, 18)]
  round = road([6, 4, 1, 9], households, train_time: 13)
  expect timetable_of(round, [0, 1, 2, 3]).door_lateness == 2
  backward = Timetable.of(round.from_station(0), [2, 1])
  expect (backward.door_lateness, backward.train_lateness) == (2, 0)

  shared = shared_with(round, start_time: 0)
  (carrier, relief) = riders(shared)
  expect stops(carrier) == [0, 3] and carrier.door_lateness == 1
  expect stops(relief) == [1, 2] and relief.train_lateness == 3
  expect shared.missed_lunches == 2
}

test "the relief's move may bring the two riders to exactly the given order's total" {
  households = [
    window(0, 3),
    window(9, 10),
    window(12, 23),
    window(5, 25),
    window(6, 20),
    window(12, 25),
  ]
  round = road([8, 5, 5, 7, 2, 8], households, train_time: 15)
  expect timetable_of(round, model.in_number_order(round)).door_lateness == 6

  shared = shared_with(round, start_time: 4)
  (carrier, relief) = riders(shared)
  expect stops(relief) == [4, 1, 2] and shared.missed_lunches == 0
  expect (carrier.door_lateness, relief.door_lateness) == (5, 1)
}

test "once the relief catches the train, his order goes on improving" {
  households = [window(10, 12), window(8, 10), window(13, 17), window(4, 24), window(8, 18)]
  round = road([7, 6, 8, 10, 1], households, train_time: 15)

  // He's handed [1, 3, 2, 0], from which this takes more than one move.
  (_, relief) = riders(shared_with(round, start_time: 4, room: 4))
  expect stops(relief) == [3, 0, 2, 1]
  expect (relief.door_lateness, relief.train_lateness) == (5, 0)
}

// This is the end of rule 10 in NOTES.md.
test "handovers are compared as they're made, and not as they'd be once improved" {
  households = [window(2, 6), window(4, 6), window(9, 13), window(4, 8)]
  round = road([7, 5, 5, 0], households, train_time: 10)
  expect stops(improved(round)) == [1, 0, 2, 3]

  shared = shared_with(round, start_time: 5)
  expect stops(riders(shared).1) == [3] and shared.missed_lunches == 1

  // Handing over the other three would miss the train, but not once they're reordered.
  expect Timetable.of(round, [3]).train_lateness == 0
  expect Timetable.of(round.from_station(5), [1, 0, 2]).train_lateness == 1
  expect Timetable.of(round.from_station(5), [0, 1, 2]).train_lateness == 0
}

// README.md warns of this.
test "sharing an order that was just improved can keep the relief at home" {
  round = road([4, 3, 0], [window(3, 5), window(10, 18), window(7, 9)], train_time: 13)
  at_once = shared_with(round, start_time: 5)
  expect at_once.relief is not none and at_once.missed_lunches == 0

  relief = Relief { start_time: 5, room: 3 }
  expect share(round, stops(improved(round)), 3, relief)
    == not_sent(improved(round), missed_lunches: 3)
}

test "the carrier keeps at least one stop, and a round with none has no lunch to miss" {
  round = road([8], [window(0, 30)], train_time: 7)
  expect shared_with(round, start_time: 0) == not_sent(improved(round), missed_lunches: 1)

  empty = road([], [], train_time: 5)
  expect shared_with(empty, start_time: 0) == not_sent(improved(empty), missed_lunches: 0)
}

test "sharing refuses an order as improving does, even with no room" {
  relief = Relief { start_time: 4, room: each(0, 3) }
  expect share(past_the_station(), [0, 3, 1], 3, relief) fails :unknown(3)
  expect share(past_the_station(), [0, 1, 1], 3, relief) fails :repeated(1)
  expect share(past_the_station(), [0, 1], 3, relief) fails :missing(2)
}

// Returns the timetable of an order in a rider's own round, under the stops' original numbers.
fn timetable_for(rider: model.Rider, order: [Size]) -> Timetable {
  var times = timetable_of(rider.round, order)
  for edit visit in times.visits { visit.household = rider.stops[visit.household] }
  for edit stop in times.late_stops { stop.household = rider.stops[stop.household] }
  times
}

type Morning = alone | both_catch_it | relief_misses_it

// The train leaves `tenths` of the way through the given order's ride, since few handovers are
// allowed for a sample's own.
fn check_by_model(sample: Sample, longest_run: Size, room: Size, tenths: Int) -> Morning {
  (made, given) = sample.make()
  round = with_train_at(made, model.station_arrival(made, given) * tenths / 10)
  check_morning(round, given, longest_run, Relief { start_time: round.train_time / 2, room })
}

// Checks the whole answer against the plain model.
fn check_morning(round: Round, given: [Size], longest_run: Size, relief: Relief) -> Morning {
  shared = share(round, given, longest_run, relief)

  chosen = model.chosen_handover(round, given, longest_run, relief) else {
    carrier = timetable_of(round, model.improved(round, given, longest_run))
    missed_lunches = if carrier.train_lateness > 0 { given.size } else { 0 }
    expect shared == not_sent(carrier, missed_lunches)
    return :alone
  }

  own = chosen.carrier.round
  kept = timetable_for(chosen.carrier, model.improved(own, model.in_number_order(own), longest_run))
  as_given = model.ride(round, given)
  fetched = model.relief_order(chosen.relief.round, longest_run, Int(kept.door_lateness), as_given)
  taken = timetable_for(chosen.relief, fetched)
  missed_lunches = if taken.train_lateness > 0 { taken.visits.size } else { 0 }
  expect shared == SharedRound { carrier: kept, relief: taken, missed_lunches }
  if missed_lunches == 0 { :both_catch_it } else { :relief_misses_it }
}

type UpToTen = Int where 0 <= it <= 10

test "sharing agrees with the plain model" (
  sample: Sample,
  run: RunLength,
  room: UpToTen,
  tenths: UpToTen,
) {
  _ = check_by_model(sample, run, room, tenths)
}

test "every kind of morning agrees with the plain model" {
  scale = each(Scale.tiny, Scale.city)
  var mornings = Set<Morning>()
  for seed in 0..200 {
    mornings.add(check_by_model(Sample { seed: u32(seed), stops: 5, scale }, 1 + seed % 3, 4, 7))
  }

  expect mornings.size == Morning.all.size
}

// A sample's relief is hardly ever one move from the train, so this varies a round where he is.
test "sharing agrees with the plain model where the relief only just misses the train" {
  households = [window(8, 11), window(8, 12), window(9, 17), window(6, u32(each(6..=11)))]
  round = road([1, 4, 9, 4], households, train_time: u32(each(12..=14)))
  relief = Relief { start_time: u32(each(2..=4)), room: 3 }
  _ = check_morning(round, [0, 1, 2, 3], each(1, 3), relief)
}
