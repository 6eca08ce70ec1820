// The terms that the claims use, written from SPEC.md. None of this is built, and it calls none of
// the library's code, so that one slip can't change both.

part lemmas, relief_rules

import ./handover { Relief }
import ./round { BadOrder, Minutes, Round }
import ./sharing { SharedRound }
import ./timetable { LateStop, Timetable, Visit }

pub spec fn visits_each_once(round: Round, order: [Size]) -> Bool {
  (every household in order { household < round.households.size })
    and every household in 0..round.households.size { order.count(each => each == household) == 1 }
}

// True if the household that a refusal names really is unknown, repeated or missing.
pub spec fn has_fault(round: Round, order: [Size], fault: BadOrder) -> Bool {
  match fault {
    :unknown(household) => household >= round.households.size and order.has(household)
    :repeated(household) =>
      household < round.households.size and order.count(each => each == household) > 1
    :missing(household) => household < round.households.size and not order.has(household)
  }
}

// Position 0 is the first stop. The start comes before it, and the station after the last.
pub spec fn place_at(round: Round, order: [Size], at: Int) -> Int {
  if at < 0 { return round.households.size }
  if at < order.size { order[at] } else { round.households.size + 1 }
}

// The minutes of riding that end at a position.
pub spec fn leg(round: Round, order: [Size], at: Int) -> Int {
  row = place_at(round, order, at - 1)
  round.travel.get(row * (round.households.size + 2) + place_at(round, order, at)) else 0
}

pub spec fn ready_at(round: Round, order: [Size], at: Int) -> Int {
  round.households.get(place_at(round, order, at))?.ready else 0
}

// The last minute that's on time at a position. At the station, that's when the train leaves.
pub spec fn due_at(round: Round, order: [Size], at: Int) -> Int {
  round.households.get(place_at(round, order, at))?.due else round.train_time
}

// The carrier leaves a door as soon as they're there and the tin is ready.
pub spec fn departure(round: Round, order: [Size], at: Int) -> Int {
  decreases max(at + 1, 0)

  if at < 0 { return round.start_time }
  max(departure(round, order, at - 1) + leg(round, order, at), ready_at(round, order, at))
}

pub spec fn arrival(round: Round, order: [Size], at: Int) -> Int {
  departure(round, order, at - 1) + leg(round, order, at)
}

pub spec fn minutes_late(round: Round, order: [Size], at: Int) -> Int {
  max(arrival(round, order, at) - due_at(round, order, at), 0)
}

// The total lateness at the first `count` doors.
pub spec fn lateness_before(round: Round, order: [Size], count: Int) -> Int {
  range_list(0, count).sum(at => minutes_late(round, order, at))
}

pub spec fn door_lateness(round: Round, order: [Size]) -> Int {
  lateness_before(round, order, order.size)
}

pub spec fn train_lateness(round: Round, order: [Size]) -> Int {
  minutes_late(round, order, order.size)
}

// The minutes of riding in the first `count` legs.
pub spec fn riding_before(round: Round, order: [Size], count: Int) -> Int {
  range_list(0, count).sum(at => leg(round, order, at))
}

pub spec fn riding(round: Round, order: [Size]) -> Int {
  riding_before(round, order, order.size + 1)
}

// True if reaching a position at `time` makes nothing later than it already is, there or after it.
pub spec fn is_harmless(round: Round, order: [Size], at: Int, time: Int) -> Bool {
  decreases max(order.size - at, 0)

  if time - due_at(round, order, at) > minutes_late(round, order, at) { return false }
  if at >= order.size { return true }
  next_time = max(time, ready_at(round, order, at)) + leg(round, order, at + 1)
  is_harmless(round, order, at + 1, next_time)
}

pub spec fn is_leeway(round: Round, order: [Size], at: Int, minutes: Int) -> Bool {
  latest = arrival(round, order, at) + minutes
  minutes >= 0
    and is_harmless(round, order, at, latest)
    and not is_harmless(round, order, at, latest + 1)
}

// Covers all of a visit but its leeway, which depends on the stops after it.
pub spec fn is_visit(round: Round, order: [Size], at: Int, visit: Visit) -> Bool {
  visit.household == place_at(round, order, at)
    and visit.arrival == arrival(round, order, at)
    and visit.wait == departure(round, order, at) - visit.arrival
    and visit.slack == max(due_at(round, order, at) - visit.arrival, 0)
    and visit.late == minutes_late(round, order, at)
}

// True if every number in the timetable is exact for this order.
pub spec fn is_timetable(round: Round, order: [Size], times: Timetable) -> Bool {
  times.visits.size == order.size
    and (every at, visit in times.visits { is_visit(round, order, at, visit) })
    and (every at, visit in times.visits { is_leeway(round, order, at, visit.leeway) })
    and times.late_stops == times.visits
      .filter(visit => visit.late > 0)
      .map(visit => LateStop { household: visit.household, minutes: visit.late })
    and times.door_lateness == door_lateness(round, order)
    and times.station_arrival == arrival(round, order, order.size)
    and times.train_lateness == train_lateness(round, order)
    and times.riding == riding(round, order)
}

pub spec fn is_pinned(round: Round, household: Int) -> Bool {
  round.households.get(household)?.is_pinned else false
}

pub spec fn keeps_pins(round: Round, before: [Size], after: [Size]) -> Bool {
  after.size == before.size and every at, household in before {
    if is_pinned(round, household) { after[at] == household }
  }
}

pub spec fn meets_every_window(round: Round, order: [Size]) -> Bool {
  every at in 0..order.size { arrival(round, order, at) <= due_at(round, order, at) }
}

pub spec fn catches_train(round: Round, order: [Size]) -> Bool {
  arrival(round, order, order.size) <= round.train_time
}

// True if `order` catches a train that `other` misses, whatever that costs at the doors.
pub spec fn catches_missed_train(round: Round, order: [Size], other: [Size]) -> Bool {
  catches_train(round, order) and not catches_train(round, other)
}

// To *save* a missed train is to catch it with a total of `door_limit` or less at the doors.
pub spec fn saves_train(round: Round, order: [Size], other: [Size], door_limit: Int) -> Bool {
  catches_missed_train(round, order, other) and door_lateness(round, order) <= door_limit
}

// What the search goes by, most important first.
pub spec fn merits(round: Round, order: [Size]) -> (Int, Int, Int) {
  (door_lateness(round, order), arrival(round, order, order.size), riding(round, order))
}

// The doors come first here, but never at the cost of more lateness for the train.
pub spec fn is_better_doors_first(round: Round, order: [Size], other: [Size]) -> Bool {
  train_lateness(round, order) <= train_lateness(round, other)
    and merits(round, order) < merits(round, other)
}

// `door_limit` is the total lateness at the doors that catching the train is worth.
pub spec fn is_better(round: Round, order: [Size], other: [Size], door_limit: Int) -> Bool {
  saves_train(round, order, other, door_limit) or is_better_doors_first(round, order, other)
}

// The positions of the stops that aren't pinned. A move counts in these.
pub spec fn slots_of(round: Round, order: [Size]) -> [Int] {
  range_list(0, order.size).filter(at => not is_pinned(round, order.get(at) else 0))
}

// Takes out the run of `size` stops that begins at slot `from`, and puts it back to begin at `to`.
// This isn't the search's own Move, so that narrowing that type can't narrow `is_settled`.
pub spec data Move { from: Int, size: Int, to: Int, is_reversed: Bool }

pub spec fn Move.fits(self, slot_count: Int) -> Bool {
  @size >= 1 and 0 <= @from <= slot_count - @size and 0 <= @to <= slot_count - @size
}

// What a move means: the run fills its new slots, and the other stops keep their order around it.
pub spec fn Move.origin(self, slot: Int) -> Int {
  in_run = slot - @to
  if 0 <= in_run < @size {
    return @from + if @is_reversed { @size - 1 - in_run } else { in_run }
  }

  among_others = if slot < @to { slot } else { slot - @size }
  if among_others < @from { among_others } else { among_others + @size }
}

// The order that this move makes.
pub spec fn Move.applied(self, order: [Size], slots: [Int]) -> [Size] {
  opaque

  claim result.size == order.size

  range_list(0, order.size).map(at => {
    from = if slots.find(at) is some(slot) { slots.get(@origin(slot)) else at } else { at }
    order.get(from) else 0
  })
}

pub spec fn helps(round: Round, order: [Size], slots: [Int], move: Move, door_limit: Int) -> Bool {
  opaque

  is_better(round, move.applied(order, slots), order, door_limit)
}

// True if no move of up to `longest_run` stops makes the order better.
pub spec fn is_settled(round: Round, order: [Size], longest_run: Int, door_limit: Int) -> Bool {
  slots = slots_of(round, order)
  every move: Move {
    if move.fits(slots.size) and move.size <= longest_run {
      not helps(round, order, slots, move, door_limit)
    }
  }
}

// True if each move that would catch the train leaves the doors later in total than `door_limit`.
// This doesn't go by `is_better`, so that a slip there can't excuse a missed train.
pub spec fn is_train_out_of_reach(
  round: Round,
  order: [Size],
  longest_run: Int,
  door_limit: Int,
) -> Bool {
  slots = slots_of(round, order)
  every move: Move {
    moved = move.applied(order, slots)
    if move.fits(slots.size) and move.size <= longest_run and catches_train(round, moved) {
      door_lateness(round, moved) > door_limit
    }
  }
}

// True if the order misses the train, and one move would catch it with the doors no later in total.
pub spec fn one_move_saves_train(round: Round, order: [Size], longest_run: Int) -> Bool {
  not catches_train(round, order)
    and not is_train_out_of_reach(round, order, longest_run, door_lateness(round, order))
}

// The most minutes that `order` saves on `given` in any one thing.
pub spec fn best_saving(round: Round, order: [Size], given: [Size]) -> Int {
  at_doors = door_lateness(round, given) - door_lateness(round, order)
  at_station = arrival(round, given, given.size) - arrival(round, order, order.size)
  max(max(at_doors, at_station), riding(round, given) - riding(round, order))
}

// The order that improving gives, where `improved` is the one that the search ends with.
pub spec fn to_ride(round: Round, given: [Size], improved: [Size], least_saving: Int) -> [Size] {
  if catches_missed_train(round, improved, given) { return improved }
  if best_saving(round, improved, given) >= least_saving { improved } else { given }
}
