// Checks on the terms in rules.stet, which could themselves be wrong. Each says in another way
// what a planner would take a term to mean.

import ./round { Minutes, Round }
import ./rules
import ./timetable { Timetable, Visit }

// No late lunch is hidden, and nobody is called late who isn't.
pub proof fn late_stops_are_the_late_doors(round: Round, order: [Size], times: Timetable) {
  require round.fits(order), rules.is_timetable(round, order, times)

  claim every at, household in order {
    minutes = rules.arrival(round, order, at) - round.households[household].due
    if minutes > 0 {
      any stop in times.late_stops { stop.household == household and stop.minutes == minutes }
    }
  }

  claim every stop in times.late_stops {
    stop.minutes > 0 and any at, household in order {
      stop.household == household
        and stop.minutes == rules.arrival(round, order, at) - round.households[household].due
    }
  }

  claim times.late_stops.sum(stop => stop.minutes) == times.door_lateness

  totals_so_far(round, order, times.visits, order.size)
  filter_sum(times.visits, visit => visit.late > 0, visit => visit.late)
  sum_same(times.visits, visit => if visit.late > 0 { visit.late } else { 0 }, visit => visit.late)
}

// The carrier is never told to leave without a tin, to wait for one that's ready, or to be
// somewhere sooner than they can ride there.
pub proof fn timetable_can_be_ridden(round: Round, order: [Size], times: Timetable) {
  require round.fits(order), rules.is_timetable(round, order, times)

  claim every visit in times.visits {
    ready = round.households[visit.household].ready
    visit.wait >= 0
      and visit.arrival + visit.wait >= ready
      and (visit.wait == 0 or visit.arrival + visit.wait == ready)
  }

  // The first leg is from the start, and the last is to the station.
  claim (times.visits.first()?.arrival else times.station_arrival)
    == round.start_time + round.travel_time(round.start(), order.first() else round.station())
  claim if times.visits.last() is some(last) {
    times.station_arrival
      == last.arrival + last.wait + round.travel_time(last.household, round.station())
  }

  claim every at in 1..order.size {
    last = times.visits[at - 1]
    next = times.visits[at]
    next.arrival == last.arrival + last.wait + round.travel_time(last.household, next.household)
  }

  // Every minute is spent either riding or waiting.
  claim times.station_arrival
    == round.start_time + times.riding + times.visits.sum(visit => visit.wait)

  totals_so_far(round, order, times.visits, order.size)
}

// Each door is measured against its own window, and the station against the train. What the claims
// call on time is what the timetable shows as on time.
pub proof fn deadlines_are_the_given_ones(round: Round, order: [Size], times: Timetable) {
  require round.fits(order), rules.is_timetable(round, order, times)

  claim every at, visit in times.visits {
    visit.household == order[at]
      and visit.arrival + visit.slack - visit.late == round.households[order[at]].due
      and min(visit.slack, visit.late) == 0
  }

  claim times.train_lateness == max(times.station_arrival - round.train_time, 0)
  claim rules.catches_train(round, order) == (times.train_lateness == 0)
  claim rules.meets_every_window(round, order) == times.visits.all(visit => visit.late == 0)
}

// A delay is harmless just if it fits in each later door's slack and the train's, once the waits
// on the way there have absorbed what they can.
pub proof fn waits_absorb_a_delay(
  round: Round,
  order: [Size],
  times: Timetable,
  at: Int,
  delay: Int,
) {
  require round.fits(order), rules.is_timetable(round, order, times)
  require 0 <= at <= order.size, delay >= 0

  claim rules.is_harmless(round, order, at, rules.arrival(round, order, at) + delay)
    == every stop in at..order.size + 1 {
      delay - waiting(times, at, stop) <= slack_at(round, times, stop)
    }

  decreases order.size - at

  if at < order.size {
    waits_absorb_a_delay(round, order, times, at + 1, max(delay - times.visits[at].wait, 0))
    prove every stop in at + 1..order.size + 1 {
      waiting(times, at, stop) == times.visits[at].wait + waiting(times, at + 1, stop)
        and waiting(times, at + 1, stop) >= 0
    }
  }
}

spec fn waiting(times: Timetable, first: Int, end: Int) -> Int {
  range_list(first, end).sum(at => times.visits.get(at)?.wait else 0)
}

// The station comes after the last door.
spec fn slack_at(round: Round, times: Timetable, at: Int) -> Int {
  times.visits.get(at)?.slack else max(round.train_time - times.station_arrival, 0)
}

// Any delay within a visit's leeway is harmless, and any longer one isn't.
pub proof fn leeway_is_the_limit(
  round: Round,
  order: [Size],
  times: Timetable,
  at: Int,
  delay: Int,
) {
  require rules.is_timetable(round, order, times), 0 <= at < order.size

  spec visit = times.visits[at]
  claim rules.is_harmless(round, order, at, visit.arrival + delay) == (delay <= visit.leeway)

  latest = visit.arrival + visit.leeway

  // A shorter delay is harmless, since the leeway is.
  rules.earlier_is_harmless(round, order, at, visit.arrival + delay, latest)

  // A longer one does harm, since even a minute more than the leeway does.
  rules.earlier_is_harmless(round, order, at, latest + 1, visit.arrival + delay)
}

// What counts as better, case by case, in the numbers that a planner sees.
pub proof fn better_puts_the_train_first(
  round: Round,
  order: [Size],
  times: Timetable,
  other: [Size],
  other_times: Timetable,
  door_limit: Int,
) {
  require rules.is_timetable(round, order, times), rules.is_timetable(round, other, other_times)

  spec is_better = rules.is_better(round, order, other, door_limit)
  spec extra_at_doors = times.door_lateness - other_times.door_lateness
  spec extra_at_station = times.station_arrival - other_times.station_arrival
  spec is_quicker =
    extra_at_station < 0 or (extra_at_station == 0 and times.riding < other_times.riding)
  spec wins_at_doors = extra_at_doors < 0 or (extra_at_doors == 0 and is_quicker)

  claim is_better == match (times.train_lateness == 0, other_times.train_lateness == 0) {
    (true, false) => extra_at_doors <= 0 or times.door_lateness <= door_limit
    (false, true) => false
    (true, true) => wins_at_doors
    (false, false) => wins_at_doors and extra_at_station <= 0
  }

  // With a limit of 0, nothing is given up at the doors.
  claim if is_better and door_limit == 0 { extra_at_doors <= 0 }
}

// What's worth learning, in the numbers that a planner sees. Any one of the three savings is
// enough, and so is the train.
pub proof fn one_saving_is_enough(
  round: Round,
  order: [Size],
  times: Timetable,
  given: [Size],
  given_times: Timetable,
  least_saving: Int,
) {
  require rules.is_timetable(round, order, times), rules.is_timetable(round, given, given_times)

  claim (rules.best_saving(round, order, given) >= least_saving)
    == (times.door_lateness + least_saving <= given_times.door_lateness
      or times.station_arrival + least_saving <= given_times.station_arrival
      or times.riding + least_saving <= given_times.riding)

  spec is_worth_learning = rules.best_saving(round, order, given) >= least_saving
    or times.station_arrival <= round.train_time < given_times.station_arrival
  claim rules.to_ride(round, given, order, least_saving)
    == if is_worth_learning { order } else { given }
}

// A move really is a run cut out of the unpinned stops and pasted back among the rest.
pub proof fn move_cuts_and_pastes(round: Round, order: [Size], move: rules.Move) {
  require round.fits(order), move.fits(rules.slots_of(round, order).size)

  spec slots = rules.slots_of(round, order)
  spec moved = move.applied(order, slots)
  spec stops = slots.map(at => order.get(at) else 0)
  spec run = stops[move.from..move.from + move.size]
  spec rest = stops[..move.from] + stops[move.from + move.size..]
  claim stops == order.filter(household => not round.households[household].is_pinned)
  claim slots.map(at => moved.get(at) else 0)
    == rest[..move.to] + (if move.is_reversed { run.reversed() } else { run }) + rest[move.to..]
  claim rules.keeps_pins(round, order, moved)

  move.describe(order, slots)
  unpinned_so_far(round, order, order.size)
}

// The relief's round differs from the carrier's only in when and where he sets off.
pub proof fn relief_starts_at_the_station(round: Round, start_time: Minutes, from: Size, to: Size) {
  require from <= round.station(), to <= round.station()

  spec own = rules.from_station(round, start_time)
  claim own.households == round.households, own.train_time == round.train_time
  claim own.start_time == start_time
  claim own.travel_time(from, to)
    == round.travel_time(if from == round.start() { round.station() } else { from }, to)
}

// Any unbroken part of the order with an unpinned stop in it is a stretch. The relief takes its
// unpinned stops, and the carrier rides what's left in the same order.
pub proof fn stretch_is_part_of_the_order(
  round: Round,
  order: [Size],
  first: Int,
  end: Int,
  is_reversed: Bool,
) {
  require 0 <= first <= end <= order.size

  spec stops = rules.unpinned(round, order[first..end])
  spec stretch = rules.Stretch {
    from: rules.unpinned(round, order[..first]).size,
    size: stops.size,
    is_reversed,
  }

  claim stretch.fits(round, order)
    == any household in order[first..end] { not rules.is_pinned(round, household) }
  claim stretch.taken(round, order) == if is_reversed { stops.reversed() } else { stops }
  claim stretch.kept(round, order) == order.filter(household => not stops.has(household))

  prove order == order[..first] + order[first..end] + order[end..]
  filter_join(order[..first], order[first..end], household => not rules.is_pinned(round, household))
  filter_is(order[first..end], household => not rules.is_pinned(round, household))
  taken = stretch.taken(round, order)
  prove taken == if is_reversed { stops.reversed() } else { stops }
  filter_same(order, household => not taken.has(household), household => not stops.has(household))
}

proof fn totals_so_far(round: Round, order: [Size], visits: [Visit], count: Int) {
  require 0 <= count <= visits.size,
    every at, visit in visits { rules.is_visit(round, order, at, visit) }
  claim visits[..count].sum(visit => visit.late) == rules.lateness_before(round, order, count)
  claim rules.departure(round, order, count - 1)
    == round.start_time
      + rules.riding_before(round, order, count)
      + visits[..count].sum(visit => visit.wait)

  if count > 0 { totals_so_far(round, order, visits, count - 1) }
}

proof fn unpinned_so_far(round: Round, order: [Size], count: Int) {
  require round.fits(order), 0 <= count <= order.size
  claim range_list(0, count)
      .filter(at => not rules.is_pinned(round, order.get(at) else 0))
      .map(at => order.get(at) else 0)
    == order[..count].filter(household => not round.households[household].is_pinned)

  if count > 0 { unpinned_so_far(round, order, count - 1) }
}
