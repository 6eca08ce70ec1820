// Improves the order of a tiffin carrier's pickups, and works out when each door is reached.

must not panic

import ./src/checks  // Nothing calls these, but a release proves what it imports.
import ./src/handover { Relief }
import ./src/outcome { Outcome }
import ./src/round { BadOrder, Round }
import ./src/rules
import ./src/saving { LeastSaving }
import ./src/search { RunLength }
import ./src/timetable { SharedRound, Timetable }

// A `longest_run` that suits most rounds.
export const usual_longest_run = 3

// Rewrites the order until no move improves it, and returns the new order's timetable. The order
// lists each household's number once. A move reverses or relocates up to `longest_run` stops.
// Catching the train comes first, within the given order's total lateness at the doors.
//
// The order stays as it is unless the new one saves at least `least_saving` minutes at the doors,
// at the station or in riding, or catches a train that the given one misses.
//
// If you may go on to `share` the round, keep a copy of the order as it was, and share that.
export fn improve(
  round: Round,
  edit order: [Size],
  longest_run: RunLength,
  least_saving: LeastSaving = 0,
) -> Timetable fails BadOrder {
  claim terminates
  claim succeeds == rules.visits_each_once(round, old order)
  claim if fails { order == old order }
  claim if fails fault { rules.has_fault(round, old order, fault) }
  claim if succeeds { rules.visits_each_once(round, order) }
  claim rules.keeps_pins(round, old order, order)

  // A round that was on time stays on time, and one that was late gets no later.
  claim if rules.meets_every_window(round, old order) { rules.meets_every_window(round, order) }
  claim if rules.catches_train(round, old order) { rules.catches_train(round, order) }
  claim rules.door_lateness(round, order) <= rules.door_lateness(round, old order)
  claim rules.train_lateness(round, order) <= rules.train_lateness(round, old order)

  // The carrier isn't given a new order for nothing.
  spec door_limit = rules.door_lateness(round, old order)
  claim order == old order or rules.is_better(round, order, old order, door_limit)

  // Unless it's to catch a train that he would miss, a carrier learns nothing new for less than the
  // least saving. Nobody is denied an order that saves that much.
  claim if order != old order and not rules.catches_missed_train(round, order, old order) {
    rules.best_saving(round, order, old order) >= least_saving
  }

  claim if succeeds {
    today = search.improved(round, old order, longest_run)
    order == today or rules.best_saving(round, today, order) < least_saving
  }

  // A least saving never changes how many lunches miss the train.
  claim if succeeds {
    today = search.improved(round, old order, longest_run)
    rules.missed_lunches(round, order) == rules.missed_lunches(round, today)
  }

  // This says exactly when the given order is kept.
  claim if succeeds {
    today = search.improved(round, old order, longest_run)
    order == rules.to_ride(round, old order, today, least_saving)
  }

  // No move that would improve it is left, unless a least saving keeps the given order.
  claim if succeeds and (least_saving == 0 or order != old order) {
    rules.is_settled(round, order, longest_run, door_limit)
  }

  // The train is missed only if no move would catch it, from the given order or from the result,
  // with the doors no later than they were given.
  claim if succeeds and not rules.catches_train(round, order) {
    rules.is_train_out_of_reach(round, old order, longest_run, door_limit)
      and rules.is_train_out_of_reach(round, order, longest_run, door_limit)
  }

  // Carriers learn their rounds by heart, so the order that gives up nothing at the doors is passed
  // over only to catch the train. This avoids `catches_missed_train`, which `is_better` goes by.
  claim if succeeds and (least_saving == 0 or order != old order) {
    doors_first = search.doors_first(round, old order, longest_run).order
    order == doors_first
      or (rules.catches_train(round, order) and not rules.catches_train(round, doors_first))
  }

  claim if succeeds { rules.is_timetable(round, order, result) }

  // This is the order that `share` starts from. There's never a third one.
  claim if succeeds and (least_saving == 0 or order != old order) {
    order == search.improved(round, old order, longest_run)
  }

  round.check_order(order)
  improved = search.improved(round, order, longest_run)
  ridden = saving.order_to_ride(round, order, improved, least_saving)

  // A round meets every window exactly when its doors' lateness is 0, and that total hasn't grown.
  proof rules.on_time_is_no_lateness(round, order)
  proof rules.on_time_is_no_lateness(round, improved)

  // Anything that takes memory can be stopped by the caller's limit, so the order is written last.
  timetable = Timetable.of(round, ridden)
  order.copy_from(ridden)
  timetable
}

// Improves the order as `improve` does, but without rewriting it. If that misses the train, hands
// one stretch of it to the relief, provided that the carrier then catches the train, and that
// neither the doors' total lateness nor the relief's for the train is more than the given order's.
// The relief may spend what the carrier leaves of that total to catch the train himself.
//
// If the relief isn't sent, the carrier gets what `improve` gives with the same `least_saving`.
//
// Pass the order as it was before improving. The limits on a handover come from the order that's
// passed, so one that `improve` has made less late sets tighter ones. They can keep the relief at
// home while every lunch misses the train.
export fn share(
  round: Round,
  order: [Size],
  longest_run: RunLength,
  relief: Relief,
  least_saving: LeastSaving = 0,
) -> SharedRound fails BadOrder {
  claim terminates
  claim succeeds == rules.visits_each_once(round, order)
  claim if fails fault { rules.has_fault(round, order, fault) }

  // No tin is lost or fetched twice, and the relief gets only those that he may carry.
  claim if succeeds {
    rules.visits_each_once(round, rules.carrier_stops(result) + rules.relief_stops(result))
  }

  claim if succeeds {
    taken = rules.relief_stops(result)
    taken.size <= relief.room and every household in taken { not rules.is_pinned(round, household) }
  }

  claim if succeeds {
    today = search.improved(round, order, longest_run)
    rules.keeps_pins(round, order, today)
      and rules.closes_up_pins(
        round,
        today,
        rules.carrier_stops(result),
        rules.relief_stops(result),
      )
  }

  // Neither the doors' total nor a rider's lateness for the train is more than in the given order.
  spec from_station = rules.from_station(round, relief.start_time)
  claim if succeeds {
    result.carrier.door_lateness + (result.relief?.door_lateness else 0)
      <= rules.door_lateness(round, order)
  }

  claim if succeeds {
    max(result.carrier.train_lateness, result.relief?.train_lateness else 0)
      <= rules.train_lateness(round, order)
  }

  // The relief never rides for nothing, and no allowed handover would get more lunches on the
  // train.
  claim if succeeds and result.relief is some(times) {
    result.carrier.train_lateness == 0
      and times.visits.size >= 1
      and result.missed_lunches < order.size
  }

  claim if succeeds {
    today = search.improved(round, order, longest_run)
    every stretch: rules.Stretch {
      if stretch.is_allowed(round, today, order, relief) {
        result.missed_lunches <= rules.missed_lunches(from_station, stretch.taken(round, today))
      }
    }
  }

  // Every number is exact for the stops that each timetable lists.
  claim if succeeds {
    rules.is_timetable(round, rules.carrier_stops(result), result.carrier)
  }

  claim if succeeds and result.relief is some(times) {
    rules.is_timetable(from_station, rules.relief_stops(result), times)
  }

  claim if succeeds {
    result.missed_lunches
      == rules.missed_lunches(round, rules.carrier_stops(result))
        + rules.missed_lunches(from_station, rules.relief_stops(result))
  }

  // The relief is sent exactly when the improved order misses the train and a handover is allowed.
  claim if succeeds and result.relief is none {
    today = search.improved(round, order, longest_run)
    rules.catches_train(round, today)
      or every stretch: rules.Stretch { not stretch.is_allowed(round, today, order, relief) }
  }

  // Without him, the carrier rides what `improve` gives.
  claim if succeeds and result.relief is none {
    today = search.improved(round, order, longest_run)
    rules.carrier_stops(result) == rules.to_ride(round, order, today, least_saving)
  }

  claim if succeeds and result.relief is none and least_saving == 0 {
    rules.carrier_stops(result) == search.improved(round, order, longest_run)
  }

  // As in `improve`, he never misses a train that one move would catch.
  spec door_limit = rules.door_lateness(round, order)
  claim if succeeds and result.carrier.train_lateness > 0 {
    rules.is_train_out_of_reach(round, order, longest_run, door_limit)
      and rules.is_train_out_of_reach(round, rules.carrier_stops(result), longest_run, door_limit)
  }

  // Nor does the relief, by one move from his result, counting both riders' doors.
  claim if succeeds and result.relief is some(times) and times.train_lateness > 0 {
    left = door_limit - result.carrier.door_lateness
    rules.is_train_out_of_reach(from_station, rules.relief_stops(result), longest_run, left)
  }

  // The relief is given the best handover, and then each rider's stops are improved by themselves.
  // The relief goes beyond that only to catch the train.
  claim if succeeds and result.relief is not none {
    today = search.improved(round, order, longest_run)
    left = door_limit - result.carrier.door_lateness
    not rules.catches_train(round, today) and any stretch: rules.Stretch {
      stretch.is_best(round, today, order, relief)
        and rules.carrier_stops(result)
          == search.improved(round, stretch.kept(round, today), longest_run)
        and rules.relief_stops(result) == search.improved_for_relief(
          from_station,
          stretch.taken(round, today),
          longest_run,
          left,
        )
    }
  }

  round.check_order(order)
  improved = search.improved(round, order, longest_run)
  proof rules.pins_match(round, order, improved)
  misses_train = Outcome.of(round, improved).train_lateness > 0
  best = if misses_train { handover.best(round, improved, order, relief) } else { none }
  chosen = best else {
    ridden = saving.order_to_ride(round, order, improved, least_saving)
    prove if not rules.catches_train(round, ridden) {
      rules.is_train_out_of_reach(round, order, longest_run, door_limit)
        and rules.is_train_out_of_reach(round, ridden, longest_run, door_limit)
    }

    return SharedRound.alone(round, ridden)
  }

  relief_round = round.from_station(relief.start_time)
  kept = search.improved(round, chosen.kept, longest_run)

  // The relief's train is worth whatever the carrier leaves of the given total at the doors.
  left = Outcome.of(round, order).door_lateness - Outcome.of(round, kept).door_lateness
  taken = search.improved_for_relief(relief_round, chosen.taken, longest_run, door_limit: left)
  shared = SharedRound.of(Timetable.of(round, kept), Timetable.of(relief_round, taken))

  // Improving only reorders a rider's stops and makes him no later, so the handover's rules hold.
  prove rules.carrier_stops(shared) == kept, rules.relief_stops(shared) == taken
  proof chosen.stretch.meaning().shares_out(round, improved, kept, taken)
  proof chosen.stretch.meaning().closes_up(round, improved, kept, taken)
  prove shared.carrier.train_lateness == 0
  prove shared.missed_lunches == rules.missed_lunches(from_station, taken)
  proof chosen.stretch.meaning().misses_fewest(round, improved, order, relief)
  shared
}

// A least saving never changes how many lunches miss the train, whether or not the relief is sent.
pub proof fn least_saving_loses_no_lunch(
  round: Round,
  order: [Size],
  longest_run: RunLength,
  relief: Relief,
  least_saving: LeastSaving,
) {
  require rules.visits_each_once(round, order)
  claim share(round, order, longest_run, relief, least_saving).missed_lunches
    == share(round, order, longest_run, relief, 0).missed_lunches
}

// Returns the timetable of an order as it stands. The order lists each household's number once.
export fn timetable_of(round: Round, order: [Size]) -> Timetable fails BadOrder {
  claim terminates
  claim succeeds == rules.visits_each_once(round, order)
  claim if fails fault { rules.has_fault(round, order, fault) }
  claim if succeeds { rules.is_timetable(round, order, result) }

  round.check_order(order)
  Timetable.of(round, order)
}
