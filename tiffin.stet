// Improves the order of a tiffin carrier's pickups, and works out when each door is reached.

must not panic

import ./src/checks  // Nothing calls these, but a release proves what it imports.
import ./src/handover { Relief }
import ./src/outcome { Outcome }
import ./src/round { BadOrder, Round }
import ./src/rules
import ./src/saving { LeastSaving }
import ./src/search { RunLength }
import ./src/sharing { SharedRound }
import ./src/timetable { Timetable }

// A `longest_run` that suits most rounds.
export const usual_longest_run = 3

// Rewrites the order until no move improves it, and returns the new order's timetable. The order
// lists each household's number once. A move reverses or relocates up to `longest_run` stops.
// Catching the train comes first, within the given order's total lateness at the doors.
//
// The order stays as it is unless the new one saves at least `least_saving` minutes at the doors,
// at the station or in riding, or catches a train that the given one misses.
//
// If you may go on to `share` the round, keep a copy of the order as it was, and share that.
export fn improve(
  round: Round,
  edit order: [Size],
  longest_run: RunLength,
  least_saving: LeastSaving = 0,
) -> Timetable fails BadOrder {
  spec door_limit = rules.door_lateness(round, old order)
  spec improved_order = search.improved(round, old order, longest_run)

  // The call ends. Only a bad order is refused, and it's left as it was.
  claim terminates
  claim succeeds == rules.visits_each_once(round, old order)
  claim if fails fault {
    order == old order and rules.has_fault(round, old order, fault)
  }

  // No tin is lost, no pinned stop moves, and every number in the timetable is exact.
  claim if succeeds { rules.visits_each_once(round, order) }
  claim rules.keeps_pins(round, old order, order)
  claim if succeeds { rules.is_timetable(round, order, result) }

  // Nothing gets later, and the carrier isn't given a new order for nothing.
  claim rules.door_lateness(round, order) <= door_limit
  claim rules.train_lateness(round, order) <= rules.train_lateness(round, old order)
  claim order == old order or rules.is_better(round, order, old order, door_limit)

  // He gets the improved order just if it's worth learning, as it always is with no least saving.
  claim if succeeds {
    order == rules.to_ride(round, old order, improved_order, least_saving)
  }

  claim if succeeds and least_saving == 0 { order == improved_order }

  // No move would make the improved order better.
  claim if succeeds {
    rules.is_settled(round, improved_order, longest_run, door_limit)
  }

  // Carriers learn their rounds by heart, so the order that gives up nothing at the doors is passed
  // over only to catch the train. This avoids `catches_missed_train`, which `is_better` goes by.
  claim if succeeds {
    doors_first = search.doors_first(round, old order, longest_run).order
    improved_order == doors_first
      or (rules.catches_train(round, improved_order)
        and not rules.catches_train(round, doors_first))
  }

  // The train is missed only if no move would save it, from the given order or from the result.
  claim if succeeds and not rules.catches_train(round, order) {
    rules.is_train_out_of_reach(round, old order, longest_run, door_limit)
      and rules.is_train_out_of_reach(round, order, longest_run, door_limit)
  }

  // The rest guard against a slip in a term. However lateness is added up, a round that was on time
  // stays on time. And whatever `to_ride` says, a least saving keeps no lunch off the train.
  claim if rules.meets_every_window(round, old order) { rules.meets_every_window(round, order) }
  claim if rules.catches_train(round, old order) { rules.catches_train(round, order) }
  claim if succeeds {
    rules.missed_lunches(round, order) == rules.missed_lunches(round, improved_order)
  }

  round.check_order(order)
  improved = search.improved(round, order, longest_run)
  ridden = saving.order_to_ride(round, order, improved, least_saving)

  // A round meets every window exactly when its doors' lateness is 0, and that total hasn't grown.
  proof rules.on_time_is_no_lateness(round, order)
  proof rules.on_time_is_no_lateness(round, improved)

  // Anything that takes memory can be stopped by the caller's limit, so the order is written last.
  timetable = Timetable.of(round, ridden)
  order.copy_from(ridden)
  timetable
}

// Improves the order as `improve` does, but without rewriting it. If that misses the train, hands
// one stretch of it to the relief, provided that the carrier then catches the train, and that
// neither the doors' total lateness nor the relief's for the train is more than the given order's.
// The relief may spend what the carrier leaves of that total to catch the train himself.
//
// If the relief isn't sent, the carrier gets what `improve` gives with the same `least_saving`.
//
// Pass the order as it was before improving. The limits on a handover come from the order that's
// passed, so one that `improve` has made less late sets tighter ones. They can keep the relief at
// home while every lunch misses the train.
export fn share(
  round: Round,
  order: [Size],
  longest_run: RunLength,
  relief: Relief,
  least_saving: LeastSaving = 0,
) -> SharedRound fails BadOrder {
  spec door_limit = rules.door_lateness(round, order)
  spec improved_order = search.improved(round, order, longest_run)
  spec from_station = rules.from_station(round, relief.start_time)
  spec carrier_stops = rules.carrier_stops(result)
  spec relief_stops = rules.relief_stops(result)
  spec relief_door_limit = door_limit - result.carrier.door_lateness

  // The call ends, and only a bad order is refused.
  claim terminates
  claim succeeds == rules.visits_each_once(round, order)
  claim if fails fault { rules.has_fault(round, order, fault) }

  // No tin is lost or fetched twice, and the relief gets only those that he may carry.
  claim if succeeds { rules.visits_each_once(round, carrier_stops + relief_stops) }
  claim if succeeds {
    relief_stops.size <= relief.room
      and every household in relief_stops { not rules.is_pinned(round, household) }
  }

  // A pinned stop moves only to close up the gap that a handover leaves.
  claim if succeeds {
    rules.keeps_pins(round, order, improved_order)
      and rules.closes_up_pins(round, improved_order, carrier_stops, relief_stops)
  }

  // Every number is exact for the stops that each timetable lists.
  claim if succeeds { rules.is_timetable(round, carrier_stops, result.carrier) }
  claim if succeeds and result.relief is some(times) {
    rules.is_timetable(from_station, relief_stops, times)
  }

  claim if succeeds {
    result.missed_lunches
      == rules.missed_lunches(round, carrier_stops)
        + rules.missed_lunches(from_station, relief_stops)
  }

  // Neither the doors' total nor a rider's lateness for the train is more than in the given order.
  claim if succeeds {
    result.carrier.door_lateness + (result.relief?.door_lateness else 0) <= door_limit
      and max(result.carrier.train_lateness, result.relief?.train_lateness else 0)
        <= rules.train_lateness(round, order)
  }

  // The relief stays at home only if the improved order catches the train or no handover is
  // allowed. The carrier then rides what `improve` gives.
  claim if succeeds and result.relief is none {
    rules.catches_train(round, improved_order) or every stretch: rules.Stretch {
      not stretch.is_allowed(round, improved_order, order, relief)
    }
  }

  claim if succeeds and result.relief is none {
    carrier_stops == rules.to_ride(round, order, improved_order, least_saving)
  }

  // Otherwise he's given the best handover, and each rider's stops are improved by themselves.
  claim if succeeds and result.relief is not none {
    not rules.catches_train(round, improved_order) and any stretch: rules.Stretch {
      kept = stretch.kept(round, improved_order)
      taken = stretch.taken(round, improved_order)
      stretch.is_best(round, improved_order, order, relief)
        and carrier_stops == search.improved(round, kept, longest_run)
        and relief_stops
          == search.improved_for_relief(from_station, taken, longest_run, relief_door_limit)
    }
  }

  // Neither rider misses a train that one move would save, counting both riders' doors.
  claim if succeeds and result.carrier.train_lateness > 0 {
    rules.is_train_out_of_reach(round, order, longest_run, door_limit)
      and rules.is_train_out_of_reach(round, carrier_stops, longest_run, door_limit)
  }

  claim if succeeds and result.relief is some(times) and times.train_lateness > 0 {
    rules.is_train_out_of_reach(from_station, relief_stops, longest_run, relief_door_limit)
  }

  // The rest guard against a slip in a term. Whatever `is_allowed` says, the relief never rides for
  // nothing. Whatever `is_best` says, no allowed handover would get more lunches onto the train.
  claim if succeeds and result.relief is some(times) {
    result.carrier.train_lateness == 0
      and times.visits.size >= 1
      and result.missed_lunches < order.size
  }

  claim if succeeds {
    every stretch: rules.Stretch {
      if stretch.is_allowed(round, improved_order, order, relief) {
        result.missed_lunches
          <= rules.missed_lunches(from_station, stretch.taken(round, improved_order))
      }
    }
  }

  round.check_order(order)
  improved = search.improved(round, order, longest_run)
  chosen = handover.choose(round, improved, order, relief) else {
    // Whichever order he rides has the same pins, and no move from it would save the train.
    proof rules.pins_match(round, order, improved)
    proof rules.settled_is_out_of_reach(round, improved, longest_run, door_limit)
    return SharedRound.alone(round, saving.order_to_ride(round, order, improved, least_saving))
  }

  shared = SharedRound.after(chosen, round, order, longest_run, relief)
  proof chosen.stretch.meaning().survives_reordering(round, improved, order, relief, shared)
  shared
}

// A least saving never changes how many lunches miss the train, whether or not the relief is sent.
pub proof fn least_saving_loses_no_lunch(
  round: Round,
  order: [Size],
  longest_run: RunLength,
  relief: Relief,
  least_saving: LeastSaving,
) {
  require rules.visits_each_once(round, order)
  claim share(round, order, longest_run, relief, least_saving).missed_lunches
    == share(round, order, longest_run, relief, 0).missed_lunches
}

// Returns the timetable of an order as it stands. The order lists each household's number once.
export fn timetable_of(round: Round, order: [Size]) -> Timetable fails BadOrder {
  claim terminates
  claim succeeds == rules.visits_each_once(round, order)
  claim if fails fault { rules.has_fault(round, order, fault) }
  claim if succeeds { rules.is_timetable(round, order, result) }

  round.check_order(order)
  Timetable.of(round, order)
}
