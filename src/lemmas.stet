// Facts about the terms in rules.stet that the code's proofs need.

part of rules

pub proof fn on_time_is_no_lateness(round: Round, order: [Size]) {
  claim meets_every_window(round, order) == (door_lateness(round, order) <= 0)
}

pub proof fn earlier_is_harmless(round: Round, order: [Size], at: Int, time: Int, later: Int) {
  claim if time <= later and is_harmless(round, order, at, later) {
    is_harmless(round, order, at, time)
  }

  decreases max(order.size - at, 0)

  if at < order.size {
    ready = ready_at(round, order, at)
    minutes = leg(round, order, at + 1)
    earlier_is_harmless(
      round,
      order,
      at + 1,
      max(time, ready) + minutes,
      max(later, ready) + minutes,
    )
  }
}

pub proof fn leeway_from_next(round: Round, order: [Size], at: Int, next: Int) {
  require 0 <= at < order.size, is_leeway(round, order, at + 1, next)

  spec arrives = arrival(round, order, at)
  spec slack = max(due_at(round, order, at) - arrives, 0)
  spec minutes = min(slack, departure(round, order, at) - arrives + next)
  claim is_leeway(round, order, at, minutes)

  next_time = max(arrives + minutes, ready_at(round, order, at)) + leg(round, order, at + 1)
  earlier_is_harmless(round, order, at + 1, next_time, arrival(round, order, at + 1) + next)
}

pub proof fn same_start(round: Round, a: [Size], b: [Size], count: Int) {
  require 0 <= count <= a.size, a.size == b.size, every at in 0..count { a[at] == b[at] }
  claim departure(round, a, count - 1) == departure(round, b, count - 1)
  claim lateness_before(round, a, count) == lateness_before(round, b, count)
  claim riding_before(round, a, count) == riding_before(round, b, count)

  if count > 0 { same_start(round, a, b, count - 1) }
}

// With the same stops left, leaving later can't make the rest of the round go better.
pub proof fn same_finish(round: Round, a: [Size], b: [Size], count: Int) {
  require 0 <= count <= a.size, a.size == b.size, every at in count..a.size { a[at] == b[at] }
  require place_at(round, a, count - 1) == place_at(round, b, count - 1)
  require departure(round, a, count - 1) >= departure(round, b, count - 1)
  claim arrival(round, a, a.size) >= arrival(round, b, b.size)
  claim door_lateness(round, a) - lateness_before(round, a, count)
    >= door_lateness(round, b) - lateness_before(round, b, count)
  claim riding(round, a) - riding_before(round, a, count)
    == riding(round, b) - riding_before(round, b, count)
  decreases a.size - count

  if count < a.size { same_finish(round, a, b, count + 1) }
}

pub proof fn lateness_only_grows(round: Round, order: [Size], count: Int) {
  require 0 <= count <= order.size
  claim lateness_before(round, order, count) <= door_lateness(round, order)
}

pub proof fn time_only_grows(round: Round, order: [Size], count: Int) {
  require 0 <= count <= order.size
  claim departure(round, order, count - 1) <= arrival(round, order, order.size)
  decreases order.size - count

  if count < order.size { time_only_grows(round, order, count + 1) }
}

pub proof fn Move.describe(self, order: [Size], slots: [Int]) {
  require are_slots_in(slots, order.size), @fits(slots.size)

  spec after = @applied(order, slots)
  claim every at in 0..order.size { slots.has(at) or after[at] == order[at] }
  claim every slot, at in slots { after[at] == order[slots[@origin(slot)]] }
}

pub spec fn are_slots_in(slots: [Int], stop_count: Int) -> Bool {
  (every at in slots { 0 <= at < stop_count }) and every b in 0..slots.size {
    every a in 0..b { slots[a] < slots[b] }
  }
}

pub proof fn same_slots(round: Round, a: [Size], b: [Size]) {
  require a.size == b.size
  require every at in 0..a.size { is_pinned(round, a[at]) == is_pinned(round, b[at]) }
  claim slots_of(round, a) == slots_of(round, b)

  // The prover can find this by itself, but only after a long search.
  filter_same(
    range_list(0, a.size),
    at => not is_pinned(round, a.get(at) else 0),
    at => not is_pinned(round, b.get(at) else 0),
  )
}

// A move that saved the train would be a better one.
pub proof fn settled_is_out_of_reach(
  round: Round,
  order: [Size],
  longest_run: Int,
  door_limit: Int,
) {
  require is_settled(round, order, longest_run, door_limit)
  claim catches_train(round, order) or is_train_out_of_reach(round, order, longest_run, door_limit)
}

// Improving only reorders a rider's stops and makes him no later, so the handover's rules hold.
pub proof fn Stretch.survives_reordering(
  self,
  round: Round,
  order: [Size],
  given: [Size],
  relief: Relief,
  shared: SharedRound,
) {
  spec kept = carrier_stops(shared)
  spec taken = relief_stops(shared)

  require visits_each_once(round, order), @is_best(round, order, given, relief)
  require is_permutation(kept, @kept(round, order)), keeps_pins(round, @kept(round, order), kept)
  require is_permutation(taken, @taken(round, order))
  require train_lateness(round, kept) <= train_lateness(round, @kept(round, order))

  claim visits_each_once(round, kept + taken), kept.size + taken.size == order.size
  claim every household in taken { not is_pinned(round, household) }
  claim closes_up_pins(round, order, kept, taken)
  claim kept.size >= 1, catches_train(round, kept)

  spec relief_round = from_station(round, relief.start_time)
  claim every other: Stretch {
    if other.is_allowed(round, order, given, relief) {
      missed_lunches(relief_round, @taken(round, order))
        <= missed_lunches(relief_round, other.taken(round, order))
    }
  }

  // Ties are broken, so the claims' best stretch can only be this one.
  claim every other: Stretch {
    if other.is_best(round, order, given, relief) { other == self }
  }

  @shares_out(round, order, kept, taken)
  @closes_up(round, order, kept, taken)
}

// However each rider reorders his own stops, the two of them collect every tin once.
proof fn Stretch.shares_out(self, round: Round, order: [Size], carrier: [Size], relief: [Size]) {
  require visits_each_once(round, order), @fits(round, order)
  require is_permutation(carrier, @kept(round, order)), is_permutation(relief, @taken(round, order))
  claim visits_each_once(round, carrier + relief), carrier.size + relief.size == order.size
  claim every household in relief { not is_pinned(round, household) }

  taken = @taken(round, order)
  kept = @kept(round, order)
  prove every household in order + kept + taken {
    (kept + taken).count_of(household) == order.count_of(household)
  } by {
    @shares_out_one(round, order, household)
  }

  prove is_permutation(kept + taken, order)
  prove is_permutation(carrier + relief, kept + taken)
}

proof fn Stretch.shares_out_one(self, round: Round, order: [Size], household: Size) {
  require visits_each_once(round, order), @fits(round, order)
  claim @kept(round, order).count_of(household) + @taken(round, order).count_of(household)
    == order.count_of(household)

  at_most_once(round, order, household)
  taken = @taken(round, order)
  prove @kept(round, order).count_of(household)
    == if taken.has(household) { 0 } else { order.count_of(household) }
}

proof fn at_most_once(round: Round, order: [Size], household: Size) {
  require visits_each_once(round, order)
  claim order.count_of(household) <= 1

  prove if 0 <= household < round.households.size { order.count(each => each == household) == 1 }
}

// A given order that's kept has its pinned stops just where the improved one does.
pub proof fn pins_match(round: Round, given: [Size], order: [Size]) {
  require visits_each_once(round, given), is_permutation(order, given)
  require keeps_pins(round, given, order)
  claim closes_up_pins(round, order, given, []), closes_up_pins(round, order, order, [])

  prove every at, household in order {
    if is_pinned(round, household) { given[at] == household }
  } by {
    at_most_once(round, given, household)
  }
}

proof fn Stretch.closes_up(self, round: Round, order: [Size], carrier: [Size], relief: [Size]) {
  require keeps_pins(round, @kept(round, order), carrier),
    is_permutation(relief, @taken(round, order))
  require every household in relief { not is_pinned(round, household) }
  claim closes_up_pins(round, order, carrier, relief)

  taken = @taken(round, order)
  prove every household in order { relief.has(household) == taken.has(household) }
  prove every at, household in order {
    if is_pinned(round, household) {
      carrier.get(at - order[..at].count(other => relief.has(other))) == household
    }
  } by {
    place_among_the_rest(order, relief, at)
  }
}

proof fn place_among_the_rest(order: [Size], taken: [Size], at: Int) {
  require 0 <= at < order.size, not taken.has(order[at])
  claim order
      .filter(household => not taken.has(household))
      .get(at - order[..at].count(other => taken.has(other)))
    == order[at]

  filter_join(order[..at], order[at..], household => not taken.has(household))
  prove order[at..] == [order[at]] + order[at + 1..]
}
