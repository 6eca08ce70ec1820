// The claims' terms for a round that's shared with a relief.

part of rules

// The round as the relief rides it. He starts at the station, so he goes by its row of the matrix
// wherever the carrier would go by the start's.
pub spec fn from_station(round: Round, start_time: Minutes) -> Round {
  opaque

  claim result.households == round.households

  places = round.households.size + 2
  travel = range_list(0, round.travel.size).map(at => {
    is_from_start = (places - 2) * places <= at < (places - 1) * places
    round.travel.get(if is_from_start { at + places } else { at }) else 0
  })

  Round { ..round, travel, start_time }
}

// The households that the carrier's timetable visits, in its order.
pub spec fn carrier_stops(shared: SharedRound) -> [Size] {
  shared.carrier.visits.map(visit => visit.household)
}

// The same for the relief, who has none if he isn't sent.
pub spec fn relief_stops(shared: SharedRound) -> [Size] {
  times = shared.relief else return []
  times.visits.map(visit => visit.household)
}

// The lunches that miss the train with one rider.
pub spec fn missed_lunches(round: Round, order: [Size]) -> Int {
  if catches_train(round, order) { 0 } else { order.size }
}

pub spec fn unpinned(round: Round, order: [Size]) -> [Size] {
  order.filter(household => not is_pinned(round, household))
}

// True if each pinned stop of `order` is in `kept`, one place sooner for each stop before it that's
// `taken`.
pub spec fn closes_up_pins(round: Round, order: [Size], kept: [Size], taken: [Size]) -> Bool {
  every at, household in order {
    if is_pinned(round, household) {
      kept.get(at - order[..at].count(other => taken.has(other))) == household
    }
  }
}

// `size` of an order's unpinned stops, beginning with the one at `from`. This isn't the code's own
// Stretch, so that narrowing that type can't narrow the claims about every handover.
pub spec data Stretch { from: Int, size: Int, is_reversed: Bool }

pub spec fn Stretch.fits(self, round: Round, order: [Size]) -> Bool {
  @size >= 1 and 0 <= @from <= unpinned(round, order).size - @size
}

// The relief's stops, in the order that he'd ride them.
pub spec fn Stretch.taken(self, round: Round, order: [Size]) -> [Size] {
  opaque

  claim if round.fits(order) { round.fits(result) }

  if not @fits(round, order) { return [] }
  forward = unpinned(round, order)[@from..@from + @size]
  if @is_reversed { forward.reversed() } else { forward }
}

// The carrier's stops, which stay in the same order.
pub spec fn Stretch.kept(self, round: Round, order: [Size]) -> [Size] {
  opaque

  claim if round.fits(order) { round.fits(result) }

  order.filter(household => not @taken(round, order).has(household))
}

// True if this stretch of `order` may be handed over. The limits come from the `given` order.
pub spec fn Stretch.is_allowed(
  self,
  round: Round,
  order: [Size],
  given: [Size],
  relief: Relief,
) -> Bool {
  opaque

  kept = @kept(round, order)
  taken = @taken(round, order)
  relief_round = from_station(round, relief.start_time)
  @fits(round, order)
    and @size <= relief.room
    and kept.size >= 1
    and catches_train(round, kept)
    and door_lateness(round, kept) + door_lateness(relief_round, taken)
      <= door_lateness(round, given)
    and train_lateness(relief_round, taken) <= train_lateness(round, given)
}

// What the choice goes by, most important first. The lowest wins.
pub spec fn Stretch.merits(
  self,
  round: Round,
  order: [Size],
  relief: Relief,
) -> (Int, Int, Int, Int, Bool) {
  opaque

  taken = @taken(round, order)
  relief_round = from_station(round, relief.start_time)
  at_doors = door_lateness(round, @kept(round, order)) + door_lateness(relief_round, taken)
  (missed_lunches(relief_round, taken), at_doors, @size, @from, @is_reversed)
}

pub spec fn Stretch.is_best(
  self,
  round: Round,
  order: [Size],
  given: [Size],
  relief: Relief,
) -> Bool {
  @is_allowed(round, order, given, relief) and every other: Stretch {
    if other.is_allowed(round, order, given, relief) {
      @merits(round, order, relief) <= other.merits(round, order, relief)
    }
  }
}
