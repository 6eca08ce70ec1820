// Follows the carrier along a round, one leg at a time.

import ./round { Round }
import ./rules

// Where things stand as the carrier leaves a place.
pub type Progress {
  pub readonly legs: Size = 0,
  pub readonly place: Size,
  pub readonly time: Int,
  pub readonly riding: Int = 0,
  // The total at the doors so far, which doesn't count the train.
  pub readonly lateness: i128 = 0,
}
  // These bounds show that nothing overflows, since a round that fits in memory has few legs.
  claim 0 <= @riding <= @time <= (@legs + 1) * (1 << 32)
  claim 0 <= @lateness <= @legs * (1 << 63)

// True if this is where things stand after the first legs of `order`.
pub spec fn Progress.follows(self, round: Round, order: [Size]) -> Bool {
  @legs <= order.size
    and @place == rules.place_at(round, order, @legs - 1)
    and @time == rules.departure(round, order, @legs - 1)
    and @riding == rules.riding_before(round, order, @legs)
    and @lateness == rules.lateness_before(round, order, @legs)
}

pub fn Progress.at_start(round: Round) -> Progress {
  Progress { place: round.start(), time: round.start_time }
}

// Returns when the carrier would get to a place by riding straight there.
pub fn Progress.arrival_at(self, round: Round, place: Size) -> Int {
  proved require @legs <= round.households.size, @place <= round.start(), place <= round.station()

  @time + round.travel_time(@place, place)
}

// Rides to a household, and waits for its tin.
pub inline fn Progress.collect(self, round: Round, household: Size) -> Progress {
  proved require @legs < round.households.size, @place <= round.start()
  proved require household < round.households.size

  door = round.households[household]
  arrival = @arrival_at(round, household)
  Progress {
    legs: @legs + 1,
    place: household,
    time: max(arrival, door.ready),
    riding: @riding + (arrival - @time),
    lateness: @lateness + max(arrival - door.due, 0),
  }
}

// Returns where things stand at the start, and then after each stop.
pub fn trail_of(round: Round, order: [Size]) -> List<Progress> {
  proved require round.fits(order)
  claim is_trail_of(result, round, order)

  var trail: List<Progress> = [Progress.at_start(round)]
  for at, household in order {
    invariant trail.size == at + 1
    invariant every legs, progress in trail {
      progress.legs == legs and progress.follows(round, order)
    }

    trail.push(trail[at].collect(round, household))
  }

  trail
}

pub spec fn is_trail_of(trail: [Progress], round: Round, order: [Size]) -> Bool {
  trail.size == order.size + 1
    and every legs, progress in trail { progress.legs == legs and progress.follows(round, order) }
}
