// A slow, plain version of the library, which calls none of its code.

import /src/round { Round }

pub data Ride {
  // When each door is reached, and then the station.
  arrivals: List<Int>,
  door_lateness: Int,
  train_lateness: Int,
  riding: Int,
}

pub fn ride(round: Round, order: [Size]) -> Ride {
  count = round.households.size
  var arrivals = List<Int>(), here = count, now = Int(round.start_time)
  var door_lateness = 0, riding = 0
  for next in order + [count + 1] {
    minutes = round.travel[here * (count + 2) + next]
    (here, now, riding) = (next, now + minutes, riding + minutes)
    arrivals.push(now)
    if round.households.get(next) is some(door) {
      if now > door.due { door_lateness += now - door.due }
      if now < door.ready { now = door.ready }
    }
  }

  Ride { arrivals, door_lateness, train_lateness: max(now - round.train_time, 0), riding }
}
