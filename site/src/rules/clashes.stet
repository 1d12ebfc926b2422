// Finds where one member of staff is needed in two places.
import ./clock { minutes_apart }
import ./placing { Passenger }

// The minutes that it takes to get from one train to another.
const along_a_platform = 5
const between_platforms = 10

fn clash(a: Passenger, b: Passenger) -> Bool {
  (some(mine), some(theirs)) = (a.assist.staff?.key, b.assist.staff?.key) else return false
  if mine != theirs { return false }
  :at(here) = a.placing else return false
  :at(there) = b.placing else return false
  if a.assist.train == b.assist.train { return here.spot.at != there.spot.at }
  is_same_platform = here.spot.platform == there.spot.platform
  minutes_apart(a.time, b.time)
    < if is_same_platform { along_a_platform } else { between_platforms }
}

// Those whom this passenger's member of staff can't meet as well.
pub fn clashes_with(passenger: Passenger, everyone: [Passenger]) -> List<Passenger> {
  everyone.filter(other => clash(passenger, other))
}
