// Finds where one member of staff is needed in two places.
import ./clock { minutes_apart }
import ./placing { Passenger }

// The minutes that it takes to get from one train to another.
const along_a_platform = 5
const between_platforms = 10

fn clash(a: Passenger, b: Passenger) -> Bool {
  (some(mine), some(theirs)) = (a.assist.staff?.key, b.assist.staff?.key) else return false
  if mine != theirs { return false }
  :at(here) = a.placing else return false
  :at(there) = b.placing else return false
  if a.assist.train == b.assist.train { return here.spot.at != there.spot.at }
  is_same_platform = here.spot.platform == there.spot.platform
  minutes_apart(a.time, b.time)
    < if is_same_platform { along_a_platform } else { between_platforms }
}

// Those whom this passenger's member of staff can't meet as well.
pub fn clashes_with(passenger: Passenger, everyone: [Passenger]) -> List<Passenger> {
  claim every other in result { everyone.has(other) }
  claim every other in everyone { result.has(other) == cannot_meet_both(passenger, other) }

  everyone.filter(other => clash(passenger, other))
}

// If one passenger names another, the other names them too, and nobody names themselves.
pub proof fn both_are_marked(a: Passenger, b: Passenger, everyone: [Passenger]) {
  require everyone.has(a) and everyone.has(b)

  claim clashes_with(a, everyone).has(b) == clashes_with(b, everyone).has(a)
  claim not clashes_with(a, everyone).has(a)
}

// What the claim above means.
spec fn cannot_meet_both(a: Passenger, b: Passenger) -> Bool {
  (a.assist.staff, b.assist.staff) is (some(mine), some(theirs))
    and mine.key == theirs.key
    and (a.placing, b.placing) is (:at(here), :at(there))
    and if a.assist.train == b.assist.train {
      here.spot.at != there.spot.at
    } else {
      gap = min((a.time - b.time).floor_mod(24 * 60), (b.time - a.time).floor_mod(24 * 60))
      gap < 5 or (gap < 10 and here.spot.platform != there.spot.platform)
    }
}
