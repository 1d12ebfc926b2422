// Compares the passengers that staff were told about with those that there are now.
import ./placing { Passenger }

pub type PassengerMove =
  | added(Passenger)
  | changed(was: Passenger, now: Passenger)
  | gone(Passenger)

// As they're listed now, or else as they last were.
pub fn PassengerMove.passenger(self) -> read Passenger {
  match self {
    :added(passenger) | :changed(_, passenger) | :gone(passenger) => passenger
  }
}

// Staff would go to the same door of the same coach, or to none, with the same help.
fn is_as_told(was: Passenger, now: Passenger) -> Bool {
  was.assist.need == now.assist.need
    and was.assist.staff?.key == now.assist.staff?.key
    and was.point()?.spot == now.point()?.spot
    and was.point()?.coach == now.point()?.coach
}

fn move_of(passenger: Passenger, known: [Passenger]) -> PassengerMove? {
  was = known.first_where(other => other.assist.is_same_person(passenger.assist))
    else return :added(passenger)
  if is_as_told(was, passenger) { none } else { :changed(was, passenger) }
}

pub fn passenger_moves(known: [Passenger], now: [Passenger]) -> List<PassengerMove> {
  claim every move in result { is_true_move(move, known, now) }

  // Staff either know just how to meet each passenger, or else are told.
  claim every passenger in now {
    (any was in known { is_same(was, passenger) and not differs(was, passenger) })
      or any move in result { move is :added(it) | :changed(_, it) and it == passenger }
  }

  // Nobody is left waiting for someone who isn't coming.
  claim every was in known {
    (any passenger in now { is_same(was, passenger) }) or result.has(:gone(was))
  }

  gone = known.filter(was => not now.any(other => other.assist.is_same_person(was.assist)))
  now.filter_map(passenger => move_of(passenger, known)) + gone.map(was => PassengerMove.gone(was))
}

// The rest is what the claims above mean.

spec fn is_same(a: Passenger, b: Passenger) -> Bool {
  a.assist.train == b.assist.train and a.assist.name.key == b.assist.name.key
}

spec fn differs(was: Passenger, now: Passenger) -> Bool {
  has_other_staff = match (was.assist.staff, now.assist.staff) {
    (some(before), some(after)) => before.key != after.key
    (none, none) => false
    else => true
  }

  has_other_place = match (was.placing, now.placing) {
    (:at(from), :at(to)) => from.spot != to.spot or from.coach != to.coach
    (:not_placed(_), :not_placed(_)) => false
    else => true
  }

  was.assist.need != now.assist.need or has_other_staff or has_other_place
}

spec fn is_true_move(move: PassengerMove, known: [Passenger], now: [Passenger]) -> Bool {
  match move {
    :added(after) => now.has(after) and every was in known { not is_same(was, after) }
    :changed(before, after) =>
      known.has(before) and now.has(after) and is_same(before, after) and differs(before, after)
    :gone(before) => known.has(before) and every passenger in now { not is_same(before, passenger) }
  }
}
