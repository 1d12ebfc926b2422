// Compares the passengers that staff were told about with those that there are now.
import ./placing { Passenger }

pub type News = added(Passenger) | changed(was: Passenger, now: Passenger) | gone(Passenger)

// As they're listed now, or else as they last were.
pub fn News.passenger(self) -> read Passenger {
  match self {
    :added(passenger) | :changed(_, passenger) | :gone(passenger) => passenger
  }
}

// Staff would go to the same door of the same coach, or to none, with the same help.
fn is_as_told(was: Passenger, now: Passenger) -> Bool {
  was.assist.need == now.assist.need
    and was.assist.staff?.key == now.assist.staff?.key
    and was.point()?.spot == now.point()?.spot
    and was.point()?.coach == now.point()?.coach
}

fn news_of(passenger: Passenger, told: [Passenger]) -> News? {
  was = told.first_where(other => other.assist.is_same_person(passenger.assist))
    else return :added(passenger)
  if is_as_told(was, passenger) { none } else { :changed(was, passenger) }
}

pub fn news_between(told: [Passenger], now: [Passenger]) -> List<News> {
  gone = told.filter(was => not now.any(other => other.assist.is_same_person(was.assist)))
  now.filter_map(passenger => news_of(passenger, told)) + gone.map(was => News.gone(was))
}
