// The booked passengers and their places, in words for the staff who meet them.
import ../rules/assist { Name }
import ../rules/clashes { clashes_with }
import ../rules/clock { clock_text }
import ../rules/placing { Passenger }
import ../rules/vehicle { Need }
import ./briefing { Place, place }
import ./lists { listed }

// `place` is none for someone who isn't placed, and then `why_not` is a sentence.
pub data Meeting { need: Need, staff: Name?, place: Place?, why_not: Text }

// `reserved` is the coach that they reserved, if they aren't in it. `clashes` names each passenger
// whom their member of staff can't meet as well.
pub data Row {
  id: Text,
  time: Text,
  train: Text,
  name: Text,
  meeting: Meeting,
  reserved: Int?,
  clashes: List<Text>,
}

pub fn roster(passengers: [Passenger]) -> List<Row> {
  passengers.map(passenger => {
    assist = passenger.assist
    Row {
      id: "{assist.train} {assist.name.key}",
      time: clock_text(passenger.time),
      train: assist.train,
      name: assist.name.text,
      meeting: meeting(passenger),
      reserved: passenger.lost_reservation(),
      clashes: clashes_with(passenger, passengers)
        .map(other => "{other.assist.name.text} on {other.assist.train}"),
    }
  })
}

fn meeting(passenger: Passenger) -> Meeting {
  assist = passenger.assist
  Meeting {
    need: assist.need,
    staff: assist.staff,
    place: passenger.point().map(place),
    why_not: why_not(passenger),
  }
}

fn why_not(passenger: Passenger) -> Text {
  (need, destination) = (passenger.assist.need, passenger.assist.destination else "any portion")
  match passenger.placing {
    :at(_) => ""
    :not_placed(:cancelled) => "The train is cancelled."
    :not_placed(:no_coach) => "No coach goes to {destination}."
    :not_placed(:no_door) => "No {need.word} door is available for {destination}."
    :not_placed(:full) => "It's full: there's no {need.word} room left for {destination}."
  }
}

// Gives "wheelchair, with Ann".
pub fn Meeting.help(self) -> Text {
  if @staff is some(name) { "{@need.word}, with {name.text}" } else { @need.word }
}

pub fn Row.reservation_mark(self) -> Text? { @reserved.map(coach => "Reserved in coach {coach}.") }

pub fn Row.clash_mark(self) -> Text? {
  if @clashes.is_empty() { none } else { "Clashes with {listed(@clashes)}." }
}
