// The booked passengers and their places, in words for the staff who meet them.
import fields
import unicode
import ../rules/clashes { clashes_with }
import ../rules/clock { clock_text }
import ../rules/name { Name }
import ../rules/placing { Passenger }
import ../rules/vehicle { Need }
import ./lists { listed }
import ./location { Location, location_of }

// `location` is none for someone who isn't placed, and then `why_not` is a sentence.
pub data Meeting { need: Need, staff: Name?, location: Location?, why_not: Text }
pub Meeting is fields.Fields

// `reserved` is the coach that they reserved, if they aren't in it. `clashes` names each passenger
// whom their member of staff can't meet as well.
pub data Row {
  id: Text,
  time: Text,
  train: Text,
  name: Text,
  meeting: Meeting,
  reserved: Int?,
  clashes: List<Text>,
}

pub Row is fields.Fields

pub fn roster(passengers: [Passenger]) -> List<Row> {
  passengers.map(passenger => {
    assist = passenger.assist
    Row {
      id: "{assist.train} {assist.name.key}",
      time: clock_text(passenger.time),
      train: assist.train,
      name: assist.name.text,
      meeting: meeting(passenger),
      reserved: passenger.lost_reservation(),
      clashes: clashes_with(passenger, passengers)
        .map(other => "{other.assist.name.text} on {other.assist.train}"),
    }
  })
}

pub fn meeting(passenger: Passenger) -> Meeting {
  assist = passenger.assist
  Meeting {
    need: assist.need,
    staff: assist.staff,
    location: passenger.point().map(location_of),
    why_not: why_not(passenger),
  }
}

fn why_not(passenger: Passenger) -> Text {
  (need, destination) =
    (passenger.assist.need, passenger.assist.destination?.text else "any portion")
  match passenger.placing {
    :at(_) => ""
    :not_placed(:cancelled) => "The train is cancelled."
    :not_placed(:no_coach) => "No coach goes to {destination}."
    :not_placed(:no_door) => "No {need.word} door is available for {destination}."
    :not_placed(:full) => "It's full: there's no {need.word} room left for {destination}."
  }
}

// Gives "wheelchair, with Ann".
pub fn Meeting.help(self) -> Text {
  if @staff is some(name) { "{@need.word}, with {name.text}" } else { @need.word }
}

pub fn Row.reservation_mark(self) -> Text? { @reserved.map(coach => "Reserved in coach {coach}.") }

pub fn Row.clash_mark(self) -> Text? {
  if @clashes.is_empty() { none } else { "Clashes with {listed(@clashes)}." }
}

fn Row.is_unplaced(self) -> Bool { @meeting.location is none }

// What the Assists tab lists, for everyone or for one member of staff.
pub fn rows_for(staff: Name?, rows: [Row]) -> List<Row> {
  // It has all of their passengers and nobody else's, with the unplaced first.
  claim is_permutation(result, rows.filter(row => {
    if staff is some(chosen) {
      row.meeting.staff is some(name) and name.key == chosen.key
    } else {
      true
    }
  }))

  claim every at in 1..result.size {
    result[at - 1].meeting.location is none or result[at].meeting.location is not none
  }

  theirs = rows.filter(row => staff is none or row.meeting.staff?.key == staff?.key)
  theirs.filter(row => row.is_unplaced()) + theirs.filter(row => not row.is_unplaced())
}

// Each member of staff once, as they're first spelled. Whoever is `chosen` stays among them, so
// that the list isn't widened when their last passenger goes.
pub fn staff_in(rows: [Row], chosen: Name?) -> List<Name> {
  var names = Map<Text, Name>()
  for name in (rows.map(row => row.meeting.staff) + [chosen]).filter_map(staff => staff) {
    if not names.has(name.key) { names[name.key] = name }
  }

  // A key has no spaces, so it would put Joan before Jo Smith.
  names.values().sorted_by(name => unicode.name_key(name.text.trim_suffix(".")))
}

// It names nobody, since it's also printed above one member of staff's list.
pub fn warning(rows: [Row]) -> Text? {
  claim (result is not none)
    == any row in rows { row.meeting.location is none or row.clashes.size > 0 }

  (unplaced, clashing) =
    (rows.count(row => row.is_unplaced()), rows.count(row => not row.clashes.is_empty()))
  var parts = List<Text>()
  if unplaced > 0 {
    parts.push("{unplaced.with_noun("passenger is", "passengers are")} not placed.")
  }

  if clashing > 0 { parts.push("{clashing} passengers have a clash.") }
  if parts.is_empty() { none } else { parts.join(" ") }
}

// One line of plain text, to paste into a message to staff.
pub fn Row.line(self) -> Text {
  marks = [@reservation_mark(), @clash_mark()].filter_map(mark => " {try mark}").join("")
  "{@time} {@train}, {@name}, {@meeting.words()}{marks}"
}

// Gives "wheelchair, with Ann: platform 1 zone A, coach 10 at 35.5 m."
pub fn Meeting.words(self) -> Text {
  if @location is some(location) {
    "{@help()}: {location.words()}."
  } else {
    "{@help()}: not placed. {@why_not}"
  }
}
