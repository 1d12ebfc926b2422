// The words to read out for a train.
import ../rules/clock { clock_text }
import ../rules/layout { Berth }
import ../rules/platform { Platform }
import ../rules/stop { Stop }
import ../rules/vehicle { Need }
import ./lists { coaches_named, towns_listed, zones_named }

// Gives paragraphs of sentences. Changes are told against the booked train, since that's what
// passengers expect.
pub fn announcement(booked: Stop, now: Stop) -> List<List<Text>> {
  if now.train.is_cancelled {
    return [["We are sorry that the {service(booked)} is cancelled."]]
  }

  [
    opening(booked, now) + formation(booked, now),
    where_to_wait(now) + coaches_to_avoid(now),
    Need.all.flat_map(need => doors_for(need, booked, now)),
  ]
}

fn service(stop: Stop) -> Text {
  "{clock_text(stop.train.time)} to {towns_listed(stop.destinations())}"
}

fn opening(booked: Stop, now: Stop) -> List<Text> {
  (platform, usual) = (now.train.platform.name, booked.train.platform.name)
  var sentences: List<Text> = if platform == usual {
    ["Platform {platform} for the {service(now)}."]
  } else {
    ["This is a platform change.", "The {service(now)} will now leave from platform {platform}."]
  }

  if not now.has_destinations_of(booked) {
    sentences.push(
      "This is a change from the timetable, which shows {towns_listed(booked.destinations())}."
    )
  }

  sentences
}

fn formation(booked: Stop, now: Stop) -> List<Text> {
  (size, usual) = (now.numbers().size, booked.numbers().size)
  instead = if size == usual { "" } else { " today, instead of {usual}" }
  var sentences: List<Text> = ["It has {size.with_noun("coach", "coaches")}{instead}."]
  match order_of(now, booked) {
    :usual => {}
    :reversed => sentences.push("They are in reverse order.")
    :mixed => sentences.push("They are not in their usual order.")
  }

  sentences
}

pub type Order = usual | reversed | mixed

// Only the coaches that are in both trains are compared.
pub fn order_of(now: Stop, booked: Stop) -> Order {
  (actual, planned) = (now.numbers(), booked.numbers())
  kept = actual.filter(number => planned.has(number))
  expected = planned.filter(number => actual.has(number))
  if kept == expected { :usual } else if kept == expected.reversed() { :reversed } else { :mixed }
}

fn where_to_wait(now: Stop) -> List<Text> {
  platform = now.train.platform
  portions = now.portions()
  var sentences = List<Text>()
  if portions.size > 1 {
    sentences.push(
      if now.train.divides_at is some(town) {
        "This train divides at {town.text}."
      } else {
        "This train divides on its way."
      }
    )
  }

  for portion in portions {
    open = portion.berths.filter(berth => not boarding_zones(berth, platform).is_empty())
    zones = zones_named(open.flat_map(berth => boarding_zones(berth, platform)))
    sentences.push(
      if open.is_empty() {
        "No coach for {portion.destination.text} can be boarded here."
      } else if portions.size == 1 {
        "Please wait in {zones}."
      } else {
        "For {portion.destination.text}, travel in {coaches_named(numbers(open))}, and wait in {zones}."
      }
    )
  }

  sentences
}

// The zone of each door that someone could get on by.
fn boarding_zones(berth: Berth, platform: Platform) -> List<Int> {
  if berth.coach.is_locked { return [] }
  berth.coach.vehicle.doors
    .filter_map(door => platform.spot(berth.position_of(door)))
    .map(spot => Int(platform.zone_at(spot.at)))
}

fn numbers(berths: [Berth]) -> List<Int> { berths.filter_map(berth => berth.coach.number) }

table spoken(need: Need) -> Str {
  :wheelchair  => "the wheelchair door"
  :bicycle     => "bicycles"
  :first_class => "first class"
}

fn doors_for(need: Need, booked: Stop, now: Stop) -> List<Text> {
  divides = now.destinations().size > 1
  choices = now.points.filter(point => point.need == need).map(point => {
    to = if divides { " to {point.destination.text}" } else { "" }
    "in zone {point.spot.zone} for coach {point.coach}{to}"
  })

  var sentences = List<Text>()
  if not choices.is_empty() {
    sentences.push("For {spoken(need)}, wait {choices.join(", or ")}.")
  }

  if shortage(need, booked, now) is some(sentence) {
    sentences.push(sentence)
    if need == :wheelchair {
      sentences.push("If you need one, please speak to a member of staff.")
    }
  }

  sentences
}

// Says so if someone with this need can't get on, for any of the train's destinations.
pub fn shortage(need: Need, booked: Stop, now: Stop) -> Text? {
  claim (result is none) == now.unserved(need, booked).is_empty()

  unserved = now.unserved(need, booked)
  if unserved.is_empty() { return none }
  which = if now.destinations().size > 1 { " for {towns_listed(unserved)}" } else { "" }
  "No {need.label.lower_ascii()} is available{which} at this platform."
}

fn coaches_to_avoid(now: Stop) -> List<Text> {
  var locked = List<Int>(), beyond = List<Int>(), partly_beyond = List<Int>()
  for berth in now.layout.berths {
    number = berth.coach.number else continue
    doors_off = berth.doors_beyond(now.train.platform).size
    if berth.coach.is_locked {
      locked.push(number)
    } else if doors_off == berth.coach.vehicle.doors.size {
      beyond.push(number)
    } else if doors_off > 0 {
      partly_beyond.push(number)
    }
  }

  why_beyond = if now.layout.length() > now.train.platform.length {
    "The platform is too short to board"
  } else {
    "Because of where this train stops, you can't board"
  }

  [
    (beyond, why_beyond),
    (partly_beyond, "The platform doesn't reach every door of"),
    (locked, "The doors are locked on"),
  ].filter_map(((coaches, lead)) => {
    if coaches.is_empty() { none } else { "{lead} {coaches_named(coaches)}." }
  })
}
