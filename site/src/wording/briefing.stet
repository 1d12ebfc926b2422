// The list of meeting points that have moved, in words for the staff who have to move with them.
import fields
import ../convert { Card, Conversion }
import ../rules/distance { metres }
import ../rules/meeting { MeetingPoint }
import ../rules/moves { Move, moves_between, new_points }
import ../rules/stop { Stop }
import ../rules/vehicle { Need }

pub data Place { platform: Text, zone: Text, detail: Text }
pub Place is fields.Fields

// `was` is none for a new point, and `now` is none if there's nowhere to go.
pub data Entry {
  id: Text,
  time: Text,
  train: Text,
  need: Need,
  destination: Text,
  was: Place?,
  now: Place?,
  why: Text,
}

pub Entry is fields.Fields

// What staff believe about a train. If they haven't been told of it, that's the booked plan.
pub fn told_points(card: Card, told: Conversion?) -> List<MeetingPoint> {
  if told is some(earlier) and earlier.card(card.id()) is some(known) { return known.now.points }
  card.booked.points
}

pub fn briefing(cards: [Card], told: Conversion?) -> List<Entry> {
  var entries = List<Entry>()
  for card in cards {
    before = told_points(card, told)
    for move in moves_between(before, card.now.points) {
      entries.push(entry(card, move.from, move.from, move.to, reason(move, card.now)))
    }

    for point in new_points(before, card.now.points) {
      entries.push(entry(card, point, none, point, "It's a new meeting point."))
    }
  }

  entries
}

fn entry(
  card: Card,
  point: MeetingPoint,
  was: MeetingPoint?,
  now: MeetingPoint?,
  why: Str,
) -> Entry {
  Entry {
    id: "{card.id()} {point.need.name} {point.coach} {was is none}",
    time: card.now.train.time,
    train: card.id(),
    need: point.need,
    destination: point.destination,
    was: was.map(place),
    now: now.map(place),
    why,
  }
}

fn place(point: MeetingPoint) -> Place {
  Place {
    platform: point.spot.platform,
    zone: point.spot.zone,
    detail: "coach {point.coach} at {metres(point.spot.at)}",
  }
}

fn reason(move: Move, now: Stop) -> Text {
  from = move.from
  if move.to is some(to) and to.coach == from.coach { return shift(from, to) }
  if now.train.is_cancelled { return "The train is cancelled." }
  coach = now.train.formation.coaches.first_where(it => it.number == from.coach)
    else return "Coach {from.coach} isn't in the train."

  if coach.destination != from.destination {
    "Coach {from.coach} now goes to {coach.destination}."
  } else if coach.is_locked {
    "Coach {from.coach} is locked."
  } else if not coach.vehicle.serves(from.need) {
    "Coach {from.coach} no longer has one."
  } else {
    "The platform doesn't reach that door of coach {from.coach}."
  }
}

fn shift(from: MeetingPoint, to: MeetingPoint) -> Text {
  distance = to.spot.at - from.spot.at
  if to.spot.platform != from.spot.platform {
    "The platform has changed."
  } else if distance == 0 {
    "The zones have changed."
  } else {
    "It's {metres(distance.abs())} further {if distance > 0 { "east" } else { "west" }}."
  }
}

// One line of plain text, to paste into a message to staff.
pub fn Entry.line(self) -> Text {
  now = if @now is some(spot) { "go to {spot.words()}" } else { "no meeting point" }
  was = if @was is some(spot) { " Was {spot.words()}." } else { "" }
  "{@time} {@train}, {@need.label.lower_ascii()} for {@destination}: {now}.{was} {@why}"
}

fn Place.words(self) -> Text { "platform {@platform} zone {@zone}, {@detail}" }
