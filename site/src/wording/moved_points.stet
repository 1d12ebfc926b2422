// The moved list's rows for meeting points, in words for the staff who have to move with them.
import fields
import ../convert { Card }
import ../rules/clock { clock_text }
import ../rules/distance { metres }
import ../rules/meeting { MeetingPoint }
import ../rules/name { Name }
import ../rules/point_moves {
  PointMove, is_among_spec, is_best_choice, new_points, point_moves, serves_same_people_spec,
}
import ../rules/stop { Stop }
import ../rules/vehicle { Need }
import ../told/knowledge { Knowledge }
import ./location { Location, location_of }

// `was` is none for a new point, and `now` is none if there's nowhere to go.
pub data MovedPoint {
  id: Text,
  time: Text,
  train: Text,
  need: Need,
  destination: Name,
  was: Location?,
  now: Location?,
  why: Text,
}

pub MovedPoint is fields.Fields

pub fn moved_points_in(cards: [Card], knowledge: Knowledge) -> List<MovedPoint> {
  claim every row in result {
    any card in cards { is_true_of(row, card, knowledge.points(card)) }
  }

  claim every card in cards { covers(result, card, knowledge.points(card)) }

  cards.flat_map(card => rows_about(card, knowledge.points(card)))
}

fn rows_about(card: Card, known: [MeetingPoint]) -> List<MovedPoint> {
  claim every row in result { is_true_of(row, card, known) }
  claim covers(result, card, known)

  // No row is repeated.
  claim result.size
    == known.count(point => not is_among_spec(point, card.now.points))
      + new_points(known, card.now.points).size

  moved = point_moves(known, card.now.points).map(move => {
    row_of(card, move.from, move.from, move.to, reason(move, card.now))
  })

  added = new_points(known, card.now.points)
    .map(point => row_of(card, point, none, point, "It's a new meeting point."))

  moved + added
}

fn row_of(
  card: Card,
  point: MeetingPoint,
  was: MeetingPoint?,
  now: MeetingPoint?,
  why: Str,
) -> MovedPoint {
  MovedPoint {
    id: "{card.id()} {point.need.name} {point.coach} {was is none}",
    time: clock_text(card.now.train.time),
    train: card.id(),
    need: point.need,
    destination: point.destination,
    was: was.map(location_of),
    now: now.map(location_of),
    why,
  }
}

fn reason(move: PointMove, now: Stop) -> Text {
  from = move.from
  if move.to is some(to) and to.coach == from.coach { return shift(from, to) }
  if now.train.is_cancelled { return "The train is cancelled." }
  coach = now.train.formation.coaches.first_where(it => it.number == from.coach)
    else return "Coach {from.coach} isn't in the train."

  if coach.destination.key != from.destination.key {
    "Coach {from.coach} now goes to {coach.destination.text}."
  } else if coach.is_locked {
    "Coach {from.coach} is locked."
  } else if not coach.vehicle.serves(from.need) {
    "Coach {from.coach} no longer has one."
  } else {
    "The platform doesn't reach that door of coach {from.coach}."
  }
}

fn shift(from: MeetingPoint, to: MeetingPoint) -> Text {
  distance = to.spot.at - from.spot.at
  if to.spot.platform != from.spot.platform {
    "The platform has changed."
  } else if distance == 0 {
    "The zones have changed."
  } else {
    "It's {metres(distance.abs())} further {if distance > 0 { "east" } else { "west" }}."
  }
}

// One line of plain text, to paste into a message to staff.
pub fn MovedPoint.line(self) -> Text {
  now = if @now is some(location) { "go to {location.words()}" } else { "no meeting point" }
  was = if @was is some(location) { " Was {location.words()}." } else { "" }
  "{@time} {@train}, {@need.label.lower_ascii()} for {@destination.text}: {now}.{was} {@why}"
}

// The rest is what the claims above mean.

// The row is about this train and the people who use this point, and `shown` says where it is.
spec fn gives(row: MovedPoint, shown: Location?, card: Card, point: MeetingPoint) -> Bool {
  row.train == card.booked.train.id
    and row.time == clock_text(card.now.train.time)
    and row.need == point.need
    and row.destination.key == point.destination.key
    and shown is some(words)
    and words.platform == point.spot.platform
    and words.zone == point.spot.zone
    and words.detail == "coach {point.coach} at {metres(point.spot.at)}"
}

// A row only takes staff away from a point that's no longer right, and only sends them to one that
// is. It says that there's nowhere to go only if there isn't.
spec fn is_true_of(row: MovedPoint, card: Card, known: [MeetingPoint]) -> Bool {
  now = card.now.points
  if row.was is none {
    any to in now {
      gives(row, row.now, card, to) and not is_among_spec(to, known)
    }
  } else {
    any from in known {
      gives(row, row.was, card, from)
        and not is_among_spec(from, now)
        and if row.now is none {
          every point in now { not serves_same_people_spec(from, point) }
        } else {
          any to in now {
            gives(row, row.now, card, to) and is_best_choice(from, to, now)
          }
        }
    }
  }
}

// Nobody is left at a point that's no longer right, and no point is left that nobody knows of.
spec fn covers(rows: [MovedPoint], card: Card, known: [MeetingPoint]) -> Bool {
  now = card.now.points
  (every from in known {
    is_among_spec(from, now) or any row in rows { gives(row, row.was, card, from) }
  })
    and every to in now {
      is_among_spec(to, known) or any row in rows { gives(row, row.now, card, to) }
    }
}
