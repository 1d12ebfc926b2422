// The list of meeting points that have moved, in words for the staff who have to move with them.
import fields
import ../convert { Card }
import ../rules/clock { clock_text }
import ../rules/distance { metres }
import ../rules/meeting { MeetingPoint }
import ../rules/moves {
  Move, are_for_the_same, has_point, is_best_choice, moves_between, new_points,
}
import ../rules/spelling { is_same_name, key_of }
import ../rules/stop { Stop }
import ../rules/vehicle { Need }
import ../told/knowledge { Knowledge }

pub data Place { platform: Text, zone: Text, detail: Text }
pub Place is fields.Fields

// `was` is none for a new point, and `now` is none if there's nowhere to go.
pub data Entry {
  id: Text,
  time: Text,
  train: Text,
  need: Need,
  destination: Text,
  was: Place?,
  now: Place?,
  why: Text,
}

pub Entry is fields.Fields

pub fn briefing(cards: [Card], knowledge: Knowledge) -> List<Entry> {
  claim every listed in result {
    any card in cards { is_true_of(listed, card, knowledge.points(card)) }
  }

  claim every card in cards { covers(result, card, knowledge.points(card)) }

  entries = cards.flat_map(card => entries_for(card, knowledge.points(card)))
  prove every card in cards { covers(entries, card, knowledge.points(card)) } by {
    more_rows_still_cover(
      entries_for(card, knowledge.points(card)),
      entries,
      card,
      knowledge.points(card),
    )
  }

  entries
}

fn entries_for(card: Card, before: [MeetingPoint]) -> List<Entry> {
  claim every listed in result { is_true_of(listed, card, before) }
  claim covers(result, card, before)

  // No row is repeated.
  claim result.size
    == before.count(point => not has_point(card.now.points, point))
      + new_points(before, card.now.points).size

  moved = moves_between(before, card.now.points).map(move => {
    entry(card, move.from, move.from, move.to, reason(move, card.now))
  })

  added = new_points(before, card.now.points)
    .map(point => { entry(card, point, none, point, "It's a new meeting point.") })

  moved + added
}

fn entry(
  card: Card,
  point: MeetingPoint,
  was: MeetingPoint?,
  now: MeetingPoint?,
  why: Str,
) -> Entry {
  Entry {
    id: "{card.id()} {point.need.name} {point.coach} {was is none}",
    time: clock_text(card.now.train.time),
    train: card.id(),
    need: point.need,
    destination: point.destination,
    was: was.map(place),
    now: now.map(place),
    why,
  }
}

pub fn place(point: MeetingPoint) -> Place {
  Place {
    platform: point.spot.platform,
    zone: point.spot.zone,
    detail: "coach {point.coach} at {metres(point.spot.at)}",
  }
}

fn reason(move: Move, now: Stop) -> Text {
  from = move.from
  if move.to is some(to) and to.coach == from.coach { return shift(from, to) }
  if now.train.is_cancelled { return "The train is cancelled." }
  coach = now.train.formation.coaches.first_where(it => it.number == from.coach)
    else return "Coach {from.coach} isn't in the train."

  if not is_same_name(coach.destination, from.destination) {
    "Coach {from.coach} now goes to {coach.destination}."
  } else if coach.is_locked {
    "Coach {from.coach} is locked."
  } else if not coach.vehicle.serves(from.need) {
    "Coach {from.coach} no longer has one."
  } else {
    "The platform doesn't reach that door of coach {from.coach}."
  }
}

fn shift(from: MeetingPoint, to: MeetingPoint) -> Text {
  distance = to.spot.at - from.spot.at
  if to.spot.platform != from.spot.platform {
    "The platform has changed."
  } else if distance == 0 {
    "The zones have changed."
  } else {
    "It's {metres(distance.abs())} further {if distance > 0 { "east" } else { "west" }}."
  }
}

// One line of plain text, to paste into a message to staff.
pub fn Entry.line(self) -> Text {
  now = if @now is some(spot) { "go to {spot.words()}" } else { "no meeting point" }
  was = if @was is some(spot) { " Was {spot.words()}." } else { "" }
  "{@time} {@train}, {@need.label.lower_ascii()} for {@destination}: {now}.{was} {@why}"
}

pub fn Place.words(self) -> Text { "platform {@platform} zone {@zone}, {@detail}" }

// The rest is what the claims above mean.

// The row is about this train and the people who use this point, and `shown` says where it is.
spec fn gives(listed: Entry, shown: Place?, card: Card, point: MeetingPoint) -> Bool {
  listed.train == card.booked.train.id
    and listed.time == clock_text(card.now.train.time)
    and listed.need == point.need
    and key_of(listed.destination) == key_of(point.destination)
    and shown is some(words)
    and words.platform == point.spot.platform
    and words.zone == point.spot.zone
    and words.detail == "coach {point.coach} at {metres(point.spot.at)}"
}

// A row only takes staff away from a point that's no longer right, and only sends them to one that
// is. It says that there's nowhere to go only if there isn't.
spec fn is_true_of(listed: Entry, card: Card, before: [MeetingPoint]) -> Bool {
  now = card.now.points
  if listed.was is none {
    any to in now {
      gives(listed, listed.now, card, to) and not has_point(before, to)
    }
  } else {
    any from in before {
      gives(listed, listed.was, card, from)
        and not has_point(now, from)
        and if listed.now is none {
          every point in now { not are_for_the_same(from, point) }
        } else {
          any to in now {
            gives(listed, listed.now, card, to) and is_best_choice(from, to, now)
          }
        }
    }
  }
}

// Nobody is left at a point that's no longer right, and no point is left that nobody knows of.
spec fn covers(entries: [Entry], card: Card, before: [MeetingPoint]) -> Bool {
  now = card.now.points
  (every from in before {
    has_point(now, from) or any listed in entries { gives(listed, listed.was, card, from) }
  })
    and every to in now {
      has_point(before, to) or any listed in entries { gives(listed, listed.now, card, to) }
    }
}

proof fn more_rows_still_cover(few: [Entry], more: [Entry], card: Card, before: [MeetingPoint]) {
  require covers(few, card, before) and every listed in few { more.has(listed) }

  claim covers(more, card, before)
}
