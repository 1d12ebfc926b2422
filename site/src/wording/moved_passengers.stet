// The moved list's rows for passengers, in words for the staff who meet them.
import fields
import ../convert { Card, Conversion }
import ../rules/clock { clock_text }
import ../rules/passenger_moves { PassengerMove, passenger_moves }
import ../rules/vehicle { Need }
import ../told/knowledge { Knowledge }
import ./roster { Meeting, meeting }

// `was` is none for someone new, and `now` is none for someone who's no longer listed.
pub data MovedPassenger {
  id: Text,
  time: Text,
  train: Text,
  name: Text,
  need: Need,
  was: Meeting?,
  now: Meeting?,
}

pub MovedPassenger is fields.Fields

pub fn moved_passengers_in(today: Conversion, knowledge: Knowledge) -> List<MovedPassenger> {
  today.cards.flat_map(card => {
    moves = passenger_moves(knowledge.passengers(card, today), today.passengers_on(card.now))
    moves.map(move => row_of(move, card))
  })
}

fn row_of(move: PassengerMove, card: Card) -> MovedPassenger {
  assist = move.passenger().assist
  MovedPassenger {
    id: "{card.id()} {assist.name.key}",
    time: clock_text(card.now.train.time),
    train: card.id(),
    name: assist.name.text,
    need: assist.need,
    was: if move is :changed(was, _) | :gone(was) { meeting(was) } else { none },
    now: if move is :changed(_, now) | :added(now) { meeting(now) } else { none },
  }
}

// One line of plain text, to paste into a message to staff.
pub fn MovedPassenger.line(self) -> Text {
  now = if @now is some(it) { it.words() } else { "no longer listed." }
  was = if @was is some(it) { "Was {it.words()}" } else { "Newly listed." }
  "{@time} {@train}, {@name}, {now} {was}"
}
