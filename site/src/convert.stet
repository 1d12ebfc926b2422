// Turns the pasted lists into cards. It expands each coach list, applies the messages in order,
// and lays the train against its stopping mark after each.
import ./reading/lines { Line, Problem, Unreadable, lines_of }
import ./reading/messages { apply, read_message }
import ./reading/station { Station }
import ./reading/trains { read_booking }
import ./rules/stop { Stop }
import ./sheets { Sheet, Sheets }

pub type Outcome = applied(Stop) | refused(why: Text)

// One message about a train, without the train's id, and what came of it.
pub data Step { line: Size, message: Text, outcome: Outcome }

pub data Card { shorthand: Text, booked: Stop, steps: List<Step>, now: Stop }

pub fn Card.id(self) -> Text { @booked.train.id }

// A line that can't be used is left out and listed in `problems`, and the rest are still converted.
pub data Conversion {
  station: Station = Station {},
  cards: List<Card> = [],
  problems: List<(Sheet, Problem)> = [],
}

pub fn convert(sheets: Sheets) -> Conversion {
  var conversion = Conversion {}
  for sheet in [Sheet.vehicles, :platforms, :trains, :messages] {
    for line in lines_of(sheets.text(sheet)) {
      conversion.read(sheet, line) catch e {
        conversion.problems.push((sheet, Problem { line, why: e.why }))
      }
    }
  }

  conversion
}

pub fn Conversion.problems_in(self, wanted: Sheet) -> List<Problem> {
  @problems.filter_map(((sheet, problem)) => if sheet == wanted { problem } else { none })
}

pub fn Conversion.card(self, id: Str) -> read Card? { @cards.first_where(card => card.id() == id) }

fn Conversion.read(edit self, sheet: Sheet, line: Line) {
  match sheet {
    :vehicles => @station.stock.add(line.text)
    :platforms => @station.add_platform(line.text)
    :trains => @add_train(line)
    :messages => @add_message(line)
  }
}

fn Conversion.add_train(edit self, line: Line) {
  booking = read_booking(line.text, @station)
  id = booking.stop.train.id
  if @card(id) is not none { fail Unreadable { why: "{id} is already listed above." } }
  for place in booking.places { @station.places.add(place) }
  @cards.push(Card {
    shorthand: booking.shorthand,
    booked: booking.stop,
    steps: [],
    now: booking.stop,
  })
}

fn Conversion.add_message(edit self, line: Line) {
  // No message adds a card, or makes a place known to other trains.
  claim @cards.size == old @cards.size and identical(@station, old @station)

  // A card's positions, announcement and meeting points all come from these two stops.
  claim if fails {
    every at, before in old @cards {
      @cards[at].now == before.now and @cards[at].booked == before.booked
    }
  }

  message = read_message(line.text)
  index = @cards.find_where(card => card.id() == message.train_id)
    else fail Unreadable { why: "There's no card for a train called {message.train_id}." }

  edit card = @cards[index]
  booked_places = card.booked.train.places()
  applied = apply(message.body, card.now.train, @station, :message(booked_places)) catch e {
    card.steps.push(Step { line: line.number, message: message.body, outcome: :refused(e.why) })
    fail e
  }

  card.now = applied.stop
  card.steps.push(Step { line: line.number, message: message.body, outcome: :applied(card.now) })
}
