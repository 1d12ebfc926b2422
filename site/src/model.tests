// Compares the whole converter, from text onward, with the plain model in model/.
import ./convert { Card, Conversion, convert }
import ./model/announcer { expected_announcement }
import ./model/inputs { Booking, Message, Service, platforms, vehicles }
import ./model/moved_list { expected_lines }
import ./model/train { Model, as_booked }
import ./sheets { Sheets }
import ./wording/announcement { announcement }
import ./wording/briefing { briefing }

// Two trains, and the messages about them.
data Morning { first: Booking, second: Booking, messages: List<Message> }

fn Morning.booking(self, service: Service) -> Booking {
  if service == :first { @first } else { @second }
}

fn Morning.converted(self) -> Conversion {
  trains = Service.all.map(service => @booking(service).line(service.id)).join("\n")
  messages = @messages.map(message => message.line()).join("\n")
  convert(Sheets { vehicles, platforms, trains, messages })
}

// `left_out` is the lines of this train's messages that couldn't be applied.
data Journey { id: Text, booked: Model, now: Model, left_out: List<Int> = [] }

// This is none if the train's own line should be left out.
fn Morning.journey(self, service: Service) -> Journey? {
  booked = try as_booked(@booking(service))
  var journey = Journey { id: service.id, booked, now: booked }
  for index, message in @messages {
    if message.service != service { continue }
    if journey.now.after(message.clauses()) is some(next) {
      journey.now = next
    } else {
      journey.left_out.push(index + 1)
    }
  }

  journey
}

fn Morning.journeys(self) -> List<Journey> { Service.all.filter_map(service => @journey(service)) }

fn Morning.cards_and_journeys(self) -> List<(Card, Journey)> {
  (cards, journeys) = (@converted().cards, @journeys())
  expect cards.map(card => card.id()) == journeys.map(journey => journey.id)
  List.filled_by(cards.size, at => (cards[at], journeys[at]))
}

test "meeting points match a plain model" (morning: Morning) {
  for (card, journey) in morning.cards_and_journeys() {
    found = card.now.points.map(it => {
      (it.need.name, it.coach, it.destination, "{it.spot.platform}{it.spot.zone}", it.spot.at)
    })

    expect found == journey.now.points().map(it => {
      (it.purpose.name, it.coach, it.destination, "{it.track}{it.zone}", it.at * 100)
    })
  }
}

test "the coaches and the overhang match the model" (morning: Morning) {
  for (card, journey) in morning.cards_and_journeys() {
    coaches = card.now.layout.berths.map(berth => berth.coach)
    expect coaches.map(it => (it.number else 0, it.destination, it.is_locked))
      == journey.now.cars.map(it => (it.number, it.destination, it.is_locked))
    expect card.now.layout.overhang() == journey.now.walk().1 * 100
  }
}

test "the messages that are left out are the ones that the model refuses" (morning: Morning) {
  for (card, journey) in morning.cards_and_journeys() {
    refused = card.steps.filter(step => step.outcome is :refused(_))
    expect refused.map(step => Int(step.line)) == journey.left_out
  }

  var left_out = List<Int>()
  for index, message in morning.messages {
    journey = morning.journey(message.service)
    if journey?.left_out.has(index + 1) != false { left_out.push(index + 1) }
  }

  expect morning.converted().problems_in(:messages).map(it => Int(it.line.number)) == left_out
}

test "announcements match the model's, word for word" (morning: Morning) {
  for (card, journey) in morning.cards_and_journeys() {
    expect announcement(card.booked, card.now) == expected_announcement(journey.booked, journey.now)
  }
}

fn expect_moved_list(morning: Morning, told: Morning?) {
  entries = briefing(morning.converted().cards, told.map(it => it.converted()))
  earlier = told.map(it => it.journeys()) else []
  expect entries.map(entry => entry.line()) == morning.journeys().flat_map(journey => {
    known = earlier.first_where(it => it.id == journey.id)?.now else journey.booked
    expected_lines(journey.id, known, journey.now)
  })

  // The table tells its rows apart by their ids.
  expect Set.of(entries.map(entry => entry.id)).size == entries.size
}

test "the moved list matches the model's, as messages are added and deleted" (
  morning: Morning,
  later: List<Message>,
) {
  extended = Morning { ..morning, messages: morning.messages + later }
  expect_moved_list(extended, none)
  expect_moved_list(extended, morning)
  expect_moved_list(morning, extended)
}

test "the moved list matches the model's when the trains are rewritten" (
  morning: Morning,
  told: Morning,
) {
  expect_moved_list(morning, told)
}
