// Converts variations on the example and reads off the results, for the tests that need no page.
import ./convert { Card, Conversion, convert }
import ./example { example }
import ./rules/stop { Stop }
import ./sheets { Sheets }
import ./wording/announcement { announcement }

// Each list that isn't given is the example's.
pub fn example_with(
  messages: Str = example.messages,
  trains: Str = example.trains,
  vehicles: Str = example.vehicles,
  platforms: Str = example.platforms,
  assists: Str = example.assists,
) -> Conversion {
  convert(Sheets { messages, trains, vehicles, platforms, assists })
}

// The line goes below the example's four trains.
pub fn with_extra_train(line: Str, messages: Str) -> Conversion {
  example_with(messages: messages, trains: "{example.trains}\n{line}")
}

pub const without_1s11 = example.trains.lines()[1..].join("\n")

// Why each line that's flagged was left out.
pub fn complaints(conversion: Conversion) -> List<Text> {
  conversion.problems.map(((_, problem)) => problem.why)
}

// None of the messages may be flagged.
pub fn card_after(id: Str, messages: Str) -> Card {
  conversion = example_with(messages: messages)
  expect conversion.problems == []
  conversion.card(id) else panic("it has no card")
}

// It also expects the train to spell each of them in just one way.
pub fn destinations(stop: Stop) -> List<Text> {
  towns = stop.destinations()
  expect stop.train.formation.coaches.all(it => not it.is_numbered() or towns.has(it.destination))
  towns.map(town => town.text)
}

pub fn points(stop: Stop) -> List<Text> {
  stop.points.map(point => "{point.need.name} {point.coach} {point.spot.zone} {point.spot.at}")
}

pub fn wheelchair_doors(card: Card) -> List<Text> {
  card.now.points
    .filter(point => point.need == :wheelchair)
    .map(point => "{point.spot.zone} {point.spot.at} {point.coach} {point.destination.text}")
}

pub fn sentences(card: Card) -> List<Text> {
  announcement(card.booked, card.now).flat_map(paragraph => paragraph)
}
