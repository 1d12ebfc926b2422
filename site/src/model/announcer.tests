// What the plain model would announce. It shares no code with the page's wording.
import ./train { Model, Purpose }

fn in_words(items: [Text]) -> Text {
  var words = ""
  for at, item in items {
    words.add(
      if at == 0 { item } else if at == items.size - 1 { " and {item}" } else { ", {item}" }
    )
  }

  words
}

// A number that's between two others goes unsaid, and "to" stands for it.
fn in_ranges(numbers: [Int], one: Str, many: Str, name: fn(Int) -> Text) -> Text {
  var items = List<Text>()
  for number in 0..=(numbers.max() else 0) {
    if not numbers.has(number) or [number - 1, number + 1].all(it => numbers.has(it)) { continue }
    if [number - 2, number - 1].all(it => numbers.has(it)) {
      items[items.size - 1].add(" to {name(number)}")
    } else {
      items.push(name(number))
    }
  }

  "{if numbers.min() == numbers.max() { one } else { many }} {in_words(items)}"
}

fn coaches(numbers: [Int]) -> Text { in_ranges(numbers, "coach", "coaches", it => "{it}") }

fn towns(train: Model) -> List<Text> { Set.of(train.coaches().map(car => car.destination)).keys() }

fn opening(booked: Model, now: Model) -> List<Text> {
  service = "09:00 to {in_words(towns(now))}"
  var said: List<Text> = ["Platform {now.track} for the {service}."]
  if now.track != booked.track {
    said = ["This is a platform change.", "The {service} will now leave from platform {now.track}."]
  }

  if Set.of(towns(now)) != Set.of(towns(booked)) {
    said.push("This is a change from the timetable, which shows {in_words(towns(booked))}.")
  }

  (size, usual) = (now.coaches().size, booked.coaches().size)
  count = if size == 1 { "1 coach" } else { "{size} coaches" }
  said.push(
    if size == usual { "It has {count}." } else { "It has {count} today, instead of {usual}." }
  )
  booked_places =
    now.coaches().filter_map(car => booked.cars.find_where(it => it.number == car.number))
  if booked_places != booked_places.sorted() {
    is_reversed = booked_places.reversed() == booked_places.sorted()
    said.push("They are {if is_reversed { "in reverse" } else { "not in their usual" }} order.")
  }

  said
}

fn boarding(now: Model) -> List<Text> {
  (doors, divides) = (now.walk().0, towns(now).size > 1)
  var said = List<Text>()
  if divides {
    said.push("This train divides {now.junction.map(it => "at {it}") else "on its way"}.")
  }

  for town in towns(now) {
    open = doors.filter(
      it => it.car.destination == town and not it.car.is_locked and it.zone is not none
    )
    if open.is_empty() {
      said.push("No coach for {town} can be boarded here.")
      continue
    }

    zones = in_ranges(
      open.filter_map(door => door.zone.map(it => Int(it))),
      "zone",
      "zones",
      it => "{Char(u8(it))}",
    )
    travel = "For {town}, travel in {coaches(open.map(door => door.car.number))}, and"
    said.push("{if divides { travel } else { "Please" }} wait in {zones}.")
  }

  on_platform = doors.filter(door => door.zone is not none).map(door => door.car.number)
  beyond =
    doors.filter(door => door.zone is none and not door.car.is_locked).map(door => door.car.number)
  fits = now.cars.sum(car => car.picture.size - 1) <= now.platform().size
  cause = if fits {
    "Because of where this train stops, you can't"
  } else {
    "The platform is too short to"
  }

  for (lead, numbers) in [
    (cause + " board", beyond.filter(it => not on_platform.has(it))),
    ("The platform doesn't reach every door of", beyond.filter(it => on_platform.has(it))),
    ("The doors are locked on", now.coaches().filter(car => car.is_locked).map(car => car.number)),
  ] {
    if not numbers.is_empty() { said.push("{lead} {coaches(numbers)}.") }
  }

  said
}

fn help(purpose: Purpose, booked: Model, now: Model) -> List<Text> {
  points = now.points().filter(point => point.purpose == purpose)
  divides = towns(now).size > 1
  var said = List<Text>()
  if not points.is_empty() {
    places = points.map(point => {
      "in zone {point.zone} for coach {point.coach}{if divides { " to {point.destination}" } else { "" }}"
    })

    said.push("For {purpose.people}, wait {places.join(", or ")}.")
  }

  is_missed = purpose == :wheelchair or (booked.cars + now.cars).any(car => car.serves(purpose))
  without = towns(now).filter(town => points.all(point => point.destination != town))
  if is_missed and not without.is_empty() {
    which = if divides { " for {in_words(without)}" } else { "" }
    said.push("No {purpose.thing} is available{which} at this platform.")
    if purpose == :wheelchair {
      said.push("If you need one, please speak to a member of staff.")
    }
  }

  said
}

pub fn expected_announcement(booked: Model, now: Model) -> List<List<Text>> {
  if now.is_cancelled {
    return [["We are sorry that the 09:00 to {in_words(towns(booked))} is cancelled."]]
  }

  [opening(booked, now), boarding(now), Purpose.all.flat_map(purpose => help(purpose, booked, now))]
}
