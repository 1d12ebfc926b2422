// Compares the whole converter, from text to meeting points, with a plain model. The model shares
// no code with it, and draws each vehicle as a string that has a character for each metre.
import ./convert { convert }
import ./sheets { Sheets }

const vehicles = "A 12, wheelchair door 3\nB 9, bicycle door 7\nC 15, first class door 4"
const platforms = """
  1 70, zones every 20, east stop 66, east 2-car stop 50, west stop 3
  2 40, zones every 20, east stop 40, west stop 10
  """

table Kind | code: Str | picture: Str {
  a        | "A"       | "...w........."
  b        | "B"       | ".......b.."
  c        | "C"       | "....f..........."
}

type Message = reverse | turn_rear | drop_front | drop_rear | divide | lock_first | move | go_back

data Car { number: Int, picture: List<u8>, destination: Text, is_locked: Bool = false }
data Model { units: List<List<Car>>, is_on_one: Bool = true, is_eastbound: Bool = true }

fn turn(edit unit: List<Car>) {
  unit.reverse()
  for edit car in unit { car.picture.reverse() }
}

// Follows a message, and gives its words. One about a unit is refused if there's only one.
fn Model.follow(edit self, message: Message) -> Text {
  last = @units.size - 1
  match message {
    :reverse => {
      @units.reverse()
      for edit unit in @units { turn(edit unit) }
      "arrives reversed"
    }
    :turn_rear => {
      if last > 0 { turn(edit @units[last]) }
      "rear unit reversed"
    }
    :drop_front => {
      if last > 0 { _ = @units.remove(0) }
      "front unit detached"
    }
    :drop_rear => {
      if last > 0 { _ = @units.remove(last) }
      "rear unit detached"
    }
    :divide => {
      if last > 0 {
        for edit car in @units[last] { car.destination = "Wick" }
      }

      "rear unit to Wick"
    }
    :lock_first => {
      @units[0][0].is_locked = true
      "front coach locked"
    }
    :move => {
      @is_on_one = not @is_on_one
      if @is_on_one { "platform 1" } else { "platform 2" }
    }
    :go_back => {
      @is_eastbound = not @is_eastbound
      if @is_eastbound { "now eastbound" } else { "now westbound" }
    }
  }
}

// Walks down the train from its mark, a metre at a time, and notes each door that it passes.
fn Model.doors(self) -> List<Text> {
  cars = @units.flat_map(unit => unit)
  var at = match (@is_on_one, @is_eastbound) {
    (true, true) => if cars.size <= 2 { 50 } else { 66 }
    (true, false) => 3
    (false, true) => 40
    (false, false) => 10
  }

  var found = List<Text>()
  for car in cars {
    for index, mark in car.picture {
      if index > 0 {
        at += if @is_eastbound { -1 } else { 1 }
      }

      if mark != '.' and not car.is_locked and 0 < at < (if @is_on_one { 70 } else { 40 }) {
        found.push(
          "{Char(mark)} {car.number} {car.destination} {at * 100} {["A", "B", "C", "D"][at / 20]}"
        )
      }
    }
  }

  found.sorted()
}

type Unit = List<Kind> where 1 <= it.size <= 4
type Units = List<Unit> where 1 <= it.size <= 4

test "meeting points match a plain model" (units: Units, messages: List<Message>) {
  var model = Model { units: [] }, number = 0
  for unit in units {
    model.units.push(unit.map(kind => {
      number += 1
      Car { number, picture: kind.picture.bytes, destination: "Oban" }
    }))
  }

  list = units.map(unit => unit.map(kind => "{kind.code}").join(" ")).join(" + ")
  lines = messages.map(message => "1A {model.follow(message)}").join("\n")
  sheets = Sheets { vehicles, platforms, trains: "1A 09:00 Oban P1 east: {list}", messages: lines }
  found = convert(sheets).cards[0].now.points.map(point => {
    "{point.need.name[..1]} {point.coach} {point.destination} {point.spot.at} {point.spot.zone}"
  })

  expect found.sorted() == model.doors()
}
