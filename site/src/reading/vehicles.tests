import ../conversions { example_with, points }
import ../convert { Conversion }
import ../example { example }
import ./lines { why }

test "a vehicle has its length and its doors" {
  vehicle = read_vehicle("df 23.45m, First class, wheelchair door at 21, doors 6 and 21, café")
  expect (vehicle.code, vehicle.length, vehicle.has_cafe) == ("DF", 2345, true)
  expect vehicle.doors == [
    Door { along: 2100, needs: [:wheelchair, :first_class] },
    Door { along: 600, needs: [:first_class] },
  ]
}

test "first class can be at one end of a coach" {
  doors = read_vehicle("M 20 m, first class door 2, bike door 18").doors
  expect doors.map(door => door.needs) == [[:first_class], [:bicycle]]
}

test "a line that could put a door in the wrong place is refused" {
  expect why(read_vehicle, "S 26,4 m, doors 2").starts_with("“4 m” isn't known.")
  expect why(read_vehicle, "S 26, doors 2,5").starts_with("“5” isn't known.")
  expect why(read_vehicle, "S 26, doors 2 26") == "A door at 26 m isn't inside a vehicle of 26 m."
  expect why(read_vehicle, "S 26, wheelchair door").starts_with("Say how many metres along")
  expect why(read_vehicle, "S 26, first class").starts_with("Say where its doors are")
  expect why(read_vehicle, "S 0, loco") == "A vehicle is from 1 m to 100 m long."
  expect why(read_vehicle, "L 19, loco, door 2").starts_with("A locomotive carries no passengers")
  expect why(read_vehicle, "800 26, door 2").starts_with("“800” isn't a code.")
  expect why(read_vehicle, ",").starts_with("Start with a code and a length")
}

test "the hint for a missing position is itself accepted" {
  (clause, hint) =
    each(("wheelchair space", "wheelchair space door 2.5"), ("bike doors", "bike doors 2.5"))
  expect why(read_vehicle, "S 26, {clause}")
    == "Say how many metres along the door is, as in “{hint}”."
  expect why(read_vehicle, "S 26, {hint}") == "It was read."
}

test "a vehicle is from 1 m to 100 m long" {
  expect ["1", "100"].all(length => why(read_vehicle, "L {length}, loco") == "It was read.")
  expect ["0.99", "100.01"].all(
    length => why(read_vehicle, "L {length}, loco").starts_with("A vehicle is from")
  )
}

// The words after a clause's first. Each number is another, so a door shows which one made it.
type Word = number | door | doors | space | at | class

test "no number becomes a door unless its clause calls it one" {
  kind = each("door", "doors", "wheelchair", "bicycle", "bicycles", "bike", "bikes", "first")
  rest = [Word.number, each(Word.all), each(Word.all)]
  for shift in 0..rest.size {
    var words: List<Text> = [kind]
    var distances = List<Int>()
    var before_door = 0
    var has_door = kind.starts_with("door")
    for word in rest[shift..] + rest[..shift] {
      if word is :door | :doors { has_door = true }
      if word == :number {
        distances.push(words.size * metre)
        if not has_door { before_door += 1 }
      }

      words.push(if word == :number { "{words.size}" } else { word.name })
    }

    // In "bikes 1 door 3", only the 3 is said to be a door.
    line = "S 20, {words.join(" ")}"
    if has_door and (before_door == 0 or before_door == distances.size) {
      expect read_vehicle(line).doors.map(door => door.along) == distances
    } else {
      expect read_vehicle(line) fails Unreadable { .. }
    }
  }
}

fn rooms(clauses: Str) -> (Int, Int) {
  vehicle = read_vehicle("W 26, {clauses}")
  expect vehicle.doors.map(door => door.along).sorted() == [300, 2100]
  (vehicle.wheelchair_room, vehicle.bicycle_room)
}

test "a coach takes one wheelchair and two bicycles unless it gives its room, which is no door" {
  doors = "wheelchair door 3, bicycle door 21"
  expect rooms(doors) == (1, 2)
  expect rooms("{doors}, room for 2 wheelchairs") == (2, 2)
  expect rooms("Room For 1 Bicycle, {doors}") == (1, 1)
  expect rooms("room for 20 bikes, {doors}, room for 1 wheelchair") == (1, 20)
}

test "room is from 1 to 20, in just the words of the guide" {
  clause = each(
    "room for 0 bicycles",
    "room for 21 bicycles",
    "room for 1.5 bicycles",
    "room for bicycles",
    "room for 2",
    "room for 2 first class",
    "room for 2 bicycles at door 7.5",
  )

  expect why(read_vehicle, "B 26, bicycle door 3, {clause}")
    == "Write “{clause}” as “room for 2 wheelchairs” or “room for 1 bicycle”, with a number from 1 to 20."
}

test "room needs its door, and is given once" {
  expect why(read_vehicle, "B 26, bicycle door 3, room for 2 wheelchairs")
    == "It has room for wheelchairs but no door for them. Add one, as in “wheelchair door 2.5”, or leave out the room."
  expect why(read_vehicle, "L 19, loco, room for 1 bicycle")
    .starts_with("It has room for bicycles but no door")
  expect why(read_vehicle, "B 26, bicycle door 3, room for 2 bicycles, room for 2 bikes")
    == "The room for bicycles is given twice. Give it just once."
}

fn with_vehicle(line: Str) -> Conversion {
  vehicles = example.vehicles.replace("RS 23 m, doors 7.5 15.5", line)
  example_with(messages: "", vehicles: vehicles)
}

test "a count on a vehicle's line isn't taken for a door" {
  clause = each("wheelchair space 2", "bikes 6", "first class 12", "bikes 6 at door 7.5")
  conversion = with_vehicle("RS 23 m, doors 7.5 15.5, {clause}")
  expect conversion.problems_in(:vehicles).first()?.why
    == "“{clause}” could be a count. Give only where the door is, as in “wheelchair door 2.5” or “bicycle door 7.5”."
  expect conversion.card("2D15") is none
}

test "a vehicle's door can be named again for bicycles" {
  conversion = with_vehicle("RS 23 m, doors 7.5 15.5, bike door 7.5")
  expect points(conversion.cards[3].now)[1..] == ["bicycle 2 C 7950", "bicycle 3 B 4850"]
}
