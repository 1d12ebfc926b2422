fn why(text: Str) -> Text {
  _ = read_vehicle(text) catch e { return e.why }
  "It was read."
}

test "a vehicle has its length and its doors" {
  vehicle = read_vehicle("df 23.45m, First class, wheelchair door at 21, doors 6 and 21, café")
  expect (vehicle.code, vehicle.length, vehicle.has_cafe) == ("DF", 2345, true)
  expect vehicle.doors == [
    Door { offset: 2100, needs: [:wheelchair, :first_class] },
    Door { offset: 600, needs: [:first_class] },
  ]
}

test "first class can be at one end of a coach" {
  doors = read_vehicle("M 20 m, first class door 2, bikes 18").doors
  expect doors.map(door => door.needs) == [[:first_class], [:bicycle]]
}

test "a line that could put a door in the wrong place is refused" {
  expect why("S 26,4 m, doors 2").starts_with("“4 m” isn't known.")
  expect why("S 26, doors 2,5").starts_with("“5” isn't known.")
  expect why("S 26, doors 2 26") == "A door at 26 m isn't inside a vehicle of 26 m."
  expect why("S 26, wheelchair door").starts_with("Say how many metres along")
  expect why("S 26, first class").starts_with("Say where its doors are")
  expect why("S 0, loco") == "A vehicle is from 1 m to 100 m long."
  expect why("L 19, loco, door 2").starts_with("A locomotive carries no passengers")
  expect why("800 26, door 2").starts_with("“800” isn't a code.")
  expect why(",").starts_with("Start with a code and a length")
}

test "a vehicle is from 1 m to 100 m long" {
  expect ["1", "100"].all(length => why("L {length}, loco") == "It was read.")
  expect ["0.99", "100.01"].all(length => why("L {length}, loco").starts_with("A vehicle is from"))
}
