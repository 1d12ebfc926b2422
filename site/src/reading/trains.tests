import ../rules/samples { order }
import ./lines { why }

fn read(text: Str) -> Booking {
  var station = Station {}
  station.stock.add("S 20, door 2")
  station.add_platform("P4 100, zones every 25, east stop 90, west 2-car stop 5")
  read_booking(text, station)
}

test "a train is read with the changes that are part of its plan" {
  train =
    read("1a23 9:05 to Canterbury West, platform 4 east: S + 2S, rear unit to Rye.").stop.train
  expect (train.id, train.time, train.platform.name) == ("1A23", 9 * 60 + 5, "4")
  expect train.formation.coaches.map(coach => coach.destination.text)
    == ["Canterbury West", "Rye", "Rye"]
}

test "a planned name in quotes may have commas and colons" {
  train = read(
    `1A 09:05 Rye P4 east: S + S, divides at “Ore: Low”, rear unit to "Lydd, Kent".`
  ).stop.train
  expect train.towns().map(town => town.text) == ["Rye", "Lydd, Kent", "Ore: Low"]
}

test "a train is only laid out once all of a line's changes are made" {
  booking = read("1A 09:05 Rye P4 west: S + 2S, reversed, rear unit detached")
  expect order(booking.stop.train.formation.coaches) == "~3 ~2"
}

test "a train that can't be laid out says why" {
  expect why(read, "1A 09:05 Rye P4 west: 3S")
    == "Platform 4 has no westbound stopping mark for 3 cars."
  expect why(read, "1A 09:05 Rye P4 east: 2S S#2") == "There would be two coaches numbered 2."
  expect why(read, "1A 09:05 Rye P5 east: S") == "Platform 5 isn't in the list of platforms."
  expect why(read, "1A 24:00 Rye P4 east: S") == "“24:00” isn't a time. Write it as 09:12."
  expect why(read, "1A 09:05 Rye Harbour P4: S")
    .starts_with("Put “east” or “west” before the colon")
  expect why(read, "1A 09:05 Rye P4 east S") == usage
  expect why(read, "9:05 09:05 Rye P4 east: S")
    == "“9:05” can't be a train's id. Use one such as 1A23."
  expect why(read, `1A 09:05 "" P4 east: S`) == "The name of a place is missing."
  expect why(read, "1A 09:05 Rye P4 east: S, rear unit detached")
    == "The train is only one unit by then."
  expect why(read, "1A 09:05 Rye P4 east: S, coach 2 locked") == "The train has no coach 2 by then."
  expect why(read, "1A 09:05 Rye P4 east: S, detached").starts_with("That would leave no coaches")
}

test "a time is from 0:00 to 23:59" {
  expect ["0:00", "23:59"].map(time => read("1A {time} Rye P4 east: S").stop.train.time)
    == [0, 23 * 60 + 59]
  for time in ["9:60", "9:5", "9:005"] {
    expect why(read, "1A {time} Rye P4 east: S") == "“{time}” isn't a time. Write it as 09:12."
  }
}
