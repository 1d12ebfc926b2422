import ../conversions { without_1s11 }
import ../convert { convert }
import ../example { example }
import ../sheets { Sheets }
import ../told/knowledge { booked_plan }

const told = Sheets {
  ..example,
  messages: "",
  assists: "1S11 Al: wheelchair, to Aberdeen, with Ann",
}

fn lines(now: Sheets) -> List<Text> {
  moved_passengers_in(convert(now), Knowledge(convert(told))).map(it => it.line())
}

const coach_5 = "platform 1 zone E, coach 5 at 165.5 m."
const was = "Was wheelchair, with Ann: {coach_5}"

test "capitals, a reservation or a destination make no row if the place is the same" {
  assists = each(
    "1s11 AL: wheelchair, to Aberdeen, with ANN",
    "1S11 Al: wheelchair, any portion, coach 5, with Ann",
  )

  expect lines(Sheets { ..told, assists }) == []
}

test "another need or member of staff makes a row, even at the same door" {
  help = each("first class, with Ann", "wheelchair, with Bob", "wheelchair")
  expect lines(Sheets { ..told, assists: "1S11 Al: to Aberdeen, {help}" })
    == ["09:12 1S11, Al, {help}: {coach_5} {was}"]
}

test "another zone or coach number makes a row, even at the same position" {
  zoned = Sheets { ..told, platforms: example.platforms.replace("every 40", "every 50") }
  expect lines(zoned)
    == ["09:12 1S11, Al, wheelchair, with Ann: platform 1 zone D, coach 5 at 165.5 m. {was}"]
  numbered = Sheets { ..told, trains: example.trains.replace("IC5 +", "IC5#21 +") }
  expect lines(numbered)
    == ["09:12 1S11, Al, wheelchair, with Ann: platform 1 zone E, coach 25 at 165.5 m. {was}"]
}

test "a new reason for not being placed makes no row" {
  locked = convert(Sheets { ..told, messages: "1S11 coach 5 locked" })
  expect moved_passengers_in(locked, Knowledge(convert(told))).size == 1
  expect moved_passengers_in(
    convert(Sheets { ..told, messages: "1S11 cancelled" }),
    Knowledge(locked),
  ) == []
}

test "someone who moves to another train is no longer listed on the first, while it has a card" {
  moved = Sheets { ..told, assists: "2D15 Al: bicycle" }
  added = "09:41 2D15, Al, bicycle: platform 3 zone B, coach 3 at 48.5 m. Newly listed."
  expect lines(moved) == ["09:12 1S11, Al, no longer listed. {was}", added]
  expect lines(Sheets { ..moved, trains: without_1s11 }) == [added]
}

test "someone on a train that was added since staff were told is new" {
  now = Sheets {
    ..told,
    trains: "{told.trains}\n1Y41 10:15 Oban P3 east: R3",
    assists: "{told.assists}\n1Y41 Bo: bicycle",
  }

  expect lines(now)
    == ["10:15 1Y41, Bo, bicycle: platform 3 zone B, coach 3 at 48.5 m. Newly listed."]
  expect moved_passengers_in(convert(now), booked_plan) == []
}
