// Trains that stop short of their marks or past them, as the page shows them.
import test_tabs { BrowserTab, css }
import ./example { example }
import ./supervisor { on_card, open_with, rewrite, show }

with test_tabs

fn doors(tab: BrowserTab, id: Str) -> List<Text> {
  on_card(tab, id, "[data-need=wheelchair] .point")
}

fn badges(tab: BrowserTab) -> List<Text> { tab.texts(css(".changes li")) }

// The last cell of each row. It goes back to the cards afterwards.
fn moved(tab: BrowserTab) -> List<Text> {
  show(tab, :moves)
  cells = tab.texts(css(".moved td:last-child"))
  show(tab, :cards)
  cells
}

test "a train that stops short takes its meeting points with it, even once it's reversed" {
  tab = open_with(messages: "1S11 stops 10 m short")
  expect on_card(tab, "1S11", ".mark") == ["Stop at 262 m, 10 m short →"]
  expect badges(tab) == ["Stops 10 m short"]
  expect doors(tab, "1S11")
    == ["Zone D at 155.5 m, coach 5 to Aberdeen", "Zone A at 25.5 m, coach 10 to Inverness"]
  expect on_card(tab, "1S11", ".announcement p")[2].starts_with(
    "For the wheelchair door, wait in zone D for coach 5 to Aberdeen, or in zone A for coach 10 to Inverness."
  )
  expect moved(tab) == List.filled(6, "It's 10 m further west.")
  tab.click(css("[data-train='1S11'] summary"))
  expect on_card(tab, "1S11", "details li").last()
    == "Lay 260 m of train eastbound on platform 1, with its front at 262 m"

  rewrite(tab, :messages, "1S11 stops 10 m short\n1S11 arrives reversed")
  expect doors(tab, "1S11")
    == ["Zone F at 238.5 m, coach 10 to Inverness", "Zone C at 108.5 m, coach 5 to Aberdeen"]
}

test "a westbound train stops short to the east, and another on its platform stays put" {
  tab = open_with()
  before = tab.texts(css("[data-train='2D15']"))
  rewrite(tab, :messages, "2N40 STOPS 7.5 M SHORT")
  expect doors(tab, "2N40") == ["Zone A at 19 m, coach 1", "Zone C at 88 m, coach 4"]
  expect tab.texts(css("[data-train='2D15']")) == before
}

test "a passenger moves with their train, and the distances don't add up" {
  var messages = "2D15 stops 20 m past"
  tab = open_with(messages: messages)
  rewrite(tab, :assists, "2D15 Ms Gray: wheelchair")
  expect on_card(tab, "2D15", ".whereabouts") == ["Platform 3, zone E coach 1 at 122.5 m"]
  expect moved(tab) == [
    "Platform 3, zone E coach 1 at 122.5 m wheelchair",
    "It's 20 m further east.",
    "It's 20 m further east.",
  ]

  messages.add("\n2D15 stops 5 m short")
  rewrite(tab, :messages, messages)
  expect on_card(tab, "2D15", ".whereabouts") == ["Platform 3, zone D coach 1 at 97.5 m"]

  messages.add("\n2D15 stops at the mark")
  rewrite(tab, :messages, messages)
  expect on_card(tab, "2D15", ".whereabouts") == ["Platform 3, zone D coach 1 at 102.5 m"]
  expect badges(tab) == [] and moved(tab) == []
}

test "the distance is from whichever mark the train uses" {
  messages = each(
    "2N40 stops 5 m short\n2N40 rear unit detached",
    "2N40 rear unit detached, stops 5 m short",
  )

  tab = open_with(messages: messages)
  expect on_card(tab, "2N40", ".mark") == ["← 3-car stop at 45 m, 5 m short"]
  expect doors(tab, "2N40") == ["Zone B at 52.5 m, coach 1"]
}

test "the distance ends at a different platform or the other heading" {
  tab = open_with()
  for (change, place) in [
    ("now platform 3", "E at 122.5"),
    ("now eastbound", "E at 122.5"),
    ("now platform 2", "F at 226.5"),
    ("now platform 2, stops 20 m short", "F at 206.5"),
    ("stops 20 m short\n2D15 now platform 2", "F at 226.5"),
    ("now platform 2, now platform 3", "D at 102.5"),
    ("now westbound", "B at 47.5"),
  ] {
    rewrite(tab, :messages, "2D15 stops 20 m past\n2D15 {change}")
    expect doors(tab, "2D15") == ["Zone {place} m, coach 1"]
  }
}

test "a distance holds wherever it's written in its line" {
  tab = open_with(messages: "2D15 stops 20 m short, now platform 2")
  expect on_card(tab, "2D15", ".mark") == ["Stop at 214 m, 20 m short →"]
  expect doors(tab, "2D15") == ["Zone F at 206.5 m, coach 1"]
  for (changes, place) in [
    ("stops 20 m past, now westbound", "A at 27.5"),
    ("stops 5 m past, stops 20 m short, now platform 2", "F at 206.5"),
    ("stops 20 m short, now platform 2, stops at the mark", "F at 226.5"),
    ("stops 20 m past, now platform 2, now platform 3", "E at 122.5"),
  ] {
    rewrite(tab, :messages, "2D15 {changes}")
    expect doors(tab, "2D15") == ["Zone {place} m, coach 1"]
  }

  rewrite(tab, :messages, "")
  rewrite(tab, :trains, "{example.trains}, stops 20 m short, now platform 2")
  expect doors(tab, "2D15") == ["Zone F at 206.5 m, coach 1"]
}

test "a distance on the train's own line is as booked, so the mark is a change" {
  tab = open_with()
  rewrite(tab, :trains, example.trains.replace("P3 east: R3", "P3 east: R3, stops 20 m past"))
  expect doors(tab, "2D15") == ["Zone E at 122.5 m, coach 1"]
  expect on_card(tab, "2D15", ".mark") == ["3-car stop at 130 m, 20 m past →"]
  expect badges(tab) == [] and moved(tab) == []

  rewrite(tab, :messages, "2D15 stops at the mark")
  expect doors(tab, "2D15") == ["Zone D at 102.5 m, coach 1"]
  expect on_card(tab, "2D15", ".mark") == ["3-car stop at 110 m →"]
  expect badges(tab) == ["Stops at the mark"] and moved(tab).size == 2
}

test "a stop that's unclear, out of range or for part of a train is flagged, and changes nothing" {
  tab = open_with()
  before = on_card(tab, "1S11", ":is(.point, .mark)")
  for change in [
    "stops short",
    "stops 10 m",
    "stops 0.5 m short",
    "stops 101 m short",
    "rear unit stops 10 m short",
    "stops at Perth",
    "rear unit reversed, stops 10 m short, locked",
  ] {
    rewrite(tab, :messages, "1S11 {change}")
    expect on_card(tab, "1S11", ".refusal").size == 1
    expect on_card(tab, "1S11", ":is(.point, .mark)") == before
    expect badges(tab) == [] and moved(tab) == []
  }
}

// The train runs from 141 m to 210 m, on a platform of 150 m.
test "a door that's carried past the platform's end isn't offered" {
  tab = open_with(messages: "2D15 stops 100 m past")
  rewrite(tab, :assists, "2D15 Ms Gray: wheelchair")
  expect badges(tab) == ["Stops 100 m past", "60 m off the platform"]
  expect on_card(tab, "2D15", ".point") == ["Zone E at 148.5 m, coach 3"]
  expect on_card(tab, "2D15", ".shortage") == ["No wheelchair door is available at this platform."]
  expect on_card(tab, "2D15", ".whereabouts")
    == ["Not placed No wheelchair door is available for Dundee."]
}

test "a train that's reversed, moved and carried past its mark in one line takes its passengers" {
  tab = open_with(
    messages: "1H07 all coaches reversed, stops 10 m past, now platform 3",
    assists: "1H07 Mr Ford: wheelchair\n1H07 Al: bicycle\n1H07 Bo: first class",
  )

  expect on_card(tab, "1H07", ".mark") == ["← Stop at −6 m, 10 m past"]
  expect badges(tab).last() == "24.5 m off the platform"

  // Coach 1's other door is beyond the platform.
  expect on_card(tab, "1H07", ".whereabouts") == [
    "Platform 3, zone E coach 3 at 122.5 m",
    "Platform 3, zone A coach 7 at 20.5 m",
    "Platform 3, zone E coach 1 at 148.5 m",
  ]
  expect on_card(tab, "1H07", ".coach:has(.unusable) .coach-number") == ["1"]
}
