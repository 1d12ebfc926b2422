import test_tabs { css }
import ../example { example }
import ../supervisor { moved_rows, on_card, open_with, rewrite, show }

with test_tabs

test "the moved list says where each point was, where to go and why" {
  tab = open_with(messages: example.messages)
  expect tab.texts(css("#results [role=tab]"))
    == ["Platform cards 4", "Moved meeting points 14", "Assists 0"]
  tab.type("List of messages", "1H07 now platform 3")
  expect tab.count(css(".news")) == 3 and tab.count(css("[data-train='1H07'] .news")) == 3
  show(tab, :moves)
  expect tab.texts(css(".moved h2")) == ["4 meeting points have changed from the booked plan"]
  expect tab.texts(css(".moved td"))[..10] == [
    "09:34 1H07",
    "Wheelchair door for Oban",
    "Platform 2, zone C coach 3 at 86.5 m",
    "Platform 3, zone C coach 3 at 70.5 m",
    "The platform has changed.",
    "09:34 1H07",
    "Bicycle space for Oban",
    "Platform 2, zone E coach 7 at 188.5 m",
    "No meeting point",
    "The platform doesn't reach that door of coach 7.",
  ]
  tab.click("Copy the list")
  expect (tab.copied() else "").lines()[1]
    .starts_with("09:34 1H07, bicycle space for Oban: no meeting point.")
}

test "a reversal puts the passenger's row above the meeting points', and a second empties the list" {
  tab = open_with()
  rewrite(tab, :messages, "1S11 arrives reversed")
  points = moved_rows(tab)
  expect points.size == 6
  rewrite(tab, :assists, "1S11 Mrs Reid: wheelchair, to Inverness, with Ann")
  expect moved_rows(tab)
    == [
      "09:12 1S11 | Mrs Reid | Platform 1, zone A coach 10 at 35.5 m wheelchair, with Ann | Platform 1, zone G coach 10 at 248.5 m wheelchair, with Ann",
    ] + points
  expect tab.texts(css(".moved h2"))
    == ["1 passenger and 6 meeting points have changed from the booked plan"]
  expect tab.texts(css("#results .badge")) == ["4", "7", "1"]
  tab.click("Copy the list")
  copied = (tab.copied() else "").lines().map(line => "{line}")
  expect copied.size == 7
    and copied[0]
      == "09:12 1S11, Mrs Reid, wheelchair, with Ann: platform 1 zone G, coach 10 at 248.5 m. Was wheelchair, with Ann: platform 1 zone A, coach 10 at 35.5 m."
  rewrite(tab, :messages, "1S11 arrives reversed\n1S11 arrives reversed")
  expect moved_rows(tab) == []
}

test "a timed reversal that's pasted twice isn't flagged, and moves nothing" {
  tab = open_with()
  booked = on_card(tab, "1S11", ":is(h2, .changes, .point, .announcement)")
  rewrite(tab, :messages, "09:05 1S11 arrives reversed\n09:05 1S11 arrives reversed")
  expect tab.count(css(".left-out")) == 0
  expect on_card(tab, "1S11", ":is(h2, .changes, .point, .announcement)") == booked
  show(tab, :moves)
  expect tab.texts(css(".moved h2")) == ["Nothing has changed from the booked plan"]
}
