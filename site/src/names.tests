// One name is one place or one person, however it's spelled.
import test_tabs { css }
import ./example { example }
import ./supervisor { moved_rows, open_with, rewrite, show, tell_staff }

test "correcting a town's capitals moves nothing" with test_tabs {
  tab = open_with("2D15 reversed")
  rewrite(tab, :trains, example.trains.replace("Dundee", "DUNDEE"))
  tell_staff(tab)
  rewrite(tab, :trains, example.trains)
  expect moved_rows(tab) == []
  show(tab, :cards)
  expect tab.texts(css("[data-train='2D15'] h2")) == ["09:41 Dundee"]
  expect tab.count(css(".news")) == 0
}

test "nor does deleting the train whose line spelled a town" with test_tabs {
  diverted = `2D15 DIVERTED TO "INVERNESS"`
  tab = open_with(diverted)
  tell_staff(tab)
  rewrite(tab, :trains, example.trains.lines()[1..].join("\n"))
  expect moved_rows(tab) == []
  rewrite(tab, :messages, "{diverted}\n2D15 arrives reversed")
  (zone_b, zone_d) = ("Platform 3, zone B", "Platform 3, zone D")
  expect moved_rows(tab) == [
    "09:41 2D15 | Wheelchair door for Inverness | {zone_d} coach 1 at 102.5 m | {zone_b} coach 1 at 48.5 m | It's 54 m further west.",
    "09:41 2D15 | Bicycle space for Inverness | {zone_b} coach 3 at 48.5 m | {zone_d} coach 3 at 102.5 m | It's 54 m further east.",
  ]
}

test "a curly apostrophe doesn't divide a train" with test_tabs {
  tab = open_with("1T01 rear unit to Bo’ness")
  line = "1T01 10:00 Bo'ness P3 east: R3 + R3, rear unit to Alloa"
  rewrite(tab, :trains, "{example.trains}\n{line}")
  rewrite(tab, :assists, "1T01 B: wheelchair, to Bo'ness\n1T01 C: wheelchair, to Bo’ness")
  expect tab.texts(css("[data-train='1T01'] h2")) == ["10:00 Bo'ness"]
  expect tab.has_text(css("[data-train='1S11'] .announcement"), "divides")
  expect not tab.has_text(css("[data-train='1T01'] .announcement"), "divides")
  expect tab.texts(css(".whereabouts"))
    == ["Platform 3, zone E coach 1 at 138.5 m", "Platform 3, zone C coach 4 at 69.5 m"]
}

test "a member of staff who's spelled in two ways still clashes" with test_tabs {
  (one, other) = each(("J. Smith", "J.Smith"), ("Pat O'Neil", "Pat O’Neil"))
  tab = open_with("")
  rewrite(
    tab,
    :assists,
    "1H07 Mr Ford: wheelchair, with {one}\n2D15 Ms Gray: wheelchair, with {other}",
  )
  expect tab.texts(css(".clash"))
    == ["Clashes with Ms Gray on 2D15.", "Clashes with Mr Ford on 1H07."]
  show(tab, :assists)
  expect tab.texts(css(".assists option")) == ["All staff", one]
}

test "a passenger who's spelled in two ways is a repeated name" with test_tabs {
  tab = open_with("")
  rewrite(tab, :assists, "2N40 Mr McKay: wheelchair\n2N40 Mr Mc Kay: wheelchair")
  expect tab.texts(css(".problems li")) == ["Line 2. Mr Mc Kay is already listed above for 2N40."]
}
