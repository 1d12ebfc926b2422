// The booked passengers, as the page shows them.
import json
import test_tabs { BrowserTab, css, open_tab }
import ./example { example }
import ./sheets { Sheet, Sheets }
import ./supervisor {
  Output, moved_rows, open_list, open_saved, open_with, rewrite, show, start_again,
}

with test_tabs

fn flagged(tab: BrowserTab) -> List<Text> { tab.texts(css(".problems li strong")) }

test "assists that can't be used are flagged, and the others outlast a reload" {
  assists = """
    1S11 Mr Innes: wheelchair
    2N40 Mr Innes: wheelchair, bicycle
    2N40 Mr Innes: wheelchair, window seat
    9Z99 Mr Innes: bicycle
    2D15 Mr Innes: wheelchair
    2D15 MR INNES: bicycle
    """

  tab = open_with(assists: assists)
  tab.reload()
  tab.click("See assists, line 1")
  expect tab.value("List of assists") == assists
  expect flagged(tab) == ["Line 1.", "Line 2.", "Line 3.", "Line 4.", "Line 6."]
}

test "a vehicle is flagged for room that it has no door for, for no room, or for a bare count" {
  (end, clause, line) = each(
    ("doors 7.5 15.5", "room for 2 wheelchairs", 10),
    ("bicycle door 15.5", "room for 0 bicycles", 11),
    ("bicycle door 15.5", "bikes 6", 11),
  )

  tab = open_with()
  rewrite(tab, :vehicles, example.vehicles.replace(end, "{end}, {clause}"))
  expect flagged(tab).first() == "Line {line}."
}

// As the page saved them before it had assists.
fn old_lists(messages: Str) -> Map<Text, Text> {
  sheets = Sheets { ..example, messages }
  Map.of(Sheet.all.filter(it => it != :assists), it => ("{it.name}", sheets.text(it)))
}

test "lists that were saved earlier open with no assists" {
  saved = Map.of(["sheets", "told"], name => ("{name}", old_lists("2D15 cancelled")))
  tab = open_saved(json.encode(saved))
  expect tab.value("List of messages") == "2D15 cancelled"
  open_list(tab, :assists)
  expect tab.value("List of assists") == ""
  rewrite(tab, :assists, "2N40 Al: bicycle")
  expect moved_rows(tab)
    == ["09:20 2N40 | Al | Not listed | Platform 3, zone C coach 3 at 65.5 m bicycle"]
}

test "starting again with no trains erases their passengers too" {
  tab = open_with(assists: "2D15 Al: bicycle")
  start_again(tab, "With no trains", "Erase")
  open_list(tab, :assists)
  expect tab.value("List of assists") == ""
}

fn places(tab: BrowserTab) -> List<Text> { tab.texts(css(".passengers .whereabouts")) }

const reid = "1S11 Mrs Reid: wheelchair, to Inverness, with Ann"

test "a passenger is on their own train's card, and follows their coach when it's reversed" {
  tab = open_with(assists: reid)
  expect tab.texts(css("[data-train='1S11'] .who")) == ["Mrs Reid wheelchair, with Ann"]
  expect places(tab) == ["Platform 1, zone A coach 10 at 35.5 m"]
  expect tab.count(css(".passengers")) == 1
  rewrite(tab, :messages, "1S11 arrives reversed")
  expect places(tab) == ["Platform 1, zone G coach 10 at 248.5 m"]
}

const bell_and_cole = "2N40 Mr Bell: wheelchair\n2N40 Ms Cole: coach 1, wheelchair"

const with_more_room = example.vehicles.replace(
  "wheelchair door 7.5, door 15.5",
  "wheelchair door 7.5, door 15.5, room for 2 wheelchairs",
)

test "a reserved coach comes first, and a coach takes no more than its room" {
  tab = open_with(assists: bell_and_cole)
  expect places(tab)
    == ["Platform 3, zone C coach 4 at 80.5 m", "Platform 3, zone A coach 1 at 11.5 m"]
  rewrite(tab, :messages, "2N40 rear unit detached")
  coach_1 = "Platform 3, zone B coach 1 at 47.5 m"
  expect places(tab)
    == ["Not placed It's full: there's no wheelchair room left for Glasgow.", coach_1]
  rewrite(tab, :vehicles, with_more_room)
  expect places(tab) == [coach_1, coach_1]
}

test "someone for any portion comes last, unless they've reserved" {
  eddy = "1S11 Ms Eddy: WHEELCHAIR, TO ABERDEEN"
  tab = open_with(assists: "1S11 Mr Dunn: wheelchair, any portion\n{eddy}")
  coach_5 = "Platform 1, zone E coach 5 at 165.5 m"
  expect places(tab) == ["Platform 1, zone A coach 10 at 35.5 m", coach_5]
  rewrite(tab, :assists, "1S11 Mr Dunn: wheelchair, any portion, coach 5\n{eddy}")
  expect places(tab)
    == [coach_5, "Not placed It's full: there's no wheelchair room left for Aberdeen."]
  expect tab.count(css(".reserved")) == 0
}

test "someone who isn't in their reserved coach is marked, and is told why if there's no other" {
  tab = open_with(assists: "1S11 Mrs Reid: wheelchair, to Inverness, coach 5")
  for (message, place) in [
    ("", "Platform 1, zone A coach 10 at 35.5 m"),
    ("1S11 now platform 2", "Not placed No wheelchair door is available for Inverness."),
    ("1S11 rear unit detached", "Not placed No coach goes to Inverness."),
    ("1S11 cancelled", "Not placed The train is cancelled."),
  ] {
    rewrite(tab, :messages, message)
    expect places(tab) == [place]
    expect tab.texts(css(".reserved")) == ["Reserved in coach 5."]
  }
}

test "a third bicycle waits for another coach" {
  tab = open_with(assists: "2D15 Al: bicycle\n2D15 Bo: bicycle\n2D15 Cy: bicycle")
  booked = "Platform 3, zone B coach 3 at 48.5 m"
  expect places(tab)
    == [booked, booked, "Not placed It's full: there's no bicycle room left for Dundee."]
  rewrite(tab, :messages, "2D15 R3 attached at rear")
  longer = "Platform 3, zone C coach 3 at 84.5 m"
  expect places(tab) == [longer, longer, "Platform 3, zone A coach 6 at 15.5 m"]
}

const ford_and_gray = "1H07 Mr Ford: wheelchair, with Ann\n2D15 Ms Gray: wheelchair, with ANN"

const the_hays = """
  1S11 Mr Hay: wheelchair, to Aberdeen, with Bob
  1S11 Mrs Hay: first class, to Aberdeen, with Bob
  """

test "passengers seven minutes apart clash until their trains use one platform" {
  tab = open_with(assists: ford_and_gray)
  expect tab.texts(css("[data-train='1H07'] .clash")) == ["Clashes with Ms Gray on 2D15."]
  expect tab.texts(css("[data-train='2D15'] .clash")) == ["Clashes with Mr Ford on 1H07."]
  rewrite(tab, :messages, "2D15 now platform 2")
  expect tab.count(css(".clash")) == 0
}

test "passengers on one train clash only at different doors" {
  tab = open_with(assists: the_hays)
  coach_5 = "Platform 1, zone E coach 5 at 165.5 m"
  expect places(tab) == [coach_5, coach_5] and tab.count(css(".clash")) == 0
  rewrite(tab, :assists, the_hays.replace("first class", "bicycle"))
  expect places(tab) == [coach_5, "Platform 1, zone G coach 1 at 264 m"]
  expect tab.texts(css(".clash"))
    == ["Clashes with Mrs Hay on 1S11.", "Clashes with Mr Hay on 1S11."]
}

fn names(tab: BrowserTab) -> List<Text> { tab.texts(css(".assists .who b")) }

fn warnings(tab: BrowserTab) -> List<Text> { tab.texts(css(".trouble p")) }

test "the Assists tab has the unplaced first, and then goes by the cards and the list" {
  tab = open_with()
  show(tab, :assists)
  expect tab.texts(css(".assists h2")) == ["0 passengers"]
  rewrite(tab, :messages, "2N40 rear unit detached")
  rewrite(
    tab,
    :assists,
    "2D15 Bo: first class\n2D15 Zed: bicycle\n2D15 Al: bicycle\n{bell_and_cole}\n{reid}, coach 5",
  )
  expect names(tab) == ["Mr Bell", "Bo", "Mrs Reid", "Ms Cole", "Zed", "Al"]
  cells = tab.texts(css(".assists td"))
  expect cells[..4] == [
    "Mr Bell wheelchair",
    "09:20 2N40",
    "Not placed It's full: there's no wheelchair room left for Glasgow.",
    "—",
  ]
  expect cells[8..12] == [
    "Mrs Reid wheelchair",
    "09:12 1S11",
    "Platform 1, zone A coach 10 at 35.5 m Reserved in coach 5.",
    "Ann",
  ]
  tab.click("Copy the assists")
  expect (tab.copied() else "").lines()[1..4] == [
    "09:41 2D15, Bo, first class: not placed. No first class door is available for Dundee.",
    "09:12 1S11, Mrs Reid, wheelchair, with Ann: platform 1 zone A, coach 10 at 35.5 m. Reserved in coach 5.",
    "09:20 2N40, Ms Cole, wheelchair: platform 3 zone B, coach 1 at 47.5 m.",
  ]
}

test "every tab has a warning while anyone is unplaced or clashes" {
  tab = open_with(assists: bell_and_cole)
  expect warnings(tab) == []
  rewrite(tab, :messages, "2N40 rear unit detached")
  tab.click("See who")
  expect names(tab) == ["Mr Bell", "Ms Cole"]
  for output in Output.all {
    show(tab, output)
    expect warnings(tab) == ["1 passenger is not placed."]
  }

  rewrite(tab, :vehicles, with_more_room)
  expect warnings(tab) == []
  rewrite(tab, :assists, ford_and_gray)
  expect warnings(tab) == ["2 passengers have a clash."]
  rewrite(tab, :assists, "{ford_and_gray}\n2D15 Al: first class\n2D15 Bo: first class")
  expect warnings(tab) == ["2 passengers are not placed. 2 passengers have a clash."]
}

test "narrowed to one member of staff, the tab shows, prints and copies just their passengers" {
  hays = the_hays.replace("first class", "bicycle")
  tab = open_with(assists: "{ford_and_gray}\n{hays}")
  show(tab, :assists)
  expect tab.texts(css(".assists option")) == ["All staff", "Ann", "Bob"]
  tab.type("Member of staff", "Ann")
  expect names(tab) == ["Mr Ford", "Ms Gray"]
  tab.click("Copy the assists")
  expect (tab.copied() else "").lines() == [
    "09:34 1H07, Mr Ford, wheelchair, with Ann: platform 2 zone C, coach 3 at 86.5 m. Clashes with Ms Gray on 2D15.",
    "09:41 2D15, Ms Gray, wheelchair, with ANN: platform 3 zone D, coach 1 at 102.5 m. Clashes with Mr Ford on 1H07.",
  ]
  tab.set_printing(true)
  expect names(tab) == ["Mr Ford", "Ms Gray"] and not tab.screen().contains("Hay")
  expect tab.is_visible("2 passengers with Ann") and not tab.is_visible("Member of staff")
  tab.set_printing(false)

  // Ann isn't handed Bob's passengers when hers have gone.
  rewrite(tab, :assists, hays)
  expect names(tab) == [] and tab.is_visible("0 passengers with Ann")
  tab.type("Member of staff", "All staff")
  expect names(tab) == ["Mr Hay", "Mrs Hay"]
}

test "a long list is printed in full" {
  tab = open_with(
    assists: List.filled_by(150, at => "1S11 No. {at}: first class, any portion").join("\n")
  )
  show(tab, :assists)
  tab.set_printing(true)
  expect names(tab).size == 150
}

test "passengers with long names fit a phone, and so do all the tabs" {
  name = "Featherstonehaugh".repeat(3)
  tab = open_with(
    assists: "{ford_and_gray}\n2D15 {name}: bicycle, coach 9, to {name}, with {name}\n9Z99"
  )
  rewrite(tab, :messages, "2D15 cancelled")
  tab.resize(360, 740)
  for output in Output.all {
    show(tab, output)
    for box in [css("html"), css("#lists"), css("#results")] {
      expect not tab.overflows_horizontally(box)
    }
  }

  expect not tab.overflows_horizontally(css(".assists .in-pane"))
}

test "the example has a few passengers, and one whom the shorter train has no room for" {
  tab = open_tab("/")
  expect tab.count(css(".left-out")) == 0
  expect warnings(tab) == ["1 passenger is not placed."]
  expect tab.texts(css("#results .badge")) == ["4", "17", "4"]
  show(tab, :assists)
  expect names(tab) == ["Mr Bell", "Mrs Reid", "Ms Cole", "Al"]
}
