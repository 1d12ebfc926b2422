import test_tabs { css, open_tab }
import ./conversions { without_1s11 }
import ./example { example }
import ./sheets { Sheet, Sheets }
import ./supervisor {
  open_older, open_with, paste_over, report, rewrite, show, start_again, tell_staff,
}

with test_tabs

test "each card lists its meeting points and what has changed" {
  tab = open_tab("/")
  expect tab.texts(css("article h2"))
    == ["09:12 Inverness and Aberdeen", "09:20 Glasgow", "09:34 Oban", "09:41 Dundee"]
  expect tab.texts(css("[data-train='1S11'] [data-need=wheelchair] .point"))
    == ["Zone G at 248.5 m, coach 10 to Inverness", "Zone C at 118.5 m, coach 5 to Aberdeen"]
  expect tab.texts(css("[data-train='1H07'] hgroup p"))
    == ["1H07 · 7 coaches · 174.5 m · westbound"]
  expect tab.texts(css("[data-train='1H07'] .platform")) == ["Platform 3"]
  expect tab.texts(css(".changes li"))
    == ["Reversed", "Was 6 coaches", "Was platform 2", "28.5 m off the platform"]
}

test "a door beyond the platform is crossed out, and isn't offered" {
  tab = open_tab("/")
  expect tab.count(css("[data-train='1H07'] .door.unusable")) == 3
  expect tab.count(css("[data-train='1H07'] .door.unusable[data-need=bicycle]")) == 1
  expect tab.count(css("[data-train='1H07'] [data-need=bicycle] .point")) == 0
  expect tab.count(css("[data-train='1H07'] .pin [data-need=bicycle]")) == 0
  expect tab.texts(css(".drop")) == ["No platform"]
    and tab.count(css("[data-train='1H07'] .drop")) == 1
  expect tab.texts(css(".shortage")) == ["No bicycle space is available at this platform."]
}

test "a card warns that the bicycle space it was booked with has gone" {
  tab = open_tab("/")
  tab.type("List of messages", "2D15 rear coach removed")
  expect tab.texts(css("[data-train='2D15'] .shortage"))
    == ["No bicycle space is available at this platform."]
}

test "the cards follow the messages as they're typed, and two reversals cancel out" {
  tab = open_tab("/")
  points = css("[data-train='2D15'] .point")
  booked: List<Text> = ["Zone D at 102.5 m, coach 1", "Zone B at 48.5 m, coach 3"]
  expect tab.texts(points) == booked
  tab.type("List of messages", "2D15 arrives reversed")
  expect tab.texts(points) == ["Zone B at 48.5 m, coach 1", "Zone D at 102.5 m, coach 3"]
  tab.type("List of messages", "2D15 arrives reversed\n2D15 arrives reversed")
  expect tab.texts(points) == booked
  expect tab.count(css(".changes li")) == 0
}

test "a message that isn't understood is shown beside the list and on its card" {
  tab = open_tab("/")
  expect tab.count(css(".left-out")) == 0
  tab.type("List of messages", "# late running\n2D15 rear unit detached")
  expect tab.texts(css(".problems li")) == ["Line 2. The train is only one unit by then."]
  expect tab.texts(css("[data-train='2D15'] .refusal"))
    == ["This card leaves out the message on line 2. The train is only one unit by then."]
  expect tab.texts(css(".left-out p")) == ["1 line couldn't be used, so what's below may be wrong."]
}

test "a broken vehicle takes its trains away, and the warning leads to it" {
  tab = open_tab("/")
  tab.click("Vehicles")
  vehicles = tab.value("List of vehicles")
  paste_over(tab, :vehicles, vehicles.replace("LOC 20.5", "LOC twenty"))
  expect tab.count(css("article")) == 3
  tab.click(css("[role=tab]", text: "Platforms"))
  tab.click("See vehicles, line 15")
  expect tab.is_focused("List of vehicles")
  paste_over(tab, :vehicles, vehicles)
  expect tab.count(css("article")) == 4
}

test "each list has a tab with its name" {
  expect open_tab("/").texts(css("#lists [role=tab]"))
    == ["Messages", "Trains", "Vehicles", "Platforms", "Assists"]
}

test "the lists outlast a reload, and follow another tab" {
  tab = open_tab("/")
  tab.type("List of messages", "2D15 cancelled")
  tab.reload()
  expect tab.value("List of messages") == "2D15 cancelled"
  expect tab.texts(css(".changes li")) == ["Cancelled"]
  expect tab.count(css("[data-train='2D15'] .point")) == 0
  open_tab("/").type("List of messages", "2D15 now westbound")
  expect tab.value("List of messages") == "2D15 now westbound"
  expect tab.texts(css(".changes li")) == ["Was eastbound"]
}

test "the announcement follows the messages, and can be copied" {
  tab = open_tab("/")
  tab.type("List of messages", "2D15 platform 2, coach 3 locked")
  paragraphs: List<Text> = [
    "This is a platform change. The 09:41 to Dundee will now leave from platform 2. It has 3 coaches.",
    "Please wait in zones E and F. The doors are locked on coach 3.",
    "For the wheelchair door, wait in zone F for coach 1. No bicycle space is available at this platform.",
  ]
  expect tab.texts(css("[data-train='2D15'] .announcement p")) == paragraphs
  tab.click("Copy the announcement for 2D15")
  expect tab.copied() == paragraphs.join("\n")
}

test "the steps show the train after each message" {
  tab = open_tab("/")
  tab.type("List of messages", "2N40 reversed\n2N40 coach 9 locked\n2N40 rear unit detached")
  card = "[data-train='2N40']"
  tab.click(css("{card} summary"))
  expect tab.texts(css("{card} ol p")) == [
    "Expand R3 + R3",
    "Apply reversed from line 1",
    "Skip coach 9 locked from line 2. The train has no coach 9 by then.",
    "Apply rear unit detached from line 3",
    "Lay 69 m of train westbound on platform 3, with its front at 40 m",
  ]
  expect tab.texts(css("{card} li:nth-child(1) .car")).join(", ")
    == "1 RW, 2 RS, 3 RB, 4 RW, 5 RS, 6 RB"
  expect tab.texts(css("{card} li:nth-child(2) .car b")).join(" ") == "6 5 4 3 2 1"
  expect tab.texts(css("{card} li:nth-child(4) .car")).join(", ") == "6 ~RB, 5 ~RS, 4 ~RW"
  expect tab.count(css("{card} .strip.eastbound")) == 0
  tab.click(css("[data-train='2D15'] summary"))
  expect tab.texts(css("[data-train='2D15'] .strip.eastbound .front")) == ["Front →"]
}

test "the moved list says where each point was, where to go and why" {
  tab = open_with(messages: example.messages)
  expect tab.texts(css("#results [role=tab]"))
    == ["Platform cards 4", "Moved meeting points 14", "Assists 0"]
  tab.type("List of messages", "1H07 now platform 3")
  expect tab.count(css(".news")) == 3 and tab.count(css("[data-train='1H07'] .news")) == 3
  show(tab, :moves)
  expect tab.texts(css(".moved h2")) == ["4 meeting points have changed from the booked plan"]
  expect tab.texts(css(".moved td"))[..10] == [
    "09:34 1H07",
    "Wheelchair door for Oban",
    "Platform 2, zone C coach 3 at 86.5 m",
    "Platform 3, zone C coach 3 at 70.5 m",
    "The platform has changed.",
    "09:34 1H07",
    "Bicycle space for Oban",
    "Platform 2, zone E coach 7 at 188.5 m",
    "No meeting point",
    "The platform doesn't reach that door of coach 7.",
  ]
  tab.click("Copy the list")
  expect (tab.copied() else "").lines()[1]
    .starts_with("09:34 1H07, bicycle space for Oban: no meeting point.")
}

test "once staff have been told, the list has only what has changed since" {
  tab = open_tab("/")
  tab.type("List of messages", "2D15 reversed")
  tell_staff(tab)
  expect tab.texts(css(".moved h2")) == ["Nothing has changed since staff were last told"]

  // The train is back as it was booked, but the staff are now standing in the wrong places.
  tab.type("List of messages", "")
  tab.reload()
  expect tab.count(css(".news")) == 2
  show(tab, :moves)
  expect tab.texts(css(".target"))
    == ["Platform 3, zone D coach 1 at 102.5 m", "Platform 3, zone B coach 3 at 48.5 m"]
  tab.click("Forget what staff were told")
  tab.click("Forget")
  expect tab.texts(css(".moved h2")) == ["Nothing has changed from the booked plan"]
}

test "what staff were told isn't forgotten while a train's line is flagged" {
  tab = open_with(messages: example.messages)
  rewrite(tab, :messages, "1S11 arrives reversed")
  tell_staff(tab)
  rewrite(tab, :trains, example.trains.replace("IC5 + IC5", "IC5 + IC6"))
  messages = "1S11 arrives reversed\n2N40 rear unit detached"
  rewrite(tab, :messages, messages)
  tab.click("Staff have been told")
  expect tab.texts(css(".moved h2")) == ["4 meeting points have changed since staff were last told"]
  expect tab.texts(css(".moved .alert")) == [
    "Mend or delete line 1 of the trains first. Until then, “Staff have been told” records nothing.",
  ]
  expect tab.is_focused("List of trains")

  paste_over(tab, :trains, example.trains)
  rewrite(tab, :messages, "{messages}\n1S11 arrives reversed")
  expect tab.count(css(".moved .alert")) == 0
  cells = tab.texts(css(".moved td"))
  expect (cells.size, cells.count(it => it == "09:12 1S11"), cells.count(it => it == "09:20 2N40"))
    == (50, 6, 4)
  expect cells[5..9] == [
    "09:12 1S11",
    "Wheelchair door for Aberdeen",
    "Platform 1, zone C coach 5 at 118.5 m",
    "Platform 1, zone E coach 5 at 165.5 m",
  ]
  tab.click("Staff have been told")
  expect tab.texts(css(".moved h2")) == ["Nothing has changed since staff were last told"]
}

test "no slip that flags a train's line lets the press record anything" {
  (sheet, right, wrong, line) = each(
    (Sheet.trains, "09:41", "09:61", 4),
    (Sheet.trains, "2D15", "1S11", 4),
    (Sheet.vehicles, "LOC 20.5", "LOC twenty", 3),
    (Sheet.platforms, "P3 150", "P3 15O", 2),
  )

  tab = open_tab("/")
  show(tab, :moves)
  rewrite(tab, sheet, example.text(sheet).replace(right, wrong))
  saved = tab.stored(:local, "platform-positions")
  tab.click("Staff have been told")
  expect tab.stored(:local, "platform-positions") == saved
  expect tab.has_text(css(".moved .alert"), "line {line} of the trains")
}

test "a flagged message, or a deleted train, doesn't stop the press" {
  tab = open_tab("/")
  tell_staff(tab)
  rewrite(tab, :trains, without_1s11)
  rewrite(tab, :messages, "1S11 arrives reversed\n2N40 rear unit detached\n2D15 reversed")
  expect tab.is_visible(css(".left-out"))
  tab.click("Staff have been told")
  expect tab.texts(css(".moved h2")) == ["Nothing has changed since staff were last told"]
}

test "the page says so if an older record of what staff were told has a flagged train" {
  sheets = Sheets { ..example, messages: "" }
  vehicles = example.vehicles.replace("bicycle door 16", "bikes 16")
  told = Sheets { ..example, vehicles, messages: "1H07 arrives reversed" }
  tab = open_older(sheets, told)
  expect tab.texts(css(".unknown")) == [
    "What staff were last told about 1H07 can't be read, so the moved list may miss it. Give them every point on the card, and then press “Staff have been told”.",
  ]
  tell_staff(tab)
  expect tab.count(css(".unknown")) == 0

  // A train that's added later was never theirs to know.
  rewrite(tab, :trains, "{example.trains}\n1Y41 10:15 Oban P2 west: R3")
  expect tab.count(css(".unknown")) == 0
}

test "a card offers only the changes that could apply to its train" {
  tab = open_tab("/")
  tab.click("Report a change to 2N40")
  expect tab.texts(css("[role=menuitem]"))
    == ["Arrives reversed", "Now platform 1", "Now platform 2", "Now eastbound", "Cancelled"]
  tab.click("Cancelled")
  tab.click("Report a change to 2N40")
  expect tab.texts(css("[role=menuitem]")) == ["Reinstated"]
}

test "a change from a card is added to the messages, and can be undone" {
  tab = open_tab("/")
  before = tab.value("List of messages")
  tab.click("Trains")
  report(tab, "1S11", "Rear unit detached")
  expect tab.value("List of messages") == "{before}\n1S11 rear unit detached"
  expect tab.texts(css("[data-train='1S11'] h2")) == ["09:12 Inverness"]
  expect tab.texts(css("[data-train='1S11'] .changes li"))
    == ["Was for Aberdeen and Inverness", "Was 10 coaches", "Reversed"]
  tab.click("Undo")
  expect tab.value("List of messages") == before
  expect tab.texts(css("[data-train='1S11'] h2")) == ["09:12 Inverness and Aberdeen"]
}

test "Undo leaves the messages alone if they've been rewritten" {
  tab = open_tab("/")
  tab.type("List of messages", "")
  report(tab, "2D15", "Arrives reversed")
  expect tab.value("List of messages") == "2D15 arrives reversed"
  tab.type("List of messages", "2D15 cancelled")
  tab.click("Undo")
  expect tab.value("List of messages") == "2D15 cancelled"
  expect tab.is_visible("The messages have changed since then, so nothing was undone.")
}

test "two tabs can report, undo and tell staff without losing each other's changes" {
  (ann, bo) = (open_tab("/"), open_tab("/"))
  ann.type("List of messages", "")
  report(ann, "2D15", "Arrives reversed")
  tell_staff(bo)
  show(bo, :cards)
  report(bo, "1H07", "Cancelled")
  expect ann.value("List of messages") == "2D15 arrives reversed\n1H07 cancelled"
  ann.click("Undo")

  // Bo's message has moved up a line, so Undo can't be sure of it.
  bo.click("Undo")
  expect bo.is_visible("The messages have changed since then, so nothing was undone.")
  for tab in [ann, bo] {
    expect tab.value("List of messages") == "1H07 cancelled"
    show(tab, :moves)
    expect tab.texts(css(".moved h2"))
      == ["1 passenger and 6 meeting points have changed since staff were last told"]
  }
}

test "starting again asks first, and can keep the station" {
  tab = open_tab("/")
  start_again(tab, "With no trains", "Cancel")
  expect tab.count(css("article")) == 4
  start_again(tab, "With no trains", "Erase")
  expect tab.is_visible("No trains yet") and tab.count(css(".left-out")) == 0
  paste_over(tab, :trains, "5Z01 23:59 Perth P1 west: R3")
  expect tab.texts(css(".point")) == ["Zone A at 15.5 m, coach 1", "Zone B at 69.5 m, coach 3"]
}

test "a station can be built from nothing" {
  tab = open_tab("/")
  start_again(tab, "With nothing at all", "Erase")
  expect tab.value("List of vehicles") == ""
  tab.type("List of vehicles", "W 20, wheelchair door 4")
  tab.press_in("List of vehicles", "enter")
  tab.paste("List of vehicles", "S 10, door 5")
  tab.click("Platforms")
  paste_over(tab, :platforms, "1 50, zones every 25, east stop 45")
  tab.click("Trains")
  paste_over(tab, :trains, "X 7:00 Rye 1 east: S ~W")
  expect tab.texts(css(".point")) == ["Zone A at 19 m, coach 2"]
  expect tab.texts(css(".needs .muted")) == ["None on this train.", "None on this train."]
}

test "starting again forgets what staff were told" {
  tab = open_tab("/")
  tell_staff(tab)
  start_again(tab, "With the example", "Erase")
  expect tab.texts(css(".moved h2"))
    == ["3 passengers and 14 meeting points have changed from the booked plan"]
}

test "the page fits a phone" {
  tab = open_tab("/")
  tab.resize(360, 740)
  expect not tab.overflows_horizontally(css("html"))
  show(tab, :moves)
  expect not tab.overflows_horizontally(css("html"))
}

test "clicking and typing at random never breaks the page" {
  set_time_limit(120s)
  open_tab("/").run_random_steps(40)
}

test "a printout has the cards and their warnings, and none of the controls" {
  tab = open_tab("/")
  tab.type("List of messages", "9Z99 reversed")
  controls: List<Text> = ["List of messages", "Report a change to 1S11", "Print"]
  expect controls.all(control => tab.is_visible(control))
  tab.set_printing(true)
  expect not controls.any(control => tab.is_visible(control))
  expect tab.is_visible(css(".left-out")) and tab.is_visible(css("[data-train='2D15'] .diagram"))
}

test "turning one unit isn't shown as a reversal" {
  tab = open_tab("/")
  tab.type("List of messages", "2N40 rear unit turned")
  expect tab.texts(css(".changes li")) == ["Order changed"]
}

test "the lists can be made wider" {
  tab = open_tab("/")
  tab.press_in("Width of the lists", "right")
  expect tab.bounding_box(css("aside")).width == 416.0
}
