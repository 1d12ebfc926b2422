// What a press of “Staff have been told” records, and what it refuses to.
import test_tabs { css, open_tab }
import ../conversions { without_1s11 }
import ../example { example }
import ../sheets { Sheet, Sheets }
import ../supervisor {
  moved_rows, open_older, open_with, paste_over, report, rewrite, show, tell_staff,
}

with test_tabs

test "once staff have been told, the list has only what has changed since" {
  tab = open_tab("/")
  tab.type("List of messages", "2D15 reversed")
  tell_staff(tab)
  expect tab.texts(css(".moved h2")) == ["Nothing has changed since staff were last told"]

  // The train is back as it was booked, but the staff are now standing in the wrong places.
  tab.type("List of messages", "")
  tab.reload()
  expect tab.count(css(".news")) == 2
  show(tab, :moves)
  expect tab.texts(css(".target"))
    == ["Platform 3, zone D coach 1 at 102.5 m", "Platform 3, zone B coach 3 at 48.5 m"]
  tab.click("Forget what staff were told")
  tab.click("Forget")
  expect tab.texts(css(".moved h2")) == ["Nothing has changed from the booked plan"]
}

test "once staff have been told, they hear who's newly placed, no longer listed or new" {
  tab = open_with(assists: "2N40 Mr Bell: wheelchair\n2N40 Ms Cole: coach 1, wheelchair")
  rewrite(tab, :messages, "2N40 rear unit detached")
  (coach_1, full) = (
    "Platform 3, zone B coach 1 at 47.5 m wheelchair",
    "Not placed It's full: there's no wheelchair room left for Glasgow. wheelchair",
  )

  rows = moved_rows(tab)
  expect rows.size == 6
    and rows[..2] == [
      "09:20 2N40 | Mr Bell | Platform 3, zone C coach 4 at 80.5 m wheelchair | {full}",
      "09:20 2N40 | Ms Cole | Platform 3, zone A coach 1 at 11.5 m wheelchair | {coach_1}",
    ]
  tab.click("Staff have been told")
  expect moved_rows(tab) == []
  rewrite(tab, :assists, "2N40 Mr Bell: wheelchair\n2D15 Al: bicycle")
  for _ in 0..2 {
    expect moved_rows(tab) == [
      "09:20 2N40 | Mr Bell | {full} | {coach_1}",
      "09:20 2N40 | Ms Cole | {coach_1} | No longer listed",
      "09:41 2D15 | Al | Not listed | Platform 3, zone B coach 3 at 48.5 m bicycle",
    ]
    tab.reload()
  }

  show(tab, :moves)
  expect tab.texts(css(".moved h2")) == ["3 passengers have changed since staff were last told"]
  tab.click("Staff have been told")
  expect moved_rows(tab) == []
}

test "what staff were told isn't forgotten while a train's line is flagged" {
  tab = open_with(messages: example.messages)
  rewrite(tab, :messages, "1S11 arrives reversed")
  tell_staff(tab)
  rewrite(tab, :trains, example.trains.replace("IC5 + IC5", "IC5 + IC6"))
  messages = "1S11 arrives reversed\n2N40 rear unit detached"
  rewrite(tab, :messages, messages)
  tab.click("Staff have been told")
  expect tab.texts(css(".moved h2")) == ["4 meeting points have changed since staff were last told"]
  expect tab.texts(css(".moved .alert")) == [
    "Mend or delete line 1 of the trains first. Until then, “Staff have been told” records nothing.",
  ]
  expect tab.is_focused("List of trains")

  paste_over(tab, :trains, example.trains)
  rewrite(tab, :messages, "{messages}\n1S11 arrives reversed")
  expect tab.count(css(".moved .alert")) == 0
  cells = tab.texts(css(".moved td"))
  expect (cells.size, cells.count(it => it == "09:12 1S11"), cells.count(it => it == "09:20 2N40"))
    == (50, 6, 4)
  expect cells[5..9] == [
    "09:12 1S11",
    "Wheelchair door for Aberdeen",
    "Platform 1, zone C coach 5 at 118.5 m",
    "Platform 1, zone E coach 5 at 165.5 m",
  ]
  tab.click("Staff have been told")
  expect tab.texts(css(".moved h2")) == ["Nothing has changed since staff were last told"]
}

test "no slip that flags a train's line lets the press record anything" {
  (sheet, right, wrong, line) = each(
    (Sheet.trains, "09:41", "09:61", 4),
    (Sheet.trains, "2D15", "1S11", 4),
    (Sheet.vehicles, "LOC 20.5", "LOC twenty", 3),
    (Sheet.platforms, "P3 150", "P3 15O", 2),
  )

  tab = open_tab("/")
  show(tab, :moves)
  rewrite(tab, sheet, example.text(sheet).replace(right, wrong))
  saved = tab.stored(:local, "platform-positions")
  tab.click("Staff have been told")
  expect tab.stored(:local, "platform-positions") == saved
  expect tab.has_text(css(".moved .alert"), "line {line} of the trains")
}

test "a flagged message, or a deleted train, doesn't stop the press" {
  tab = open_tab("/")
  tell_staff(tab)
  rewrite(tab, :trains, without_1s11)
  rewrite(tab, :messages, "1S11 arrives reversed\n2N40 rear unit detached\n2D15 reversed")
  expect tab.is_visible(css(".left-out"))
  tab.click("Staff have been told")
  expect tab.texts(css(".moved h2")) == ["Nothing has changed since staff were last told"]
}

test "the page says so if an older record of what staff were told has a flagged train" {
  sheets = Sheets { ..example, messages: "" }
  vehicles = example.vehicles.replace("bicycle door 16", "bikes 16")
  told = Sheets { ..example, vehicles, messages: "1H07 arrives reversed" }
  tab = open_older(sheets, told)
  expect tab.texts(css(".unknown")) == [
    "What staff were last told about 1H07 can't be read, so the moved list may miss it. Give them every point on the card, and then press “Staff have been told”.",
  ]
  tell_staff(tab)
  expect tab.count(css(".unknown")) == 0

  // A train that's added later was never theirs to know.
  rewrite(tab, :trains, "{example.trains}\n1Y41 10:15 Oban P2 west: R3")
  expect tab.count(css(".unknown")) == 0
}

test "two tabs can report, undo and tell staff without losing each other's changes" {
  (ann, bo) = (open_tab("/"), open_tab("/"))
  ann.type("List of messages", "")
  report(ann, "2D15", "Arrives reversed")
  tell_staff(bo)
  show(bo, :cards)
  report(bo, "1H07", "Cancelled")
  expect ann.value("List of messages") == "2D15 arrives reversed\n1H07 cancelled"
  ann.click("Undo")

  // Bo's message has moved up a line, so Undo can't be sure of it.
  bo.click("Undo")
  expect bo.is_visible("The messages have changed since then, so nothing was undone.")
  for tab in [ann, bo] {
    expect tab.value("List of messages") == "1H07 cancelled"
    show(tab, :moves)
    expect tab.texts(css(".moved h2"))
      == ["1 passenger and 6 meeting points have changed since staff were last told"]
  }
}

test "two tabs can list passengers and tell staff without losing each other's changes" {
  (ann, bo) = (open_with(assists: "2D15 Al: bicycle"), open_tab("/"))
  show(bo, :moves)
  rewrite(bo, :messages, "2D15 arrives reversed")
  bo.click("Staff have been told")
  rewrite(ann, :assists, "2D15 Al: bicycle, with Ann")
  coach_3 = "Platform 3, zone D coach 3 at 102.5 m bicycle"
  for tab in [ann, bo] {
    expect moved_rows(tab) == ["09:41 2D15 | Al | {coach_3} | {coach_3}, with Ann"]
  }
}
