// How long the page keeps what staff were told, and what may erase it.
import json
import random
import test_tabs { BrowserTab, css, open_tab, wait }
import ../conversions { without_1s11 }
import ../example { example }
import ../sheets { Sheets }
import ../supervisor {
  moved_rows, open_older, open_saved, open_with, rewrite, start_again, tell_staff,
}

with test_tabs

const reversed = "1S11 arrives reversed"
const diverted = "2D15 DIVERTED TO INVERNESS"

const zone_a = "Platform 1, zone A coach 10 at 35.5 m"
const zone_g = "Platform 1, zone G coach 10 at 248.5 m"

// The moved list has 1S11's six meeting points, and nothing else.
fn expect_1s11_to_move(tab: BrowserTab, from: Str, to: Str) {
  rows = moved_rows(tab)
  expect rows.size == 6 and rows.all(row => row.starts_with("09:12 1S11 |"))
  expect rows.any(row => row.contains("| Wheelchair door for Inverness | {from} | {to} |"))
}

// Returns the tab to go on in.
fn after_a_wait(tab: BrowserTab, time: Duration, is_left_open: Bool) -> BrowserTab {
  if not is_left_open { tab.close() }
  wait(time)
  if is_left_open { tab } else { open_tab("/") }
}

test "a train that has been gone for ten minutes is forgotten, and no other is" {
  first = open_with(messages: "{reversed}\n{diverted}")
  rewrite(first, :assists, "1S11 Mrs Reid: wheelchair, to Inverness")
  tell_staff(first)
  rewrite(first, :trains, without_1s11)
  rewrite(first, :messages, diverted)
  rewrite(first, :assists, "")
  expect first.count(css(".left-out")) == 1

  tab = after_a_wait(first, 11m, each(false, true))
  rewrite(tab, :trains, example.trains)
  expect moved_rows(tab) == []
  rewrite(tab, :messages, "{reversed}\n{diverted}")
  expect_1s11_to_move(tab, zone_a, zone_g)
}

test "a train that's back sooner, or is only flagged, isn't forgotten" {
  tab = open_with(messages: reversed)
  tell_staff(tab)
  rewrite(tab, :trains, without_1s11)
  tab.reload()
  wait(9m)
  rewrite(tab, :trains, example.trains)
  expect moved_rows(tab) == []

  rewrite(tab, :trains, example.trains.replace("P1", "P9"))
  wait(1h)
  rewrite(tab, :trains, example.trains)
  expect moved_rows(tab) == []
  rewrite(tab, :messages, "")
  expect_1s11_to_move(tab, zone_g, zone_a)
}

test "a forgotten train's passengers are new when it returns, and another train's aren't" {
  tab = open_with(
    messages: "{reversed}\n2D15 arrives reversed",
    assists: "1S11 Mrs Reid: wheelchair, to Inverness\n2D15 Ms Gray: wheelchair, with Ann",
  )

  tell_staff(tab)
  rewrite(tab, :trains, without_1s11)
  wait(20m)
  rewrite(tab, :trains, example.trains)
  rows = moved_rows(tab)
  expect rows[0] == "09:12 1S11 | Mrs Reid | Not listed | {zone_g} wheelchair"
  expect rows.size == 7 and rows.all(row => row.starts_with("09:12 1S11 |"))
}

test "trains that are flagged for want of platforms aren't forgotten when their list is edited" {
  tab = open_with(messages: reversed)
  tell_staff(tab)
  rewrite(tab, :platforms, "")
  wait(2h)
  rewrite(tab, :trains, "{example.trains}\n\n")
  rewrite(tab, :platforms, example.platforms)
  expect tab.texts(css(".moved h2")) == ["Nothing has changed since staff were last told"]
}

test "a train that's forgotten isn't taken for one that an older record has flagged" {
  sheets = Sheets { ..example, messages: "", assists: "" }
  vehicles = example.vehicles.replace("bicycle door 16", "bikes 16")
  tab = open_older(sheets, Sheets { ..sheets, vehicles })
  warning = "What staff were last told about 1H07 can't be read"
  expect tab.has_text(css(".unknown"), warning)
  rewrite(tab, :trains, without_1s11)
  wait(11m)
  rewrite(tab, :trains, example.trains)
  expect tab.has_text(css(".unknown"), warning)
}

type Presence = listed | deleted | flagged

table Pause | minutes: Int {
  brief     | 1
  middling  | 5
  just_less | 9
  ten       | 10
  overnight | 900
}

// The trains are rewritten, staff may be told, and then some time passes.
data Spell { first: Presence, second: Presence, tells: Bool, pause: Pause, is_left_open: Bool }

// Opening the page is slow, so a few long runs are drawn, in place of hundreds of short ones.
fn drawn_spells(seed: Int) -> List<Spell> {
  var rng = random.new(seed), spells = List<Spell>()
  for _ in 0..40 {
    spells.push(Spell {
      first: Presence.all[rng.below(3)],
      second: Presence.all[rng.below(3)],
      tells: rng.below(3) > 0,
      pause: Pause.all[rng.below(5)],
      is_left_open: rng.below(3) > 0,
    })
  }

  spells
}

// A plain model of whether staff know that a train is reversed, and who's on it.
data Memory { id: Text, is_known: Bool = true, minutes_gone: Int = 0 }

fn line_for(id: Str, presence: Presence) -> Text {
  match presence {
    :listed => "{id} 09:00 Oban P3 east: R3"
    :flagged => "{id} 09:00 Oban P9 east: R3"
    :deleted => ""
  }
}

test "however trains come and go, the moved list has just those that staff don't know of" {
  set_time_limit(120s)
  var tab = open_with(messages: "1A reversed\n1A1 reversed")
  rewrite(tab, :trains, "{line_for("1A", :listed)}\n{line_for("1A1", :listed)}")
  rewrite(tab, :assists, "1A Al: bicycle\n1A1 Bo: bicycle")
  tell_staff(tab)
  var model = [Memory { id: "1A" }, Memory { id: "1A1" }]
  for spell in drawn_spells(each(0..4)) {
    lines = [spell.first, spell.second]
    rewrite(tab, :trains, "{line_for("1A", lines[0])}\n{line_for("1A1", lines[1])}")
    news = [0, 1].filter(at => lines[at] == :listed and not model[at].is_known)

    // Such a train has a row for its passenger, and one for each of its two doors.
    passengers = news.map(at => "09:00 {model[at].id}")
    expect moved_rows(tab).map(row => "{row.cut_text(" |").0}")
      == passengers + passengers.flat_map(train => [train, train])

    is_told = spell.tells and not news.is_empty() and not lines.has(:flagged)
    if is_told { tell_staff(tab) }
    tab = after_a_wait(tab, 1m * spell.pause.minutes, spell.is_left_open)
    for at, edit train in model {
      if is_told { train.is_known = lines[at] == :listed }
      train.minutes_gone = if lines[at] == :deleted {
        train.minutes_gone + spell.pause.minutes
      } else {
        0
      }

      if train.minutes_gone >= 10 { train.is_known = false }
    }
  }
}

test "a press while a train is away forgets it at once, and one after it's back records it again" {
  tab = open_with(messages: reversed)
  tell_staff(tab)
  rewrite(tab, :trains, without_1s11)
  rewrite(tab, :messages, "{reversed}\n2D15 cancelled")
  tell_staff(tab)
  rewrite(tab, :trains, example.trains)
  expect_1s11_to_move(tab, zone_a, zone_g)
  tell_staff(tab)
  expect moved_rows(tab) == []
}

test "a train may be deleted in one tab and put back in another" {
  (ann, bo) = (open_with(messages: reversed), open_tab("/"))
  tell_staff(ann)
  rewrite(bo, :trains, without_1s11)
  wait(9m)
  rewrite(ann, :trains, example.trains)
  expect moved_rows(bo) == []
  rewrite(ann, :trains, without_1s11)
  wait(10m)
  rewrite(bo, :trains, example.trains)
  for tab in [ann, bo] { expect_1s11_to_move(tab, zone_a, zone_g) }
}

test "a train that an older version of the page deleted counts as long gone, and the others don't" {
  told = Sheets { ..example, messages: "{reversed}\n2D15 reversed", assists: "" }
  tab = open_older(Sheets { ..told, trains: without_1s11 }, told)
  rewrite(tab, :trains, example.trains)
  expect_1s11_to_move(tab, zone_a, zone_g)
}

test "absences that an earlier version of the page saved are still read" {
  sheets = json.encode(Sheets { ..example, messages: reversed, assists: "" })
  absence = each(`"forgotten"`, `{"since":"2020-01-01T09:00:00Z"}`)
  tab = open_saved(
    `{"sheets":` + sheets + `,"told":` + sheets + `,"absences":{"1S11":` + absence + `}}`
  )
  rewrite(tab, :trains, example.trains)
  expect_1s11_to_move(tab, zone_a, zone_g)
  expect tab.texts(css(".moved h2")) == ["6 meeting points have changed since staff were last told"]
}

// Staff are waiting for 1S11 reversed, and haven't heard that it's been turned back.
fn open_with_six_untold_moves() -> BrowserTab {
  tab = open_with(messages: reversed)
  tell_staff(tab)
  rewrite(tab, :messages, "{reversed}\n{reversed}")
  expect_1s11_to_move(tab, zone_g, zone_a)
  tab
}

test "forgetting what staff were told asks first, and declining changes nothing" {
  tab = open_with_six_untold_moves()
  tab.click("Forget what staff were told")
  expect tab.is_visible(
    "The record of what staff were last told will be erased, and with it the 6 changes that they haven't heard of. The moved list will start again from the booked plan."
  )
  if each(true, false) { tab.click("Cancel") } else { tab.press("escape") }
  expect_1s11_to_move(tab, zone_g, zone_a)
  tab.reload()
  expect_1s11_to_move(tab, zone_g, zone_a)

  tab.click("Forget what staff were told")
  tab.click("Forget")
  expect tab.texts(css(".moved h2")) == ["Nothing has changed from the booked plan"]
}

test "it asks even if staff have heard of every change" {
  tab = open_with(messages: reversed)
  tell_staff(tab)
  tab.click("Forget what staff were told")
  expect tab.is_visible(
    "The record of what staff were last told will be erased. The moved list will start again from the booked plan."
  )
  tab.click("Forget")
  expect_1s11_to_move(tab, zone_a, zone_g)
}

test "starting again forgets what staff were told" {
  tab = open_tab("/")
  tell_staff(tab)
  start_again(tab, "With the example", "Erase")
  expect tab.texts(css(".moved h2"))
    == ["3 passengers and 14 meeting points have changed from the booked plan"]
}
