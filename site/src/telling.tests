// How long the page keeps what staff were told, and what may erase it.
import test_tabs { BrowserTab, css, open_tab, wait }
import ./example { example }
import ./supervisor { moved_rows, open_with, rewrite, tell_staff }

with test_tabs

const without_1s11 = example.trains.lines()[1..].join("\n")

const reversed = "1S11 arrives reversed"
const diverted = "2D15 DIVERTED TO INVERNESS"

const zone_a = "Platform 1, zone A coach 10 at 35.5 m"
const zone_g = "Platform 1, zone G coach 10 at 248.5 m"

// The moved list has 1S11's six meeting points, and nothing else.
fn expect_1s11_to_move(tab: BrowserTab, from: Str, to: Str) {
  rows = moved_rows(tab)
  expect rows.size == 6 and rows.all(row => row.starts_with("09:12 1S11 |"))
  expect rows.any(row => row.contains("| Wheelchair door for Inverness | {from} | {to} |"))
}

// Returns the tab to go on in.
fn after_a_wait(tab: BrowserTab, time: Duration, is_left_open: Bool) -> BrowserTab {
  if not is_left_open { tab.close() }
  wait(time)
  if is_left_open { tab } else { open_tab("/") }
}

test "a train that has been gone for ten minutes is forgotten, and no other is" {
  first = open_with("{reversed}\n{diverted}")
  rewrite(first, :assists, "1S11 Mrs Reid: wheelchair, to Inverness")
  tell_staff(first)
  rewrite(first, :trains, without_1s11)
  rewrite(first, :messages, diverted)
  rewrite(first, :assists, "")
  expect first.count(css(".left-out")) == 1

  tab = after_a_wait(first, 11m, each(false, true))
  rewrite(tab, :trains, example.trains)
  expect moved_rows(tab) == []
  rewrite(tab, :messages, "{reversed}\n{diverted}")
  expect_1s11_to_move(tab, zone_a, zone_g)
}

test "a train that's back sooner, or is only flagged, isn't forgotten" {
  tab = open_with(reversed)
  tell_staff(tab)
  rewrite(tab, :trains, without_1s11)
  tab.reload()
  wait(9m)
  rewrite(tab, :trains, example.trains)
  expect moved_rows(tab) == []

  rewrite(tab, :trains, example.trains.replace("P1", "P9"))
  wait(1h)
  rewrite(tab, :trains, example.trains)
  expect moved_rows(tab) == []
  rewrite(tab, :messages, "")
  expect_1s11_to_move(tab, zone_g, zone_a)
}
