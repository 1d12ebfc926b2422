// The page as a whole: its lists, its warnings, its toolbar and its layout.
import test_tabs { css, open_tab }
import ./supervisor { on_card, paste_over, rewrite, show, start_again }

with test_tabs

test "the example in README.md runs as shown" {
  tab = open_tab("/")
  start_again(tab, "With no trains", "Erase")
  rewrite(tab, :trains, "2D15 09:41 Dundee P3 east: R3")
  expect on_card(tab, "2D15", "[data-need=wheelchair] .point") == ["Zone D at 102.5 m, coach 1"]
  rewrite(tab, :messages, "2D15 arrives reversed")
  expect on_card(tab, "2D15", ".changes li") == ["Reversed"]
  expect on_card(tab, "2D15", ".needs :is(.point, .muted)")
    == ["Zone B at 48.5 m, coach 1", "Zone D at 102.5 m, coach 3", "None on this train."]
  expect on_card(tab, "2D15", ".announcement p") == [
    "Platform 3 for the 09:41 to Dundee. It has 3 coaches. They are in reverse order.",
    "Please wait in zones B to D.",
    "For the wheelchair door, wait in zone B for coach 1. For bicycles, wait in zone D for coach 3.",
  ]

  show(tab, :moves)
  expect tab.texts(css(".moved h2")) == ["2 meeting points have changed from the booked plan"]
  tab.click("Copy the list")
  expect (tab.copied() else "").lines() == [
    "09:41 2D15, wheelchair door for Dundee: go to platform 3 zone B, coach 1 at 48.5 m. Was platform 3 zone D, coach 1 at 102.5 m. It's 54 m further west.",
    "09:41 2D15, bicycle space for Dundee: go to platform 3 zone D, coach 3 at 102.5 m. Was platform 3 zone B, coach 3 at 48.5 m. It's 54 m further east.",
  ]
  tab.click("Staff have been told")
  expect tab.texts(css(".moved h2")) == ["Nothing has changed since staff were last told"]
}

test "a message that isn't understood is shown beside the list and on its card" {
  tab = open_tab("/")
  expect tab.count(css(".left-out")) == 0
  tab.type("List of messages", "# late running\n2D15 rear unit detached")
  expect tab.texts(css(".problems li")) == ["Line 2. The train is only one unit by then."]
  expect tab.texts(css("[data-train='2D15'] .refusal"))
    == ["This card leaves out the message on line 2. The train is only one unit by then."]
  expect tab.texts(css(".left-out p")) == ["1 line couldn't be used, so what's below may be wrong."]
}

test "a broken vehicle takes its trains away, and the warning leads to it" {
  tab = open_tab("/")
  tab.click("Vehicles")
  vehicles = tab.value("List of vehicles")
  paste_over(tab, :vehicles, vehicles.replace("LOC 20.5", "LOC twenty"))
  expect tab.count(css("article")) == 3
  tab.click(css("[role=tab]", text: "Platforms"))
  tab.click("See vehicles, line 15")
  expect tab.is_focused("List of vehicles")
  paste_over(tab, :vehicles, vehicles)
  expect tab.count(css("article")) == 4
}

test "each list has a tab with its name" {
  expect open_tab("/").texts(css("#lists [role=tab]"))
    == ["Messages", "Trains", "Vehicles", "Platforms", "Assists"]
}

test "the lists outlast a reload, and follow another tab" {
  tab = open_tab("/")
  tab.type("List of messages", "2D15 cancelled")
  tab.reload()
  expect tab.value("List of messages") == "2D15 cancelled"
  expect tab.texts(css(".changes li")) == ["Cancelled"]
  expect tab.count(css("[data-train='2D15'] .point")) == 0
  open_tab("/").type("List of messages", "2D15 now westbound")
  expect tab.value("List of messages") == "2D15 now westbound"
  expect tab.texts(css(".changes li")) == ["Was eastbound"]
}

test "starting again asks first, and can keep the station" {
  tab = open_tab("/")
  start_again(tab, "With no trains", "Cancel")
  expect tab.count(css("article")) == 4
  start_again(tab, "With no trains", "Erase")
  expect tab.is_visible("No trains yet") and tab.count(css(".left-out")) == 0
  paste_over(tab, :trains, "5Z01 23:59 Perth P1 west: R3")
  expect tab.texts(css(".point")) == ["Zone A at 15.5 m, coach 1", "Zone B at 69.5 m, coach 3"]
}

test "a station can be built from nothing" {
  tab = open_tab("/")
  start_again(tab, "With nothing at all", "Erase")
  expect tab.value("List of vehicles") == ""
  tab.type("List of vehicles", "W 20, wheelchair door 4")
  tab.press_in("List of vehicles", "enter")
  tab.paste("List of vehicles", "S 10, door 5")
  tab.click("Platforms")
  paste_over(tab, :platforms, "1 50, zones every 25, east stop 45")
  tab.click("Trains")
  paste_over(tab, :trains, "X 7:00 Rye 1 east: S ~W")
  expect tab.texts(css(".point")) == ["Zone A at 19 m, coach 2"]
  expect tab.texts(css(".needs .muted")) == ["None on this train.", "None on this train."]
}

test "the page fits a phone" {
  tab = open_tab("/")
  tab.resize(360, 740)
  expect not tab.overflows_horizontally(css("html"))
  show(tab, :moves)
  expect not tab.overflows_horizontally(css("html"))
}

test "clicking and typing at random never breaks the page" {
  set_time_limit(120s)
  open_tab("/").run_random_steps(40)
}

test "a printout has the cards and their warnings, and none of the controls" {
  tab = open_tab("/")
  tab.type("List of messages", "9Z99 reversed")
  controls: List<Text> = ["List of messages", "Report a change to 1S11", "Print"]
  expect controls.all(control => tab.is_visible(control))
  tab.set_printing(true)
  expect not controls.any(control => tab.is_visible(control))
  expect tab.is_visible(css(".left-out")) and tab.is_visible(css("[data-train='2D15'] .diagram"))
}

test "the lists can be made wider" {
  tab = open_tab("/")
  tab.press_in("Width of the lists", "right")
  expect tab.bounding_box(css("aside")).width == 416.0
}
