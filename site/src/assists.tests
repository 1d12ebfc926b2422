// The booked passengers, as the page shows them.
import json
import test_tabs { BrowserTab, css, open_tab }
import ./example { example }
import ./sheets { Sheet, Sheets }

with test_tabs

fn rewrite(tab: BrowserTab, sheet: Sheet, text: Str) {
  field = "List of {sheet.label.lower_ascii()}"
  tab.click(css("#lists [role=tab]:nth-child({Int(sheet) + 1})"))
  tab.type(field, "")
  tab.paste(field, text)
}

// The example's station and trains, with no messages.
fn open_with(assists: Str) -> BrowserTab {
  tab = open_tab("/")
  rewrite(tab, :messages, "")
  rewrite(tab, :assists, assists)
  tab
}

fn flagged(tab: BrowserTab) -> List<Text> { tab.texts(css(".problems li strong")) }

test "assists that can't be used are flagged, and the others outlast a reload" {
  assists = """
    1S11 Mr Innes: wheelchair
    2N40 Mr Innes: wheelchair, bicycle
    2N40 Mr Innes: wheelchair, window seat
    9Z99 Mr Innes: bicycle
    2D15 Mr Innes: wheelchair
    2D15 MR INNES: bicycle
    """

  tab = open_with(assists)
  tab.reload()
  tab.click("See assists, line 1")
  expect tab.value("List of assists") == assists
  expect flagged(tab) == ["Line 1.", "Line 2.", "Line 3.", "Line 4.", "Line 6."]
}

test "a vehicle is flagged for room that it has no door for, for no room, or for a bare count" {
  (end, clause, line) = each(
    ("doors 7.5 15.5", "room for 2 wheelchairs", 10),
    ("bicycle door 15.5", "room for 0 bicycles", 11),
    ("bicycle door 15.5", "bikes 6", 11),
  )

  tab = open_with("")
  rewrite(tab, :vehicles, example.vehicles.replace(end, "{end}, {clause}"))
  expect flagged(tab).first() == "Line {line}."
}

// As the page saved them before it had assists.
fn old_lists(messages: Str) -> Map<Text, Text> {
  sheets = Sheets { ..example, messages }
  Map.of(Sheet.all.filter(it => it != :assists), it => ("{it.name}", sheets.text(it)))
}

test "lists that were saved earlier open with no assists" {
  saved = Map.of(["sheets", "told"], name => ("{name}", old_lists("2D15 cancelled")))
  tab = open_tab("/")
  tab.store(:local, "platform-positions", json.encode(saved))
  tab.reload()
  expect tab.value("List of messages") == "2D15 cancelled"
  tab.click(css("#lists [role=tab]", text: "Assists"))
  expect tab.value("List of assists") == ""
}

test "starting again with no trains erases their passengers too" {
  tab = open_with("2D15 Al: bicycle")
  for label in ["Start again", "With no trains", "Erase"] { tab.click(label) }
  tab.click(css("#lists [role=tab]", text: "Assists"))
  expect tab.value("List of assists") == ""
}
