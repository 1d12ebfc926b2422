import test_tabs { css, open_tab }
import ../supervisor { report }

with test_tabs

test "a card offers only the changes that could apply to its train" {
  tab = open_tab("/")
  tab.click("Report a change to 2N40")
  expect tab.texts(css("[role=menuitem]"))
    == ["Arrives reversed", "Now platform 1", "Now platform 2", "Now eastbound", "Cancelled"]
  tab.click("Cancelled")
  tab.click("Report a change to 2N40")
  expect tab.texts(css("[role=menuitem]")) == ["Reinstated"]
}

test "a change from a card is added to the messages, and can be undone" {
  tab = open_tab("/")
  before = tab.value("List of messages")
  tab.click("Trains")
  report(tab, "1S11", "Rear unit detached")
  expect tab.value("List of messages") == "{before}\n1S11 rear unit detached"
  expect tab.texts(css("[data-train='1S11'] h2")) == ["09:12 Inverness"]
  expect tab.texts(css("[data-train='1S11'] .changes li"))
    == ["Was for Aberdeen and Inverness", "Was 10 coaches", "Reversed"]
  tab.click("Undo")
  expect tab.value("List of messages") == before
  expect tab.texts(css("[data-train='1S11'] h2")) == ["09:12 Inverness and Aberdeen"]
}

test "Undo leaves the messages alone if they've been rewritten" {
  tab = open_tab("/")
  tab.type("List of messages", "")
  report(tab, "2D15", "Arrives reversed")
  expect tab.value("List of messages") == "2D15 arrives reversed"
  tab.type("List of messages", "2D15 cancelled")
  tab.click("Undo")
  expect tab.value("List of messages") == "2D15 cancelled"
  expect tab.is_visible("The messages have changed since then, so nothing was undone.")
}
