// What a supervisor does on the page and reads off it, for the page tests.
import json
import test_tabs { BrowserTab, css, open_tab }
import ./sheets { Sheet, Sheets }

// The example's station and trains, with just these messages and assists.
pub fn open_with(messages: Str = "", assists: Str = "") -> BrowserTab {
  tab = open_tab("/")
  rewrite(tab, :assists, assists)
  rewrite(tab, :messages, messages)
  tab
}

// Opens the page on what an older version of it saved, which had no absences.
pub fn open_older(sheets: Sheets, told: Sheets) -> BrowserTab {
  open_saved(json.encode(Map.of([("sheets", sheets), ("told", told)], entry => entry)))
}

pub fn open_saved(saved: Str) -> BrowserTab {
  tab = open_tab("/")
  tab.store(:local, "platform-positions", saved)
  tab.reload()
  tab
}

pub fn open_list(tab: BrowserTab, sheet: Sheet) {
  tab.click(css("#lists [role=tab]:nth-child({Int(sheet) + 1})"))
}

// The list has to be open already.
pub fn paste_over(tab: BrowserTab, sheet: Sheet, text: Str) {
  field = "List of {sheet.label.lower_ascii()}"
  tab.type(field, "")
  tab.paste(field, text)
}

pub fn rewrite(tab: BrowserTab, sheet: Sheet, text: Str) {
  open_list(tab, sheet)
  paste_over(tab, sheet, text)
}

pub fn report(tab: BrowserTab, id: Str, change: Str) {
  tab.click("Report a change to {id}")
  tab.click(change)
}

pub fn start_again(tab: BrowserTab, choice: Str, answer: Str) {
  tab.click("Start again")
  tab.click(choice)
  tab.click(answer)
}

pub fn tell_staff(tab: BrowserTab) {
  show(tab, :moves)
  tab.click("Staff have been told")
}

pub type Output = cards | moves | assists

pub fn show(tab: BrowserTab, output: Output) {
  tab.click(css("#results [role=tab]:nth-child({Int(output) + 1})"))
}

// The text of each element on this train's card that `part` selects.
pub fn on_card(tab: BrowserTab, id: Str, part: Str) -> List<Text> {
  tab.texts(css("[data-train='{id}'] {part}"))
}

// Each row of the moved list, with its cells between bars.
pub fn moved_rows(tab: BrowserTab) -> List<Text> {
  show(tab, :moves)
  cells = tab.texts(css(".moved td"))
  split = tab.count(css(".moved-passengers td"))
  cells[..split].chunks(4).map(row => row.join(" | "))
    + cells[split..].chunks(5).map(row => row.join(" | "))
}
