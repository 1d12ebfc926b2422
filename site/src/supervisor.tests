// What a supervisor does on the page and reads off it, for the page tests.
import test_tabs { BrowserTab, css, open_tab }
import ./sheets { Sheet }

pub fn rewrite(tab: BrowserTab, sheet: Sheet, text: Str) {
  field = "List of {sheet.label.lower_ascii()}"
  tab.click(css("#lists [role=tab]:nth-child({Int(sheet) + 1})"))
  tab.type(field, "")
  tab.paste(field, text)
}

pub type Output = cards | moves | assists

pub fn show(tab: BrowserTab, output: Output) {
  tab.click(css("#results [role=tab]:nth-child({Int(output) + 1})"))
}

// Each row of the moved list, with its cells between bars.
pub fn moved_rows(tab: BrowserTab) -> List<Text> {
  show(tab, :moves)
  cells = tab.texts(css(".moved td"))
  split = tab.count(css(".updates td"))
  cells[..split].chunks(4).map(row => row.join(" | "))
    + cells[split..].chunks(5).map(row => row.join(" | "))
}

// The example's station and trains, with no assists.
pub fn open_with(messages: Str) -> BrowserTab {
  tab = open_tab("/")
  rewrite(tab, :assists, "")
  rewrite(tab, :messages, messages)
  tab
}

pub fn tell_staff(tab: BrowserTab) {
  show(tab, :moves)
  tab.click("Staff have been told")
}
