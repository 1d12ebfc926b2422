// The page's state: the supervisor's lists, which are kept in the browser, and what they convert
// to.
import json { Json }
import storage
import ./convert { convert }
import ./example { example }
import ./sheets { Sheet, Sheets }

data Saved { sheets: Sheets }
Saved is Json

live store = storage.slot("platform-positions", Saved { sheets: example })

pub live sheets = @store.value.sheets
pub live conversion = convert(@sheets)

// The list that the editor is showing.
pub var open_sheet = Sheet.messages

pub fn open(sheet: Sheet) { @open_sheet = sheet }

pub fn write(sheet: Sheet, text: Str) { @store.change(saved => saved.sheets.set(sheet, text)) }
