// The page's state: the supervisor's lists, which are kept in the browser, and what they convert
// to.
import json { Json }
import storage
import widgets/toasts
import ./convert { convert }
import ./example { example }
import ./reading/lines { lines_of }
import ./sheets { Sheet, Sheets }
import ./told/absences { Absences, after_edit, forgotten_ids }
import ./told/knowledge { Knowledge }
import ./told/roll { Roll }
import ./wording/moved_passengers { moved_passengers_in }
import ./wording/moved_points { moved_points_in }
import ./wording/roster { roster }

// `told_sheets` is the lists as they were when staff were last told. Keeping all of them means that
// any later edit shows as a move, including a message that's corrected or deleted.
data Saved { sheets: Sheets, told_sheets: Sheets? = none, absences: Absences = Absences() }
Saved is Json { told_sheets as "told" }

// Call this whenever the list of trains has changed from `before`.
fn Saved.note_absences(edit self, before: Str, now: Moment) {
  told_ids = Roll(@told_sheets?.trains else return).ids.keys()
  @absences = after_edit(@absences, told_ids, Roll(before), Roll(@sheets.trains), now)
}

live store = storage.slot("platform-positions", Saved { sheets: example })

pub live sheets = @store.value.sheets
pub live conversion = convert(@sheets)

// Finding clashes is slow, and this step spares it when a keystroke moves nobody.
live passengers = @conversion.passengers()
pub live assist_rows = roster(@passengers)

// Each of these is worked out again only when its own input changes, so a keystroke doesn't convert
// what staff were told.
live told_sheets = @store.value.told_sheets
live told_conversion = @told_sheets.map(convert)
live forgotten = forgotten_ids(@store.value.absences)
pub live knowledge = Knowledge(@told_conversion, @forgotten)

pub live moved_points = moved_points_in(@conversion.cards, @knowledge)
pub live moved_passengers = moved_passengers_in(@conversion, @knowledge)
pub live moved_count = @moved_passengers.size + @moved_points.size
pub live unreadable_ids = @knowledge.unreadable_ids(@conversion.cards)

// The list that the editor is showing.
pub var open_sheet = Sheet.messages

pub fn open(sheet: Sheet) { @open_sheet = sheet }

pub fn write(sheet: Sheet, text: Str) {
  now = Clock.now()
  @store.change(saved => {
    before = copy saved.sheets.trains
    saved.sheets.set(sheet, text)
    if sheet == :trains { saved.note_absences(before, now) }
  })
}

// Records what's on this screen, even if another tab has only just saved something newer. While a
// line of the trains is flagged, it records nothing and returns false.
pub fn mark_as_told() -> Bool {
  shown = @sheets
  if not convert(shown).problems_in(:trains).is_empty() { return false }
  record_as_told(shown)
  true
}

fn record_as_told(shown: Sheets) {
  // A listed train that had no card would lose what staff knew of it.
  proved require convert(shown).cards.size == lines_of(shown.trains).size

  now = Clock.now()
  @store.change(saved => {
    saved.told_sheets = copy shown
    saved.absences = Absences()

    // Another tab may have only just deleted a train.
    saved.note_absences(shown.trains, now)
  })
}

pub fn forget_told() {
  @store.change(saved => {
    saved.told_sheets = none
    saved.absences = Absences()
  })
}

pub action report(message: Text) {
  overlap if running

  @open_sheet = :messages
  index = @store.change(saved => saved.sheets.add_message(message))
  if not await toasts.show_with_button("Added “{message}”.", "Undo") { return }
  if not @store.change(saved => saved.sheets.remove_message(index, message)) {
    toasts.show("The messages have changed since then, so nothing was undone.", kind: :warning)
  }
}

// Also forgets what staff were told, which was about other trains.
pub fn start_with(lists: Sheets, first_sheet: Sheet) {
  @store.set(Saved { sheets: lists })
  @open_sheet = first_sheet
}
