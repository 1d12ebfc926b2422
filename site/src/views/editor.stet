// Where the five lists are pasted and corrected.
import extra/code_view
import widgets/tabs
import ../desk
import ../reading/lines { Problem }
import ../sheets { Sheet }
import ./guide { Guide, introduction }

const field_id = "sheet-field"

pub fn show_sheet(sheet: Sheet) {
  desk.open(sheet)
  Window.focus(field_id)
}

pub view Editor() {
  live sheet = desk.open_sheet
  live problems = desk.conversion.problems_in(@sheet)

  <tabs.Tabs
    id="lists"
    aria-label="Lists"
    items={Sheet.all}
    selected={@sheet}
    on.select={desk.open(value)}
  >
    view label(item) {
      {item.label}
      if not desk.conversion.problems_in(item).is_empty() {
        <span class="problem-dot" role="img" aria-label="has problems"></span>
      }
    }
  </tabs.Tabs>
  <tabs.Panel id="lists" class="sheet">
    <p class="introduction">{introduction(@sheet)}</p>
    <Field key={@sheet} sheet={@sheet} problems={@problems}/>
    <ul class="problems" aria-label="Problems" aria-live="polite">
      for problem in @problems key problem.line.number {
        <li><strong>"Line {problem.line.number}. "</strong>{problem.why}</li>
      }
    </ul>
    <Guide sheet={@sheet}/>
  </tabs.Panel>
}

view Field(sheet: Sheet, problems: List<Problem>) {
  live saved = desk.sheets.text(sheet)
  var text = desk.sheets.text(sheet)

  // The list can also be changed from a card, or in another tab.
  task follow_saved {
    restart on @saved

    @text = @saved
  }

  <code_view.CodeField
    id={field_id}
    aria-label="List of {sheet.label.lower_ascii()}"
    value={edit @text}
    marks={marks(@text, problems)}
    on.input={desk.write(sheet, value)}
  />
}

fn marks(text: Str, problems: [Problem]) -> List<code_view.Mark> {
  lines = text.lines()
  problems.filter_map(problem => {
    line = problem.line.number
    code_view.Mark { line, start: 0, end: (try lines.get(line - 1)).size }
  })
}
