// What the lists convert to.
import ../desk
import ../sheets { Sheet }
import ./card { TrainCard }
import ./editor { field_id }

pub view Results() {
  <div class="results">
    <LeftOut/>
    if desk.conversion.cards.is_empty() {
      <div class="empty">
        <h2>"No trains yet"</h2>
        <p>"List your vehicles and your platforms, and then the trains that use them."</p>
      </div>
    }
    for card in desk.conversion.cards key card.id() { <TrainCard card={card}/> }
  </div>
}

// This is printed too, so that nobody takes an incomplete set of cards for a whole one.
view LeftOut() {
  problems = desk.conversion.problems

  // The first problem often causes the rest, as when a vehicle can't be read.
  (sheet, first) = problems.first() else return

  <div class="alert danger left-out">
    <p>
      <strong>"{problems.size.with_noun("line", "lines")} couldn't be used, "</strong>
      "so what's below may be wrong."
    </p>
    <button class="small screen-only" on.click={show(sheet)}>
      "See {sheet.label.lower_ascii()}, line {first.line.number}"
    </button>
  </div>
}

fn show(sheet: Sheet) {
  desk.open(sheet)
  Window.focus(field_id)
}
