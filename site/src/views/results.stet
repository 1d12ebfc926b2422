// What the lists convert to.
import widgets/tabs
import ../convert { Card }
import ../desk
import ../wording/lists { listed }
import ../wording/roster { warning }
import ./assists { Assists }
import ./card { TrainCard }
import ./editor { show_sheet }
import ./moved { Moved }

type Output = cards | moves | assists

pub view Results() {
  var output = Output.cards
  live trouble = warning(desk.assist_rows)

  <div class="results">
    <tabs.Tabs
      id="results"
      class="screen-only"
      aria-label="Results"
      items={Output.all}
      selected={@output}
      on.select={@output = value}
    >
      view label(item) {
        match item {
          :cards => {
            <Caption full="Platform cards" short="Cards"/>
            <span class="badge">"{desk.conversion.cards.size}"</span>
          }
          :moves => {
            <Caption full="Moved meeting points" short="Moved"/>
            <span class="badge" class.warning={desk.moved_count > 0}>"{desk.moved_count}"</span>
          }
          :assists => {
            "Assists "
            <span class="badge" class.danger={@trouble is not none}>"{desk.assist_rows.size}"</span>
          }
        }
      }
    </tabs.Tabs>
    <LeftOut/>
    <UnreadableRecord/>
    if @trouble is some(sentences) {
      <div class="alert danger trouble">
        <p><strong>{sentences}</strong></p>
        if @output != :assists {
          <button class="small screen-only" on.click={@output = :assists}>"See who"</button>
        }
      </div>
    }
    <tabs.Panel id="results" class="output">
      match @output {
        :cards => <Cards/>
        :moves => <Moved/>
        :assists => <Assists/>
      }
    </tabs.Panel>
  </div>
}

// The three tabs wouldn't fit across a phone in full.
view Caption(full: Str, short: Str) {
  <span class="wide-only">"{full} "</span><span class="narrow-only">"{short} "</span>
}

view Cards() {
  if desk.conversion.cards.is_empty() {
    <div class="empty">
      <h2>"No trains yet"</h2>
      <p>"List your vehicles and your platforms, and then the trains that use them."</p>
    </div>
  }
  for card in desk.conversion.cards key card.id() { <SteadyCard card={card}/> }
}

// Each keystroke converts every train afresh. A live value that comes out the same stops there, so
// only the cards that changed are drawn again.
view SteadyCard(card: Card) {
  live steady = card
  live known_points = desk.knowledge.points(card)
  live passengers = desk.assist_rows.filter(row => row.train == card.id())

  <TrainCard card={@steady} known_points={@known_points} passengers={@passengers}/>
}

// This is printed too, so that nobody takes an incomplete set of cards for a whole one.
view LeftOut() {
  problems = desk.conversion.problems

  // The first problem often causes the rest, as when a vehicle can't be read.
  (sheet, first) = problems.first() else return

  <div class="alert danger left-out">
    <p>
      <strong>"{problems.size.with_noun("line", "lines")} couldn't be used, "</strong>
      "so what's below may be wrong."
    </p>
    <button class="small screen-only" on.click={show_sheet(sheet)}>
      "See {sheet.label.lower_ascii()}, line {first.line.number}"
    </button>
  </div>
}

view UnreadableRecord() {
  if desk.unreadable_ids.is_empty() { return }

  <p class="alert danger unknown">
    "What staff were last told about {listed(desk.unreadable_ids)} can't be read, so the moved list may miss it. "
    "Give them every point on the card, and then press “Staff have been told”."
  </p>
}
