// The list of staff meeting points that have moved.
import icons { Icon }
import extra/data_table
import ../desk
import ../wording/briefing { Entry, Place }
import ./copy_button { CopyButton }
import ./editor { show_sheet }
import ./symbols { NeedSymbol }

pub view Moved() {
  live since = if desk.has_told { "since staff were last told" } else { "from the booked plan" }
  live count = desk.moves.size
  live has_news = @count > 0 or not desk.unknown.is_empty()

  <section class="moved result-list">
    <header>
      <h2>
        match @count {
          0 => "Nothing has changed {@since}"
          1 => "1 meeting point has changed {@since}"
          else => "{@count} meeting points have changed {@since}"
        }
      </h2>
      <div class="row screen-only">
        if desk.has_told {
          <button class="ghost small" on.click={desk.compare_with_plan()}>
            "Compare with the booked plan"
          </button>
        }
        if @count > 0 {
          <CopyButton
            text={desk.moves.map(entry => entry.line()).join("\n")}
            label="Copy the list"
          />
        }
        if @has_news {
          <button
            class="primary small"
            on.click={if not desk.mark_as_told() { show_sheet(:trains) }}
          >
            <Icon name={icons.check}/>"Staff have been told"
          </button>
        }
      </div>
    </header>
    if @has_news and desk.conversion.problems_in(:trains).first() is some(problem) {
      <p class="alert warning screen-only">
        "Mend or delete line {problem.line.number} of the trains first. Until then, “Staff have been told” records nothing."
      </p>
    }
    if @count == 0 {
      <p class="muted">
        "When a change moves a wheelchair, bicycle or first class door, it's listed here."
      </p>
    } else {
      <Entries/>
    }
  </section>
}

view Entries() {
  live columns = [
    data_table.column("time", "Train", width: 80, cell_class: "card-top"),
    data_table.column("need", "Meeting point", cell_class: "card-top"),
    data_table.column("was", "Was", has_data: false),
    data_table.column("now", "Go to", has_data: false),
    data_table.column("why", "Why", sortable: false, cell_class: "wrap"),
  ]
  live table = data_table.table(desk.moves, entry => entry.id, @columns, is_paged: false)

  <data_table.Table table={@table} label="Moved meeting points" class="in-pane">
    view cell(entry, field) {
      match field {
        "time" => <div><b>{entry.time}</b><small>" {entry.train}"</small></div>
        "need" => <div class="need">
          <NeedSymbol need={entry.need}/>
          <div>{entry.need.label}<small>" for {entry.destination}"</small></div>
        </div>
        "was" => if entry.was is some(place) { <Where place={place}/> } else { "—" }
        "now" => if entry.now is some(place) {
          <Where place={place} is_target/>
        } else {
          <b class="nowhere">"No meeting point"</b>
        }
        else => "{entry.why}"
      }
    }
  </data_table.Table>
}

view Where(place: Place, is_target: Bool = false) {
  <div class.target={is_target}>
    "Platform {place.platform}, zone {place.zone}"<small>" {place.detail}"</small>
  </div>
}
