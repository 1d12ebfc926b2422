// The list of passengers and staff meeting points that have moved.
import icons { Icon }
import extra/data_table
import widgets/dialog
import ../desk
import ../wording/lists { listed }
import ../wording/location { Location }
import ../wording/roster { Meeting }
import ./copy_button { CopyButton }
import ./editor { show_sheet }
import ./passengers { Whereabouts, Who }
import ./symbols { NeedSymbol }

pub view Moved() {
  live since = if desk.knowledge.has_been_told {
    "since staff were last told"
  } else {
    "from the booked plan"
  }

  live count = desk.moved_count
  live has_news = @count > 0 or not desk.unreadable_ids.is_empty()

  <section class="moved result-list">
    <header>
      <h2>"{what_has_changed(desk.moved_passengers.size, desk.moved_points.size)} {@since}"</h2>
      <div class="row screen-only">
        if desk.knowledge.has_been_told {
          <button class="ghost small" on.click={ask_to_forget()}>
            "Forget what staff were told"
          </button>
        }
        if @count > 0 {
          <CopyButton
            text={
              (
                desk.moved_passengers.map(row => row.line())
                  + desk.moved_points.map(row => row.line())
              ).join("\n")
            }
            label="Copy the list"
          />
        }
        if @has_news {
          <button
            class="primary small"
            on.click={if not desk.mark_as_told() { show_sheet(:trains) }}
          >
            <Icon name={icons.check}/>"Staff have been told"
          </button>
        }
      </div>
    </header>
    if @has_news and desk.conversion.problems_in(:trains).first() is some(problem) {
      <p class="alert warning screen-only">
        "Mend or delete line {problem.line.number} of the trains first. Until then, “Staff have been told” records nothing."
      </p>
    }
    if @count == 0 {
      <p class="muted">
        "When a change moves a wheelchair, bicycle or first class door, or a passenger, it's listed here."
      </p>
    }
    if not desk.moved_passengers.is_empty() { <MovedPassengers/> }
    if not desk.moved_points.is_empty() { <MovedPoints/> }
  </section>
}

action ask_to_forget() {
  skip if running

  untold = if desk.moved_count == 0 {
    ""
  } else {
    ", and with it the {desk.moved_count.with_noun("change", "changes")} that they haven't heard of"
  }

  is_sure = await dialog.confirm(
    "Forget what staff were told?",
    detail: "The record of what staff were last told will be erased{untold}. The moved list will start again from the booked plan.",
    accept: "Forget",
    is_destructive: true,
  )
  if is_sure { desk.forget_told() }
}

fn what_has_changed(passengers: Size, points: Size) -> Text {
  var counts = List<Text>()
  if passengers > 0 { counts.push(passengers.with_noun("passenger", "passengers")) }
  if points > 0 {
    counts.push(points.with_noun("meeting point", "meeting points"))
  }

  match passengers + points {
    0 => "Nothing has changed"
    1 => "{listed(counts)} has changed"
    else => "{listed(counts)} have changed"
  }
}

// These have a table of their own, so that they stay on top however the meeting points are sorted.
view MovedPassengers() {
  live columns = [
    data_table.column("time", "Train", sortable: false, width: 80, cell_class: "card-top"),
    data_table.column("name", "Passenger", sortable: false, cell_class: "card-top"),
    data_table.column("was", "Was", cell_class: "wrap", has_data: false),
    data_table.column("now", "Now", cell_class: "wrap", has_data: false),
  ]
  live table = data_table.table(desk.moved_passengers, row => row.id, @columns, is_paged: false)

  <div class="moved-passengers">
    <data_table.Table table={@table} label="Changed passengers" class="in-pane">
      view cell(row, field) {
        match field {
          "time" => <div><b>{row.time}</b><small>" {row.train}"</small></div>
          "name" => <Who name={row.name} need={row.need}/>
          "was" => <Arrangement meeting={row.was} otherwise="Not listed" class="was"/>
          else => <Arrangement meeting={row.now} otherwise="No longer listed"/>
        }
      }
    </data_table.Table>
  </div>
}

view Arrangement(meeting: Meeting?, otherwise: Str, ...div) {
  <div ...>
    if meeting is some(it) {
      <Whereabouts meeting={it}/><small class="help">" {it.help()}"</small>
    } else {
      <b>{otherwise}</b>
    }
  </div>
}

view MovedPoints() {
  live columns = [
    data_table.column("time", "Train", width: 80, cell_class: "card-top"),
    data_table.column("need", "Meeting point", cell_class: "card-top"),
    data_table.column("was", "Was", has_data: false),
    data_table.column("now", "Go to", has_data: false),
    data_table.column("why", "Why", sortable: false, cell_class: "wrap"),
  ]
  live table = data_table.table(desk.moved_points, row => row.id, @columns, is_paged: false)

  <data_table.Table table={@table} label="Moved meeting points" class="in-pane">
    view cell(row, field) {
      match field {
        "time" => <div><b>{row.time}</b><small>" {row.train}"</small></div>
        "need" => <div class="need">
          <NeedSymbol need={row.need}/>
          <div>{row.need.label}<small>" for {row.destination.text}"</small></div>
        </div>
        "was" => if row.was is some(location) { <Where location={location}/> } else { "—" }
        "now" => if row.now is some(location) {
          <Where location={location} is_target/>
        } else {
          <b class="nowhere">"No meeting point"</b>
        }
        else => "{row.why}"
      }
    }
  </data_table.Table>
}

view Where(location: Location, is_target: Bool = false) {
  <div class.target={is_target}>
    "Platform {location.platform}, zone {location.zone}"<small>" {location.detail}"</small>
  </div>
}
