// The list of every booked passenger, which can be narrowed to one member of staff.
import extra/data_table
import ../desk
import ../rules/name { Name }
import ../wording/roster { Row, rows_for, staff_in }
import ./copy_button { CopyButton }
import ./passengers { Marks, Whereabouts, Who }

pub view Assists() {
  var chosen: Name? = none
  live staff = staff_in(desk.assist_rows, @chosen)
  live rows = rows_for(@chosen, desk.assist_rows)

  <section class="assists result-list">
    <header>
      <h2>
        {@rows.size.with_noun("passenger", "passengers")}
        if @chosen is some(name) { " with {name.text}" }
      </h2>
      <div class="row screen-only">
        if not @staff.is_empty() {
          <select
            aria-label="Member of staff"
            value={@chosen?.key else ""}
            on.change={@chosen = @staff.first_where(name => name.key == value)}
          >
            <option value="">"All staff"</option>
            for name in @staff key name.key { <option value={name.key}>{name.text}</option> }
          </select>
        }
        if not @rows.is_empty() {
          <CopyButton text={@rows.map(row => row.line()).join("\n")} label="Copy the assists"/>
        }
      </div>
    </header>
    if @rows.is_empty() {
      <p class="muted">"Add a passenger to the list of assists, and their door is shown here."</p>
    } else {
      <Rows rows={@rows}/>
    }
  </section>
}

// No column sorts, so that the unplaced stay first and a copy is in the order that's shown.
view Rows(rows: List<Row>) {
  live columns = [
    data_table.column("name", "Passenger", sortable: false, cell_class: "card-top"),
    data_table.column("time", "Train", sortable: false, width: 80, cell_class: "card-top"),
    data_table.column("place", "Meet at", cell_class: "wrap", has_data: false),
    data_table.column("staff", "Staff", cell_class: "wrap", has_data: false),
  ]
  live table = data_table.table(rows, row => row.id, @columns, is_paged: false)

  <data_table.Table table={@table} label="Assists" class="in-pane">
    view cell(row, field) {
      match field {
        "time" => <div><b>{row.time}</b><small>" {row.train}"</small></div>
        "name" => <Who name={row.name} need={row.meeting.need} detail={row.meeting.need.word}/>
        "staff" => "{row.meeting.staff?.text else "—"}"
        else => <div><Whereabouts meeting={row.meeting}/><Marks row={row}/></div>
      }
    }
  </data_table.Table>
}
