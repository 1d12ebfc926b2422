// A card's list of passengers, and the parts of a passenger's row that other lists share.
import ../rules/vehicle { Need }
import ../wording/roster { Meeting, Row }
import ./symbols { NeedSymbol }

pub view Passengers(rows: List<Row>) {
  <section class="passengers">
    <h3>"Passengers"</h3>
    <ul>
      for row in rows key row.id {
        <li>
          <Who name={row.name} need={row.meeting.need} detail={row.meeting.help()}/>
          <Whereabouts meeting={row.meeting}/>
          <Marks row={row}/>
        </li>
      }
    </ul>
  </section>
}

pub view Who(name: Str, need: Need, detail: Str = "") {
  <div class="who">
    <NeedSymbol need={need}/>
    <div><b>{name}</b><small>" {detail}"</small></div>
  </div>
}

pub view Whereabouts(meeting: Meeting) {
  <div class="whereabouts">
    if meeting.location is some(location) {
      <b>"Platform {location.platform}, zone {location.zone}"</b><small>" {location.detail}"</small>
    } else {
      <b class="unplaced">"Not placed"</b><small>" {meeting.why_not}"</small>
    }
  </div>
}

pub view Marks(row: Row) {
  <div class="marks">
    if row.reservation_mark() is some(mark) { <p class="reserved">{mark}</p> }
    if row.clash_mark() is some(mark) { <p class="clash">{mark}</p> }
  </div>
}
