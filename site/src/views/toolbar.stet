// The buttons in the page's header.
import icons { Icon }
import widgets/dialog
import widgets/menus
import ../desk
import ../example { example }
import ../sheets { Sheets }

pub view Toolbar() {
  <div class="row">
    <menus.Menu class="small" aria-label="Start again">
      view label() {
        <Icon name={icons.rotate_ccw}/><span class="wide-only">"Start again"</span>
      }
      <menus.MenuItem on.click={start_again(:same_station)}>"With no trains"</menus.MenuItem>
      <menus.MenuItem on.click={start_again(:nothing)}>"With nothing at all"</menus.MenuItem>
      <menus.MenuItem on.click={start_again(:example)}>"With the example"</menus.MenuItem>
    </menus.Menu>
    <button class="small" aria-label="Print" on.click={Window.print()}>
      <Icon name={icons.printer}/><span class="wide-only">"Print"</span>
    </button>
  </div>
}

table Start    | warning: Str {
  same_station | "The trains, the messages and the assists will be erased. The vehicles and the platforms stay."
  nothing      | "All five lists will be erased."
  example      | "All five lists will be replaced by the example's."
}

action start_again(start: Start) {
  skip if running

  is_sure = await dialog.confirm(
    "Start again?",
    detail: start.warning,
    accept: "Erase",
    is_destructive: true,
  )
  if not is_sure { return }
  match start {
    :same_station =>
      desk.start_with(Sheets { ..desk.sheets, trains: "", messages: "", assists: "" }, :trains)
    :nothing => desk.start_with(Sheets {}, :vehicles)
    :example => desk.start_with(example, :messages)
  }
}
