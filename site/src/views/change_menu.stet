// A menu on each card, which adds a message about that train to the list.
import icons { Icon }
import widgets/menus
import ../desk
import ../rules/train { Train }
import ../wording/suggestions { suggestions }

pub view ChangeMenu(train: Train) {
  <menus.Menu class="small screen-only" aria-label="Report a change to {train.id}">
    view label() { "Report a change" <Icon name={icons.chevron_down}/> }
    for message in suggestions(train, desk.conversion.station) key message {
      <menus.MenuItem on.click={desk.report("{train.id} {message}")}>
        "{message[..1].upper_ascii()}{message[1..]}"
      </menus.MenuItem>
    }
  </menus.Menu>
}
