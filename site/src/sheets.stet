// The four lists that a supervisor pastes in, as plain text.
import json { Json }

pub table Sheet | label: Str {
  messages      | "Messages"
  trains        | "Trains"
  vehicles      | "Vehicles"
  platforms     | "Platforms"
}

pub data Sheets {
  messages: Text = "",
  trains: Text = "",
  vehicles: Text = "",
  platforms: Text = "",
}

pub Sheets is Json

pub fn Sheets.text(self, sheet: Sheet) -> Text {
  match sheet {
    :messages => @messages
    :trains => @trains
    :vehicles => @vehicles
    :platforms => @platforms
  }
}

pub fn Sheets.set(edit self, sheet: Sheet, text: Str) {
  match sheet {
    :messages => @messages = text
    :trains => @trains = text
    :vehicles => @vehicles = text
    :platforms => @platforms = text
  }
}
