// The five lists that a supervisor pastes in, as plain text.
import json { Json }

pub table Sheet | label: Str {
  messages      | "Messages"
  trains        | "Trains"
  vehicles      | "Vehicles"
  platforms     | "Platforms"
  assists       | "Assists"
}

pub data Sheets {
  messages: Text = "",
  trains: Text = "",
  vehicles: Text = "",
  platforms: Text = "",
  assists: Text = "",
}

pub Sheets is Json

pub fn Sheets.text(self, sheet: Sheet) -> Text {
  match sheet {
    :messages => @messages
    :trains => @trains
    :vehicles => @vehicles
    :platforms => @platforms
    :assists => @assists
  }
}

pub fn Sheets.set(edit self, sheet: Sheet, text: Str) {
  match sheet {
    :messages => @messages = text
    :trains => @trains = text
    :vehicles => @vehicles = text
    :platforms => @platforms = text
    :assists => @assists = text
  }
}

// Returns the index of the new line, for `remove_message`.
pub fn Sheets.add_message(edit self, message: Str) -> Size {
  var lines = @messages.trim_end().lines().map(line => "{line}")
  lines.push(message)
  @messages = lines.join("\n")
  lines.size - 1
}

// The order of messages matters, so a line that's the same but is somewhere else won't do.
pub fn Sheets.remove_message(edit self, index: Size, message: Str) -> Bool {
  var lines = @messages.lines().map(line => "{line}")
  if lines.get(index) != message { return false }
  _ = lines.remove(index)
  @messages = lines.join("\n")
  true
}
