// The common messages that a card offers, so that they needn't be typed.
import ../reading/messages { apply }
import ../reading/station { Station }
import ../rules/train { Train }

// Only those that the converter would accept for this train are offered.
pub fn suggestions(train: Train, station: Station) -> List<Text> {
  if train.is_cancelled { return ["reinstated"] }
  var messages: List<Text> = [
    "arrives reversed",
    "front unit detached",
    "rear unit detached",
    "rear unit reversed",
  ]
  for platform in station.platforms {
    if platform.name != train.platform.name { messages.push("now platform {platform.name}") }
  }

  messages.push(if train.heading == :east { "now westbound" } else { "now eastbound" })
  messages.push("cancelled")
  messages.filter(message => is_accepted(message, train, station))
}

fn is_accepted(message: Str, train: Train, station: Station) -> Bool {
  _ = apply(message, train, station, :message([])) catch _ { return false }
  true
}
