// Which trains have a line in the list of trains, whether or not it's flagged.
import unicode
import ../reading/lines { lines_of }
import ../reading/trains { booked_id }

// `unclear` has the lines that don't start with an id and a time, in capitals.
pub type Roll { pub readonly ids: Set<Text> = Set(), unclear: List<Text> = [] }

pub fn Roll.new(trains: Str) -> Roll {
  var roll = Roll {}
  for line in lines_of(trains) {
    if booked_id(line.text) is some(id) {
      roll.ids.add(id)
    } else {
      roll.unclear.push(unicode.upper(line.text))
    }
  }

  roll
}

// An unclear line may be for any train whose id is in it.
pub fn Roll.has(self, id: Str) -> Bool { @ids.has(id) or @unclear.any(line => line.contains(id)) }
