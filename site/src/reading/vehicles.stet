// Reads a vehicle, such as "DF 26 m, first class, wheelchair door 23, door 6".
import ../rules/distance { Cm, metre, metres }
import ../rules/vehicle { Door, Need, Room, Vehicle, max_room, max_vehicle_length }
import ./lines { Unreadable, clauses_of, key_words, name_and_length, read_count, read_distance }

const fillers: List<Text> = ["m", "at", "and", "class", "space"]

// A code starts with a letter, so that "3S" can only mean three of S.
pub fn read_code(word: Str) -> Text {
  code = word.upper_ascii()
  if code.get(0) is some('A'..='Z') and code.bytes.all(c => c is 'A'..='Z' | '0'..='9') {
    return code
  }

  fail Unreadable { why: "“{word}” isn't a code. Use letters and digits, starting with a letter." }
}

pub fn read_vehicle(text: Str) -> Vehicle {
  // A coach has doors, which are within its length, and a locomotive has none.
  claim if succeeds {
    result.is_locomotive == result.doors.is_empty()
      and every door in result.doors { 0 < door.along < result.length }
  }

  clauses = clauses_of(text)
  (code, length) = name_and_length(clauses)
    else fail Unreadable { why: "Start with a code and a length, as in “S 26 m, doors 2 24”." }

  var vehicle = bare_vehicle(read_code(code), read_distance(length))
  var is_all_first_class = false, rooms = Map<Need, Room>()
  for clause in clauses[1..] {
    words = key_words(clause, fillers)
    match words.map(word => word[..]) {
      ["first"] => is_all_first_class = true
      ["cafe" | "café" | "buffet"] => vehicle.has_cafe = true
      ["loco" | "locomotive"] => vehicle.is_locomotive = true
      ["door" | "doors", ..] => add_doors(edit vehicle, clause, none)
      ["wheelchair", ..] => add_doors(edit vehicle, clause, :wheelchair)
      ["bicycle" | "bicycles" | "bike" | "bikes", ..] => add_doors(edit vehicle, clause, :bicycle)
      ["first", ..] => add_doors(edit vehicle, clause, :first_class)
      ["room", ..] => add_room(edit rooms, clause)
      else => fail Unreadable {
        why: "“{clause}” isn't known. Try doors, wheelchair door, bicycle door, room for 2 wheelchairs, first class, cafe or locomotive.",
      }
    }
  }

  if is_all_first_class {
    for edit door in vehicle.doors { door.needs.push(:first_class) }
  }

  check_doors(vehicle)
  check_rooms(vehicle, rooms)
  vehicle.wheelchair_room = rooms.get(:wheelchair) else vehicle.wheelchair_room
  vehicle.bicycle_room = rooms.get(:bicycle) else vehicle.bicycle_room
  vehicle
}

fn bare_vehicle(code: Str, length: Cm) -> Vehicle {
  if not (metre <= length <= max_vehicle_length) {
    fail Unreadable { why: "A vehicle is from 1 m to {metres(max_vehicle_length)} long." }
  }

  Vehicle { code, length, doors: [] }
}

fn is_door(word: Str) -> Bool { word is "door" | "doors" }

// The first word says what kind of door, and the rest say where.
fn positions_in(clause: Str) -> List<Text> {
  words = key_words(clause, fillers)
  positions = words[1..].filter(word => not is_door(word))
  has_door = words.any(word => is_door(word))
  if positions.is_empty() {
    example = if has_door { clause } else { "{clause} door" }
    fail Unreadable { why: "Say how many metres along the door is, as in “{example} 2.5”." }
  }

  // The 6 is no more a position in "bikes 6 at door 7.5" than it is in "bikes 6".
  is_on_both_sides =
    words.find_where(word => is_door(word)) is some(at) and 1 < at <= positions.size
  if not has_door or is_on_both_sides {
    fail Unreadable {
      why: "“{clause}” could be a count. Give only where the door is, as in “wheelchair door 2.5” or “bicycle door 7.5”.",
    }
  }

  positions
}

// A door may be named twice.
fn add_doors(edit vehicle: Vehicle, clause: Str, need: Need?) {
  proved require every door in vehicle.doors { 0 < door.along < vehicle.length }
  claim every door in vehicle.doors { 0 < door.along < vehicle.length }

  for position in positions_in(clause) {
    along = read_distance(position)
    if not (0 < along < vehicle.length) {
      fail Unreadable {
        why: "A door at {metres(along)} isn't inside a vehicle of {metres(vehicle.length)}.",
      }
    }

    if not vehicle.doors.any(door => door.along == along) { vehicle.doors.push(Door { along }) }

    for edit door in vehicle.doors {
      if door.along == along and need is some(added) { door.needs.push(added) }
    }
  }
}

// Doors are never guessed, since a guess could put a meeting point where there's no door.
fn check_doors(vehicle: Vehicle) {
  if vehicle.is_locomotive and (vehicle.has_cafe or not vehicle.doors.is_empty()) {
    fail Unreadable { why: "A locomotive carries no passengers, so give only its length." }
  }

  if not vehicle.is_locomotive and vehicle.doors.is_empty() {
    fail Unreadable { why: "Say where its doors are, as in “, doors 2 18”, or add “, locomotive”." }
  }
}

// Reads "room for 2 wheelchairs".
fn add_room(edit rooms: Map<Need, Room>, clause: Str) {
  usage = Unreadable {
    why: "Write “{clause}” as “room for 2 wheelchairs” or “room for 1 bicycle”, with a number from 1 to {max_room}.",
  }

  words = key_words(clause, [])
  (count, need) = match words.map(word => word[..]) {
    ["room", "for", count, "wheelchair" | "wheelchairs"] => (count, Need.wheelchair)
    ["room", "for", count, "bicycle" | "bicycles" | "bike" | "bikes"] => (count, Need.bicycle)
    else => fail usage
  }

  if rooms.has(need) {
    fail Unreadable { why: "The room for {need.word}s is given twice. Give it just once." }
  }

  rooms[need] = Room.of(read_count(count) else fail usage) else fail usage
}

fn check_rooms(vehicle: Vehicle, rooms: Map<Need, Room>) {
  for need, _ in rooms {
    if not vehicle.serves(need) {
      fail Unreadable {
        why: "It has room for {need.word}s but no door for them. Add one, as in “{need.word} door 2.5”, or leave out the room.",
      }
    }
  }
}
