// A kind of vehicle: how long it is, where its doors are, and who boards at each.
import ./distance { Cm, metre }

pub const max_vehicle_length = 100 * metre
pub const max_room = 20

// How many wheelchairs, or how many bicycles, a coach takes.
pub type Room = Int where 1 <= it <= max_room

// The reasons for which staff meet someone at a door.
pub table Need | label: Str        | word: Str {
  wheelchair   | "Wheelchair door" | "wheelchair"
  bicycle      | "Bicycle space"   | "bicycle"
  first_class  | "First class"     | "first class"
}

// `along` runs from the end that leads when the vehicle isn't turned to the middle of the door.
pub data Door { along: Cm, needs: List<Need> = [] }

pub data Vehicle {
  code: Text,
  length: Cm,
  doors: List<Door>,
  is_locomotive: Bool = false,
  has_cafe: Bool = false,
  wheelchair_room: Room = 1,
  bicycle_room: Room = 2,
} where 0 < length <= max_vehicle_length

pub fn Vehicle.serves(self, need: Need) -> Bool { @doors.any(door => door.needs.has(need)) }

// Whether it takes this many people with one need.
pub fn Vehicle.takes(self, count: Int, need: Need) -> Bool {
  match need {
    :wheelchair => count <= @wheelchair_room
    :bicycle => count <= @bicycle_room
    :first_class => true
  }
}
