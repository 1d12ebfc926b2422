// A platform, with its lettered zones and its stopping marks. Positions on it are measured from its
// west end, which is where zone A starts.
import ./distance { Cm, metre }

pub const max_platform_length = 2000 * metre

// A door has some width, and a ramp needs room, so the middle of a door has to be this far inside.
pub const end_clearance = 1 * metre

const zone_letters = "ABCDEFGHIJKLMNOPQRSTUVWXYZ"
pub const max_zones = 26

pub table Heading | label: Str {
  east            | "eastbound"
  west            | "westbound"
}

// Where the front of a train stops, if it has this heading and no more than `cars` vehicles.
pub data Mark { heading: Heading, cars: Int, at: Cm }

pub data Platform { name: Text, length: Cm, zone_starts: List<Cm>, marks: List<Mark> }
  where 0 < length <= max_platform_length
    and 1 <= zone_starts.size <= max_zones
    and marks.all(mark => 0 <= mark.at <= length)

// Picks the mark for the shortest trains that this one counts among.
pub fn Platform.mark_for(self, heading: Heading, cars: Int) -> Mark? {
  spec suitable = @marks.filter(mark => mark.heading == heading and cars <= mark.cars)
  claim (result is none) == suitable.is_empty()
  claim if result is some(chosen) {
    suitable.has(chosen) and suitable.all(other => chosen.cars <= other.cars)
  }

  @marks.filter(mark => mark.heading == heading and cars <= mark.cars).min_by(mark => mark.cars)
}

pub fn Platform.reaches(self, door: Cm) -> Bool { end_clearance <= door <= @length - end_clearance }

// A boundary belongs to the zone that starts there. A position past either end gets that end's
// zone.
pub fn Platform.zone_at(self, position: Cm) -> Size {
  claim result < @zone_starts.size
  claim result == 0 or @zone_starts[result] <= position
  claim every later in result + 1..@zone_starts.size { position < @zone_starts[later] }

  @zone_starts.find_last_where(start => start <= position) else 0
}

pub fn Platform.zone_end(self, zone: Size) -> Cm { @zone_starts.get(zone + 1) else @length }

pub fn zone_letter(zone: Size) -> Str { zone_letters[zone..zone + 1] }

// A place where someone can stand at a door. Only `Platform.spot` can make one. It holds just what
// staff are told, so correcting something else about the platform doesn't count as moving it.
pub type Spot { pub readonly platform: Text, pub readonly zone: Text, pub readonly at: Cm }

pub fn Platform.spot(self, at: Cm) -> Spot? {
  claim (result is not none) == (at >= 1 * metre and @length - at >= 1 * metre)
  claim if result is some(spot) {
    spot.at == at and spot.platform == @name and spot.zone == zone_letter(@zone_at(at))
  }

  if @reaches(at) {
    Spot { platform: @name, zone: zone_letter(@zone_at(at)), at }
  } else {
    none
  }
}
