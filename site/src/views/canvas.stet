// The geometry of a platform diagram. It turns positions on the platform into the drawing's units.
import ../rules/distance { Cm }
import ../rules/layout { Layout }
import ../rules/meeting { MeetingPoint }
import ../rules/name { Name }

const usual_width = 1000
const max_width = 4000
const margin = 30

// A coach needs this much room for its number, and a pin this much to clear the next.
const least_coach_width = 48
const pin_spacing = 32

// The drawing covers the platform and all of the train, from `west` to `east`.
pub type Canvas { pub readonly width: Int, pub readonly west: Cm, pub readonly east: Cm }
  where west < east

// A train of many short vehicles gets a wider drawing, which scrolls.
pub fn Canvas.new(layout: Layout) -> Canvas {
  var west = 0, east = layout.platform.length, shortest = layout.platform.length
  for berth in layout.berths {
    (west, east) = (min(west, berth.west()), max(east, berth.east()))
    shortest = min(shortest, berth.coach.vehicle.length)
  }

  needed = (east - west) * least_coach_width / shortest + 2 * margin
  Canvas { width: needed.clamp(usual_width, max_width), west, east }
}

// It's rounded to a tenth of a unit, which keeps the markup short.
pub fn Canvas.length(self, distance: Cm) -> F64 {
  (F64(distance * (@width - 2 * margin) * 10) / F64(@east - @west)).round() / 10.0
}

pub fn Canvas.x(self, position: Cm) -> F64 { F64(margin) + @length(position - @west) }

// Lane 0 is nearest to the train.
pub data Pin { point: MeetingPoint, x: F64, lane: Int }

// Each pin goes in the first lane where it covers no other.
pub fn Canvas.pins(self, points: [MeetingPoint]) -> List<Pin> {
  var pins = List<Pin>()
  for point in points {
    x = @x(point.spot.at)
    var lane = 0
    while pins.any(pin => pin.lane == lane and (pin.x - x).abs() < F64(pin_spacing)) { lane += 1 }
    pins.push(Pin { point, x, lane })
  }

  pins
}

// Coaches that are next to each other and have the same destination, which share a label.
pub data Stretch { destination: Name, west: Cm, east: Cm }

pub fn stretches(layout: Layout) -> List<Stretch> {
  var found = List<Stretch>()
  for berth in layout.berths {
    if not berth.coach.is_numbered() { continue }
    if edit found.last() is some(last) and last.destination.key == berth.coach.destination.key {
      (last.west, last.east) = (min(last.west, berth.west()), max(last.east, berth.east()))
    } else {
      found.push(Stretch {
        destination: berth.coach.destination,
        west: berth.west(),
        east: berth.east(),
      })
    }
  }

  found
}

const letter_width = 8.5

pub fn label_width(label: Str) -> F64 { F64(label.char_count()) * letter_width }

// Cuts a label short if it would run into the next. The card's heading has it in full.
pub fn fitted(label: Str, width: F64) -> Text {
  room = (width / letter_width).to_int_clamped(4, 200) + 2
  if label.char_count() <= room { label } else { "{label.first_chars(room - 1)}…" }
}

expect fitted("Inverness", 70.0) == "Inverness" and fitted("Kyle of Lochalsh", 70.0) == "Kyle of L…"

// An outline that's `width` by `height`, with a sloping nose at either end that has a cab.
pub fn coach_outline(width: F64, height: F64, has_west_cab: Bool, has_east_cab: Bool) -> Text {
  slope = min(16.0, width / 4.0)
  (west, east) = (if has_west_cab { slope } else { 3.0 }, if has_east_cab { slope } else { 3.0 })
  (left, right) = (1.0, width - 1.0)
  "M{left} {height}V{west * 1.6}Q{left} 0 {left + west} 0H{right - east}Q{right} 0 {right} {east * 1.6}V{height}Z"
}
