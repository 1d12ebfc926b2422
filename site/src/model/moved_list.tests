// The moved list that the plain model would give staff. It shares no code with the page's.
import ./train { Model, Point }

fn whereabouts(point: Point) -> Text {
  "platform {point.track} zone {point.zone}, coach {point.coach} at {point.at} m"
}

fn why(was: Point, target: Point?, now: Model) -> Text {
  if target is some(to) and to.coach == was.coach {
    if to.track != was.track { return "The platform has changed." }
    return "It's {(to.at - was.at).abs()} m further {if to.at < was.at { "west" } else { "east" }}."
  }

  coach = was.coach
  match now.cars.first_where(car => car.number == coach) {
    _ if now.is_cancelled => "The train is cancelled."
    none => "Coach {coach} isn't in the train."
    some(car) if car.destination != was.destination =>
      "Coach {coach} now goes to {car.destination}."
    some(car) if car.is_locked => "Coach {coach} is locked."
    some(car) if car.serves(was.purpose) => "The platform doesn't reach that door of coach {coach}."
    else => "Coach {coach} no longer has one."
  }
}

// Stands someone at each point that staff were told of, and moves those who are in the wrong place.
// Any point that's still unstaffed is new.
pub fn expected_point_lines(id: Str, told: Model, now: Model) -> List<Text> {
  points = now.points()
  var lines = List<Text>(), staffed = List<Point>()
  for was in told.points() {
    target = points
      .filter(it => it.purpose == was.purpose and it.destination == was.destination)
      .sorted_by(it => (it.coach != was.coach, (it.at - was.at).abs()))
      .first()
    if target is some(to) { staffed.push(to) }
    if target == was { continue }
    order = target.map(to => "go to {whereabouts(to)}") else "no meeting point"
    lines.push("{heading(id, was)}: {order}. Was {whereabouts(was)}. {why(was, target, now)}")
  }

  for point in points.filter(it => not staffed.has(it)) {
    lines.push("{heading(id, point)}: go to {whereabouts(point)}. It's a new meeting point.")
  }

  lines
}

fn heading(id: Str, point: Point) -> Text {
  "09:00 {id}, {point.purpose.thing} for {point.destination}"
}
