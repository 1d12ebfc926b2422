// Compares the meeting points that staff were told about with those that there are now.
import ./meeting { MeetingPoint, has_one_per_coach_and_need }

// `to` is none if there's nowhere left to go.
pub data PointMove { from: MeetingPoint, to: MeetingPoint? }

// Whoever was waiting at one of these points could use the other.
pub fn serves_same_people(a: MeetingPoint, b: MeetingPoint) -> Bool {
  a.need == b.need and a.destination.key == b.destination.key
}

// A town may have been respelled since staff were told, so points can't be compared with `==`.
pub fn is_among(point: MeetingPoint, points: [MeetingPoint]) -> Bool {
  claim result == is_among_spec(point, points)

  points.any(other => {
    other.coach == point.coach and other.spot == point.spot and serves_same_people(other, point)
  })
}

fn replacement(from: MeetingPoint, now: [MeetingPoint]) -> MeetingPoint? {
  claim if result is some(to) {
    now.has(to) and serves_same_people(from, to) and is_best_choice(from, to, now)
  } else {
    every point in now { not serves_same_people(from, point) }
  }

  suitable = now.filter(point => serves_same_people(from, point))
  if suitable.first_where(point => point.coach == from.coach) is some(same) { return same }
  suitable.min_by(point => (point.spot.at - from.spot.at).abs())
}

pub fn point_moves(known: [MeetingPoint], now: [MeetingPoint]) -> List<PointMove> {
  // A point is listed once if it's no longer right, and only then.
  claim result.map(move => move.from) == known.filter(point => not is_among_spec(point, now))

  // Nobody is sent to the wrong kind of door, or to a coach that's going somewhere else. Nobody is
  // told that there's nowhere to go when there is.
  claim every move in result {
    if move.to is some(to) {
      now.has(to) and serves_same_people_spec(move.from, to)
    } else {
      every point in now { not serves_same_people_spec(move.from, point) }
    }
  }

  claim every move in result {
    if move.to is some(to) { is_best_choice(move.from, to, now) }
  }

  known
    .filter(point => not is_among(point, now))
    .map(from => PointMove { from, to: replacement(from, now) })
}

// The points that nobody has been told about, and that no move leads to.
pub fn new_points(known: [MeetingPoint], now: [MeetingPoint]) -> List<MeetingPoint> {
  claim every point in now {
    result.has(point)
      == not (is_among_spec(point, known) or point_moves(known, now).any(move => move.to == point))
  }

  // Nobody is told of a point that isn't there, or of one twice.
  claim every point in result { now.has(point) }
  claim if has_one_per_coach_and_need(now) { has_one_per_coach_and_need(result) }

  moves = point_moves(known, now)
  now.filter(point => not is_among(point, known) and not moves.any(move => move.to == point))
}

// The rest is what the claims above mean.

// This is kept apart from `serves_same_people`, so that a slip there would break the claims.
pub spec fn serves_same_people_spec(a: MeetingPoint, b: MeetingPoint) -> Bool {
  a.need == b.need and a.destination.key == b.destination.key
}

pub spec fn is_among_spec(point: MeetingPoint, points: [MeetingPoint]) -> Bool {
  any other in points {
    serves_same_people_spec(other, point)
      and other.coach == point.coach
      and other.spot == point.spot
  }
}

// Staff follow their own coach if they can, since seats are reserved in it. Otherwise they go to
// the nearest that will do.
pub spec fn is_best_choice(from: MeetingPoint, to: MeetingPoint, now: [MeetingPoint]) -> Bool {
  to.coach == from.coach or every other in now {
    if serves_same_people_spec(from, other) {
      other.coach != from.coach and gap(from, to) <= gap(from, other)
    }
  }
}

spec fn gap(a: MeetingPoint, b: MeetingPoint) -> Int {
  max(a.spot.at - b.spot.at, b.spot.at - a.spot.at)
}
