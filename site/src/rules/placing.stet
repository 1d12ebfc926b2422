// Gives each of a train's booked passengers a meeting point, as far as there's room.
import ./assist { Assist }
import ./clock { Time }
import ./meeting { MeetingPoint }
import ./stop { Stop }

pub type Reason = cancelled | no_coach | no_door | full

pub type Placing = at(MeetingPoint) | not_placed(Reason)

// `time` is their train's.
pub data Passenger { assist: Assist, time: Time, placing: Placing }

pub fn Passenger.point(self) -> MeetingPoint? {
  if @placing is :at(point) { point } else { none }
}

// The coach that they reserved, if they aren't in it.
pub fn Passenger.lost_reservation(self) -> Int? {
  if @point()?.coach == @assist.reserved { none } else { @assist.reserved }
}

type Round = reserved | with_destination | any_portion

// The passengers stay in the order of `assists`.
pub fn place(assists: [Assist], stop: Stop) -> List<Passenger> {
  claim result.map(passenger => passenger.assist) == assists
  claim every passenger in result { passenger.time == stop.train.time }

  points = choose_points(assists, stop)
  List.filled_by(assists.size, at => {
    placing: Placing = if points[at] is some(point) {
      :at(point)
    } else {
      :not_placed(reason(assists[at], stop))
    }

    Passenger { assist: assists[at], time: stop.train.time, placing }
  })
}

fn choose_points(assists: [Assist], stop: Stop) -> List<MeetingPoint?> {
  var chosen = List<MeetingPoint?>.filled(assists.size, none)
  for round in Round.all {
    for at, assist in assists {
      if chosen[at] is none {
        chosen[at] = stop.points
          .filter(
            point => offers(round, point, assist)
              and suits(point, assist)
              and has_room(point, chosen, stop)
          )
          .min_by(point => point.coach)
      }
    }
  }

  chosen
}

fn offers(round: Round, point: MeetingPoint, assist: Assist) -> Bool {
  match round {
    :reserved => assist.reserved == point.coach
    :with_destination => assist.destination is not none
    :any_portion => assist.destination is none
  }
}

fn suits(point: MeetingPoint, assist: Assist) -> Bool {
  point.need == assist.need
    and (assist.destination is none or assist.destination == point.destination)
}

fn has_room(point: MeetingPoint, chosen: [MeetingPoint?], stop: Stop) -> Bool {
  taken =
    chosen.count(other => other is some(it) and it.coach == point.coach and it.need == point.need)
  stop.train.formation.coaches.any(
    coach => coach.number == point.coach and coach.vehicle.takes(taken + 1, point.need)
  )
}

fn reason(assist: Assist, stop: Stop) -> Reason {
  if stop.train.is_cancelled { return :cancelled }
  if assist.destination is some(place) and not stop.destinations().has(place) { return :no_coach }
  if stop.points.any(point => suits(point, assist)) { :full } else { :no_door }
}
