// Gives each of a train's booked passengers a meeting point, as far as there's room.
import ./assist { Assist }
import ./clock { Time }
import ./meeting { MeetingPoint, is_at_door_of }
import ./stop { Stop }
import ./vehicle { Need }

pub type Reason = cancelled | no_coach | no_door | full

pub type Placing = at(MeetingPoint) | not_placed(Reason)

// `time` is their train's.
pub data Passenger { assist: Assist, time: Time, placing: Placing }

pub fn Passenger.point(self) -> MeetingPoint? {
  if @placing is :at(point) { point } else { none }
}

// The coach that they reserved, if they aren't in it.
pub fn Passenger.lost_reservation(self) -> Int? {
  if @point()?.coach == @assist.reserved { none } else { @assist.reserved }
}

type Round = reserved | with_destination | any_portion

// The passengers stay in the order of `assists`.
pub fn place_passengers(assists: [Assist], stop: Stop) -> List<Passenger> {
  claim result.map(passenger => passenger.assist) == assists
  claim is_sound(result, stop)
  claim leaves_nobody_out(result, stop)

  // Nobody is put in a coach that's locked, off the platform or going somewhere else.
  claim every passenger in result {
    if passenger.placing is :at(point) {
      any berth in stop.layout.berths {
        is_at_door_of(point, berth, stop.train.platform)
          and (passenger.assist.destination is none
            or passenger.assist.destination?.key == berth.coach.destination.key)
      }
    }
  }

  // Everyone starts with the reason that they'll have if no round places them.
  var passengers = assists.map(assist => {
    Passenger { assist, time: stop.train.time, placing: :not_placed(reason(assist, stop)) }
  })

  place_round(edit passengers, :reserved, stop)
  place_round(edit passengers, :with_destination, stop)
  place_round(edit passengers, :any_portion, stop)
  passengers
}

fn place_round(edit passengers: List<Passenger>, round: Round, stop: Stop) {
  proved require is_sound(passengers, stop)
  claim is_sound(passengers, stop) and only_adds(old passengers, passengers)
  claim every passenger in passengers { has_had_turn(passenger, round, passengers, stop) }

  for at in 0..passengers.size {
    invariant is_sound(passengers, stop) and only_adds(old passengers, passengers)
    invariant every done in 0..at { has_had_turn(passengers[done], round, passengers, stop) }

    if passengers[at].placing is :not_placed(_)
        and best_point(passengers[at].assist, round, passengers, stop) is some(point) {
      passengers[at].placing = :at(point)
    }
  }
}

fn best_point(assist: Assist, round: Round, passengers: [Passenger], stop: Stop) -> MeetingPoint? {
  claim if result is some(best) {
    stop.points.has(best)
      and offers(round, best, assist)
      and will_do(best, assist, passengers, stop)
  }

  // It's the lowest-numbered coach that will do.
  claim every point in stop.points {
    if offers(round, point, assist) and will_do(point, assist, passengers, stop) {
      result is some(best) and best.coach <= point.coach
    }
  }

  stop.points
    .filter(
      point => offers(round, point, assist)
        and suits(point, assist)
        and has_room(point, passengers, stop)
    )
    .min_by(point => point.coach)
}

fn offers(round: Round, point: MeetingPoint, assist: Assist) -> Bool {
  match round {
    :reserved => assist.reserved == point.coach
    :with_destination => assist.destination is not none
    :any_portion => assist.destination is none
  }
}

fn suits(point: MeetingPoint, assist: Assist) -> Bool {
  point.need == assist.need
    and (assist.destination is none or assist.destination?.key == point.destination.key)
}

fn has_room(point: MeetingPoint, passengers: [Passenger], stop: Stop) -> Bool {
  taken = passengers.count(other => {
    other.placing is :at(theirs) and theirs.coach == point.coach and other.assist.need == point.need
  })

  stop.train.formation.coaches.any(coach => {
    coach.number == point.coach and coach.vehicle.takes(taken + 1, point.need)
  })
}

fn reason(assist: Assist, stop: Stop) -> Reason {
  claim is_first_reason(result, assist, stop)

  if stop.train.is_cancelled { return :cancelled }
  if assist.destination is some(town) and not town.is_in(stop.destinations()) { return :no_coach }
  if stop.points.any(point => suits(point, assist)) { :full } else { :no_door }
}

// The rest is what the claims above mean.

spec fn is_for(point: MeetingPoint, assist: Assist) -> Bool {
  point.need == assist.need
    and if assist.destination is some(destination) { point.destination.key == destination.key }
}

// How many with this need are placed in the coach that has this number.
spec fn load(passengers: [Passenger], number: Int, need: Need) -> Int {
  passengers.count(other => {
    other.placing is :at(point) and point.coach == number and other.assist.need == need
  })
}

spec fn will_do(point: MeetingPoint, assist: Assist, passengers: [Passenger], stop: Stop) -> Bool {
  is_for(point, assist) and any coach in stop.train.formation.coaches {
    coach.number == point.coach and match point.need {
      :wheelchair => load(passengers, point.coach, :wheelchair) < coach.vehicle.wheelchair_room
      :bicycle => load(passengers, point.coach, :bicycle) < coach.vehicle.bicycle_room
      :first_class => true
    }
  }
}

spec fn is_first_reason(why: Reason, assist: Assist, stop: Stop) -> Bool {
  goes_there = if assist.destination is some(destination) { stop.goes_to(destination) }
  has_door = any point in stop.points { is_for(point, assist) }
  match why {
    :cancelled => stop.train.is_cancelled
    :no_coach => not stop.train.is_cancelled and not goes_there
    :no_door => not stop.train.is_cancelled and goes_there and not has_door
    :full => not stop.train.is_cancelled and goes_there and has_door
  }
}

// Everyone is at a current meeting point for their need and destination, or else has the first
// reason that applies. No coach has more wheelchairs or bicycles than it has room for.
pub spec fn is_sound(passengers: [Passenger], stop: Stop) -> Bool {
  (every passenger in passengers {
    passenger.time == stop.train.time and match passenger.placing {
      :at(point) => stop.points.has(point) and is_for(point, passenger.assist)
      :not_placed(why) => is_first_reason(why, passenger.assist, stop)
    }
  })
    and every coach in stop.train.formation.coaches {
      if coach.number is some(number) {
        load(passengers, number, :wheelchair) <= coach.vehicle.wheelchair_room
          and load(passengers, number, :bicycle) <= coach.vehicle.bicycle_room
      }
    }
}

// Nobody is unplaced while a coach will do.
pub spec fn leaves_nobody_out(passengers: [Passenger], stop: Stop) -> Bool {
  every passenger in passengers {
    passenger.placing is :at(_)
      or every point in stop.points { not will_do(point, passenger.assist, passengers, stop) }
  }
}

spec fn has_had_turn(
  passenger: Passenger,
  round: Round,
  passengers: [Passenger],
  stop: Stop,
) -> Bool {
  passenger.placing is :at(_) or every point in stop.points {
    not (offers(round, point, passenger.assist)
      and will_do(point, passenger.assist, passengers, stop))
  }
}

// Nobody who was placed has been moved, so no coach has more room left than it had.
spec fn only_adds(before: [Passenger], after: [Passenger]) -> Bool {
  after.size == before.size
    and (every at, was in before {
      after[at].assist == was.assist and (was.placing is :not_placed(_) or after[at] == was)
    })
    and every number: Int {
      every need: Need { load(before, number, need) <= load(after, number, need) }
    }
}
