// The doors at which staff meet people: one for each need that a coach serves.
import ./distance { metre }
import ./layout { Berth, Layout }
import ./name { Name }
import ./platform { Platform, Spot }
import ./vehicle { Door, Need }

pub data MeetingPoint { need: Need, coach: Int, destination: Name, spot: Spot }

// Someone with this need could get on by this door.
pub spec fn can_board(berth: Berth, door: Door, need: Need, platform: Platform) -> Bool {
  berth.coach.number is not none
    and not berth.coach.is_locked
    and door.needs.has(need)
    and 1 * metre <= berth.door_at(door) <= platform.length - 1 * metre
}

// The point is at a usable door of this coach, and gives that coach's number and destination.
pub spec fn is_at_door_of(point: MeetingPoint, berth: Berth, platform: Platform) -> Bool {
  berth.coach.number == point.coach
    and berth.coach.destination == point.destination
    and platform.spot(point.spot.at) == point.spot
    and any door in berth.coach.vehicle.doors {
      can_board(berth, door, point.need, platform) and point.spot.at == berth.door_at(door)
    }
}

pub spec fn are_all_at_doors(points: [MeetingPoint], layout: Layout) -> Bool {
  every point in points {
    any berth in layout.berths { is_at_door_of(point, berth, layout.platform) }
  }
}

// Every coach that someone could board has a point for them.
pub spec fn leave_out_no_coach(points: [MeetingPoint], layout: Layout) -> Bool {
  every need: Need {
    every berth in layout.berths {
      every door in berth.coach.vehicle.doors {
        if can_board(berth, door, need, layout.platform) {
          any point in points {
            point.need == need and is_at_door_of(point, berth, layout.platform)
          }
        }
      }
    }
  }
}

pub spec fn has_one_per_coach_and_need(points: [MeetingPoint]) -> Bool {
  every later in 0..points.size {
    every earlier in 0..later {
      points[earlier].coach != points[later].coach or points[earlier].need != points[later].need
    }
  }
}

// Takes the coach's first suitable door that's on the platform.
fn point_at(berth: Berth, need: Need, platform: Platform) -> MeetingPoint? {
  claim if result is some(point) {
    point.need == need and is_at_door_of(point, berth, platform)
  } else {
    every door in berth.coach.vehicle.doors { not can_board(berth, door, need, platform) }
  }

  coach = try berth.coach.number
  if berth.coach.is_locked { return none }
  for door in berth.coach.vehicle.doors {
    if door.needs.has(need) and platform.spot(berth.position_of(door)) is some(spot) {
      return MeetingPoint { need, coach, destination: berth.coach.destination, spot }
    }
  }

  none
}

// The points for one need, from the front of the train to the rear.
fn points_for(need: Need, layout: Layout) -> List<MeetingPoint> {
  claim every point in result { point.need == need }
  claim has_one_per_coach_and_need(result)

  layout.berths.filter_map(berth => point_at(berth, need, layout.platform))
}

pub fn meeting_points(layout: Layout) -> List<MeetingPoint> {
  claim are_all_at_doors(result, layout)
  claim leave_out_no_coach(result, layout)

  // A door beyond the platform's end is never offered.
  claim every point in result { 0 < point.spot.at < layout.platform.length }

  // Staff aren't sent to two doors of one coach for the same people.
  claim has_one_per_coach_and_need(result)

  points_for(:wheelchair, layout) + points_for(:bicycle, layout) + points_for(:first_class, layout)
}
