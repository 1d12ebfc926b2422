// Lays a train along a platform, with its front at the stopping mark, or short of it or past it.
import ./distance { Cm, metre }
import ./formation { Coach, Formation, has_no_repeats }
import ./offset { Offset }
import ./platform { Heading, Mark, Platform }
import ./vehicle { Door }

// Where one coach stands. `nose` is its end that's nearer to the front of the train.
pub data Berth { coach: Coach, heading: Heading, nose: Cm }

// The position that's `distance` further back along a train.
fn behind(position: Cm, distance: Cm, heading: Heading) -> Cm {
  if heading == :east { position - distance } else { position + distance }
}

pub fn Berth.tail(self) -> Cm { behind(@nose, @coach.vehicle.length, @heading) }

// Claims use this and `door_at`, which share nothing with the code and can't overflow.
pub spec fn Berth.west_end(self) -> Cm {
  if @heading == :west { @nose } else { @nose - @coach.vehicle.length }
}

// A door is measured from the coach's west end or its east end, depending on how it faces.
pub spec fn Berth.door_at(self, door: Door) -> Cm {
  faces_east = (@heading == :east) != @coach.is_turned
  @west_end() + if faces_east { @coach.vehicle.length - door.along } else { door.along }
}

pub fn Berth.west(self) -> Cm {
  claim result == @west_end()

  min(@nose, @tail())
}

pub fn Berth.east(self) -> Cm {
  claim result == @west_end() + @coach.vehicle.length

  max(@nose, @tail())
}

pub fn Berth.position_of(self, door: Door) -> Cm {
  claim result == @door_at(door)

  from_nose = if @coach.is_turned { @coach.vehicle.length - door.along } else { door.along }
  behind(@nose, from_nose, @heading)
}

// The doors that would open onto the track.
pub fn Berth.doors_beyond(self, platform: Platform) -> List<Door> {
  claim result == @coach.vehicle.doors.filter(door => {
    @door_at(door) < 1 * metre or platform.length - @door_at(door) < 1 * metre
  })

  // No door is both warned of and a place to wait, and none is neither.
  claim every door in @coach.vehicle.doors {
    result.has(door) == (platform.spot(@position_of(door)) is none)
  }

  @coach.vehicle.doors.filter(door => not platform.reaches(@position_of(door)))
}

// Only `lay_out` can make one.
pub type Layout {
  pub readonly platform: Platform,
  pub readonly mark: Mark,
  pub readonly offset: Offset,
  pub readonly berths: List<Berth>,
}
  claim @platform.marks.has(@mark)
  claim has_no_repeats(@berths.map(berth => berth.coach))
  claim every index, berth in @berths {
    ahead = @berths[..index].sum(other => other.coach.vehicle.length)
    berth.heading == @mark.heading
      and berth.nose
        == if @mark.heading == :east {
          @mark.at + @offset - ahead
        } else {
          @mark.at - @offset + ahead
        }
  }

pub data NoMark { platform: Text, heading: Heading, cars: Int }

pub fn lay_out(
  formation: Formation,
  platform: Platform,
  heading: Heading,
  offset: Offset = 0,
) -> Layout {
  claim fails == (platform.mark_for(heading, formation.coaches.size) is none)
  claim if succeeds {
    result.platform == platform
      and platform.mark_for(heading, formation.coaches.size) == result.mark
      and result.offset == offset
      and result.berths.size == formation.coaches.size
  }

  // Each coach has one berth, which is as far behind the front as the coaches ahead of it are long.
  claim if succeeds {
    every index, coach in formation.coaches {
      ahead = formation.coaches[..index].sum(other => other.vehicle.length)
      berth = result.berths[index]
      berth.coach == coach
        and berth.heading == heading
        and berth.nose
          == if heading == :east {
            result.mark.at + offset - ahead
          } else {
            result.mark.at - offset + ahead
          }
    }
  }

  cars = formation.coaches.size
  mark = platform.mark_for(heading, cars)
    else fail NoMark { platform: platform.name, heading, cars }
  var berths = List<Berth>(), nose = behind(mark.at, -offset, heading)
  for coach in formation.coaches {
    berths.push(Berth { coach, heading, nose })
    nose = behind(nose, coach.vehicle.length, heading)
  }

  Layout { platform, mark, offset, berths }
}

// Where the train really stops, which may be beyond the platform.
pub fn Layout.front(self) -> Cm {
  claim if @berths.first() is some(leader) { result == leader.nose }

  behind(@mark.at, -@offset, @mark.heading)
}

pub fn Layout.length(self) -> Cm { @berths.sum(berth => berth.coach.vehicle.length) }

// How much of this vehicle has no platform beside it.
pub spec fn Berth.length_beyond(self, platform: Platform) -> Cm {
  (west, length) = (@west_end(), @coach.vehicle.length)
  length - max(0, min(west + length, platform.length) - max(west, 0))
}

// How far the train sticks out past the platform's ends.
pub fn Layout.overhang(self) -> Cm {
  claim result == @berths.sum(berth => berth.length_beyond(@platform))
  claim (result == 0) == every berth in @berths {
    0 <= berth.west_end() <= @platform.length - berth.coach.vehicle.length
  }

  (front, length) = (@front(), @length())
  rear = behind(front, length, @mark.heading)
  (west, east) = (min(front, rear), max(front, rear))

  // If the train misses the platform altogether, the gap between them doesn't count.
  min(length, max(0, -west) + max(0, east - @platform.length))
}
