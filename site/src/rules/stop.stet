// A train as it will stand at its platform, with the places where staff can meet people.
import ./layout { Layout, lay_out }
import ./meeting {
  MeetingPoint, are_all_at_doors, can_board, has_one_per_coach_and_need, leave_out_no_coach,
  meeting_points,
}
import ./name { Name }
import ./offset { Offset }
import ./portions { Portion, portions }
import ./train { Train }
import ./vehicle { Need }

pub type Stop {
  pub readonly train: Train,
  pub readonly layout: Layout,
  pub readonly points: List<MeetingPoint>,
}
  // What's drawn is this train, at this platform, with each coach once and in order.
  claim @layout.platform == @train.platform
  claim @layout.berths.map(berth => berth.coach) == @train.formation.coaches
  claim @train.platform.mark_for(@train.heading, @train.formation.coaches.size) == @layout.mark
  claim @layout.offset == @train.offset
  // Nobody is sent beyond the platform's end, or to meet a train that isn't coming.
  claim every point in @points { 0 < point.spot.at < @train.platform.length }
  claim if @train.is_cancelled { @points.is_empty() }
  // Otherwise there's just one point for each coach and need that has a door to use.
  claim are_all_at_doors(@points, @layout) and has_one_per_coach_and_need(@points)
  claim @train.is_cancelled or leave_out_no_coach(@points, @layout)

pub fn Stop.new(train: Train) -> Stop {
  claim fails == (train.platform.mark_for(train.heading, train.formation.coaches.size) is none)
  claim if succeeds {
    result.train == train
      and result.layout == lay_out(train.formation, train.platform, train.heading, train.offset)
      and (train.is_cancelled or result.points == meeting_points(result.layout))
  }

  layout = lay_out(train.formation, train.platform, train.heading, train.offset)
  Stop { train, layout, points: if train.is_cancelled { [] } else { meeting_points(layout) } }
}

pub fn Stop.portions(self) -> List<Portion> { portions(@layout.berths) }

// A locomotive doesn't count, since nobody travels in it.
pub spec fn Stop.goes_to(self, destination: Name) -> Bool {
  any berth in @layout.berths {
    berth.coach.number is not none and berth.coach.destination.key == destination.key
  }
}

pub fn Stop.destinations(self) -> List<Name> {
  claim every destination: Name {
    result.any(it => it.key == destination.key) == @goes_to(destination)
  }

  @portions().map(portion => portion.destination)
}

// The order of the portions doesn't matter.
pub fn Stop.has_destinations_of(self, other: Stop) -> Bool {
  @destinations().map(town => town.key).sorted()
    == other.destinations().map(town => town.key).sorted()
}

// The numbers of the coaches, from the front.
pub fn Stop.numbers(self) -> List<Int> {
  @train.formation.coaches.filter_map(coach => coach.number)
}

// Someone with this need could get into a coach that's going there.
pub spec fn Stop.has_door(self, need: Need, destination: Name) -> Bool {
  any berth in @layout.berths {
    berth.coach.destination.key == destination.key
      and any door in berth.coach.vehicle.doors { can_board(berth, door, need, @layout.platform) }
  }
}

// The train has such a door somewhere, even if it's locked or beyond the platform.
pub spec fn Stop.carries(self, need: Need) -> Bool {
  any coach in @train.formation.coaches {
    any door in coach.vehicle.doors { door.needs.has(need) }
  }
}

// The destinations for which someone with this need has no door to use. A wheelchair door is always
// looked for, and the others only if the train has one somewhere, or was booked to.
pub fn Stop.unserved(self, need: Need, booked: Stop) -> List<Name> {
  spec is_looked_for = need == :wheelchair or @carries(need) or booked.carries(need)
  claim every destination: Name {
    result.any(it => it.key == destination.key)
      == (is_looked_for
        and not @train.is_cancelled
        and @goes_to(destination)
        and not @has_door(need, destination))
  }

  // Wherever a train is going, a wheelchair user is given a place to wait or else a warning.
  claim if need == :wheelchair and not @train.is_cancelled {
    every coach in @train.formation.coaches {
      coach.number is none
        or result.any(it => it.key == coach.destination.key) != any point in @points {
          point.need == need and point.destination.key == coach.destination.key
        }
    }
  }

  coaches = booked.train.formation.coaches + @train.formation.coaches
  is_expected = need == :wheelchair or coaches.any(coach => coach.vehicle.serves(need))
  if @train.is_cancelled or not is_expected { return [] }
  @destinations().filter(destination => {
    not @points.any(point => point.need == need and point.destination.key == destination.key)
  })
}

// Saying where a train stops is never refused. Every coach keeps its place in the train, its facing
// and its destination, and they all move by the same distance from where the mark would put them.
pub proof fn an_offset_only_slides_the_train(usual: Stop, offset: Offset) {
  require usual.train.offset == 0

  spec eastward = if usual.train.heading == :east { offset } else { -offset }
  claim usual.train.after(:stop_at(offset)) returns train
    and Stop(train) returns moved
    and moved.layout.berths.size == usual.layout.berths.size
    and every index, berth in usual.layout.berths {
      now = moved.layout.berths[index]
      now.coach == berth.coach
        and now.heading == berth.heading
        and now.nose == berth.nose + eastward
    }
}
