// A train as it will stand at its platform, with the places where staff can meet people.
import ./layout { Layout, lay_out }
import ./meeting { MeetingPoint, has_one_per_coach_and_need, meeting_points }
import ./portions { Portion, portions }
import ./train { Train }
import ./vehicle { Need }

pub type Stop {
  pub readonly train: Train,
  pub readonly layout: Layout,
  pub readonly points: List<MeetingPoint>,
}
  // What's drawn is this train, at this platform, with each coach once and in order.
  claim @layout.platform == @train.platform
  claim @layout.berths.map(berth => berth.coach) == @train.formation.coaches
  claim @train.platform.mark_for(@train.heading, @train.formation.coaches.size) == @layout.mark
  // Nobody is sent beyond the platform's end, or to meet a train that isn't coming.
  claim every point in @points { 0 < point.spot.at < @train.platform.length }
  claim if @train.is_cancelled { @points.is_empty() }
  claim has_one_per_coach_and_need(@points)

pub fn Stop.new(train: Train) -> Stop {
  claim fails == (train.platform.mark_for(train.heading, train.formation.coaches.size) is none)
  claim if succeeds {
    result.train == train
      and result.layout == lay_out(train.formation, train.platform, train.heading)
      and (train.is_cancelled or result.points == meeting_points(result.layout))
  }

  layout = lay_out(train.formation, train.platform, train.heading)
  Stop { train, layout, points: if train.is_cancelled { [] } else { meeting_points(layout) } }
}

pub fn Stop.portions(self) -> List<Portion> { portions(@layout.berths) }

pub fn Stop.destinations(self) -> List<Text> { @portions().map(portion => portion.destination) }

// The numbers of the coaches, from the front.
pub fn Stop.numbers(self) -> List<Int> {
  @train.formation.coaches.filter_map(coach => coach.number)
}

// The destinations for which someone with this need has no door to use. A wheelchair door is always
// looked for, and the others only if the train has one somewhere, or was booked to.
pub fn Stop.unserved(self, need: Need, booked: Stop) -> List<Text> {
  coaches = booked.train.formation.coaches + @train.formation.coaches
  is_expected = need == :wheelchair or coaches.any(coach => coach.vehicle.serves(need))
  if @train.is_cancelled or not is_expected { return [] }
  @destinations().filter(destination => {
    not @points.any(point => point.need == need and point.destination == destination)
  })
}
