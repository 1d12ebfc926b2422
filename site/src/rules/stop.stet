// A train as it will stand at its platform, with the places where staff can meet people.
import ./layout { Layout, lay_out }
import ./meeting { MeetingPoint, meeting_points }
import ./train { Train }

pub type Stop {
  pub readonly train: Train,
  pub readonly layout: Layout,
  pub readonly points: List<MeetingPoint>,
}
  // What's drawn is this train, at this platform, with each coach once and in order.
  claim @layout.platform == @train.platform
  claim @layout.berths.map(berth => berth.coach) == @train.formation.coaches
  // Nobody is sent beyond the platform's end, or to meet a train that isn't coming.
  claim every point in @points { 0 < point.spot.at < @train.platform.length }
  claim if @train.is_cancelled { @points.is_empty() }

pub fn Stop.new(train: Train) -> Stop {
  claim if succeeds {
    result.train == train
      and result.layout == lay_out(train.formation, train.platform, train.heading)
      and (train.is_cancelled or result.points == meeting_points(result.layout))
  }

  layout = lay_out(train.formation, train.platform, train.heading)
  Stop { train, layout, points: if train.is_cancelled { [] } else { meeting_points(layout) } }
}
