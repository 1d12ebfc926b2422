import ./name { Name }
import ./samples { halt }
import ./vehicle { Need }

fn point(coach: Int, at: Int, need: Need = :wheelchair, destination: Str = "Oban") -> MeetingPoint {
  MeetingPoint {
    need,
    coach,
    destination: Name(destination),
    spot: halt.spot(at) else panic("off the platform"),
  }
}

test "only the points that changed are listed" {
  told = [point(1, 900), point(2, 2000)]
  expect point_moves(told, told).is_empty()
  expect point_moves(told, [point(1, 900), point(2, 2001)])
    == [PointMove { from: point(2, 2000), to: point(2, 2001) }]
}

test "staff follow their coach, even if another stops where they're standing" {
  moves = point_moves([point(1, 900)], [point(2, 900), point(1, 8000)])
  expect moves.map(move => move.to?.coach) == [some(1)]
}

test "if the coach has gone, they go to the nearest for the same need and destination" {
  now = [
    point(2, 1000),
    point(3, 5000, destination: "Mallaig"),
    point(4, 5100, need: :bicycle),
    point(5, 7000),
  ]
  expect point_moves([point(1, 5000)], now).map(move => move.to?.coach) == [some(5)]
  expect new_points([point(1, 5000)], now).map(it => it.coach) == [2, 3, 4]
}

test "a coach that's now going elsewhere is no use, though it hasn't moved" {
  moves = point_moves([point(1, 900)], [point(1, 900, destination: "Mallaig")])
  expect moves == [PointMove { from: point(1, 900), to: none }]
}

test "of two points that are as near, staff go to the one nearer the front" {
  expect point_moves([point(2, 5000)], [point(1, 7000), point(3, 3000)])[0].to?.coach == 1
}
