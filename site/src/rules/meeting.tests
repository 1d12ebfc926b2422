import ./formation { Coach, Formation, Span }
import ./layout { lay_out }
import ./samples { coach, halt, train_of }
import ./vehicle { Vehicle }

fn points(train: Formation) -> List<(Int, Int)> {
  meeting_points(lay_out(train, halt, :east)).map(point => (point.coach, point.spot.at))
}

test "a door beyond the platform's end isn't offered" {
  expect points(train_of([6])) == [(1, 9200), (2, 7200), (3, 5200), (4, 3200), (5, 1200)]
}

test "a reversal can take a door off the platform though its coach is mostly on it" {
  train = train_of([5])
  expect points(train.reversed(train.whole())) == [(5, 7800), (4, 5800), (3, 3800), (2, 1800)]
}

test "a locked coach has no meeting point" {
  expect points(train_of([2]).with_locks(Span { from: 0, to: 1 }, true)) == [(2, 4700)]
}

test "first class is met at its other door if one is off the platform" {
  doors = [Door { along: 1800, needs: [:first_class] }, Door { along: 200, needs: [:first_class] }]
  first = Coach { ..coach(5), vehicle: Vehicle { code: "F", length: 2000, doors } }
  expect points(train_of([4]).joined([first], :rear)).last() == some((5, 1300))
}

test "a coach with two wheelchair doors on the platform has one meeting point, at the first listed" {
  doors = [Door { along: 1800, needs: [:wheelchair] }, Door { along: 200, needs: [:wheelchair] }]
  both = Coach { ..coach(1), vehicle: Vehicle { code: "WW", length: 2000, doors } }
  expect points(Formation([both])) == [(1, 5200)]
}
