import ./formation { Coach, Formation, Span }
import ./samples { coach, halt, train_of }
import ./vehicle { Door, Vehicle }

fn stop_of(formation: Formation, is_cancelled: Bool = false) -> Stop {
  Stop(Train { id: "1A", time: 9 * 60, formation, platform: halt, heading: :east, is_cancelled })
}

test "a portion is warned of if its doors are locked or beyond the platform" {
  booked = stop_of(train_of([6]))
  expect booked.unserved(:wheelchair, booked) == []
  divided = train_of([6])
    .sent_to(Span { from: 0, to: 1 }, Name("Wick"))
    .sent_to(Span { from: 5, to: 6 }, Name("Rye"))
  expect stop_of(divided).unserved(:wheelchair, booked) == [Name("Rye")]
  locked = divided.with_locks(Span { from: 0, to: 2 }, true)
  expect stop_of(locked).unserved(:wheelchair, booked) == [Name("Wick"), Name("Rye")]
  expect stop_of(locked, is_cancelled: true).unserved(:wheelchair, booked) == []
}

test "a bicycle space is only missed if the train has one or was booked to" {
  van = Vehicle { code: "V", length: 2000, doors: [Door { along: 1000, needs: [:bicycle] }] }
  plain = stop_of(train_of([6]))
  with_van = stop_of(train_of([6]).joined([Coach { ..coach(7), vehicle: van }], :rear))
  expect plain.unserved(:bicycle, plain) == []
  expect plain.unserved(:bicycle, with_van) == [Name("Oban")]
  expect with_van.unserved(:bicycle, plain) == [Name("Oban")]
}

test "a locomotive's destination isn't one of the train's" {
  hauled =
    stop_of(train_of([2]).joined([Coach { ..coach(none), destination: Name("Depot") }], :front))
  expect hauled.destinations() == [Name("Oban")]
  expect hauled.unserved(:wheelchair, hauled) == []
}
