import ./samples { coach, halt, order, train_of }

fn train(unit_sizes: [Int]) -> Train {
  Train { id: "1A", time: 9 * 60, formation: train_of(unit_sizes), platform: halt, heading: :east }
}

fn order_after(start: Train, changes: [Change]) -> Text {
  var now = start
  for change in changes { now = now.after(change) }
  order(now.formation.coaches)
}

test "which unit is the rear one depends on the order of the messages" {
  (reverse_all, detach_rear) = (Change.reverse(:whole), Change.detach(:end_unit(:rear)))
  expect order_after(train([2, 3]), [detach_rear, reverse_all]) == "~2 ~1"
  expect order_after(train([2, 3]), [reverse_all, detach_rear]) == "~5 ~4 ~3"
}

test "each part of a train can be named" {
  three = train([2, 3, 1])
  expect order_after(three, [:detach(:end_unit(:front))]) == "3 4 5 6"
  expect order_after(three, [:reverse(:middle_unit)]) == "1 2 ~5 ~4 ~3 6"
  expect order_after(three, [:detach(:end_coaches(:rear, 2))]) == "1 2 3 4"
  expect order_after(three, [:reverse(:whole), :detach(:coaches(2, 4))]) == "~6 ~5 ~1"
}

test "a locomotive isn't one of the front coaches" {
  hauled = train([3]).after(:attach(:front, [coach(none, unit: 9)]))
  expect order_after(hauled, [:detach(:end_coaches(:front, 2))]) == "L 3"
  expect hauled.after(:lock(:end_coaches(:front, 4))) fails :too_few_coaches
}

test "a part that isn't there is refused" {
  expect train([5]).after(:detach(:end_unit(:rear))) fails :only_one_unit
  expect train([2, 2]).after(:detach(:middle_unit)) fails :no_middle_unit
  expect train([1, 1, 1, 1]).after(:detach(:middle_unit)) fails :no_middle_unit
  expect train([5]).after(:lock(:coaches(4, 6))) fails :no_coach(6)
  turned = train([2, 3]).after(:reverse(:end_unit(:rear)))
  expect turned.after(:lock(:coaches(2, 3))) fails :not_together(2, 3)
}

test "a train can be cancelled and reinstated, and a coach locked and opened" {
  booked = train([2, 3])
  expect booked.after(:cancel).is_cancelled
  expect booked.after(:cancel).after(:reverse(:whole)).is_cancelled
  expect booked.after(:cancel).after(:reinstate) == booked
  locked = booked.after(:lock(:end_unit(:rear))).after(:unlock(:coaches(4, 4)))
  expect locked.formation.coaches.map(it => it.is_locked) == [false, false, true, false, true]
}

test "an offset lasts until another replaces it, or the platform or the heading is different" {
  short = train([2, 3]).after(:stop_at(-1000))
  expect short.after(:stop_at(-500)).offset == -500
  expect short.after(:stop_at(0)) == train([2, 3])
  keeping: List<Change> = [
    :reverse(:whole),
    :detach(:end_unit(:rear)),
    :cancel,
    :use_platform(halt),
    :head(:east),
  ]
  for change in keeping { expect short.after(change).offset == -1000 }
  expect short.after(:use_platform(Platform { ..halt, name: "2" })).offset == 0
  expect short.after(:head(:west)).after(:head(:east)).offset == 0
}
