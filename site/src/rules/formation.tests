import ./samples { coach, order, train_of }

test "a reversal changes the order and turns each coach" {
  train = train_of([2, 3])
  expect order(train.reversed(train.whole()).coaches) == "~5 ~4 ~3 ~2 ~1"
  expect order(train.reversed(Span { from: 2, to: 5 }).coaches) == "1 2 ~5 ~4 ~3"
}

test "a unit that was turned faces forward again when the whole train reverses" {
  train = train_of([2, 3]).reversed(Span { from: 2, to: 5 })
  expect order(train.reversed(train.whole()).coaches) == "3 4 5 ~2 ~1"
}

test "coaches can be detached, but not all of them" {
  train = train_of([4])
  expect order(train.without(Span { from: 1, to: 3 }).coaches) == "1 4"
  expect train.without(train.whole()) fails :nothing_left
}

test "a coach can't be attached twice, though locomotives need no numbers" {
  train = train_of([2])
  expect order(train.joined([coach(none), coach(none)], :front).coaches) == "L L 1 2"
  expect order(train.joined([coach(7)], :rear).coaches) == "1 2 7"
  expect train.joined([coach(2)], :rear) fails :repeated(2)
  expect train_of([40]).joined([coach(41)], :rear) fails :too_long
}

test "a destination and a lock stay with their coach through a reversal" {
  train = train_of([1, 2])
    .sent_to(Span { from: 1, to: 3 }, Name("Mallaig"))
    .with_locks(Span { from: 0, to: 1 }, true)
  reversed = train.reversed(train.whole()).coaches
  expect reversed.map(it => it.destination.text) == ["Mallaig", "Mallaig", "Oban"]
  expect reversed.map(it => it.is_locked) == [false, false, true]
}
