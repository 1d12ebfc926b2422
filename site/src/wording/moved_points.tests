import ../conversions { example_with }
import ../example { example }
import ../told/knowledge { booked_plan }

fn reasons(messages: Str) -> List<Text> {
  moved_points_in(example_with(messages: messages).cards, booked_plan).map(it => it.why)
}

test "nothing has moved if there are no messages, or if they cancel out" {
  expect reasons("") == []
  expect reasons("1S11 reversed\n1S11 reversed") == []
}

test "a detached unit moves the coaches that are left, since they stop at another mark" {
  now = example_with(messages: "2N40 rear unit detached")
  expect moved_points_in(now.cards, booked_plan).map(it => it.line())[..2] == [
    "09:20 2N40, wheelchair door for Glasgow: go to platform 3 zone B, coach 1 at 47.5 m. Was platform 3 zone A, coach 1 at 11.5 m. It's 36 m further east.",
    "09:20 2N40, wheelchair door for Glasgow: go to platform 3 zone B, coach 1 at 47.5 m. Was platform 3 zone C, coach 4 at 80.5 m. Coach 4 isn't in the train.",
  ]
}

test "each move says why" {
  expect reasons("2D15 reversed") == ["It's 54 m further west.", "It's 54 m further east."]
  expect reasons("2D15 cancelled") == ["The train is cancelled.", "The train is cancelled."]
  expect reasons("2D15 coach 3 locked") == ["Coach 3 is locked."]
  expect reasons("2D15 rear coach removed, RS attached at rear") == ["Coach 3 no longer has one."]
  expect reasons("2D15 rear coach to Perth")
    == ["Coach 3 now goes to Perth.", "It's a new meeting point."]
  expect reasons("1H07 platform 3")[..2]
    == ["The platform has changed.", "The platform doesn't reach that door of coach 7."]
}

test "staff who were told of a reversal are told when it's undone" {
  told = example_with(messages: "2D15 reversed")
  expect moved_points_in(told.cards, Knowledge(told)) == []
  expect moved_points_in(example_with(messages: "").cards, Knowledge(told)).map(it => it.why)
    == ["It's 54 m further east.", "It's 54 m further west."]
}

test "correcting a platform only moves the points that it affects" {
  told = example_with(messages: "")
  platforms =
    example.platforms.replace("west stop 8", "west stop 9").replace("every 30", "every 50")
  rows = moved_points_in(example_with(messages: "", platforms: platforms).cards, Knowledge(told))
  expect rows.all(it => it.train != "1S11" and it.why == "The zones have changed.")
  expect rows.filter(it => it.train == "2D15").map(it => it.now?.zone) == [some("C"), some("A")]
}

test "a new meeting point has no place that it was" {
  expect moved_points_in(example_with(messages: "2D15 RW attached at rear").cards, booked_plan)
      .last()
      ?.line()
    == "09:41 2D15, wheelchair door for Dundee: go to platform 3 zone C, coach 4 at 69.5 m. It's a new meeting point."
}

test "a train that was added since staff were told is compared with its own booking" {
  trains = "1Y41 10:15 Oban P2 west: R3\n{example.trains}"
  now = example_with(messages: "1Y41 coach 3 locked\n2D15 reversed", trains: trains)
  expect moved_points_in(now.cards, Knowledge(example_with(messages: "2D15 reversed")))
      .map(it => "{it.train}: {it.why}")
    == ["1Y41: Coach 3 is locked."]
}
