import ../conversions { example_with }

const line = "1S11 09:12 Aberdeen P1 east: IC5"

// Each edit gives the whole list of trains, so many seconds after the edit before it.
fn is_forgotten(edits: [(Int, Text)]) -> Bool {
  var absences = Absences(), trains: Text = line, now = Moment.epoch()
  for (seconds, edited) in edits {
    now += 1s * seconds
    absences = after_edit(absences, ["1S11"], Roll(trains), Roll(edited), now)
    trains = edited
  }

  forgotten_ids(absences) == ["1S11"]
}

test "a train is forgotten after ten minutes, and not a second sooner" {
  expect not is_forgotten([(9000, ""), (599, line), (9000, line)])
  expect is_forgotten([(0, ""), (600, line), (1, line)])
}

test "other edits don't put off the ten minutes, but a return starts them again" {
  expect is_forgotten([(0, ""), (300, "2D15"), (300, line)])
  expect not is_forgotten([(0, ""), (599, line), (0, ""), (599, line)])
}

test "a clock that's put back forgets nothing" { expect not is_forgotten([(0, ""), (-3600, line)]) }

test "a line that's flagged hasn't gone, even if it doesn't start as a train's should" {
  slip = each(
    "1s11",
    "1S11, 09:12 Aberdeen P9 east: IC5",
    "1S1109:12 Aberdeen P1 east: IC5",
    "09:12 1S11 Aberdeen P1 east: IC5",
    "> {line}",
  )

  expect example_with(trains: slip).problems_in(:trains).size == 1
  expect not is_forgotten([(0, slip), (9000, line)])
}

test "a comment or another train's line doesn't keep a train, even if it's flagged" {
  other = each(
    "# {line}",
    "Monday's trains",
    "1S110 09:12 Aberdeen P1 east: IC5",
    "1S110 09:12 Aberdeen P9 east: IC5",
    "2D15 09:41 Dundee P3 east: R3, waits for 1S11",
  )

  expect is_forgotten([(0, other), (600, line)])
}

test "a train that has a card is on the roll by its id, however that's written" {
  pieces: List<Text> = ["", "1a", "9", ":", ",", "é", "to ", "\""]
  for first in pieces {
    for second in pieces {
      for third in pieces {
        trains = "{first}{second}{third} 10:15 Oban P2 west: R3"
        card = example_with(trains: trains).cards.first() else continue
        expect Roll(trains).ids.keys() == [card.id()]
      }
    }
  }
}
