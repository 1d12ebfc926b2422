import ../rules/samples { order }
import ./lines { why }

fn stock() -> Stock {
  var stock = Stock()
  for line in ["S 20, door 2", "F 24, first, door 2", "LOC 19, loco", "U3 = F S ~S"] {
    stock.add(line)
  }

  stock
}

fn expanded(list: Str) -> List<Coach> { stock().expand(list, Name("Oban")) }

// Gives "SS+F" for two of S in one unit and an F in another.
fn units(coaches: [Coach]) -> Text {
  var text = ""
  for index, coach in coaches {
    if index > 0 and coaches[index - 1].unit != coach.unit { text.add("+") }
    text.add(coach.vehicle.code)
  }

  text
}

test "a count repeats a vehicle, and a locomotive takes no number" {
  expect units(expanded("loc 3s f")) == "LOCSSSF"
  expect order(expanded("loc 3s f")) == "L 1 2 3 4"
}

test "a plus or a named unit starts a new unit" {
  expect units(expanded("2S+F S")) == "SS+FS"
  expect units(expanded("LOC 2U3 S")) == "LOC+FSS+FSS+S"
}

test "a turned unit keeps its own numbers, and each of its coaches faces about" {
  expect order(expanded("U3 + ~U3#21")) == "1 2 ~3 23 ~22 ~21"
  expect units(expanded("~U3")) == "SSF"
}

test "vehicles that are added later get fresh numbers and a unit of their own" {
  existing = expanded("2S#7")
  added = stock().expand("S F", Name("Oban"), existing: existing)
  expect order(added) == "9 10"
  expect units(existing + added) == "SS+SF"
}

test "a list that can't be expanded says why" {
  expect why(expanded, "2S X") == "X isn't in the list of vehicles."
  expect why(expanded, "9999U3") == "That's more than 40 vehicles."
  expect why(expanded, "LOC +") == "List at least one coach, as in “3S F”."
  for word in ["3", "0S", "S#", "S#0", "~", "99999S"] {
    expect why(expanded, word) == "“{word}” isn't shorthand. Write S, 3S, ~S or S#11."
  }
}

test "a code means one thing, and a unit can't contain itself" {
  var known = stock()
  expect known.add("s 26, door 2") fails Unreadable { why: "S is already listed above." }
  expect known.add("F = 2S") fails Unreadable { why: "F is already listed above." }
  expect known.add("X = X") fails Unreadable { why: "X isn't a vehicle that's listed above." }
  expect known.add("X =") fails Unreadable { why: "List the unit's vehicles after the “=”." }
}
