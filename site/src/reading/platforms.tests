import ./lines { why }

test "a platform has zones and marks" {
  platform = read_platform("p4a 100 m, zones every 40 m, east stop at 95.5, Westbound 4-car stop 8")
  expect (platform.name, platform.length) == ("4A", 10_000)
  expect platform.zone_starts == [0, 4000, 8000]
  expect platform.marks
    == [Mark { heading: :east, cars: 40, at: 9550 }, Mark { heading: :west, cars: 4, at: 800 }]
}

test "zones can be uneven" {
  expect read_platform("1 90, zones from 0 20 65, west stop 0").zone_starts == [0, 2000, 6500]
}

test "a platform that can't be right is refused" {
  expect why(read_platform, "P1 90, zones every 30")
    == "Add a stopping mark, as in “, east stop 230”."
  expect why(read_platform, "P1 90, east stop 80") == "Add its zones, as in “, zones every 40”."
  expect why(read_platform, "P1 90, zones every 30, east stop 91")
    == "A mark at 91 m isn't on a platform of 90 m."
  expect why(read_platform, "P1 90, zones every 0") == "A zone is at least 1 m long."
  expect why(read_platform, "P1 90, zones every 3")
    == "That makes 30 zones, and there are only 26 letters."
  expect why(read_platform, "P1 90, north stop 3")
    == "A stopping mark is for east or west, and not “north”."
  expect why(read_platform, "P1 90, west stop 3, west stop 5")
    == "There are two westbound marks for the same trains."
  expect why(read_platform, "Bay 90").starts_with("Start with a number and a length")
  for zones in ["5 40", "0 40 40", "0 90"] {
    expect why(read_platform, "P1 90, zones from {zones}, east stop 80")
      .starts_with("List where each zone starts")
  }
}

test "a platform is from 10 m to 2,000 m long, with up to 26 zones" {
  expect read_platform("1 10, zones every 10, east stop 10").zone_starts == [0]
  expect read_platform("1 2000, zones every 77, east stop 0").zone_starts.size == 26
  expect why(read_platform, "1 2000, zones every 76.92").starts_with("That makes 27 zones")
  expect ["9.99", "2000.01"].all(
    length => why(read_platform, "1 {length}").starts_with("A platform is from")
  )
}

test "a platform with words left over isn't guessed at" {
  clause = each("east stop 80 or 60", "zones every 30 40", "east long-car stop 80", "closed")
  expect why(read_platform, "1 90, zones every 30, west stop 3, {clause}")
    .starts_with("“{clause}” isn't known.")
}

test "a platform's zones are only given once" {
  expect why(read_platform, "1 100, zones every 50, east stop 90, zones every 10")
    == "Its zones are given twice."
}

table Clause | words: Str {
  wide       | "zones every 50"
  narrow     | "zones every 10"
  uneven     | "zones from 0 30"
  no_zones   | "zones from"
  east       | "east stop 90"
  other_east | "east stop 80"
  short_east | "east 2-car stop 60"
  west       | "west stop 5"
}

fn zones_and_marks(clauses: [Clause]) -> (List<Int>, List<Mark>)? {
  words = clauses.map(clause => "{clause.words}")
  platform = read_platform("1 100, {words.join(", ")}") catch _ { return none }
  (platform.zone_starts, platform.marks.sorted_by(mark => mark.at))
}

test "no clause overrules another, so their order doesn't matter" {
  clauses = [each(Clause.all), each(Clause.all), each(Clause.all)]
  expect zones_and_marks(clauses) == zones_and_marks(clauses.reversed())
}
