import ../conversions { example_with }
import ../example { example }

fn rows(assists: Str, messages: Str = "", trains: Str = example.trains) -> List<Row> {
  conversion = example_with(messages: messages, trains: trains, assists: assists)
  expect conversion.problems == []
  roster(conversion.passengers())
}

// Ann meets Al at a train at `first` on platform 1, and Bo at one at `second`.
fn do_clash(first: Str, second: Str, platform: Int) -> Bool {
  found = rows(
    "1A Al: bicycle, with Ann\n2B Bo: bicycle, with ann",
    messages: "2B now platform {platform}",
    trains: "1A {first} Oban P1 east: R3\n2B {second} Oban P2 east: R3",
  ).map(row => row.clashes)

  expect found == [["Bo on 2B"], ["Al on 1A"]] or found == [[], []]
  not found[0].is_empty()
}

test do_clash {
  "09:00", "09:00", 1 => true
  "09:00", "09:04", 1 => true
  "09:00", "09:05", 1 => false
  "09:05", "09:00", 1 => false
  "09:00", "09:09", 2 => true
  "09:09", "09:00", 3 => true
  "09:00", "09:10", 2 => false
  "23:58", "00:02", 1 => true
  "23:58", "00:03", 1 => false
  "00:04", "23:55", 2 => true
  "00:05", "23:55", 2 => false
  "00:00", "12:00", 2 => false
}

test "only placed passengers with the same member of staff clash, and each names all the others" {
  assists = """
    2D15 Al: wheelchair, with Ann
    2D15 Bo: bicycle, with Ann
    2D15 Cy: bicycle, with Ann
    2D15 Di: bicycle, with Ann
    1H07 Ed: wheelchair
    1H07 Flo: bicycle
    1H07 Gus: first class, with Bob
    """

  marked = rows(assists).filter_map(row => "{row.name}: {try row.clash_mark()}")
  expect marked == [
    "Al: Clashes with Bo on 2D15 and Cy on 2D15.",
    "Bo: Clashes with Al on 2D15.",
    "Cy: Clashes with Al on 2D15.",
  ]
}

test "a clash moves nobody, even if they could share a door" {
  assists =
    "1S11 Al: first class, any portion, with Ann\n1S11 Bo: first class, to Inverness, with Ann"
  found = rows(assists)
  expect found.all(row => row.clashes.size == 1)
  expect found.map(row => row.meeting.location)
    == rows(assists.replace(", with Ann", "")).map(row => row.meeting.location)
}

test "the staff are in order of their first words, and each is spelled as they first were" {
  found = rows(
    "2D15 Al: bicycle, with Joan\n2D15 Bo: bicycle, with jo Smith\n2D15 Cy: bicycle, with Jo An"
  )
  expect staff_in(found, none).map(name => name.text) == ["jo Smith", "Joan"]
}
