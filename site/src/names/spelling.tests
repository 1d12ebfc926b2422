// One name is one place or one person, however it's spelled.
import test_tabs { css }
import unicode
import ../conversions {
  complaints, destinations, example_with, sentences, with_extra_train, without_1s11,
}
import ../convert { Conversion, convert }
import ../example { example }
import ../sheets { Sheet, Sheets }
import ../supervisor { moved_rows, open_with, rewrite, show, tell_staff }
import ../told/knowledge { Knowledge, booked_plan }
import ../wording/announcement { announcement }
import ../wording/moved_passengers { moved_passengers_in }
import ../wording/moved_points { moved_points_in }
import ../wording/roster { roster, staff_in }
import ./believed_model { Quotes }

test "a listed name can end a message with its own full stop" {
  conversion = with_extra_train("1Y41 10:15 Queen St. P2 west: R3", "2D15 diverted to Queen St.")
  expect destinations(conversion.cards[3].now) == ["Queen St."]
}

test "a train isn't divided between two ways of writing its own destination" {
  (line, message, name) = each(
    (`"Newport, Fife" P2 west: 2R3`, `1Y41 rear unit to "Newport, Fife"`, "Newport, Fife"),
    (`"Fort William" P2 west: 2R3, rear unit to Fort William`, "", "Fort William"),
    ("Queen St. P2 west: 2R3, rear unit to Queen St.", "", "Queen St."),
  )

  conversion = with_extra_train("1Y41 10:15 {line}", message)
  expect conversion.problems == []
  expect destinations(conversion.cards[4].now) == [name]
}

test "a dividing place in capitals takes its spelling from another train" {
  conversion = example_with(messages: "1S11 TO DIVIDE AT DUNDEE")
  expect sentences(conversion.cards[0]).has("This train divides at Dundee.")
  expect destinations(conversion.cards[0].now) == ["Aberdeen", "Inverness"]
  expect moved_points_in(conversion.cards, booked_plan) == []
}

test "correcting a town's capitals moves nothing" with test_tabs {
  tab = open_with(messages: "2D15 reversed")
  rewrite(tab, :trains, example.trains.replace("Dundee", "DUNDEE"))
  tell_staff(tab)
  rewrite(tab, :trains, example.trains)
  expect moved_rows(tab) == []
  show(tab, :cards)
  expect tab.texts(css("[data-train='2D15'] h2")) == ["09:41 Dundee"]
  expect tab.count(css(".news")) == 0
}

test "nor does deleting the train whose line spelled a town" with test_tabs {
  diverted = `2D15 DIVERTED TO "INVERNESS"`
  tab = open_with(messages: diverted)
  tell_staff(tab)
  rewrite(tab, :trains, without_1s11)
  expect moved_rows(tab) == []
  rewrite(tab, :messages, "{diverted}\n2D15 arrives reversed")
  (zone_b, zone_d) = ("Platform 3, zone B", "Platform 3, zone D")
  expect moved_rows(tab) == [
    "09:41 2D15 | Wheelchair door for Inverness | {zone_d} coach 1 at 102.5 m | {zone_b} coach 1 at 48.5 m | It's 54 m further west.",
    "09:41 2D15 | Bicycle space for Inverness | {zone_b} coach 3 at 48.5 m | {zone_d} coach 3 at 102.5 m | It's 54 m further east.",
  ]
}

test "a curly apostrophe doesn't divide a train" with test_tabs {
  tab = open_with(messages: "1T01 rear unit to Bo’ness")
  line = "1T01 10:00 Bo'ness P3 east: R3 + R3, rear unit to Alloa"
  rewrite(tab, :trains, "{example.trains}\n{line}")
  rewrite(tab, :assists, "1T01 B: wheelchair, to Bo'ness\n1T01 C: wheelchair, to Bo’ness")
  expect tab.texts(css("[data-train='1T01'] h2")) == ["10:00 Bo'ness"]
  expect tab.has_text(css("[data-train='1S11'] .announcement"), "divides")
  expect not tab.has_text(css("[data-train='1T01'] .announcement"), "divides")
  expect tab.texts(css(".whereabouts"))
    == ["Platform 3, zone E coach 1 at 138.5 m", "Platform 3, zone C coach 4 at 69.5 m"]
}

test "a member of staff who's spelled in two ways still clashes" with test_tabs {
  (one, other) = each(("J. Smith", "J.Smith"), ("Pat O'Neil", "Pat O’Neil"))
  tab = open_with()
  rewrite(
    tab,
    :assists,
    "1H07 Mr Ford: wheelchair, with {one}\n2D15 Ms Gray: wheelchair, with {other}",
  )
  expect tab.texts(css(".clash"))
    == ["Clashes with Ms Gray on 2D15.", "Clashes with Mr Ford on 1H07."]
  show(tab, :assists)
  expect tab.texts(css(".assists option")) == ["All staff", one]
}

test "a passenger who's spelled in two ways is a repeated name" with test_tabs {
  tab = open_with()
  rewrite(tab, :assists, "2N40 Mr McKay: wheelchair\n2N40 Mr Mc Kay: wheelchair")
  expect tab.texts(css(".problems li")) == ["Line 2. Mr Mc Kay is already listed above for 2N40."]
}

test "respelling an assist makes no row, unless it drops a full stop inside a name" with test_tabs {
  tab = open_with(
    messages: "2D15 arrives reversed",
    assists: "2D15 Ms O'Hara: wheelchair, with J. Smith",
  )

  tell_staff(tab)
  rewrite(tab, :assists, "2D15 MS O’HARA: wheelchair, with j.smith")
  expect moved_rows(tab) == []
  rewrite(tab, :assists, "2D15 MS O’HARA: wheelchair, with J Smith")
  door = "Platform 3, zone B coach 1 at 48.5 m wheelchair"
  expect moved_rows(tab)
    == ["09:41 2D15 | MS O’HARA | {door}, with J. Smith | {door}, with J Smith"]
}

// Each name is in square brackets. A place has quotes wherever its capitals might get it flagged.
const trains = """
  1A 09:00 [King's Lynn] P1 east: 3R3, divides at "[St. Neots]", rear unit to "[Bo'ness]"
  2B 09:03 [Bo'ness] P2 east: 2R3, rear unit to [Bo'ness]
  3C 09:30 [St. Neots] P3 east: 2R3
  """

const messages = """
  1A middle unit to [Bo'ness]
  2B front unit to [Bo'ness]
  3C diverted to "[Land's End]"
  3C rear unit to [Land's End]
  """

const assists = """
  1A [Mrs O'Hara]: wheelchair, to [Bo'ness], with [Pat O'Neil]
  1A [Mr Mc Kay]: wheelchair, to [King's Lynn]
  1A [Mr Mc Kay]: bicycle, any portion
  2B [Zoë D'Arcy]: wheelchair, with [Pat O'Neil], to [Bo'ness]
  3C [Al]: bicycle, to [Land's End], with [J. Smith]
  3C [Bo]: wheelchair, with [J. Smith], to [Land's End]
  """

type Capitals = usual | upper | lower

table Spaces | between: Str {
  single     | " "
  missing    | ""
  doubled    | "  "
  narrow     | "\u{202f}"
}

table Apostrophe | mark: Str {
  straight       | "'"
  closing        | "’"
  opening        | "‘"
}

data Spelling {
  capitals: Capitals = :usual,
  spaces: Spaces = :single,
  apostrophe: Apostrophe = :straight,
  is_split: Bool = false,
  has_full_stop: Bool = false,
}

fn Spelling.of(self, name: Str) -> Text {
  split = if @is_split { "{name[..1]} {name[1..]}" } else { name }
  written = split.replace(" ", @spaces.between).replace("'", @apostrophe.mark)
  cased = match @capitals {
    :usual => written
    :upper => unicode.upper(written)
    :lower => unicode.lower(written)
  }

  if @has_full_stop { "{cased}." } else { cased }
}

type Spellings = List<Spelling> where it.size > 0

// Each name is written as the next of `spellings` says, round and round.
fn respelled(spellings: [Spelling], later: Str) -> Conversion {
  var sheets = Sheets { ..example, trains, messages: "{messages}\n{later}", assists }, count = 0
  for sheet in Sheet.all {
    var written = ""
    for piece in sheets.text(sheet).split('[') {
      if piece.cut(']') is (name, some(rest)) {
        written.add(spellings[count % spellings.size].of(name) + rest)
        count += 1
      } else {
        written.add(piece)
      }
    }

    sheets.set(sheet, written)
  }

  convert(sheets)
}

// All that staff and passengers hear, with only its letters and digits.
fn heard(now: Conversion, told: Conversion) -> List<Text> {
  rows = roster(now.passengers())
  lines = moved_points_in(now.cards, Knowledge(told)).map(row => row.line())
    + moved_passengers_in(now, Knowledge(told)).map(row => row.line())
    + rows.map(row => row.line())
    + now.cards.map(card => announcement(card.booked, card.now).flat_map(it => it).join(" "))
    + complaints(now)
    + ["{staff_in(rows, none).size} staff"]
  lines.map(
    line => unicode.split_where(unicode.lower(line), c => not unicode.is_word_char(c)).join("")
  )
}

test "respelling names makes no row, divides no train and hides no clash" (
  before: Spellings,
  after: Spellings,
) {
  (told, now) = (respelled(before, ""), respelled(after, ""))
  expect moved_points_in(now.cards, Knowledge(told)) == []
    and moved_passengers_in(now, Knowledge(told)) == []
  expect now.cards.map(card => destinations(card.now).size) == [2, 1, 1]
  expect roster(now.passengers()).map(row => row.clashes.size) == [1, 0, 1, 1, 1]
}

test "a real change is told in the same words, however its names are spelled" (
  before: Spellings,
  after: Spellings,
) {
  usual = [Spelling {}]
  for later in [
    "1A reversed",
    "1A middle unit locked",
    "2B rear unit to [King's Lynn]",
    "3C front unit detached",
  ] {
    expect heard(respelled(after, later), respelled(before, ""))
      == heard(respelled(usual, later), respelled(usual, ""))
  }
}

table Town | words: Str {
  plain    | "Fort William"
  stop     | "Queen St."
  comma    | "Newport, Fife"
  colon    | "Ore: Low"
  fillers  | "Platform to Nowhere"
}

data Quoting { quotes: Quotes, is_upper: Bool }

fn Quoting.unquoted(self, town: Town) -> Text {
  if @is_upper { town.words.upper_ascii() } else { town.words }
}

// Only the first two towns can be written without quotes.
fn Quoting.of(self, town: Town) -> Text {
  quotes = if @quotes == :bare and town is not :plain | :stop { Quotes.straight } else { @quotes }
  "{quotes.open}{@unquoted(town)}{quotes.close}"
}

test "a town is one destination, however it's written on its train's line or in a message" (
  town: Town,
  booked: Quoting,
  planned: Quoting,
  sent: Quoting,
) {
  conversion = convert(Sheets {
    vehicles: "A 10, wheelchair door 3",
    platforms: "1 70, zones every 20, east stop 66",
    trains: "1A 09:00 to {booked.of(town)}, P1 east: A + A + A, rear unit to {planned.of(town)}",
    messages: "1A front unit to {sent.of(town)}",
  })

  expect conversion.problems == []
  expect destinations(conversion.cards[0].now) == [booked.unquoted(town)]
}
