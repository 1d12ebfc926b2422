// Rewrites five lists that have every kind of word, with other capitals, and expects the same
// cards and passengers.
import unicode
import ./conversions { card_after, example_with, wheelchair_doors }
import ./convert { convert }
import ./example { example }
import ./rules/name { Name }
import ./rules/placing { Passenger }
import ./rules/stop { Stop }
import ./sheets { Sheet, Sheets }

// The names of places are in square brackets, and keep their capitals.
const vehicles = """
  m 23 m, first class, café, wheelchair space door at 2.5 m, doors 8m and 20
  b 22.5m, buffet, bike door 3, bicycles door 9, first class door 19, room for 4 bicycles
  l 19 m, locomotive
  u = m ~2b
  """

const platforms = """
  p1 280 m, zones every 40 m, east stop 272, eastbound 5-car stop mark at 205m, west stop 8
  p2é 240m, zones from 0 50m and 90, east stop 234, west 4 car stop 70, west stop 20
  """

const trains = """
  1s11 09:12 to [Aberdeen] platform 1 east: u + ~u#21, to divide at [Perth], rear unit to [Wick]
  2é40 09:20 [Oban] p2é westbound: l 3u, to be reversed, rear two coaches to be locked
  """

const messages = """
  09:00 1s11: to be reversed
  1s11 the rear unit is to be locked out of use, arrives reversed, whole train to be reopened
  1s11 rear portion to be diverted to [Alloa], all coaches to terminate at [Perth]
  1s11 2b to be attached at the front, front coach to be removed, splits at [Oban]
  1s11 now moved to platform 2é westbound
  2é40 coaches 4 to 6 will be in reverse order, coaches 1 and 2 closed, coach 3 back in use
  2é40 changed to p1, now eastbound, all coaches turned
  2é40 stops 7.5m short, stops at the mark, whole train stops 10 m past
  2é40 to be cancelled
  2é40 has been reinstated.
  """

// Here not even the places keep their capitals.
const assists = """
  1s11 zoë: wheelchair, to perth, coach 21, with éa
  1s11 al: first class, any portion, with bo
  2é40 cy: bicycle, to "oban"
  """

// Each letter is a capital or not as the next of `pattern` says, round and round.
fn recased(text: Str, pattern: [Bool]) -> Text {
  var written = "", is_name = false
  for at, c in text.char_list() {
    if c is '[' | ']' {
      is_name = c == '['
    } else if not is_name and pattern[at % pattern.size] {
      written.add(unicode.upper("{c}"))
    } else {
      written.push_char(c)
    }
  }

  written
}

// Only one list is rewritten, so that it has to agree with the others.
fn meaning(rewritten: Sheet, pattern: [Bool]) -> (List<Stop>, List<Passenger>) {
  var sheets = Sheets { vehicles, platforms, trains, messages, assists }
  for sheet in Sheet.all {
    sheets.set(
      sheet,
      recased(sheets.text(sheet), if sheet == rewritten { pattern } else { [false] }),
    )
  }

  conversion = convert(sheets)
  expect conversion.problems == []
  stops = conversion.cards.flat_map(card => {
    [card.booked]
      + card.steps.filter_map(step => if step.outcome is :applied(stop) { stop } else { none })
  })

  // People are shown as they were written, and known by their keys.
  var passengers = conversion.passengers()
  for edit passenger in passengers {
    passenger.assist.name = Name(passenger.assist.name.key)
    passenger.assist.staff = passenger.assist.staff.map(name => Name(name.key))
  }

  (stops, passengers)
}

test "a list can be all in capitals, apart from its places" {
  sheet = each(Sheet.all)
  expect meaning(sheet, [true]) == meaning(sheet, [false])
}

type Pattern = List<Bool> where it.size > 0

test "no mix of capitals changes what a list means" (sheet: Sheet, pattern: Pattern) {
  expect meaning(sheet, pattern) == meaning(sheet, [false])
}

test "the vehicles and the platforms can be all in capitals" {
  conversion = example_with(
    vehicles: example.vehicles.upper_ascii(),
    platforms: example.platforms.upper_ascii(),
  )
  expect conversion.problems == []
  expect conversion.cards == convert(example).cards
}

test "“to be” can have capitals" {
  expect wheelchair_doors(card_after("1S11", "1S11 TO BE REVERSED")).has("C 11850 5 Aberdeen")
  expect card_after("2D15", "2D15 To Be Cancelled").now.train.is_cancelled
}
