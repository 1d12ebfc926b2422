// Sends generated messages that name places, or only seem to, and compares the whole converter with
// a plain model of which names may be believed. The model shares no code with it.
import ../convert { convert }
import ../sheets { Sheets }

const vehicles = "A 10, wheelchair door 3"
const platforms = "1 70, zones every 20, east stop 66"
const trains = """
  0Z 08:00 OBAN P1 east: A
  1A 09:00 Oban P1 east: A + A, divides at Perth, rear unit to Wick
  2B 09:30 Fort William P1 east: A + A, divides at Bridge of Allan, rear unit to The Lakes
  """

// The train's own names come first, since its spelling of Oban isn't the other train's.
const listed: List<Text> = ["Oban", "Perth", "Wick", "Fort William", "Bridge of Allan", "The Lakes"]

table Name     | words: Str {
  own          | "Oban"
  own_junction | "Perth"
  other        | "Fort William"
  junction     | "Bridge of Allan"
  planned      | "The Lakes"
  one_word     | "Alloa"
  hyphenated   | "Stoke-on-Trent"
  two_words    | "Port Glasgow"
  remark       | "Wick today"
  instruction  | "call additionally at Leuchars"
  number       | "Plat 2"
  late_capital | "eBay"
  comma        | "Newport, Fife"
  question     | "Wick?"
  run_on       | "Alloa;reversed"
  undecided    | "to be Advised"
  nothing      | ""
}

table Lead     | words: Str                | is_for_front: Bool | is_for_rear: Bool {
  whole        | "diverted to"             | true               | true
  said_whole   | "whole train to"          | true               | true
  front        | "coaches 1 to 1 to"       | true               | false
  rear         | "REAR UNIT TO"            | false              | true
  terminates   | "rear unit terminates at" | false              | true
  divides      | "divides at"              | false              | false
  to_terminate | "to terminate at"         | true               | true
  to_divide    | "IS TO DIVIDE AT"         | false              | false
}

pub table Quotes | open: Str | close: Str {
  bare           | ""        | ""
  straight       | "\""      | "\""
  curly          | "“"       | "”"
}

type Capitals = usual | upper | lower

data Clause { lead: Lead, name: Name, capitals: Capitals, quotes: Quotes }

fn Clause.name_text(self) -> Text {
  match @capitals {
    :usual => @name.words
    :upper => @name.words.upper_ascii()
    :lower => @name.words.lower_ascii()
  }
}

fn Clause.written(self) -> Text { "{@lead.words} {@quotes.open}{@name_text()}{@quotes.close}" }

data Model { front: Text = "Oban", rear: Text = "Wick", junction: Text = "Perth" }

fn Model.believed(self, clause: Clause) -> Text? {
  name = clause.name_text()

  // Outside quotes, a comma ends the change, and what follows it here isn't another.
  if clause.quotes == :bare and name.has(',') { return none }
  for known in listed + [@front, @rear, @junction] {
    if known.lower_ascii() == name.lower_ascii() { return known }
  }

  is_word = name.bytes.all(c => c is 'A'..='Z' | 'a'..='z' | '-')
  is_proper = (try name.get(0)) is 'A'..='Z' and is_word and name != name.upper_ascii()
  if is_proper or clause.quotes != :bare { name } else { none }
}

// This is none if the message should be left out.
fn Model.after(self, clauses: [Clause]) -> Model? {
  var next = copy self, has_named_a_part = false
  for clause in clauses {
    (lead, town) = (clause.lead, try next.believed(clause))
    if has_named_a_part and lead is :whole | :to_terminate { return none }
    if lead.is_for_front != lead.is_for_rear { has_named_a_part = true }
    if lead.is_for_front { next.front = town }
    if lead.is_for_rear { next.rear = town }
    if not lead.is_for_front and not lead.is_for_rear { next.junction = town }
  }

  next
}

fn expect_as_modelled(messages: [List<Clause>]) {
  var model = Model {}, left_out = List<Int>()
  for index, clauses in messages {
    if model.after(clauses) is some(next) { model = next } else { left_out.push(index + 1) }
  }

  lines = messages.map(clauses => "1A {clauses.map(clause => clause.written()).join(", ")}")
  conversion = convert(Sheets { vehicles, platforms, trains, messages: lines.join("\n") })
  now = conversion.cards[1].now
  expect now.points.map(point => point.destination.text) == [model.front, model.rear]
  expect now.train.divides_at?.text == model.junction
  expect conversion.problems.map(((_, problem)) => Int(problem.line.number)) == left_out
}

test "each way of writing a name is believed just when the rule allows it" {
  for lead in Lead.all {
    for name in Name.all {
      for capitals in Capitals.all {
        for quotes in Quotes.all {
          expect_as_modelled([[Clause { lead, name, capitals, quotes }]])
        }
      }
    }
  }
}

fn is_believed(name: Str) -> Bool {
  convert(Sheets {
    vehicles,
    platforms,
    trains,
    messages: "1A rear unit to {name}, arrives reversed",
  }).problems.is_empty()
}

test "a word has only letters, with hyphens or apostrophes between them" {
  for code in u8(33)..127 {
    if code == ',' { continue }
    is_letter = code is 'A'..='Z' | 'a'..='z'
    expect is_believed("Al{Char(code)}loa") == (is_letter or code is '-' | '\'')
    expect is_believed("Alloa{Char(code)}") == is_letter
  }

  expect ["Bo’ness", "Malmö", "Malmo\u{308}"].all(name => is_believed(name))
  expect not ["Alloa…", "Alloa—reversed", "Oban\u{200b}"].any(name => is_believed(name))
}

type Clauses = List<Clause> where 1 <= it.size <= 3

test "a run of messages only gives a train the places that the rule allows" (
  messages: List<Clauses>,
) {
  expect_as_modelled(messages.map(clauses => clauses))
}
