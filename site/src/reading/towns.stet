// Decides whether some words are the name of a town, and how it's spelled. A town is a destination
// or somewhere that a train divides, which the page's messages call a place.
import unicode
import ../rules/name as spelling { Name, is_apostrophe }
import ../rules/train { Train }
import ./lines { Unreadable, in_quotes, words_of }

// Changes are written on a train's own line, as part of its plan, or else in a message. `booked` is
// the towns that the train had before any message.
pub type Source = plan | message(booked: List<Name>)

// The towns in the list of trains, each as it's first spelled there.
pub type Towns { by_key: Map<Text, Name> }

pub fn Towns.new() -> Towns { Towns { by_key: Map() } }

pub fn Towns.add(edit self, name: Name) {
  if not @by_key.has(name.key) { @by_key[name.key] = name }
}

// Takes off the quotes, if there are any.
pub fn read_name(written: Str) -> Name {
  text = in_quotes(written) else written
  if text.is_empty() { fail Unreadable { why: "The name of a place is missing." } }
  Name(text)
}

// The train's own spelling comes first, so that its card spells each town in one way.
pub fn Towns.known(self, name: Name, train: Train, source: Source) -> Name? {
  own = if source is :message(booked) { booked + train.towns() } else { train.towns() }
  if own.first_where(other => other.key == name.key) is some(same) { return same }
  try @by_key.get(name.key)
}

pub fn Towns.read(self, written: Str, train: Train, source: Source) -> Name {
  (name, is_quoted) = (read_name(written), in_quotes(written) is not none)
  if source is :plan and not is_quoted { return read_planned(name, train) }
  if @known(name, train, source) is some(spelling) { return spelling }
  if is_quoted or is_capitalised_word(name.text) { return name }
  hint = if has_instruction(name.text) {
    " If not, put a comma between one change and the next."
  } else {
    ""
  }

  fail Unreadable { why: "If “{name.text}” is a place, put it in quotes.{hint}" }
}

// A word that's all in capitals says nothing, since whole messages are written that way.
fn is_capitalised_word(name: Str) -> Bool {
  initial = name.char_list().first() else return false
  unicode.is_upper(initial) and name != unicode.upper(name) and is_one_word(name)
}

// As in "Stoke-on-Trent" or "Bo'ness". An accent may be a character of its own.
fn is_one_word(name: Str) -> Bool {
  unicode.split_where(name, c => c == '-' or is_apostrophe(c)).all(part => {
    not part.is_empty()
      and part.chars.all(c => unicode.is_letter(c) or unicode.mark_category(c) is not none)
  })
}

// A train's own line is where names are introduced, so any name with a capital will do there.
fn read_planned(name: Name, train: Train) -> Name {
  for coach in train.formation.coaches {
    if coach.destination.key == name.key { return coach.destination }
  }

  if has_instruction(name.text) {
    fail Unreadable {
      why: "“{name.text}” isn't a place. Put a comma between one change and the next.",
    }
  }

  if name.text == unicode.lower(name.text) and name.text != unicode.upper(name.text) {
    fail Unreadable { why: "If “{name.text}” is a place, give it a capital letter." }
  }

  name
}

// If one of these is among a town's words, the clause says more than where the train is going.
const instructions: List<Text> = [
  "reverse", "reversed", "turned", "detached", "removed", "attached", "added", "locked", "unlocked",
  "closed", "reopened", "cancelled", "canceled", "reinstated", "divides", "terminates", "platform",
  "unit", "portion", "coach", "coaches", "front", "rear", "not", "only",
]

fn has_instruction(name: Str) -> Bool {
  words = words_of(unicode.lower(name))
  says_where_it_stops = words.has("stops") and words[words.size - 1] is "short" | "past" | "mark"
  says_where_it_stops or words.any(word => instructions.has(word))
}
