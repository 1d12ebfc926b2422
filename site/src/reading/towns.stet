// Decides whether some words are the name of a town, and how it's spelled. A town is a destination
// or somewhere that a train divides, which the page's messages call a place.
import unicode
import ../rules/spelling { is_apostrophe, is_same_name, key_of }
import ../rules/train { Train }
import ./lines { Unreadable, in_quotes, words_of }

// Changes are written on a train's own line, as part of its plan, or else in a message. `booked` is
// the towns that the train had before any message.
pub type Source = plan | message(booked: List<Text>)

// The towns in the list of trains, each as it's first spelled there.
pub type Towns { spellings: Map<Text, Text> }

pub fn Towns.new() -> Towns { Towns { spellings: Map() } }

pub fn Towns.add(edit self, name: Str) {
  if not @spellings.has(key_of(name)) { @spellings[key_of(name)] = name }
}

// Takes off the quotes, if there are any.
pub fn read_name(written: Str) -> Text {
  name = in_quotes(written) else written
  if name.is_empty() { fail Unreadable { why: "The name of a place is missing." } }
  name
}

// The train's own spelling comes first, so that one of its destinations doesn't become two.
pub fn Towns.known(self, name: Str, train: Train, source: Source) -> Text? {
  own = if source is :message(booked) { booked + train.towns() } else { train.towns() }
  key = key_of(name)
  if own.first_where(other => key_of(other) == key) is some(same) { return same }
  try @spellings.get(key)
}

pub fn Towns.read(self, written: Str, train: Train, source: Source) -> Text {
  (name, is_quoted) = (read_name(written), in_quotes(written) is not none)
  if source is :plan and not is_quoted { return read_planned(name, train) }
  if @known(name, train, source) is some(spelling) { return spelling }
  if is_quoted or is_capitalised_word(name) { return name }
  hint = if has_instruction(name) {
    " If not, put a comma between one change and the next."
  } else {
    ""
  }

  fail Unreadable { why: "If “{name}” is a place, put it in quotes.{hint}" }
}

// A word that's all in capitals says nothing, since whole messages are written that way.
fn is_capitalised_word(name: Str) -> Bool {
  initial = name.char_list().first() else return false
  unicode.is_upper(initial) and name != unicode.upper(name) and is_one_word(name)
}

// As in "Stoke-on-Trent" or "Bo'ness". An accent may be a character of its own.
fn is_one_word(name: Str) -> Bool {
  unicode.split_where(name, c => c == '-' or is_apostrophe(c)).all(part => {
    not part.is_empty()
      and part.chars.all(c => unicode.is_letter(c) or unicode.mark_category(c) is not none)
  })
}

// A train's own line is where names are introduced, so any name with a capital will do there.
fn read_planned(name: Str, train: Train) -> Text {
  for coach in train.formation.coaches {
    if is_same_name(coach.destination, name) { return coach.destination }
  }

  if has_instruction(name) {
    fail Unreadable { why: "“{name}” isn't a place. Put a comma between one change and the next." }
  }

  if name == unicode.lower(name) and name != unicode.upper(name) {
    fail Unreadable { why: "If “{name}” is a place, give it a capital letter." }
  }

  name
}

// If one of these is among a town's words, the clause says more than where the train is going.
const instructions: List<Text> = [
  "reverse", "reversed", "turned", "detached", "removed", "attached", "added", "locked", "unlocked",
  "closed", "reopened", "cancelled", "canceled", "reinstated", "divides", "terminates", "platform",
  "unit", "portion", "coach", "coaches", "front", "rear", "not", "only",
]

fn has_instruction(name: Str) -> Bool {
  words = words_of(unicode.lower(name))
  says_where_it_stops = words.has("stops") and words[words.size - 1] is "short" | "past" | "mark"
  says_where_it_stops or words.any(word => instructions.has(word))
}
