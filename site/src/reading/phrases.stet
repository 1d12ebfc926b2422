// Reads the small phrases that a message is made of: a part of a train, and a place.
import unicode
import ../rules/formation { End }
import ../rules/part { Part }
import ./lines { Unreadable, read_count }

// The words are in lower case. No words at all mean the whole train.
pub fn read_part(words: [Text]) -> Part? {
  match words.map(word => word[..]) {
    [] | ["all"] | ["whole"] | ["all", "coaches"] => :whole
    ["middle", "unit" | "portion"] => :middle_unit
    [end, "unit" | "portion"] => :end_unit(try End.from_name(end))
    [end, "coach"] => :end_coaches(try End.from_name(end), 1)
    [end, count, "coach" | "coaches"] => :end_coaches(try End.from_name(end), try read_few(count))
    ["coach" | "coaches", range] => {
      (first, last) = range.cut('-')
      numbered(try read_count(first), try read_count(last else first))
    }
    ["coaches", first, "to" | "-", last] => numbered(try read_count(first), try read_count(last))
    ["coaches", first, "and", last] => neighbours(try read_count(first), try read_count(last))
    else => none
  }
}

fn numbered(first: Int, last: Int) -> Part { :coaches(min(first, last), max(first, last)) }

// "Coaches 3 and 7" mustn't take in the coaches between them.
fn neighbours(first: Int, last: Int) -> Part? {
  if (first - last).abs() == 1 { numbered(first, last) } else { none }
}

const small_numbers: List<Text> = [
  "one", "two", "three", "four", "five", "six", "seven", "eight", "nine", "ten",
]

fn read_few(word: Str) -> Int? {
  if small_numbers.find_where(name => name == word) is some(index) { return index + 1 }
  count = try read_count(word)
  if count > 0 { count } else { none }
}

// If one of these is among a place's words, the message says more than where the train is going.
const instructions: List<Text> = [
  "reverse", "reversed", "turned", "detached", "removed", "attached", "added", "locked", "unlocked",
  "closed", "reopened", "cancelled", "canceled", "reinstated", "divides", "terminates", "platform",
  "unit", "portion", "coach", "coaches", "front", "rear", "not", "only",
]

// A place in `known` keeps its spelling, so that one destination doesn't become two. Any other
// needs a capital, so that "1A23 to run fast" doesn't send the train to Run Fast.
pub fn read_place(words: [Text], known: [Text]) -> Text {
  place = words.join(" ")
  if known.first_where(other => unicode.name_key(other) == unicode.name_key(place)) is some(same) {
    return same
  }

  if words.is_empty() { fail Unreadable { why: "The name of a place is missing." } }
  if words.any(word => instructions.has(unicode.lower(word))) {
    fail Unreadable { why: "“{place}” isn't a place. Put a comma between one change and the next." }
  }

  if place == unicode.lower(place) and place != unicode.upper(place) {
    fail Unreadable { why: "If “{place}” is a place, give it a capital letter." }
  }

  place
}
