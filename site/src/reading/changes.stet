// Reads one clause of a message, such as "rear unit detached" or "now platform 4".
//
// Every word has to be accounted for. A reader that only looked for key words would take "not
// reversed" for "reversed".
import unicode
import ../rules/distance { metres }
import ../rules/formation { Coach, End, Formation }
import ../rules/name { Name }
import ../rules/offset { Offset, max_offset, min_offset }
import ../rules/part { Part }
import ../rules/train { Change, Train }
import ./coach_lists { Stock }
import ./lines { Unreadable, key_words, read_count, read_distance, words_of }
import ./phrases { is_all_coaches, read_part }
import ./platforms { read_heading, read_platform_name }
import ./station { Station }
import ./towns { Source, Towns }

const fillers: List<Text> = [
  "the", "this", "train", "is", "are", "will", "be", "has", "have", "been", "now", "today",
  "arrives", "arrive", "arriving", "runs", "running", "goes", "going", "continues", "diverted",
]

pub fn read_changes(clause: Str, train: Train, station: Station, source: Source) -> List<Change> {
  plain = without_to_be(clause)
  words = key_words(plain, fillers)
  if read_platform_change(words, station) is some(changes) { return changes }
  if read_action(words, train.formation) is some(change) { return [change] }
  if read_attachment(plain, train, station.stock) is some(change) { return [change] }
  if read_journey(words_of(clause), train, station.towns, source) is some(change) {
    return [change]
  }

  // This comes last, since a vehicle or a town may be called Stops.
  if read_offset(words, train.formation) is some(offset) { return [:stop_at(offset)] }

  fail Unreadable {
    why: "“{clause}” isn't understood. Try “arrives reversed”, “rear unit detached” or “platform 4”.",
  }
}

// The clause means the whole train, whatever came before it. Only its first words count, since the
// last may be the name of a town.
pub fn says_whole_train(clause: Str) -> Bool {
  words = key_words(clause, [])
  start = words.find_where(word => not fillers.has(word)) else return false
  keys = key_words(clause, fillers)
  words.join(" ") == "arrives reversed"
    or words[start..].map(word => word[..]) is ["whole", "train", ..]
    or is_all_coaches(keys[..min(2, keys.size)])
}

fn without_to_be(text: Str) -> Text {
  text.lower_ascii().replace(" to be ", " ").trim_prefix("to be ")
}

fn read_platform_change(words: [Text], station: Station) -> List<Change>? {
  rest = words.filter(word => word is not "to" | "moved" | "changed" | "at" | "on")
  match rest.map(word => word[..]) {
    ["eastbound"] => [Change.head(:east)]
    ["westbound"] => [Change.head(:west)]
    ["platform", _, ..] => platform_and_heading(rest[1..], station)
    [name, ..] if name.starts_with("p") => platform_and_heading(rest, station)
    else => none
  }
}

fn platform_and_heading(words: [Text], station: Station) -> List<Change>? {
  move = Change.use_platform(station.platform(try read_platform_name(words[0])))
  match words {
    [_] => [move]
    [_, heading] => [move, :head(try read_heading(heading))]
    else => none
  }
}

// The part of the train comes first, and the words from `split` on say what happens to it.
fn read_action(words: [Text], formation: Formation) -> Change? {
  for split in 0..words.size {
    named = read_part(words[..split], formation) else continue
    part = with_locomotives(named)
    match words[split..].join(" ") {
      "reversed" | "turned" | "in reverse" | "in reverse order" | "in reverse formation"
        | "reverse formation" => return :reverse(named)
      "detached" | "removed" => return :detach(part)
      "locked" | "closed" | "out of use" | "locked out of use" => return :lock(part)
      "unlocked" | "reopened" | "back in use" => return :unlock(part)
      "cancelled" | "canceled" if part == :whole => return :cancel
      "reinstated" if part == :whole => return :reinstate
      else => continue
    }
  }

  none
}

// "All coaches" is the whole train to every change but a reversal, which leaves a locomotive at
// either end where it is.
fn with_locomotives(part: Part) -> Part {
  if part == :all_coaches { :whole } else { part }
}

fn read_offset(words: [Text], formation: Formation) -> Offset? {
  verb = try words.find_where(word => word == "stops")
  if with_locomotives(try read_part(words[..verb], formation)) != :whole {
    fail Unreadable {
      why: "Only the whole train can stop somewhere else. Name no part, as in “stops 10 m short”.",
    }
  }

  match words[verb + 1..].filter(word => word != "m").map(word => word[..]) {
    ["at", "mark"] => 0
    [distance, "short"] => -read_offset_size(distance)
    [distance, "past"] => read_offset_size(distance)
    else => fail Unreadable {
      why: "Say how far and which way, as in “stops 10 m short” or “stops 10 m past”, or say “stops at the mark”.",
    }
  }
}

fn read_offset_size(word: Str) -> Offset {
  distance = read_distance(word)
  if not (min_offset <= distance <= max_offset) {
    fail Unreadable {
      why: "A train can stop from {metres(min_offset)} to {metres(max_offset)} short or past. Give a distance in that range, or say “stops at the mark”.",
    }
  }

  distance
}

fn read_attachment(clause: Str, train: Train, stock: Stock) -> Change? {
  words = key_words(clause, fillers)
  verb = try words.find_where(word => word is "attached" | "added")
  [side] = words[verb + 1..].filter(word => word is not "at" | "to" | "on") else return none
  end = try End.from_name(side)
  list = words[..verb].join(" ")
  for word in small_words(clause, list) {
    code = word.upper_ascii()
    if stock.has(code) {
      fail Unreadable {
        why: "{code} could be a word or a vehicle. Leave it out, or write 1{code}.",
      }
    }
  }

  coaches = train.formation.coaches
  :attach(end, stock.expand(list, destination_at(end, coaches), existing: coaches))
}

// The words that may only be there to make it read well, including the "a" in "a K attached".
fn small_words(clause: Str, list: Str) -> List<Text> {
  var found = key_words(clause.replace("+", " "), []).filter(word => fillers.has(word))
  for group in list.split('+') {
    if words_of(group) is [first, _, ..] and first is "a" | "an" { found.push(first) }
  }

  found
}

// Vehicles that are added go wherever the nearest coach is going. A locomotive is no guide, since a
// message that names coaches doesn't change its destination.
fn destination_at(end: End, coaches: [Coach]) -> Name {
  inward = if end == :front { copy coaches } else { coaches.reversed() }
  (inward.first_where(Coach.is_numbered) else inward[0]).destination
}

// These words are just as they were written, since the last of them name a town.
fn read_journey(words: [Text], train: Train, towns: Towns, source: Source) -> Change? {
  split = try town_start(words)
  name = words[split..].join(" ")
  is_like_platform = words.get(split) is some(next) and is_platform(next)
  if is_like_platform and towns.known(Name(name), train, source) is none { return none }
  lead = key_words(without_to_be(words[..split].join(" ")), fillers)
  part = match lead.map(word => word[..]) {
    ["divides" | "splits", "at"] | ["to", "divide", "at"] =>
      return :divide_at(towns.read(name, train, source))
    [.., "to", "terminate", "at"] => try read_part(lead[..lead.size - 3], train.formation)
    [.., "terminates" | "terminate", "at"] => try read_part(lead[..lead.size - 2], train.formation)
    [.., "to"] => try read_part(lead[..lead.size - 1], train.formation)
    else => return none
  }

  :send(with_locomotives(part), towns.read(name, train, source))
}

fn is_platform(word: Str) -> Bool {
  word.lower_ascii() == "platform" or read_platform_name(word) is not none
}

// The town follows the first "to" or "at", apart from the "to" in "coaches 6 to 10" or before a
// verb.
fn town_start(words: [Text]) -> Size? {
  lower = words.map(word => unicode.lower(word))
  for index in 0..lower.size {
    follows_number = index > 0 and read_count(lower[index - 1]) is not none
    match lower[index..].map(word => word[..]) {
      ["to", next, ..] if follows_number and read_count(next) is not none => continue
      ["to", "be", ..] | ["to", "terminate" | "divide", "at", ..] => continue
      ["to" | "at", ..] => return index + 1
      else => continue
    }
  }

  none
}
