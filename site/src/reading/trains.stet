// Reads a booked train, such as "1A23 09:12 Aberdeen P2 east: IC5 + IC5, rear unit to Inverness".
import ../rules/formation { Formation }
import ../rules/name { Name }
import ../rules/stop { Stop }
import ../rules/train { Train }
import ./lines { Unreadable, clauses_of, split_outside_quotes, words_of }
import ./messages { apply, read_time, read_train_id }
import ./platforms { read_heading, read_platform_name }
import ./refusals { explain_refusal }
import ./station { Station }
import ./towns { read_name }

// `shorthand` is all that follows the colon, and `towns` is each town that the line names.
pub data Booking { shorthand: Text, stop: Stop, towns: List<Name> }

const usage = "Write a train as “1A23 09:12 Aberdeen P2 east: 3S F”."

// After the coach list may come changes that are part of the plan, in the words of a message.
pub fn read_booking(text: Str, station: Station) -> Booking {
  parts = split_outside_quotes(text.trim_suffix("."), ':')
  [_, .., shorthand] = parts else fail Unreadable { why: usage }
  words = heading_words(parts[..parts.size - 1].join(":"))
  [id_word, time_word, _, .., platform_word, heading_word] = words
    else fail Unreadable { why: usage }

  // A message that started like this would be read as a comment, or as being about another train.
  id = read_train_id(id_word)
  if id.is_empty() or id.starts_with("#") or read_time(id) is not none {
    fail Unreadable { why: "“{id_word}” can't be a train's id. Use one such as 1A23." }
  }

  time = read_time(time_word)
    else fail Unreadable { why: "“{time_word}” isn't a time. Write it as 09:12." }

  heading = read_heading(heading_word) else fail Unreadable {
    why: "Put “east” or “west” before the colon, to say which way it's heading.",
  }

  platform = station.platform(read_platform_name(platform_word) else fail Unreadable { why: usage })
  (list, changes) = shorthand.cut(',')
  destination = read_name(words[2..words.size - 2].join(" "))
  coaches = station.stock.expand(list, destination)
  formation = Formation(coaches) catch refusal { fail explain_refusal(refusal) }
  train = Train { id, time, formation, platform, heading }
  plan = apply(changes else "", train, station, :plan)
  Booking { shorthand: shorthand.trim(), stop: plan.stop, towns: [destination] + plan.towns }
}

// The id on a line that starts with an id and a time, whether or not the rest can be read.
pub fn booked_id(text: Str) -> Text? {
  [id, time, ..] = heading_words(text) else return none
  if read_time(time) is none { none } else { read_train_id(id) }
}

// Commas count as spaces, and a name in quotes is one word.
fn heading_words(text: Str) -> List<Text> {
  spaced = clauses_of(text).flat_map(clause => words_of(clause)).join(" ")
  split_outside_quotes(spaced, ' ')
    .map(word => "{word}")
    .filter(word => word.lower_ascii() is not "platform" | "to")
}
