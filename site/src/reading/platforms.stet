// Reads a platform, such as "P2 245 m, zones every 35, east stop 240, east 5-car stop 175".
import unicode
import ../rules/distance { Cm, metre, metres }
import ../rules/formation { max_vehicles }
import ../rules/platform { Heading, Mark, Platform, max_platform_length, max_zones }
import ./lines { Unreadable, clauses_of, key_words, name_and_length, read_count, read_distance }

const fillers: List<Text> = ["m", "at", "and", "mark"]

// "P4a" and "4A" are both platform 4A.
pub fn read_platform_name(word: Str) -> Text? {
  name = unicode.upper(word).trim_prefix("P")
  if (try name.get(0)).is_digit() { name } else { none }
}

pub fn read_heading(word: Str) -> Heading? {
  Heading.from_name(word.lower_ascii().trim_suffix("bound"))
}

pub fn read_platform(text: Str) -> Platform {
  // The zones run from the west end to the east, and each has some length.
  claim if succeeds {
    starts = result.zone_starts
    starts[0] == 0
      and starts[starts.size - 1] < result.length
      and every zone in 1..starts.size { starts[zone - 1] < starts[zone] }
  }

  clauses = clauses_of(text)
  usage = Unreadable { why: "Start with a number and a length, as in “P2 240 m”." }
  (name_word, length_word) = name_and_length(clauses) else fail usage
  name = read_platform_name(name_word) else fail usage
  length = read_distance(length_word)
  if not (10 * metre <= length <= max_platform_length) {
    fail Unreadable { why: "A platform is from 10 m to {metres(max_platform_length)} long." }
  }

  var zone_starts = List<Cm>(), marks = List<Mark>()
  for clause in clauses[1..] {
    words = key_words(clause.lower_ascii().replace("-car", " car"), fillers)
    match words.map(word => word[..]) {
      ["zones", "every", _] | ["zones", "from", _, ..]
        if not zone_starts.is_empty() => fail Unreadable { why: "Its zones are given twice." }
      ["zones", "every", size] => zone_starts = even_zones(read_distance(size), length)
      ["zones", "from", _, ..] => zone_starts = words[2..].map(word => read_distance(word))
      [heading, "stop", at] => add_mark(edit marks, heading, max_vehicles, at, length)
      [heading, cars, "car", "stop", at] if read_count(cars) is some(count) =>
        add_mark(edit marks, heading, count, at, length)
      else => fail Unreadable {
        why: "“{clause}” isn't known. Try “zones every 40”, “east stop 230” or “west 4-car stop 60”.",
      }
    }
  }

  check_zones(zone_starts, length)
  if marks.is_empty() {
    fail Unreadable { why: "Add a stopping mark, as in “, east stop 230”." }
  }

  Platform { name, length, zone_starts, marks }
}

fn even_zones(size: Cm, length: Cm) -> List<Cm> {
  if size < metre { fail Unreadable { why: "A zone is at least 1 m long." } }
  List.filled_by(length.ceil_div(size), zone => zone * size)
}

fn check_zones(starts: [Cm], length: Cm) {
  if starts.is_empty() {
    fail Unreadable { why: "Add its zones, as in “, zones every 40”." }
  }

  if starts.size > max_zones {
    fail Unreadable {
      why: "That makes {starts.size} zones, and there are only {max_zones} letters.",
    }
  }

  edges = starts + [length]
  for zone in 0..starts.size {
    if starts[0] != 0 or edges[zone] >= edges[zone + 1] {
      fail Unreadable { why: "List where each zone starts, from 0 upward, within the platform." }
    }
  }
}

fn add_mark(edit marks: List<Mark>, heading_word: Str, cars: Int, at_word: Str, length: Cm) {
  heading = read_heading(heading_word)
    else fail Unreadable { why: "A stopping mark is for east or west, and not “{heading_word}”." }

  at = read_distance(at_word)
  if at > length {
    fail Unreadable { why: "A mark at {metres(at)} isn't on a platform of {metres(length)}." }
  }

  if marks.any(mark => mark.heading == heading and mark.cars == cars) {
    fail Unreadable { why: "There are two {heading.label} marks for the same trains." }
  }

  marks.push(Mark { heading, cars, at })
}
