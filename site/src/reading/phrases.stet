// Reads the phrase that names a part of a train, such as "rear unit" or "coaches 6 to 10".
import ../rules/formation { Coach, End, Formation }
import ../rules/part { Part }
import ./lines { Unreadable, read_count }

pub fn is_all_coaches(words: [Text]) -> Bool { words == ["all", "coaches"] }

// The words are in lower case. No words at all mean the whole train.
pub fn read_part(words: [Text], formation: Formation) -> Part? {
  match words.map(word => word[..]) {
    [] | ["all"] | ["whole"] => :whole
    _ if is_all_coaches(words) => :all_coaches
    ["middle", "unit"] => :middle_unit
    [end, "unit"] => :end_unit(try End.from_name(end))
    ["middle", "portion"] => as_portion(:middle_unit, formation)
    [end, "portion"] => as_portion(:end_unit(try End.from_name(end)), formation)
    [end, "coach"] => :end_coaches(try End.from_name(end), 1)
    [end, count, "coach" | "coaches"] => :end_coaches(try End.from_name(end), try read_few(count))
    ["coach" | "coaches", range] => {
      (first, last) = range.cut('-')
      numbered(try read_count(first), try read_count(last else first))
    }
    ["coaches", first, "to" | "-", last] => numbered(try read_count(first), try read_count(last))
    ["coaches", first, "and", last] => neighbours(try read_count(first), try read_count(last))
    else => none
  }
}

// Until a train divides, a portion is a unit. After that it's also all the coaches for one
// destination, so the two have to agree.
fn as_portion(unit: Part, formation: Formation) -> Part {
  // If there's no such unit, the change is refused for that when it's made.
  span = unit.span_in(formation) catch _ { return unit }
  inside = destination_keys(formation.coaches[span.from..span.to])
  outside = destination_keys(formation.coaches[..span.from] + formation.coaches[span.to..])
  divides = destination_keys(formation.coaches).size > 1
  if divides and (inside.size > 1 or outside.has(inside[0])) {
    fail Unreadable {
      why: "That portion isn't the same as a unit. Name its coaches, as in “coaches 4 to 9”.",
    }
  }

  unit
}

fn destination_keys(coaches: [Coach]) -> List<Text> {
  Set.of(coaches.filter(Coach.is_numbered).map(coach => coach.destination.key)).keys()
}

fn numbered(first: Int, last: Int) -> Part { :coaches(min(first, last), max(first, last)) }

// "Coaches 3 and 7" mustn't take in the coaches between them.
fn neighbours(first: Int, last: Int) -> Part? {
  if (first - last).abs() == 1 { numbered(first, last) } else { none }
}

const small_numbers: List<Text> = [
  "one", "two", "three", "four", "five", "six", "seven", "eight", "nine", "ten",
]

fn read_few(word: Str) -> Int? {
  if small_numbers.find_where(name => name == word) is some(index) { return index + 1 }
  count = try read_count(word)
  if count > 0 { count } else { none }
}
