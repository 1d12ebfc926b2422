// Reads the phrase that names a part of a train, such as "rear unit" or "coaches 6 to 10".
import ../rules/formation { End }
import ../rules/part { Part }
import ./lines { read_count }

// The words are in lower case. No words at all mean the whole train.
pub fn read_part(words: [Text]) -> Part? {
  match words.map(word => word[..]) {
    [] | ["all"] | ["whole"] | ["all", "coaches"] => :whole
    ["middle", "unit" | "portion"] => :middle_unit
    [end, "unit" | "portion"] => :end_unit(try End.from_name(end))
    [end, "coach"] => :end_coaches(try End.from_name(end), 1)
    [end, count, "coach" | "coaches"] => :end_coaches(try End.from_name(end), try read_few(count))
    ["coach" | "coaches", range] => {
      (first, last) = range.cut('-')
      numbered(try read_count(first), try read_count(last else first))
    }
    ["coaches", first, "to" | "-", last] => numbered(try read_count(first), try read_count(last))
    ["coaches", first, "and", last] => neighbours(try read_count(first), try read_count(last))
    else => none
  }
}

fn numbered(first: Int, last: Int) -> Part { :coaches(min(first, last), max(first, last)) }

// "Coaches 3 and 7" mustn't take in the coaches between them.
fn neighbours(first: Int, last: Int) -> Part? {
  if (first - last).abs() == 1 { numbered(first, last) } else { none }
}

const small_numbers: List<Text> = [
  "one", "two", "three", "four", "five", "six", "seven", "eight", "nine", "ten",
]

fn read_few(word: Str) -> Int? {
  if small_numbers.find_where(name => name == word) is some(index) { return index + 1 }
  count = try read_count(word)
  if count > 0 { count } else { none }
}
