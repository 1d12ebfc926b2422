// What the pasted lists have in common: lines, words, distances and complaints.
import unicode
import ../rules/distance { Cm }

pub data Line { number: Size, text: Text }

// A reader fails with this. `why` is a whole sentence, for the person who wrote the line.
pub data Unreadable { why: Text }

pub data Problem { line: Line, why: Text }

// Leaves out blank lines and comments. Text from e-mail often has no-break spaces and en dashes.
pub fn lines_of(text: Str) -> List<Line> {
  claim every at in 1..result.size { result[at - 1].number < result[at].number }

  var found = List<Line>()
  for index, raw in text.lines() {
    plain = unicode.trim(raw).replace("\u{a0}", " ").replace("–", "-")
    if not plain.is_empty() and not plain.starts_with("#") {
      found.push(Line { number: index + 1, text: plain })
    }
  }

  found
}

pub fn words_of(text: Str) -> List<Text> { text.words().map(word => "{word}") }

// The words in lower case, apart from those that are only there to make it read well.
pub fn key_words(text: Str, fillers: [Text]) -> List<Text> {
  words_of(unicode.lower(text)).filter(word => not fillers.has(word))
}

pub fn clauses_of(text: Str) -> List<Text> {
  split_outside_quotes(text, ',')
    .map(clause => "{clause.trim()}")
    .filter(clause => not clause.is_empty())
}

fn is_quote(c: Char) -> Bool { c is '"' | '“' | '”' }

fn has_quote(text: Str) -> Bool { text.chars.any(is_quote) }

// What's between the double quotes, if they're around the whole text and there are no others.
pub fn in_quotes(text: Str) -> Str? {
  ["", inside, ""] = unicode.split_where(text, is_quote) else return none
  unicode.trim(inside)
}

// A last quote that's never closed is just a character, so it can't swallow the rest of the line.
pub fn split_outside_quotes(text: Str, separator: Char) -> List<Str> {
  var parts = List<Str>(), start = 0, is_quoted = false
  for (at, c) in unicode.char_indices(text) {
    if is_quote(c) {
      is_quoted = not is_quoted and has_quote(text[at + c.utf8_size()..])
    }

    if c == separator and not is_quoted {
      parts.push(text[start..at])
      start = at + c.utf8_size()
    }
  }

  parts.push(text[start..])
  parts
}

// The name and the length in a first clause such as "S 26 m". The name may itself be M.
pub fn name_and_length(clauses: [Text]) -> (Text, Text)? {
  words = words_of(try clauses.first())
  has_unit = words.size == 3 and words[2].lower_ascii() == "m"
  if words.size == 2 or has_unit { (words[0], words[1]) } else { none }
}

// Reads a number of up to four digits, which is more than anything on a train needs.
pub fn read_count(word: Str) -> Int? {
  if word.size > 4 { return none }
  word.parse_digits(10)
}

// Reads metres, as in "26", "26.45" or "26m".
pub fn read_distance(word: Str) -> Cm {
  lower = word.lower_ascii()
  (whole, decimals) = lower.trim_suffix("m").cut('.')
  hundredths = (decimals else "").pad_end(2, '0')
  if hundredths.size == 2 and (read_count(whole), read_count(hundredths)) is (some(m), some(cm)) {
    return m * 100 + cm
  }

  fail Unreadable { why: "“{word}” isn't a distance. Write metres, as in 26 or 23.45." }
}

expect ["26", "26.4m", "0.05"].map(read_distance) == [2600, 2640, 5]

test "a distance is never guessed at" {
  word = each("", "-3", "2.345", "1e3", "2,5", ".5")
  expect read_distance(word) fails Unreadable { .. }
}

expect lines_of("# note\r\n\r\n a\u{a0}1–2 \r\n") == [Line { number: 3, text: "a 1-2" }]
expect clauses_of(`a "b, c", “d, e”, "f, g`) == [`a "b, c"`, "“d, e”", `"f`, "g"]
