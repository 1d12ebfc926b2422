// Which spellings are one name, whether of a town, a passenger or a member of staff.
import unicode

pub fn is_apostrophe(c: Char) -> Bool { c is '\'' | '’' | '‘' }

// Two names have the same key if they differ only in capitals, spaces, the kind of apostrophe or a
// last full stop.
pub fn key_of(name: Str) -> Text {
  unspaced = unicode.words(name).join("")
  unicode.name_key(unicode.split_where(unspaced, is_apostrophe).join("'").trim_suffix("."))
}

// Most names are spelled alike, and then no key has to be made.
pub fn is_same_name(a: Text, b: Text) -> Bool {
  claim result == (key_of(a) == key_of(b))

  a == b or key_of(a) == key_of(b)
}

test is_same_name {
  "Jo Ann", "JOANN"                  => true
  "Queen St .", "queen st"           => true
  "Bo'ness", "Bo’ness"               => true
  "Bo'ness", "Boness"                => false
  "J. Smith", "J Smith"              => false
  "Stoke-on-Trent", "Stoke on Trent" => false
  "Zoë", "Zoe"                       => false
}
