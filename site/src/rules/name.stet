// The name of a town, a passenger or a member of staff, and which spellings are one name.
import fields
import unicode

// `text` is how it's spelled, for showing. Two names mean the same town or person if their keys are
// equal, so compare those, and not the whole names.
pub type Name { pub readonly text: Text, pub readonly key: Text }
  claim @key == key_of(@text)

pub Name is fields.Fields

pub fn Name.new(text: Str) -> Name { Name { text, key: key_of(text) } }

pub fn Name.is_in(self, names: [Name]) -> Bool { names.any(other => other.key == @key) }

pub fn is_apostrophe(c: Char) -> Bool { c is '\'' | '’' | '‘' }

// Two names have the same key if they differ only in capitals, spaces, the kind of apostrophe or a
// last full stop.
pub fn key_of(name: Str) -> Text {
  unspaced = unicode.words(name).join("")
  unicode.name_key(unicode.split_where(unspaced, is_apostrophe).join("'").trim_suffix("."))
}
