// A passenger who has booked to be met at a door.
import fields
import ./vehicle { Need }

// Two names mean the same person if their keys are equal. `text` is as it was written.
pub data Name { text: Text, key: Text }
pub Name is fields.Fields

// `destination` is spelled as the train spells it, and is none for "any portion".
pub data Assist {
  train: Text,
  name: Name,
  need: Need,
  destination: Text? = none,
  reserved: Int? = none,
  staff: Name? = none,
}

// A passenger is known by train and name.
pub fn Assist.is_same_person(self, other: Assist) -> Bool {
  @train == other.train and @name.key == other.name.key
}
