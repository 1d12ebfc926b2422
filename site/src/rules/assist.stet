// A passenger who has booked to be met at a door.
import ./name { Name }
import ./vehicle { Need }

// `destination` is none for "any portion".
pub data Assist {
  train: Text,
  name: Name,
  need: Need,
  destination: Name? = none,
  reserved: Int? = none,
  staff: Name? = none,
}

// A passenger is known by train and name.
pub fn Assist.is_same_person(self, other: Assist) -> Bool {
  @train == other.train and @name.key == other.name.key
}
