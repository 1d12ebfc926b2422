// Reads a booked passenger, such as "1S11 Mrs Reid: wheelchair, to Inverness, coach 10, with Ann".
import ../rules/assist { Assist }
import ../rules/name as spelling { Name, key_of }
import ../rules/stop { Stop }
import ../rules/vehicle { Need }
import ./lines { Unreadable, clauses_of, in_quotes, key_words, words_of }
import ./messages { read_train_id }
import ./towns { Towns, read_name }

type Goal = town(Name) | any_portion

// What a line says. Only its train can tell what its destination means.
pub type Request {
  pub readonly train_id: Text,
  name: Name,
  need: Need? = none,
  goal: Goal? = none,
  reserved: Int? = none,
  staff: Name? = none,
}

pub fn read_request(text: Str) -> Request {
  words = words_of(text.trim_suffix("."))

  // A train's id may have a colon in it or after it.
  rest = words[min(1, words.size)..].join(" ")
  (name, some(clauses)) = rest.cut(':') else fail usage
  if key_of(name.trim()).is_empty() { fail usage }
  var request = Request { train_id: read_train_id(words[0]), name: Name(name.trim()) }
  for clause in clauses_of(clauses) { request.add(clause) }
  request
}

const usage = Unreadable {
  why: "Give the train, a name, a colon and the need, as in “1A23 Mrs Reid: wheelchair”.",
}

fn Request.add(edit self, clause: Str) {
  words = key_words(clause, [])
  written = (clause.cut(' ').1 else "").trim()
  staff = in_quotes(written) else written
  match words.map(word => word[..]) {
    ["wheelchair"] => set_once(edit @need, :wheelchair, "one need")
    ["bicycle"] => set_once(edit @need, :bicycle, "one need")
    ["first", "class"] => set_once(edit @need, :first_class, "one need")
    ["to", ..] => set_once(edit @goal, :town(read_name(written)), one_goal)
    ["any", "portion"] => set_once(edit @goal, :any_portion, one_goal)
    ["coach", digits] if digits.parse_digits(10) is some(number) =>
      set_once(edit @reserved, number, "one coach")
    ["with", ..] if not key_of(staff).is_empty() =>
      set_once(edit @staff, Name(staff), "one member of staff")
    else => fail Unreadable {
      why: "“{clause}” isn't known. Try wheelchair, bicycle, first class, to Perth, any portion, coach 4 or with Ann.",
    }
  }
}

const one_goal = "one destination, or else “any portion”"

fn set_once<T: Owned>(edit field: T?, take value: T, allowed: Str) {
  if field is not none { fail Unreadable { why: "Give just {allowed}." } }
  field = value
}

// A town that the train doesn't go to is accepted, since a message may yet send it there.
pub fn Request.assist(self, booked: Stop, now: Stop, towns: Towns) -> Assist {
  need = @need else fail Unreadable { why: "Give a need: wheelchair, bicycle or first class." }
  destination: Name? = match @goal {
    some(:town(name)) => towns.known(name, now.train, :message(booked.train.towns())) else name
    some(:any_portion) => none
    none => only_destination(booked)
  }

  Assist { train: @train_id, name: @name, need, destination, reserved: @reserved, staff: @staff }
}

fn only_destination(booked: Stop) -> Name {
  destinations = booked.destinations()
  if destinations.size > 1 {
    fail Unreadable {
      why: "{booked.train.id} is booked to divide. Say where they're going, as in “to {destinations[0].text}”, or “any portion”.",
    }
  }

  destinations[0]
}
