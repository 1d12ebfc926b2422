// Applies a whole message to a train, and puts any refusal into words.
import ../rules/formation { Refusal, max_vehicles }
import ../rules/layout { NoMark }
import ../rules/part { NoSuchPart }
import ../rules/stop { Stop }
import ../rules/train { Train }
import ./changes { read_changes }
import ./lines { Unreadable, clauses_of, read_count, words_of }
import ./places { Source }
import ./station { Station }

pub data Message { train_id: Text, body: Text }

// Reads "1A23 arrives reversed". A time in front, as in a pasted log, is passed over.
pub fn read_message(text: Str) -> Message {
  var words = words_of(text.trim_suffix("."))
  if words.size > 1 and read_time(words[0]) is not none { _ = words.remove(0) }
  body = words[min(1, words.size)..].join(" ")
  if clauses_of(body).is_empty() {
    fail Unreadable { why: "Give the train and then the change, as in “1A23 arrives reversed”." }
  }

  Message { train_id: words[0].trim_suffix(":").upper_ascii(), body }
}

// Gives "09:05" for "9:05".
pub fn read_time(word: Str) -> Text? {
  (hour_digits, some(minute_digits)) = word.cut(':') else return none
  (hour, minute) = (try read_count(hour_digits), try read_count(minute_digits))
  if hour > 23 or minute > 59 or minute_digits.size != 2 { return none }
  "{hour.zero_pad(2)}:{minute.zero_pad(2)}"
}

// `places` has each place that the changes named, even one that a later change replaced.
pub data Applied { stop: Stop, places: List<Text> }

// Makes every change in `body` in order, or none of them. The train is only laid out at the end, so
// "platform 4, rear unit detached" needs no mark on platform 4 for the longer train.
pub fn apply(body: Str, train: Train, station: Station, source: Source) -> Applied
    fails Unreadable {
  {
    var changed = copy train, places = List<Text>()
    for clause in clauses_of(body) {
      for change in read_changes(clause, changed, station, source) {
        if change is :send(_, place) | :divide_at(place) { places.push(place) }
        changed = changed.after(change)
      }
    }

    if changed.formation.coaches.all(coach => coach.number is none) { fail Refusal.nothing_left }
    Applied { stop: Stop(changed), places }
  } catch e {
    fail match e {
      Unreadable(unreadable) => unreadable
      Refusal(refusal) => explain(refusal)
      NoSuchPart(missing) => explain_missing(missing)
      NoMark(none_for) => Unreadable {
        why: "Platform {none_for.platform} has no {none_for.heading.label} stopping mark for {none_for.cars.with_noun("car", "cars")}.",
      }
    }
  }
}

pub fn explain(refusal: Refusal) -> Unreadable {
  why = match refusal {
    :repeated(number) => "There would be two coaches numbered {number}."
    :too_long => "That's more than {max_vehicles} vehicles."
    :nothing_left => "That would leave no coaches. If the train isn't running, say “cancelled”."
  }

  Unreadable { why }
}

fn explain_missing(missing: NoSuchPart) -> Unreadable {
  why = match missing {
    :only_one_unit => "The train is only one unit by then."
    :no_middle_unit => "Only a train of three units has a middle one."
    :too_few_coaches => "The train hasn't that many coaches by then."
    :no_coach(number) => "The train has no coach {number} by then."
    :not_together(low, high) => "Coaches {low} to {high} aren't next to each other by then."
  }

  Unreadable { why }
}
