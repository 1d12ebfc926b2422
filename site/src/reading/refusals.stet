// Puts the railway's reasons for refusing a train or a change into words.
import ../rules/formation { Refusal, max_vehicles }
import ../rules/layout { NoMark }
import ../rules/part { NoSuchPart }
import ./lines { Unreadable }

pub fn explain_refusal(refusal: Refusal) -> Unreadable {
  why = match refusal {
    :repeated(number) => "There would be two coaches numbered {number}."
    :too_long => "That's more than {max_vehicles} vehicles."
    :nothing_left => "That would leave no coaches. If the train isn't running, say “cancelled”."
  }

  Unreadable { why }
}

pub fn explain_missing(missing: NoSuchPart) -> Unreadable {
  why = match missing {
    :only_one_unit => "The train is only one unit by then."
    :no_middle_unit => "Only a train of three units has a middle one."
    :only_locomotives => "Only a locomotive is there. Name the coaches, as in “front 3 coaches”."
    :too_few_coaches => "The train hasn't that many coaches by then."
    :no_coach(number) => "The train has no coach {number} by then."
    :not_together(low, high) => "Coaches {low} to {high} aren't next to each other by then."
  }

  Unreadable { why }
}

pub fn explain_no_mark(wanted: NoMark) -> Unreadable {
  cars = wanted.cars.with_noun("car", "cars")
  Unreadable {
    why: "Platform {wanted.platform} has no {wanted.heading.label} stopping mark for {cars}.",
  }
}
