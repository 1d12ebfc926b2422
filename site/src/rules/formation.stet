// The coaches of a train in running order, and the things that can be done to them.
import ./name { Name }
import ./vehicle { Vehicle }

pub const max_vehicles = 40

// One vehicle in a train. A locomotive is a Coach that has no number.
pub data Coach {
  number: Int?,
  vehicle: Vehicle,
  unit: Int,
  destination: Name,
  is_turned: Bool = false,
  is_locked: Bool = false,
}

// Tells a coach from a locomotive, which doesn't count as one. Most claims read `number` for
// themselves, so as to share nothing with the code that they check.
pub fn Coach.is_numbered(self) -> Bool { @number is not none }

pub fn Coach.turned(self) -> Coach { Coach { ..self, is_turned: not @is_turned } }

// The indexes from `from` up to but not including `to`, where the front of the train is 0.
pub data Span { from: Size, to: Size } where from < to

pub fn Span.has(self, index: Int) -> Bool { @from <= index < @to }

pub type End = front | rear

pub type Refusal = repeated(number: Int) | too_long | nothing_left

pub spec fn has_no_repeats(coaches: [Coach]) -> Bool {
  every later in 0..coaches.size {
    every earlier in 0..later {
      coaches[later].number is none or coaches[earlier].number != coaches[later].number
    }
  }
}

// The front of the train comes first. Other modules can't write `coaches`, so whatever messages
// arrive, no coach is ever in a train twice.
pub type Formation { pub readonly coaches: List<Coach> } where 1 <= coaches.size <= max_vehicles
  claim has_no_repeats(@coaches)

pub fn Formation.new(coaches: [Coach]) -> Formation {
  claim succeeds == (1 <= coaches.size <= max_vehicles and has_no_repeats(coaches))
  claim if succeeds { result.coaches == coaches }

  if coaches.is_empty() { fail Refusal.nothing_left }
  if coaches.size > max_vehicles { fail Refusal.too_long }
  for index, coach in coaches {
    if coach.number is some(number) and coaches[..index].any(other => other.number == number) {
      fail Refusal.repeated(number)
    }
  }

  Formation { coaches }
}

pub fn Formation.whole(self) -> Span { Span { from: 0, to: @coaches.size } }

// The coaches in the span change ends, and each of them faces the other way.
pub fn Formation.reversed(self, span: Span) -> Formation {
  proved require span.to <= @coaches.size
  claim result.coaches.size == @coaches.size
  claim every index, coach in @coaches {
    if span.has(index) {
      result.coaches[span.from + span.to - 1 - index]
        == Coach { ..coach, is_turned: not coach.is_turned }
    } else {
      result.coaches[index] == coach
    }
  }

  turned = @coaches[span.from..span.to].reversed().map(coach => coach.turned())
  Formation { coaches: @coaches[..span.from] + turned + @coaches[span.to..] }
}

pub proof fn two_reversals_restore_the_original(formation: Formation, span: Span) {
  require span.to <= formation.coaches.size

  claim formation.reversed(span).reversed(span) == formation
}

pub fn Formation.without(self, span: Span) -> Formation {
  proved require span.to <= @coaches.size
  claim fails == (span.from == 0 and span.to == @coaches.size)
  claim if succeeds {
    result.coaches == @coaches[..span.from] + @coaches[span.to..]
  }

  if span == @whole() { fail Refusal.nothing_left }
  Formation { coaches: @coaches[..span.from] + @coaches[span.to..] }
}

// With these added, the train wouldn't be too long or have a coach number twice.
pub spec fn Formation.has_room_for(self, added: [Coach]) -> Bool {
  @coaches.size + added.size <= max_vehicles and has_no_repeats(added) and every new in added {
    new.number is none or every coach in @coaches { coach.number != new.number }
  }
}

pub fn Formation.joined(self, added: [Coach], end: End) -> Formation {
  claim succeeds == @has_room_for(added)
  claim if succeeds {
    result.coaches == if end == :front { added + @coaches } else { @coaches + added }
  }

  Formation(if end == :front { added + @coaches } else { @coaches + added })
}

pub fn Formation.sent_to(self, span: Span, destination: Name) -> Formation {
  claim result.coaches.size == @coaches.size
  claim every index, coach in @coaches {
    result.coaches[index] == if span.has(index) { Coach { ..coach, destination } } else { coach }
  }

  var coaches = copy @coaches
  for index, edit coach in coaches {
    if span.has(index) { coach.destination = destination }
  }

  Formation { coaches }
}

pub fn Formation.with_locks(self, span: Span, is_locked: Bool) -> Formation {
  claim result.coaches.size == @coaches.size
  claim every index, coach in @coaches {
    result.coaches[index] == if span.has(index) { Coach { ..coach, is_locked } } else { coach }
  }

  var coaches = copy @coaches
  for index, edit coach in coaches {
    if span.has(index) { coach.is_locked = is_locked }
  }

  Formation { coaches }
}
