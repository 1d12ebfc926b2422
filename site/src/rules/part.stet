// The ways in which a message names part of a train. Front and rear always mean the train as it
// stands when the message is applied.
import ./formation { Coach, End, Formation, Span }

pub type Part =
  | whole
  | all_coaches
  | end_unit(End)
  | middle_unit
  | end_coaches(End, count: Int)
  | coaches(low: Int, high: Int)

pub type NoSuchPart =
  | only_one_unit
  | no_middle_unit
  | only_locomotives
  | too_few_coaches
  | no_coach(Int)
  | not_together(Int, Int)

pub fn Part.span_in(self, formation: Formation) -> Span {
  claim if succeeds { names(self, formation.coaches, result) }
  claim every span: Span {
    if names(self, formation.coaches, span) { succeeds and result == span }
  }

  // A message about part of a train is never accepted and then applied to none of its coaches.
  claim if succeeds and self != :whole {
    any index in result.from..result.to { formation.coaches[index].number is not none }
  }

  coaches = formation.coaches
  match self {
    :whole => formation.whole()
    :all_coaches => all_coaches(coaches)
    :end_unit(end) => with_a_coach(coaches, end_unit(coaches, end))
    :middle_unit => with_a_coach(coaches, middle_unit(coaches))
    :end_coaches(:front, count) => front_coaches(coaches, count)
    :end_coaches(:rear, count) => rear_coaches(coaches, count)
    :coaches(low, high) => numbered(coaches, low, high)
  }
}

fn end_unit(coaches: [Coach], end: End) -> Span {
  if end == :front {
    next = coaches.find_where(coach => coach.unit != coaches[0].unit)
    Span { from: 0, to: next else fail NoSuchPart.only_one_unit }
  } else {
    previous = coaches.find_last_where(coach => coach.unit != coaches[coaches.size - 1].unit)
    Span { from: (previous else fail NoSuchPart.only_one_unit) + 1, to: coaches.size }
  }
}

// Only a train of three units has a middle one.
fn middle_unit(coaches: [Coach]) -> Span {
  (from, to) = (end_unit(coaches, :front).to, end_unit(coaches, :rear).from)
  if from >= to or coaches[from..to].any(coach => coach.unit != coaches[from].unit) {
    fail NoSuchPart.no_middle_unit
  }

  Span { from, to }
}

// Whoever says "front unit" of a hauled train may well mean the unit behind the locomotive.
fn with_a_coach(coaches: [Coach], unit: Span) -> Span {
  if not coaches[unit.from..unit.to].any(Coach.is_numbered) { fail NoSuchPart.only_locomotives }
  unit
}

fn all_coaches(coaches: [Coach]) -> Span {
  from = coaches.find_where(Coach.is_numbered) else fail NoSuchPart.too_few_coaches
  last = coaches.find_last_where(Coach.is_numbered) else fail NoSuchPart.too_few_coaches
  Span { from, to: last + 1 }
}

fn front_coaches(coaches: [Coach], count: Int) -> Span {
  from = coaches.find_where(Coach.is_numbered) else fail NoSuchPart.too_few_coaches
  for last in from..coaches.size {
    if coaches[last].is_numbered() and coaches[from..last + 1].count(Coach.is_numbered) == count {
      return Span { from, to: last + 1 }
    }
  }

  fail NoSuchPart.too_few_coaches
}

fn rear_coaches(coaches: [Coach], count: Int) -> Span {
  to = (coaches.find_last_where(Coach.is_numbered) else fail NoSuchPart.too_few_coaches) + 1
  for from in 0..to {
    if coaches[from].is_numbered() and coaches[from..to].count(Coach.is_numbered) == count {
      return Span { from, to }
    }
  }

  fail NoSuchPart.too_few_coaches
}

fn is_between(coach: Coach, low: Int, high: Int) -> Bool {
  coach.number is some(number) and low <= number <= high
}

fn numbered(coaches: [Coach], low: Int, high: Int) -> Span {
  first = coaches.find_where(coach => is_between(coach, low, high))
  last = coaches.find_last_where(coach => is_between(coach, low, high))
  (some(from), some(to)) = (first, last) else fail NoSuchPart.no_coach(low)
  if not coaches.any(coach => coach.number == low) { fail NoSuchPart.no_coach(low) }
  if not coaches.any(coach => coach.number == high) { fail NoSuchPart.no_coach(high) }
  if not coaches[from..to + 1].all(coach => is_between(coach, low, high)) {
    fail NoSuchPart.not_together(low, high)
  }

  Span { from, to: to + 1 }
}

// Says what each part means, without saying how to find it.
pub spec fn names(part: Part, coaches: [Coach], span: Span) -> Bool {
  span.to <= coaches.size and match part {
    :whole => span.from == 0 and span.to == coaches.size
    :all_coaches => are_all_coaches(coaches, span)
    :end_unit(:front) => span.from == 0 and span.to < coaches.size and is_unit(coaches, span)
    :end_unit(:rear) => span.from > 0 and span.to == coaches.size and is_unit(coaches, span)
    :middle_unit => is_middle_unit(coaches, span)
    :end_coaches(end, count) => are_end_coaches(coaches, span, end, count)
    :coaches(low, high) => are_numbered(coaches, span, low, high)
  }
}

spec fn is_unit(coaches: [Coach], span: Span) -> Bool {
  unit = coaches[span.from].unit
  (span.from == 0 or coaches[span.from - 1].unit != unit)
    and (span.to == coaches.size or coaches[span.to].unit != unit)
    and coaches[span.from..span.to].any(Coach.is_numbered)
    and every index in span.from..span.to { coaches[index].unit == unit }
}

spec fn is_middle_unit(coaches: [Coach], span: Span) -> Bool {
  span.from > 0
    and span.to < coaches.size
    and is_unit(coaches, span)
    and (every index in 0..span.from { coaches[index].unit == coaches[0].unit })
    and every index in span.to..coaches.size { coaches[index].unit == coaches[span.to].unit }
}

// From the first coach to the last, so a locomotive is only among them if it's between two.
spec fn are_all_coaches(coaches: [Coach], span: Span) -> Bool {
  coaches[span.from].is_numbered()
    and coaches[span.to - 1].is_numbered()
    and every index, coach in coaches { span.has(index) or not coach.is_numbered() }
}

spec fn are_end_coaches(coaches: [Coach], span: Span, end: End, count: Int) -> Bool {
  outside = if end == :front { coaches[..span.from] } else { coaches[span.to..] }
  coaches[span.from].is_numbered()
    and coaches[span.to - 1].is_numbered()
    and coaches[span.from..span.to].count(Coach.is_numbered) == count
    and not outside.any(Coach.is_numbered)
}

spec fn are_numbered(coaches: [Coach], span: Span, low: Int, high: Int) -> Bool {
  coaches.any(coach => coach.number == low)
    and coaches.any(coach => coach.number == high)
    and every index, coach in coaches { span.has(index) == is_between(coach, low, high) }
}

pub proof fn names_the_same_span_once_reversed(part: Part, formation: Formation, span: Span) {
  require names(part, formation.coaches, span)

  claim names(part, formation.reversed(span).coaches, span)

  before = formation.coaches[span.from..span.to]
  after = formation.reversed(span).coaches[span.from..span.to]
  prove after == before.reversed().map(coach => coach.turned())
  prove after.count(Coach.is_numbered) == before.count(Coach.is_numbered)
}
