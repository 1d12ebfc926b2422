// How the plain model would place a train's passengers. It shares no code with the page's.
import ./inputs { Assist }
import ./train { Model, Point }

// `town` is none for any portion.
pub data Rider { assist: Assist, town: Text?, point: Point? = none }

// The lines that are accepted, of those for one train.
pub fn riders(assists: [Assist], booked: Model) -> List<Rider> {
  var found = List<Rider>()
  for assist in assists {
    towns = Set.of(booked.coaches().map(car => car.destination)).keys()
    town: Text? = match assist.goal {
      :to(named) => named.words
      :any_portion => none
      :unsaid => if towns is [only] { only } else { continue }
    }

    if found.all(it => it.assist.person != assist.person) { found.push(Rider { assist, town }) }
  }

  found
}

fn Rider.can_use(self, point: Point) -> Bool {
  point.purpose.name == @assist.want.name and (@town else point.destination) == point.destination
}

// Lays out a ticket for each space, in the order of the coaches' numbers.
fn tickets(train: Model, riders: Size) -> List<Point> {
  train.points().sorted_by(point => point.coach).flat_map(point => {
    is_roomy = train.cars.any(car => car.number == point.coach and car.picture.has('w'))
    spaces = match point.purpose {
      :wheelchair => if is_roomy { 2 } else { 1 }
      :bicycle => 2
      :first_class => riders
    }

    List.filled(spaces, point)
  })
}

// Each rider takes the first ticket that will do.
pub fn seated(listed: [Rider], train: Model) -> List<Rider> {
  var left = tickets(train, listed.size), all: List<Rider> = copy listed
  for edit rider in all {
    at = left.find_where(it => rider.can_use(it) and it.coach == rider.assist.coach) else continue
    rider.point = left.remove(at)
  }

  for has_town in [true, false] {
    for edit rider in all {
      if rider.point is not none or (rider.town is not none) != has_town { continue }
      at = left.find_where(it => rider.can_use(it)) else continue
      rider.point = left.remove(at)
    }
  }

  all
}

// Where they are, or why they aren't anywhere.
pub fn Rider.whereabouts(self, train: Model) -> Text {
  if @point is some(it) {
    return "platform {it.track} zone {it.zone}, coach {it.coach} at {it.at} m"
  }

  (want, town) = (@assist.want.words, @town else "any portion")
  if train.is_cancelled {
    "The train is cancelled."
  } else if @town is not none and train.coaches().all(car => car.destination != town) {
    "No coach goes to {town}."
  } else if train.points().all(point => not @can_use(point)) {
    "No {want} door is available for {town}."
  } else {
    "It's full: there's no {want} room left for {town}."
  }
}

// Who meets them, for what and where, if anywhere.
fn Rider.duty(self) -> Text {
  place = if @point is some(it) { "{it.track} {it.zone} {it.coach} {it.at}" } else { "" }
  "{@assist.want.name} {@assist.helper?.name else ""} {place}"
}

fn Rider.words(self, train: Model) -> Text {
  helper = if @assist.helper is some(it) { ", with {it.name}" } else { "" }
  place = if @point is none {
    "not placed. {@whereabouts(train)}"
  } else {
    "{@whereabouts(train)}."
  }

  "{@assist.want.words}{helper}: {place}"
}

// Goes down today's riders, crossing each off the old sheet. Whoever is left on it has gone.
pub fn expected_passenger_lines(
  told: [Rider],
  was: Model,
  today: [Rider],
  now: Model,
) -> List<Text> {
  var sheet: List<Rider> = copy told, lines = List<Text>()
  for rider in today {
    start = "{rider.assist.person.name}, {rider.words(now)}"
    if sheet.find_where(it => it.assist.person == rider.assist.person) is some(at) {
      before = sheet.remove(at)
      if before.duty() != rider.duty() { lines.push("{start} Was {before.words(was)}") }
    } else {
      lines.push("{start} Newly listed.")
    }
  }

  lines + sheet.map(it => "{it.assist.person.name}, no longer listed. Was {it.words(was)}")
}

// The two trains are `gap` minutes apart.
pub fn Rider.clashes(self, other: Rider, gap: Int) -> Bool {
  (some(mine), some(theirs)) = (@point, other.point) else return false
  is_too_far = if @assist.service == other.assist.service {
    mine.at != theirs.at
  } else {
    gap < 5 or (gap < 10 and mine.track != theirs.track)
  }

  is_too_far and @assist.helper is not none and @assist.helper == other.assist.helper
}
