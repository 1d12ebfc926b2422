// A plain model of a train. It shares no code with the converter, and draws each vehicle as a
// string that has a character for each metre.
import ./inputs { Booking, Clause, CoachList, Code, Halt, Piece, Term, Track }

// w, b and f are doors for wheelchairs, bicycles and first class, and d is a plain one. x is for
// wheelchairs and first class, and was listed after its coach's f. A unit has several pictures.
fn pictures(code: Code) -> List<Text> {
  match code {
    :a => ["...w........."]
    :b => [".......b.."]
    :c => ["....f..........."]
    :d => ["...x....f.."]
    :s => [".d....d.."]
    :l => ["........"]
    :u => ["...w.........", "..b.......", ".d....d.."]
    :t => ["........", "...x....f..", "...x....f.."]
  }
}

// A locomotive's number is 0.
pub data Car {
  number: Int,
  picture: List<u8>,
  unit: Int,
  destination: Text,
  is_locked: Bool = false,
}

pub data Model {
  cars: List<Car>,
  track: Track,
  is_eastbound: Bool,
  halt: Halt = :at_mark,
  junction: Text? = none,
  is_cancelled: Bool = false,
}

fn turn(edit cars: [Car]) {
  cars.reverse()
  for edit car in cars { car.picture.reverse() }
}

fn cars_of(list: CoachList, destination: Str, others: [Car]) -> List<Car> {
  var number = list.first_number else ((others.map(car => car.number).max() else 0) + 1)
  var cars = List<Car>(), unit = others.map(car => car.unit).max() else 0
  for group in list.groups {
    var follows_loose = false
    for term in group {
      for _ in 0..(if term.is_doubled { 2 } else { 1 }) {
        is_loose = term.code is not :u | :t
        if not (is_loose and follows_loose) { unit += 1 }
        follows_loose = is_loose
        start = cars.size
        for picture in pictures(term.code) {
          is_coach = picture.bytes.any(mark => mark != '.')
          cars.push(Car {
            number: if is_coach { number } else { 0 },
            picture: picture.bytes,
            unit,
            destination,
          })

          if is_coach { number += 1 }
        }

        if term.is_turned { turn(edit cars[start..]) }
      }
    }
  }

  cars
}

pub fn Model.coaches(self) -> List<Car> { @cars.filter(car => car.number > 0) }

fn Model.can_be_coupled(self) -> Bool {
  numbers = @coaches().map(car => car.number)
  1 <= @cars.size <= 40 and Set.of(numbers).size == numbers.size
}

// The places of the cars that a piece names, from the front.
fn Model.places(self, piece: Piece) -> List<Int>? {
  all = List.filled_by(@cars.size, place => Int(place))
  var units = List<List<Int>>()
  for place in all {
    if place == 0 or @cars[place].unit != @cars[place - 1].unit { units.push([]) }
    units[units.size - 1].push(place)
  }

  coaches = all.filter(place => @cars[place].number > 0)
  found: List<Int> = match piece {
    :unsaid | :whole | :all_coaches => all
    :unit(_) if units.size == 1 => return none
    :unit(side) => units[if side == :front { 0 } else { units.size - 1 }]
    :middle => if units.size == 3 { units[1] } else { return none }
    :portion(side) => try @as_portion(try @places(:unit(side)))
    :middle_portion => try @as_portion(try @places(:middle))
    :end(_, count) if count > coaches.size => return none
    :end(:front, count) => all.filter(place => coaches[0] <= place <= coaches[count - 1])
    :end(:rear, count) =>
      all.filter(place => coaches[coaches.size - count] <= place <= coaches[coaches.size - 1])
    :range(first, last) => {
      if not [first, last].all(number => @cars.any(car => car.number == number)) { return none }
      named = all.filter(place => min(first, last) <= @cars[place].number <= max(first, last))
      if named[named.size - 1] - named[0] < named.size { named } else { return none }
    }
  }

  if piece is :unsaid | :whole | :all_coaches or found.any(place => coaches.has(place)) {
    found
  } else {
    none
  }
}

// Once a train divides, a unit is only a portion if it has just the coaches for one town.
fn Model.as_portion(self, unit: List<Int>) -> List<Int>? {
  var portions = Map<Text, List<Int>>()
  for car in @coaches() { portions.get_or_insert(car.destination, []).push(car.number) }
  numbers = unit.map(place => @cars[place].number).filter(number => number > 0)
  if portions.size == 1 or portions.values().has(numbers) { unit } else { none }
}

// "A B attached" may mean one coach or two.
fn could_be_english(list: CoachList) -> Bool {
  for at, group in list.groups {
    is_numbered = at == 0 and list.first_number is not none
    if group.size > 1 and group[0] == Term { code: :a } and not is_numbered { return true }
  }

  false
}

fn Model.after_clause(self, clause: Clause) -> Model? {
  var next = copy self
  match clause {
    :reverse(:all_coaches) => {
      first = try @cars.find_where(car => car.number > 0)
      last = try @cars.find_last_where(car => car.number > 0)
      turn(edit next.cars[first..last + 1])
    }
    :reverse(piece) => {
      places = try @places(piece)
      turn(edit next.cars[places[0]..places[0] + places.size])
    }
    :arrive_reversed => turn(edit next.cars)
    :detach(piece) => for place in reverse try @places(piece) { _ = next.cars.remove(place) }
    :lock(piece) => for place in try @places(piece) { next.cars[place].is_locked = true }
    :unlock(piece) => for place in try @places(piece) { next.cars[place].is_locked = false }
    :send(piece, town) => for place in try @places(piece) {
      next.cars[place].destination = town.words
    }
    :attach(list, side) => {
      if could_be_english(list) { return none }
      near = if @coaches().is_empty() { copy @cars } else { @coaches() }
      added = cars_of(list, near[if side == :front { 0 } else { near.size - 1 }].destination, @cars)
      next.cars = if side == :front { added + @cars } else { @cars + added }
    }
    :move(track) => next.track = track
    :head(is_eastbound) => next.is_eastbound = is_eastbound
    :stop(_, :short(0 | 101) | :past(0 | 101)) => return none
    :stop(:unsaid | :whole | :all_coaches, halt) => next.halt = halt
    :stop(_, _) => return none
    :divide(town) => next.junction = town.words
    :cancel(is_cancelled, _) => next.is_cancelled = is_cancelled
  }

  if (next.track, next.is_eastbound) != (@track, @is_eastbound) { next.halt = :at_mark }
  if next.can_be_coupled() { next } else { none }
}

fn piece_of(clause: Clause) -> Piece? {
  match clause {
    :reverse(piece) | :detach(piece) | :lock(piece) | :unlock(piece) | :send(piece, _) => piece
    :cancel(_, says_whole) => if says_whole { Piece.whole } else { Piece.unsaid }
    else => none
  }
}

// After a clause about some of the train, one that doesn't say what it's about could be either.
fn is_ambiguous(clauses: [Clause]) -> Bool {
  first = clauses.find_where(clause => {
    clause is :attach(_, _)
      or (piece_of(clause) else :unsaid) is not :unsaid | :whole | :all_coaches
  }) else return false

  clauses[first..].any(clause => piece_of(clause) == Piece.unsaid)
}

// This is none if the message should be left out.
pub fn Model.after(self, clauses: [Clause]) -> Model? {
  if is_ambiguous(clauses) { return none }
  var next = copy self
  for clause in clauses { next = try next.after_clause(clause) }
  if clauses.last_where(clause => clause is :stop(_, _)) is some(:stop(_, halt)) {
    next.halt = halt
  }

  if next.coaches().is_empty() or next.mark() is none { none } else { next }
}

pub fn as_booked(booking: Booking) -> Model? {
  cars = cars_of(booking.list, "Oban", [])
  listed = Model { cars, track: booking.track, is_eastbound: booking.is_eastbound }
  if listed.coaches().is_empty() or not listed.can_be_coupled() { return none }
  listed.after(booking.plan)
}

fn Model.mark(self) -> Int? {
  match (@track, @is_eastbound, @cars.size) {
    (1, true, 1..=2) => 50
    (1, true, _) => 66
    (1, false, _) => 3
    (2, true, _) => 40
    (2, false, _) => 10
    (3, true, 1..=9) => 120
    (3, false, 1..=3) => 30
    (3, false, 4..=12) => 0
    else => none
  }
}

pub fn Model.front(self) -> Int {
  mark = @mark() else panic("the train has no mark")
  match (@halt, @is_eastbound) {
    (:at_mark, _) => mark
    (:past(metres), true) | (:short(metres), false) => mark + metres
    (:past(metres), false) | (:short(metres), true) => mark - metres
  }
}

// A platform has its zone's letter for each metre.
pub fn Model.platform(self) -> Text {
  sizes: List<Int> = match @track {
    1 => [20, 20, 20, 10]
    2 => [20, 20]
    else => [10, 35, 1, 44, 30]
  }

  var letters = ""
  for zone, size in sizes { letters.add("ABCDE"[zone..zone + 1].repeat(size)) }
  letters
}

// `zone` is none if the door is beyond the platform.
pub data Door { car: Car, mark: u8, at: Int, zone: u8? }

// Walks down the train from its front, a metre at a time. It notes each door that it passes, and
// counts the metres that have no platform beside them.
pub fn Model.walk(self) -> (List<Door>, Int) {
  platform = @platform()
  var at = @front()
  var doors = List<Door>(), overhang = 0
  for car in @cars {
    for mark in car.picture[1..] {
      from = at
      at += if @is_eastbound { -1 } else { 1 }
      if min(from, at) < 0 or max(from, at) > platform.size { overhang += 1 }
      zone = if 0 < at < platform.size { some(platform[at]) } else { none }
      if mark != '.' { doors.push(Door { car, mark, at, zone }) }
    }
  }

  (doors, overhang)
}

// `marks` are the doors that will do, with the one to prefer first.
pub table Purpose | marks: Str | thing: Str        | people: Str {
  wheelchair      | "wx"       | "wheelchair door" | "the wheelchair door"
  bicycle         | "b"        | "bicycle space"   | "bicycles"
  first_class     | "fx"       | "first class"     | "first class"
}

pub fn Car.serves(self, purpose: Purpose) -> Bool {
  @picture.any(mark => purpose.marks.bytes.has(mark))
}

pub data Point {
  purpose: Purpose,
  coach: Int,
  destination: Text,
  track: Track,
  zone: Char,
  at: Int,
}

pub fn Model.points(self) -> List<Point> {
  if @is_cancelled { return [] }
  doors = @walk().0
  var points = List<Point>()
  for purpose in Purpose.all {
    for car in @coaches() {
      usable = doors.filter(door => door.car == car and door.zone is not none and not car.is_locked)
      door = purpose.marks.bytes
          .filter_map(mark => usable.first_where(it => it.mark == mark))
          .first()
        else continue
      zone = Char(door.zone else continue)
      points.push(Point {
        purpose,
        coach: car.number,
        destination: car.destination,
        track: @track,
        zone,
        at: door.at,
      })
    }
  }

  points
}
