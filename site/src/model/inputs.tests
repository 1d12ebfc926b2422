// What the generated tests draw, and how a supervisor would write it.

pub const vehicles = """
  A 12, wheelchair door 3, room for 2 wheelchairs
  B 9, bicycle door 7
  C 15, first class door 4
  D 10, first class, doors 8 3, wheelchair door 3
  S 8, doors 1 6
  L 7, locomotive
  U = A ~B S
  T = L 2D
  """

// Platform 3 has uneven zones, and no mark for a long train.
pub const platforms = """
  1 70, zones every 20, east stop 66, east 2-car stop 50, west stop 3
  2 40, zones every 20, east stop 40, west stop 10
  3 120, zones from 0 10 45 46 90, east 9-car stop 120, west 12-car stop 0, west 3-car stop 30
  """

pub type Code = a | b | c | d | s | l | u | t
pub type Track = Int where 1 <= it <= 3
pub type Number = Int where 1 <= it <= 8

pub table Town | words: Str {
  oban         | "Oban"
  wick         | "Wick"
  mallaig      | "Mallaig"
}

pub data Term { code: Code, is_doubled: Bool = false, is_turned: Bool = false }
pub type Group = List<Term> where 1 <= it.size <= 4
pub type Groups = List<Group> where 1 <= it.size <= 4

// `first_number` is written on the first word.
pub data CoachList { groups: Groups, first_number: Number? = none }

pub fn CoachList.words(self) -> Text {
  var words = List<Text>()
  for group in @groups {
    if not words.is_empty() { words.push("+") }
    for term in group {
      (turn, count) =
        (if term.is_turned { "~" } else { "" }, if term.is_doubled { "2" } else { "" })
      words.push("{turn}{count}{term.code.name.upper_ascii()}")
    }
  }

  if @first_number is some(number) { words[0].add("#{number}") }
  words.join(" ")
}

pub type Side = front | rear
pub type Few = Int where 1 <= it <= 3

// `unsaid` means the whole train too, but doesn't say so.
pub type Piece =
  | unsaid
  | whole
  | all_coaches
  | unit(Side)
  | middle
  | portion(Side)
  | middle_portion
  | end(Side, Few)
  | range(Number, Number)

fn Piece.words(self) -> Text {
  match self {
    :unsaid => "train"
    :whole => "whole train"
    :all_coaches => "all coaches"
    :unit(side) => "{side.name} unit"
    :middle => "middle unit"
    :portion(side) => "{side.name} portion"
    :middle_portion => "middle portion"
    :end(side, 1) => "{side.name} coach"
    :end(side, count) => "{side.name} {count} coaches"
    :range(first, last) => if first == last { "coach {first}" } else { "coaches {first}-{last}" }
  }
}

// The first and the last are out of range.
pub type Metres = Int where 0 <= it <= 101
pub type Halt = short(Metres) | past(Metres) | at_mark

pub fn Halt.words(self) -> Text {
  match self {
    :short(metres) => "{metres} m short"
    :past(metres) => "{metres} m past"
    :at_mark => "at the mark"
  }
}

pub type Clause =
  | reverse(Piece)
  | arrive_reversed
  | detach(Piece)
  | lock(Piece)
  | unlock(Piece)
  | send(Piece, Town)
  | attach(CoachList, Side)
  | move(Track)
  | head(is_eastbound: Bool)
  | stop(Piece, Halt)
  | divide(Town)
  | cancel(is_cancelled: Bool, says_whole: Bool)

fn heading_word(is_eastbound: Bool) -> Text {
  if is_eastbound { "east" } else { "west" }
}

fn Clause.words(self) -> Text {
  match self {
    :reverse(piece) => "{piece.words()} reversed"
    :arrive_reversed => "arrives reversed"
    :detach(piece) => "{piece.words()} detached"
    :lock(piece) => "{piece.words()} locked"
    :unlock(piece) => "{piece.words()} unlocked"
    :send(piece, town) => "{piece.words()} to {town.words}"
    :attach(list, side) => "{list.words()} attached at {side.name}"
    :move(track) => "platform {track}"
    :head(is_eastbound) => "now {heading_word(is_eastbound)}bound"
    :stop(piece, halt) => "{piece.words()} stops {halt.words()}"
    :divide(town) => "divides at {town.words}"
    :cancel(is_cancelled, says_whole) => {
      verb = if is_cancelled { "cancelled" } else { "reinstated" }
      if says_whole { "whole train {verb}" } else { verb }
    }
  }
}

pub type Plan = List<Clause> where it.size <= 2

pub data Booking { list: CoachList, track: Track = 1, is_eastbound: Bool = true, plan: Plan = [] }

pub fn Booking.line(self, id: Str) -> Text {
  plan = @plan.map(clause => ", {clause.words()}").join("")
  "{id} 09:00 Oban P{@track} {heading_word(@is_eastbound)}: {@list.words()}{plan}"
}

pub table Service | id: Str {
  first           | "1A"
  second          | "1A1"
}

// These are a minute apart round midnight and noon, so some are just twelve hours from others.
pub table Stamp | words: Str | minutes: Int {
  midnight      | "0:00"     | 0
  just_after    | "00:01"    | 1
  morning       | "09:05"    | 545
  before_noon   | "11:59"    | 719
  noon          | "12:00"    | 720
  evening       | "18:30"    | 1110
  just_before   | "23:59"    | 1439
}

pub data Message { service: Service, clause: Clause, next: Clause? = none, stamp: Stamp? = none }

pub fn Message.clauses(self) -> List<Clause> {
  if @next is some(next) { [@clause, next] } else { [@clause] }
}

pub fn Message.line(self) -> Text {
  time = if @stamp is some(stamp) { "{stamp.words} " } else { "" }
  "{time}{@service.id} {@clauses().map(clause => clause.words()).join(", ")}"
}

pub table Want | words: Str {
  wheelchair   | "wheelchair"
  bicycle      | "bicycle"
  first_class  | "first class"
}

pub type Person = al | bo | cy | di | ed | flo | gus | hal
pub type Helper = ann | bob
pub type Goal = unsaid | any_portion | to(Town)

pub data Assist {
  service: Service,
  person: Person,
  want: Want,
  goal: Goal,
  coach: Number?,
  helper: Helper?,
  is_shouted: Bool,
}

// A name keeps the capitals of its own line.
pub fn Assist.spelled(self, words: Str) -> Text {
  if @is_shouted { words.upper_ascii() } else { words }
}

pub fn Assist.line(self) -> Text {
  var clauses: List<Text> = [@want.words]
  if @goal is :to(town) { clauses.push("to {town.words}") }
  if @goal is :any_portion { clauses.push("any portion") }
  if @coach is some(number) { clauses.push("coach {number}") }
  if @helper is some(helper) { clauses.push("with {helper.name}") }
  if @is_shouted { clauses.reverse() }
  @spelled("{@service.id} {@person.name}: {clauses.join(", ")}")
}
