// Expands a shorthand coach list, such as "LOC 3S F" or "IC5 + ~IC5#21", into coaches.
import ../rules/formation { Coach, max_vehicles }
import ../rules/name { Name }
import ../rules/vehicle { Vehicle }
import ./lines { Unreadable, read_count, words_of }
import ./vehicles { read_code, read_vehicle }

data Member { vehicle: Vehicle, is_turned: Bool }

// The codes that a coach list may use. Each is a vehicle, or a unit that's made of several.
pub type Stock { vehicles: Map<Text, Vehicle>, units: Map<Text, List<Member>> }

pub fn Stock.new() -> Stock { Stock { vehicles: Map(), units: Map() } }

// Reads a line of the vehicle list, which is a vehicle or else a unit, as in "IC5 = DB 3S DF".
pub fn Stock.add(edit self, text: Str) {
  if text.cut('=') is (name, some(list)) {
    code = read_code(name.trim())
    @check_is_new(code)
    @units[code] = @read_members(list)
  } else {
    vehicle = read_vehicle(text)
    @check_is_new(vehicle.code)
    @vehicles[vehicle.code] = vehicle
  }
}

pub fn Stock.has(self, code: Str) -> Bool { @vehicles.has(code) or @units.has(code) }

fn Stock.check_is_new(self, code: Str) {
  if @has(code) { fail Unreadable { why: "{code} is already listed above." } }
}

fn Stock.read_members(self, list: Str) -> List<Member> {
  var members = List<Member>()
  for word in words_of(list) {
    term = read_term(word)
    vehicle = @vehicles.get(term.code)
      else fail Unreadable { why: "{term.code} isn't a vehicle that's listed above." }

    if term.first_number is not none {
      fail Unreadable { why: "Number the coaches where the unit is used, as in “IC5#21”." }
    }

    for _ in 0..term.count { members.push(Member { vehicle, is_turned: term.is_turned }) }
    check_size(members.size)
  }

  if members.is_empty() {
    fail Unreadable { why: "List the unit's vehicles after the “=”." }
  }

  members
}

// One word of a list. "~2S#11" is two of S, each turned around, and numbered from 11.
data Term { is_turned: Bool, count: Int, code: Text, first_number: Int? }

const digits = ascii_set("0123456789")

fn read_term(word: Str) -> Term {
  (body, number) = word.trim_prefix("~").cut('#')
  code = body.trim_start_chars(digits)
  repeat = body.trim_suffix(code)
  usage = Unreadable { why: "“{word}” isn't shorthand. Write S, 3S, ~S or S#11." }
  count = if repeat.is_empty() { 1 } else { read_count(repeat) else fail usage }
  first_number = number.map(it => read_count(it) else 0)
  if code.is_empty() or count == 0 or first_number == 0 { fail usage }
  Term { is_turned: word.starts_with("~"), count, code: read_code(code), first_number }
}

fn check_size(size: Int) {
  if size > max_vehicles {
    fail Unreadable { why: "That's more than {max_vehicles} vehicles." }
  }
}

// The coaches so far, and what the next one will be given.
type Expansion { destination: Name, number: Int, unit: Int, coaches: List<Coach> = [] }

// A unit is numbered in its own order before it's turned, so "~IC5" runs from 5 down to 1.
fn Expansion.add(edit self, members: [Member], is_turned: Bool) {
  var added = List<Coach>()
  for member in members {
    added.push(Coach {
      number: if member.vehicle.is_locomotive { none } else { @number },
      vehicle: member.vehicle,
      unit: @unit,
      destination: @destination,
      is_turned: member.is_turned,
    })

    if not member.vehicle.is_locomotive { @number += 1 }
  }

  @coaches.append(if is_turned { added.reversed().map(coach => coach.turned()) } else { added })
  check_size(@coaches.size)
}

fn Expansion.add_term(edit self, term: Term, stock: Stock) {
  @number = term.first_number else @number
  for _ in 0..term.count {
    if stock.vehicles.get(term.code) is some(vehicle) {
      @add([Member { vehicle, is_turned: false }], term.is_turned)
    } else if stock.units.get(term.code) is some(members) {
      @unit += 1
      @add(members, term.is_turned)
      @unit += 1
    } else {
      fail Unreadable { why: "{term.code} isn't in the list of vehicles." }
    }
  }
}

// A named unit is always a unit by itself, and "+" starts a new one among loose vehicles. The
// numbers and the units go on from those of `existing`, which is the train that's being added to.
pub fn Stock.expand(self, list: Str, destination: Name, existing: [Coach] = []) -> List<Coach> {
  var expansion = Expansion {
    destination,
    number: (existing.filter_map(coach => coach.number).max() else 0) + 1,
    unit: existing.map(coach => coach.unit).max() else 0,
  }

  for group in list.split('+') {
    expansion.unit += 1
    for word in words_of(group) { expansion.add_term(read_term(word), self) }
  }

  if not expansion.coaches.any(Coach.is_numbered) and existing.is_empty() {
    fail Unreadable { why: "List at least one coach, as in “3S F”." }
  }

  if expansion.coaches.is_empty() { fail Unreadable { why: "Say which vehicles, as in “3S F”." } }
  expansion.coaches
}
