// Compares the whole converter, from text onward, with the plain model in model/.
import test_tabs { BrowserTab, css, open_tab }
import ./convert { Card, Conversion, convert }
import ./model/announcer { expected_announcement }
import ./model/inputs {
  Assist, Booking, Clause, CoachList, Code, Halt, Message, Piece, Service, Stamp, Term, Track, Want,
  platforms, vehicles,
}
import ./model/moved_list { expected_point_lines }
import ./model/passengers { Rider, expected_passenger_lines, riders, seated }
import ./model/train { Model, Purpose, as_booked }
import ./sheets { Sheet, Sheets }
import ./supervisor { rewrite }
import ./told/knowledge { Knowledge, booked_plan }
import ./wording/announcement { announcement }
import ./wording/moved_passengers { moved_passengers_in }
import ./wording/moved_points { moved_points_in }
import ./wording/roster { roster }

// Two trains, and the messages about them.
data Morning { first: Booking, second: Booking, messages: List<Message> }

fn Morning.booking(self, service: Service) -> Booking {
  if service == :first { @first } else { @second }
}

fn Morning.sheets(self) -> Sheets {
  trains = Service.all.map(service => @booking(service).line(service.id)).join("\n")
  messages = @messages.map(message => message.line()).join("\n")
  Sheets { vehicles, platforms, trains, messages }
}

fn Morning.converted(self) -> Conversion { convert(@sheets()) }

// `left_out` is the lines of this train's messages that couldn't be applied.
data Journey { id: Text, booked: Model, now: Model, left_out: List<Int> = [] }

// Winds the clock back from the last stamp a minute at a time, stopping short of twelve hours.
fn is_in_order(last: Stamp?, next: Stamp?) -> Bool {
  (some(from), some(to)) = (last, next) else return true
  var clock = from.minutes
  for _ in 1..720 {
    clock = if clock == 0 { 1439 } else { clock - 1 }
    if clock == to.minutes { return false }
  }

  true
}

// This is none if the train's own line should be left out.
fn Morning.journey(self, service: Service) -> Journey? {
  booked = try as_booked(@booking(service))
  var journey = Journey { id: service.id, booked, now: booked }, last_stamp: Stamp? = none
  for index, message in @messages {
    if message.service != service { continue }
    if is_in_order(last_stamp, message.stamp)
        and journey.now.after(message.clauses()) is some(next) {
      journey.now = next
      if message.stamp is not none { last_stamp = message.stamp }
    } else {
      journey.left_out.push(index + 1)
    }
  }

  journey
}

fn Morning.journeys(self) -> List<Journey> { Service.all.filter_map(service => @journey(service)) }

fn Morning.cards_and_journeys(self) -> List<(Card, Journey)> {
  (cards, journeys) = (@converted().cards, @journeys())
  expect cards.map(card => card.id()) == journeys.map(journey => journey.id)
  List.filled_by(cards.size, at => (cards[at], journeys[at]))
}

fn expect_same_points(morning: Morning) {
  for (card, journey) in morning.cards_and_journeys() {
    found = card.now.points.map(it => {
      (it.need.name, it.coach, it.destination.text, "{it.spot.platform}{it.spot.zone}", it.spot.at)
    })

    expect found == journey.now.points().map(it => {
      (it.purpose.name, it.coach, it.destination, "{it.track}{it.zone}", it.at * 100)
    })
  }
}

test "meeting points match a plain model" (morning: Morning) { expect_same_points(morning) }

const pieces: List<Piece> = [
  :unsaid, :whole, :all_coaches, :unit(:rear), :portion(:front), :end(:rear, 1), :range(1, 2),
]

fn expect_same_coaches(morning: Morning) {
  for (card, journey) in morning.cards_and_journeys() {
    coaches = card.now.layout.berths.map(berth => berth.coach)
    expect coaches.map(it => (it.number else 0, it.destination.text, it.is_locked))
      == journey.now.cars.map(it => (it.number, it.destination, it.is_locked))
    expect card.now.layout.overhang() == journey.now.walk().1 * 100
  }
}

test "the coaches and the overhang match the model" (morning: Morning) {
  expect_same_coaches(morning)
}

test "each part is reversed as in the model, wherever the locomotives are" (list: CoachList) {
  for piece in pieces {
    expect_same_coaches(Morning {
      first: Booking { list },
      second: Booking { list, plan: [:reverse(piece)] },
      messages: [Message { service: :first, clause: :reverse(piece) }],
    })
  }
}

fn expect_same_lines_left_out(morning: Morning) {
  for (card, journey) in morning.cards_and_journeys() {
    refused = card.steps.filter(step => step.outcome is :refused(_))
    expect refused.map(step => Int(step.line)) == journey.left_out
  }

  var left_out = List<Int>()
  for index, message in morning.messages {
    journey = morning.journey(message.service)
    if journey?.left_out.has(index + 1) != false { left_out.push(index + 1) }
  }

  expect morning.converted().problems_in(:messages).map(it => Int(it.line.number)) == left_out
}

test "the messages that are left out are the ones that the model refuses" (morning: Morning) {
  expect_same_lines_left_out(morning)
}

// Drawn lines seldom get as far as their second change, so this tries every pair of kinds.
test "each change after each other is left out just when the model refuses it" {
  list = CoachList { groups: [[Term { code: :u, is_doubled: true }]] }
  var clauses: List<Clause> = [
    :arrive_reversed, :attach(list, :rear), :move(2), :head(false), :divide(:wick),
    :cancel(true, true), :cancel(true, false), :cancel(false, true), :cancel(false, false),
    :stop(:unsaid, :short(5)), :stop(:unit(:rear), :at_mark),
  ]
  for piece in pieces {
    clauses.extend([
      :reverse(piece),
      :detach(piece),
      :lock(piece),
      :unlock(piece),
      :send(piece, :wick),
    ])
  }

  for clause in clauses {
    for next in clauses {
      expect_same_lines_left_out(Morning {
        first: Booking { list },
        second: Booking { list, plan: [clause, next] },
        messages: [Message { service: :first, clause, next }],
      })
    }
  }
}

// Most drawn changes are refused anyway, so these are all reversals or else can't be made.
test "a message is left out for its time just when the model's is" (
  log: List<(Service, Stamp?, Bool)>,
) {
  booking = Booking { list: CoachList { groups: [[Term { code: :u }]] } }
  messages = log.map(((service, stamp, is_possible)) => {
    Message { service, stamp, clause: if is_possible { :arrive_reversed } else { :lock(:middle) } }
  })

  expect_same_lines_left_out(Morning { first: booking, second: booking, messages })
}

fn expect_same_announcements(morning: Morning) {
  for (card, journey) in morning.cards_and_journeys() {
    expect announcement(card.booked, card.now) == expected_announcement(journey.booked, journey.now)
  }
}

test "announcements match the model's, word for word" (morning: Morning) {
  expect_same_announcements(morning)
}

// Platform 2 is 40 m long. These trains are 39, 40 and 41 m, counting the locomotive.
test "a train that only just fits, or doesn't, is announced as in the model" (halt: Halt) {
  for last in [Code.s, :b, :d] {
    list = CoachList { groups: [[Code.l, :a, :a, last].map(code => Term { code })] }
    booking = Booking { list, track: 2, plan: [:stop(:unsaid, halt)] }
    expect_same_announcements(Morning {
      first: booking,
      second: Booking { ..booking, is_eastbound: false },
      messages: [],
    })
  }
}

fn expect_moved_points(morning: Morning, told: Morning?) {
  rows = moved_points_in(morning.converted().cards, Knowledge(told.map(it => it.converted())))
  earlier = told.map(it => it.journeys()) else []
  expect rows.map(row => row.line()) == morning.journeys().flat_map(journey => {
    known = earlier.first_where(it => it.id == journey.id)?.now else journey.booked
    expected_point_lines(journey.id, known, journey.now)
  })

  // The table tells its rows apart by their ids.
  expect Set.of(rows.map(row => row.id)).size == rows.size
}

test "the moved list matches the model's, as messages are added and deleted" (
  morning: Morning,
  later: List<Message>,
) {
  extended = Morning { ..morning, messages: morning.messages + later }
  expect_moved_points(extended, none)
  expect_moved_points(extended, morning)
  expect_moved_points(morning, extended)
}

test "the moved list matches the model's when the trains are rewritten" (
  morning: Morning,
  told: Morning,
) {
  expect_moved_points(morning, told)
}

// Drawn stops are often refused, and seldom meet the changes that keep or end them.
test "a train stops where the model's does, whatever changes next" (halt: Halt, later: Halt) {
  list = CoachList { groups: [[Term { code: :u }], [Term { code: :b }, Term { code: :a }]] }
  stop = Clause.stop(:unsaid, halt)
  changes: List<Clause> = [
    :arrive_reversed, :detach(:unit(:front)), :attach(list, :front), :move(1), :move(3),
    :head(true), :head(false), :stop(:whole, later),
  ]
  for change in changes {
    morning = Morning {
      first: Booking { list },
      second: Booking { list, track: 3, is_eastbound: false, plan: [stop] },
      messages: [
        Message { service: :first, clause: stop, next: change },
        Message { service: :second, clause: change },
      ],
    }

    expect_same_points(morning)
    expect_same_coaches(morning)
    expect_moved_points(morning, none)
    expect_same_points(Morning {
      ..morning,
      first: Booking { list, plan: [stop, change] },
      messages: [],
    })
  }
}

test "after “stops at the mark”, it's as if no distance had ever been given" (
  morning: Morning,
  halt: Halt,
) {
  var plain = morning, messages = List<Message>()
  plain.first.plan = plain.first.plan.filter(clause => clause is not :stop(_, _))
  plain.messages.retain(message => message.clauses().all(clause => clause is not :stop(_, _)))
  for message in plain.messages {
    messages.extend([Message { service: :first, clause: :stop(:unsaid, halt) }, message])
  }

  messages.push(Message { service: :first, clause: :stop(:unsaid, :at_mark) })
  expect Morning { ..plain, messages }.converted().cards.map(card => card.now)
    == plain.converted().cards.map(card => card.now)
}

fn expect_card(tab: BrowserTab, journey: Journey) {
  (card, now) = ("[data-train='{journey.id}']", journey.now)
  paragraphs = expected_announcement(journey.booked, now)
  expect tab.texts(css("{card} .announcement p")) == paragraphs.map(it => it.join(" "))
  expect tab.count(css("{card} .refusal")) == journey.left_out.size
  length = now.cars.sum(car => car.picture.size - 1)
  heading = if now.is_eastbound { "eastbound" } else { "westbound" }
  expect tab.texts(css("{card} hgroup p")) == [
    "{journey.id} · {now.coaches().size.with_noun("coach", "coaches")} · {length} m · {heading}",
  ]
  if now.is_cancelled {
    expect tab.count(css("{card} .diagram, {card} .needs")) == 0
    return
  }

  divides = now.coaches().any(car => car.destination != now.coaches()[0].destination)
  for purpose in Purpose.all {
    points = now.points().filter(point => point.purpose == purpose)
    expect tab.count(css("{card} .pin [data-need={purpose.name}]")) == points.size
    expect tab.texts(css("{card} [data-need={purpose.name}] .point")) == points.map(it => {
      "Zone {it.zone} at {it.at} m, coach {it.coach}{if divides { " to {it.destination}" } else { "" }}"
    })
  }

  expect tab.texts(css("{card} .shortage")) == paragraphs[2].filter(it => it.starts_with("No "))
  (doors, overhang) = now.walk()
  expect tab.count(css("{card} .door.unusable"))
    == doors.count(door => door.zone is none or door.car.is_locked)
  badges = tab.texts(css("{card} .changes li")).filter(it => it.ends_with("off the platform"))
  expect badges == if overhang > 0 { ["{overhang} m off the platform"] } else { [] }
  expect tab.texts(css("{card} .changes li")).filter(it => it.starts_with("Stops"))
    == if now.halt == journey.booked.halt { [] } else { ["Stops {now.halt.words()}"] }
  difference = if now.halt == :at_mark { "" } else { ", {now.halt.words()}" }
  label = tab.texts(css("{card} .mark"))[0].trim_suffix(" →").replace("−", "-")
  expect label.ends_with(" at {now.front()} m{difference}")
}

type FewMessages = List<Message> where it.size <= 8

test "the page's cards show what the model does" (
  first: Booking,
  second: Booking,
  messages: FewMessages,
) with test_tabs {
  set_time_limit(120s)
  morning = Morning { first, second, messages }
  tab = open_tab("/")
  for sheet in Sheet.all { rewrite(tab, sheet, morning.sheets().text(sheet)) }
  expect tab.count(css("article")) == morning.journeys().size
  for journey in morning.journeys() { expect_card(tab, journey) }
}

// A morning, and the passengers who are booked on its trains.
data Shift { morning: Morning, assists: List<Assist> }

fn Shift.sheets(self) -> Sheets {
  Sheets { ..@morning.sheets(), assists: @assists.map(assist => assist.line()).join("\n") }
}

fn Shift.converted(self) -> Conversion { convert(@sheets()) }

fn Shift.riders(self, journey: Journey, train: Model) -> List<Rider> {
  seated(riders(@assists.filter(it => it.service.id == journey.id), journey.booked), train)
}

// Drawn trains seldom divide or fill up. These do both, and their numbers run either way.
fn crowded(assists: List<Assist>, messages: List<Message>) -> Shift {
  (unit, hauled) = (Term { code: :u, is_turned: true }, Term { code: :t })
  first = Booking {
    list: CoachList { groups: [[hauled, unit]] },
    track: 3,
    plan: [:send(:unit(:rear), :wick)],
  }

  second = Booking { list: CoachList { groups: [[unit, Term { code: :d }]] } }
  Shift { morning: Morning { first, second, messages }, assists }
}

fn expect_same_places(shift: Shift) {
  conversion = shift.converted()
  expect conversion.cards == shift.morning.converted().cards
  rows = roster(conversion.passengers())
  expect conversion.problems_in(:assists).size == shift.assists.size - rows.size

  // A town that no train goes to keeps the capitals of its line.
  found = rows.map(row => {
    words = row.meeting.location.map(it => it.words()) else row.meeting.why_not
    (row.train, row.name, words.lower_ascii(), row.reserved)
  })

  expect found == shift.morning.journeys().flat_map(journey => {
    shift.riders(journey, journey.now).map(rider => {
      assist = rider.assist
      reserved: Int? = if assist.coach is some(coach) and rider.point?.coach != coach {
        coach
      } else {
        none
      }

      (
        journey.id,
        assist.spelled(assist.person.name),
        rider.whereabouts(journey.now).lower_ascii(),
        reserved,
      )
    })
  })
}

test "passengers are placed as in the model, and change no card" (shift: Shift) {
  expect_same_places(shift)
  expect_same_places(crowded(shift.assists, shift.morning.messages))
}

type Crowd = List<Assist> where 12 <= it.size <= 24

test "passengers who compete for one kind of room are placed as in the model" (crowd: Crowd) {
  for want in Want.all {
    expect_same_places(crowded(crowd.map(assist => Assist { ..assist, want }), []))
  }
}

type Gap = Int where 0 <= it <= 11

test "passengers clash as in the model, either side of midnight" (
  crowd: Crowd,
  gap: Gap,
  track: Track,
) {
  shift = crowded(crowd, [Message { service: :second, clause: :move(track) }])
  later = if gap < 4 { "23:{56 + gap}" } else { "0:0{gap - 4}" }
  trains = shift.sheets().trains.replace("1A 09:00", "1A {later}").replace("09:00", "23:56")
  rows = roster(convert(Sheets { ..shift.sheets(), trains }).passengers())
  everyone = shift.morning.journeys().flat_map(journey => shift.riders(journey, journey.now))
  expect rows.map(row => row.clashes) == everyone.map(rider => {
    others = everyone.filter(other => rider.clashes(other, gap)).map(other => other.assist)
    others.map(it => "{it.spelled(it.person.name)} on {it.service.id}")
  })
}

fn expect_moved_passengers(shift: Shift, told: Shift?) {
  found = moved_passengers_in(shift.converted(), Knowledge(told.map(it => it.converted())))
  expected = shift.morning.journeys().flat_map(journey => {
    var was = copy journey.booked, known = shift.riders(journey, journey.booked)
    if told is some(earlier) {
      known = []
      for before in earlier.morning.journeys().filter(it => it.id == journey.id) {
        (was, known) = (before.now, earlier.riders(before, before.now))
      }
    }

    lines = expected_passenger_lines(known, was, shift.riders(journey, journey.now), journey.now)
    lines.map(line => "09:00 {journey.id}, {line}".lower_ascii())
  })

  expect found.map(row => row.line().lower_ascii()) == expected
  expect Set.of(found.map(row => row.id)).size == found.size
}

test "the passengers on the moved list are the model's" (shift: Shift, told: Shift) {
  expect_moved_passengers(shift, none)
  expect_moved_passengers(shift, told)
  busy = crowded(shift.assists + told.assists, shift.morning.messages)
  expect_moved_passengers(busy, none)
  expect_moved_passengers(busy, crowded(told.assists, []))
  expect_moved_passengers(crowded(told.assists, []), busy)
}
