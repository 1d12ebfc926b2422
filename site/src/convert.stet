// Turns the pasted lists into cards. It expands each coach list, applies the messages in order,
// and lays the train against its stopping mark after each. Then it reads the booked passengers.
import ./reading/assists { read_request }
import ./reading/lines { Line, Problem, Unreadable, lines_of }
import ./reading/messages { Message, apply, read_message }
import ./reading/station { Station }
import ./reading/towns { Source }
import ./reading/trains { read_booking }
import ./rules/assist { Assist }
import ./rules/clock { Time, clock_text, day, is_earlier }
import ./rules/placing { Passenger, is_sound, leaves_nobody_out, place_passengers }
import ./rules/stop { Stop }
import ./sheets { Sheet, Sheets }

pub type Outcome = applied(Stop) | refused(why: Text)

// One message about a train, without the train's id, and what came of it.
pub data Step { line: Size, time: Time?, message: Text, outcome: Outcome }

// A message that was left out doesn't count.
fn Step.applied_time(self) -> Time? {
  if @outcome is :applied(_) { @time } else { none }
}

pub data Card { shorthand: Text, booked: Stop, steps: List<Step>, now: Stop }

pub fn Card.id(self) -> Text { @booked.train.id }

fn Card.last_timed(self) -> read Step? {
  @steps.last_where(step => step.applied_time() is not none)
}

fn Card.outcome_of(self, message: Message, station: Station) -> Outcome {
  if message.time is some(time)
      and @last_timed() is some(last)
      and last.time is some(last_time)
      and is_earlier(time, last_time) {
    return :refused(
      "This is earlier than the {clock_text(last_time)} message on line {last.line}. Put the train's messages in order, oldest first, or correct the time."
    )
  }

  source = Source.message(@booked.train.towns())
  applied = apply(message.body, @now.train, station, source) catch e { return :refused(e.why) }
  :applied(applied.stop)
}

// A line that can't be used is left out and listed in `problems`, and the rest are still converted.
pub type Conversion {
  pub readonly station: Station = Station {},
  pub readonly cards: List<Card> = [],
  pub readonly assists: List<Assist> = [],
  pub readonly problems: List<(Sheet, Problem)> = [],
}
  // A train has one card, so no message could mean two, and a card is about one train throughout.
  claim every later in 0..@cards.size {
    every earlier in 0..later { @cards[earlier].id() != @cards[later].id() }
  }
  claim every card in @cards {
    card.now.train.id == card.booked.train.id and card.now.train.time == card.booked.train.time
  }
  // A log that's pasted newest first is never applied backwards.
  claim every card in @cards { never_steps_back(card.steps) }
  // Each passenger's train has a card, and nobody is on it twice.
  claim every assist in @assists {
    any card in @cards { card.id() == assist.train }
  }
  claim every later in 0..@assists.size {
    every earlier in 0..later { not @assists[earlier].is_same_person(@assists[later]) }
  }

pub fn convert(sheets: Sheets) -> Conversion {
  // Each train has had its own messages and no others, from the top down.
  claim result.follows(lines_of(sheets.messages))

  // No message, train or passenger is dropped without a word.
  claim result.accounts_for(lines_of(sheets.messages))
  claim result.trains_accounted_for() == lines_of(sheets.trains).size
  claim result.assists_accounted_for() == lines_of(sheets.assists).size

  // The cards are made without sight of the assists.
  claim result.cards == convert_trains(Sheets { ..sheets, assists: "" }).cards

  var conversion = convert_trains(Sheets { ..sheets, assists: "" })
  conversion.read_assists(lines_of(sheets.assists))
  conversion
}

fn convert_trains(sheets: Sheets) -> Conversion {
  var conversion = read_station(lines_of(sheets.vehicles), lines_of(sheets.platforms))
  conversion.read_trains(lines_of(sheets.trains))
  conversion.read_messages(lines_of(sheets.messages))
  conversion
}

// Whatever the assists say, the cards are the same, with their meeting points and announcements.
pub proof fn assists_change_no_card(sheets: Sheets, assists: Text) {
  claim if convert(sheets) returns before and convert(Sheets { ..sheets, assists }) returns after {
    after.cards == before.cards
  }
}

pub fn Conversion.problems_in(self, wanted: Sheet) -> List<Problem> {
  @problems.filter_map(((sheet, problem)) => if sheet == wanted { problem } else { none })
}

pub fn Conversion.card(self, id: Str) -> read Card? { @cards.first_where(card => card.id() == id) }

// Places a train's passengers on it, as it was booked or as it is now.
pub fn Conversion.passengers_on(self, stop: Stop) -> List<Passenger> {
  claim result.map(passenger => passenger.assist)
    == @assists.filter(assist => assist.train == stop.train.id)
  claim is_sound(result, stop) and leaves_nobody_out(result, stop)

  place_passengers(@assists.filter(assist => assist.train == stop.train.id), stop)
}

// In the cards' order, and then in the list's.
pub fn Conversion.passengers(self) -> List<Passenger> {
  // Nobody is left off, and nobody is sent to where a train stood before its messages.
  claim every assist in @assists {
    any passenger in result { passenger.assist == assist }
  }

  claim every passenger in result {
    any card in @cards {
      card.id() == passenger.assist.train and @passengers_on(card.now).has(passenger)
    }
  }

  @cards.flat_map(card => @passengers_on(card.now))
}

fn Conversion.flag(edit self, sheet: Sheet, line: Line, why: Str) {
  @problems.push((sheet, Problem { line, why }))
}

fn read_station(vehicles: [Line], platforms: [Line]) -> Conversion {
  claim result.cards.is_empty()
  claim result.trains_accounted_for() == 0 and result.assists_accounted_for() == 0

  var conversion = Conversion {}
  for line in vehicles {
    conversion.station.stock.add(line.text) catch e { conversion.flag(:vehicles, line, e.why) }
  }

  for line in platforms {
    conversion.station.add_platform(line.text) catch e { conversion.flag(:platforms, line, e.why) }
  }

  conversion
}

fn Conversion.read_trains(edit self, lines: [Line]) {
  proved require @follows([])

  // Every card is still as booked, and each line has one or is flagged.
  claim @follows([])
  claim @trains_accounted_for() == (old self).trains_accounted_for() + lines.size
  claim @assists_accounted_for() == (old self).assists_accounted_for()

  for line in lines {
    @add_train(line) catch e { @flag(:trains, line, e.why) }
  }
}

fn Conversion.read_messages(edit self, lines: [Line]) {
  proved require @follows([])

  // Each train has had its own messages, and each line was applied or is flagged.
  claim @follows(lines) and @accounts_for(lines)
  claim @trains_accounted_for() == (old self).trains_accounted_for()
  claim @assists_accounted_for() == (old self).assists_accounted_for()

  for at, line in lines {
    invariant @follows(lines[..at]) and @accounts_for(lines[..at])
    invariant @trains_accounted_for() == (old self).trains_accounted_for()
    invariant @assists_accounted_for() == (old self).assists_accounted_for()

    @add_message(line) catch e { @flag(:messages, line, e.why) }
    prove every card in @cards {
      card.progress() == after_messages(lines[..at + 1], card.booked, @station)
    }
  }
}

fn Conversion.read_assists(edit self, lines: [Line]) {
  // No train changes, and each line is listed or flagged.
  claim @keeps_trains_of(old self)
  claim @trains_accounted_for() == (old self).trains_accounted_for()
  claim @assists_accounted_for() == (old self).assists_accounted_for() + lines.size

  for at, line in lines {
    invariant @keeps_trains_of(old self)
    invariant @trains_accounted_for() == (old self).trains_accounted_for()
    invariant @assists_accounted_for() == (old self).assists_accounted_for() + at

    @add_assist(line) catch e { @flag(:assists, line, e.why) }
  }
}

fn Conversion.add_train(edit self, line: Line) {
  booking = read_booking(line.text, @station)
  id = booking.stop.train.id
  if @card(id) is not none { fail Unreadable { why: "{id} is already listed above." } }
  for name in booking.towns { @station.towns.add(name) }
  @cards.push(Card {
    shorthand: booking.shorthand,
    booked: booking.stop,
    steps: [],
    now: booking.stop,
  })
}

fn Conversion.add_message(edit self, line: Line) {
  // No message adds a card, or makes a town known to other trains.
  claim @cards.size == old @cards.size and identical(@station, old @station)
  claim identical(@problems, old @problems) and identical(@assists, old @assists)

  // A card's positions, announcement and meeting points all come from these two stops.
  claim if fails {
    every at, before in old @cards {
      @cards[at].now == before.now and @cards[at].booked == before.booked
    }
  }

  // A message changes its own train, starting from where the last one left it, and no other card.
  claim every at, before in old @cards {
    @cards[at].booked == before.booked
      and @cards[at].progress()
        == (effect_of(line, before.booked, before.progress(), @station) else before.progress())
      and (is_about(line, before.id()) or identical(@cards[at], before))
  }

  claim succeeds == any card in old @cards {
    effect_of(line, card.booked, card.progress(), @station) is not none
  }

  // Its train's card records it, and says whether it was left out.
  claim every at, before in old @cards {
    if is_about(line, before.id()) {
      steps = @cards[at].steps
      steps.size == before.steps.size + 1
        and steps[..before.steps.size] == before.steps
        and steps[before.steps.size].line == line.number
        and steps[before.steps.size].time == read_message(line.text).time
        and if steps[before.steps.size].outcome is :applied(stop) {
          succeeds and stop == @cards[at].now
        } else {
          fails
        }
    }
  }

  message = read_message(line.text)
  index =
    @cards.find_where(card => card.id() == message.train_id) else fail no_card(message.train_id)

  edit card = @cards[index]
  outcome = card.outcome_of(message, @station)
  card.steps.push(Step { line: line.number, time: message.time, message: message.body, outcome })
  match outcome {
    :applied(stop) => card.now = stop
    :refused(why) => fail Unreadable { why }
  }
}

fn Conversion.add_assist(edit self, line: Line) {
  request = read_request(line.text)
  card = @card(request.train_id) else fail no_card(request.train_id)
  assist = request.assist(card.booked, card.now, @station.towns)
  if @assists.any(other => other.is_same_person(assist)) {
    fail Unreadable { why: "{assist.name.text} is already listed above for {assist.train}." }
  }

  @assists.push(assist)
}

fn no_card(id: Str) -> Unreadable {
  Unreadable { why: "There's no card for a train called {id}." }
}

// The rest is what the claims above mean.

spec fn is_about(line: Line, id: Text) -> Bool {
  read_message(line.text) returns message and message.train_id == id
}

// From each timed message that was applied to the next, the clock goes forward by at most twelve
// hours.
spec fn never_steps_back(steps: [Step]) -> Bool {
  every later in 0..steps.size {
    every earlier in 0..later {
      if (steps[earlier].applied_time(), steps[later].applied_time()) is (some(from), some(to)) {
        (to - from).floor_mod(day) <= day / 2
          or any between in earlier + 1..later { steps[between].applied_time() is not none }
      }
    }
  }
}

// How a train stands, and the time of the last timed message that was applied to it.
spec data Progress { stop: Stop, time: Time? }

spec fn Card.progress(self) -> Progress {
  Progress { stop: @now, time: if @last_timed() is some(step) { step.time } else { none } }
}

// What this line makes of a train that stands as `before`. It's none if the line is about another
// train, is out of order, or can't be applied.
spec fn effect_of(line: Line, booked: Stop, before: Progress, station: Station) -> Progress? {
  if read_message(line.text) returns message
      and message.train_id == booked.train.id
      and not ((message.time, before.time) is (some(time), some(last)) and is_earlier(time, last))
      and apply(
        message.body,
        before.stop.train,
        station,
        :message(booked.train.towns()),
      ) returns applied {
    Progress {
      stop: applied.stop,
      time: if message.time is none { before.time } else { message.time },
    }
  } else {
    none
  }
}

// The train after these lines of the messages, each applied to what the one above has left.
spec fn after_messages(lines: [Line], booked: Stop, station: Station) -> Progress {
  last = lines.last() else return Progress { stop: booked, time: none }
  before = after_messages(lines[..lines.size - 1], booked, station)
  effect_of(last, booked, before, station) else before
}

// Each card shows its train after these lines, and has a step for each that's about that train.
spec fn Conversion.follows(self, lines: [Line]) -> Bool {
  every card in @cards {
    card.progress() == after_messages(lines, card.booked, @station)
      and card.steps.map(step => step.line)
        == lines.filter(line => is_about(line, card.id())).map(line => line.number)
  }
}

// Each of these lines of the messages was applied to a train, or else is listed as a problem.
spec fn Conversion.accounts_for(self, lines: [Line]) -> Bool {
  every at, line in lines {
    (any (sheet, problem) in @problems { sheet == :messages and problem.line == line })
      or any card in @cards {
        before = after_messages(lines[..at], card.booked, @station)
        effect_of(line, card.booked, before, @station) is not none
      }
  }
}

spec fn Conversion.trains_accounted_for(self) -> Int {
  @cards.size + @problems.count(((sheet, _)) => sheet == :trains)
}

spec fn Conversion.assists_accounted_for(self) -> Int {
  @assists.size + @problems.count(((sheet, _)) => sheet == :assists)
}

// The cards and the station are as they were, and no problem has been lost.
spec fn Conversion.keeps_trains_of(self, before: Conversion) -> Bool {
  identical(@cards, before.cards)
    and identical(@station, before.station)
    and every problem in before.problems { @problems.has(problem) }
}
