// Reads a message, and applies the whole of it to a train.
import unicode
import ../rules/clock { Time }
import ../rules/formation { Coach, Refusal }
import ../rules/layout { NoMark }
import ../rules/name { Name }
import ../rules/offset { Offset }
import ../rules/part { NoSuchPart }
import ../rules/stop { Stop }
import ../rules/train { Change, Reach, Train }
import ./changes { read_changes, says_whole_train }
import ./lines { Unreadable, clauses_of, read_count, words_of }
import ./refusals { explain_missing, explain_no_mark, explain_refusal }
import ./station { Station }
import ./towns { Source }

pub data Message { time: Time?, train_id: Text, body: Text }

// Reads "1A23 arrives reversed". It may have a time in front, as in a pasted log.
pub fn read_message(text: Str) -> Message {
  var words = words_of(text.trim_suffix("."))
  time = if words.size > 1 { read_time(words[0]) } else { none }
  if time is not none { _ = words.remove(0) }
  body = words[min(1, words.size)..].join(" ")
  if clauses_of(body).is_empty() {
    fail Unreadable { why: "Give the train and then the change, as in “1A23 arrives reversed”." }
  }

  Message { time, train_id: read_train_id(words[0]), body }
}

const colons = ascii_set(":")

pub fn read_train_id(word: Str) -> Text { unicode.upper(word.trim_end_chars(colons)) }

// Reads "09:05" or "9:05".
pub fn read_time(word: Str) -> Time? {
  (hour_digits, some(minute_digits)) = word.cut(':') else return none
  (hour, minute) = (try read_count(hour_digits), try read_count(minute_digits))
  if hour > 23 or minute > 59 or minute_digits.size != 2 { return none }
  hour * 60 + minute
}

// `towns` has each town that the changes named, even one that a later change replaced.
pub data Applied { stop: Stop, towns: List<Name> }

// Makes every change in `body` in order, or none of them. The train is only laid out at the end, so
// "platform 4, rear unit detached" needs no mark on platform 4 for the longer train, and a
// distance is for the platform and the heading that the train ends up with.
pub fn apply(body: Str, train: Train, station: Station, source: Source) -> Applied
    fails Unreadable {
  claim if succeeds {
    after_clauses(clauses_of(body), train, station, source) is some(last)
      and result.stop.train == Train {
        ..last,
        offset: last_offset(clauses_of(body), train, station, source) else last.offset,
      }
  }

  // No distance is dropped by the line that gives it, whatever platform or heading follows. The
  // claim above covers this, but would change with the rule, and this is the harm to keep out.
  claim if succeeds and last_offset(clauses_of(body), train, station, source) is some(offset) {
    result.stop.train.offset == offset
  }

  // A change that may have been meant for some coaches never spreads to the rest.
  claim if succeeds { is_clear(clauses_of(body), train, station, source) }

  // It's refused only if a change is, if it's unclear, if no coach is left, or if there's nowhere
  // to stop.
  claim if after_clauses(clauses_of(body), train, station, source) is some(last) {
    coaches = last.formation.coaches
    succeeds
      == (is_clear(clauses_of(body), train, station, source)
        and coaches.any(coach => coach.number is not none)
        and last.platform.mark_for(last.heading, coaches.size) is not none)
  }

  // No message turns a train into another, or leaves it with only locomotives.
  claim if succeeds {
    result.stop.train.id == train.id
      and result.stop.train.time == train.time
      and any coach in result.stop.train.formation.coaches { coach.number is not none }
  }

  {
    draft_of(clauses_of(body), train, station, source).finish()
  } catch e {
    fail match e {
      Unreadable(unreadable) => unreadable
      Refusal(refusal) => explain_refusal(refusal)
      NoSuchPart(missing) => explain_missing(missing)
      NoMark(wanted) => explain_no_mark(wanted)
    }
  }
}

// A train partway through a line's changes. `offset` is the last distance that the line has given,
// which the train itself loses if a later change gives it another platform or heading.
type Draft {
  train: Train,
  offset: Offset? = none,
  towns: List<Name> = [],
  has_named_part: Bool = false,
}

fn draft_of(clauses: [Text], train: Train, station: Station, source: Source) -> Draft {
  var draft = Draft { train }
  for at, clause in clauses {
    invariant draft.train == after_clauses(clauses[..at], train, station, source)
    invariant draft.offset == last_offset(clauses[..at], train, station, source)
    invariant draft.has_named_part
      == any earlier in 0..at { reaches(:part, clauses, earlier, train, station, source) }
    invariant every earlier in 0..at { is_clear_at(clauses, earlier, train, station, source) }

    proof a_refused_clause_is_final(clauses, at + 1, train, station, source)
    changes = read_changes(clause, draft.train, station, source)
    draft.check_reach(clause, changes)
    draft.make(changes)
  }

  draft
}

// Once a clause has named a part, a later one has to say if it means the whole train.
fn Draft.check_reach(self, clause: Str, changes: [Change]) {
  is_for_whole_train = changes.any(change => change.reach() == :whole_train)
  if @has_named_part and is_for_whole_train and not says_whole_train(clause) {
    fail Unreadable {
      why: "“{clause}” could mean just the coaches named before it. Name its own part, or say “whole train” or “all coaches”.",
    }
  }
}

fn Draft.make(edit self, changes: [Change]) {
  if changes.any(change => change.reach() == :part) { @has_named_part = true }
  for done, change in changes {
    invariant @train == after_changes(changes[..done], old @train)
    invariant @offset
      == if last_offset_in(changes[..done]) is some(given) { some(given) } else { old @offset }

    proof a_refused_change_is_final(changes, done + 1, old @train)
    if change is :send(_, town) | :divide_at(town) { @towns.push(town) }
    if change is :stop_at(given) { @offset = given }
    @train = @train.after(change)
  }
}

fn Draft.finish(take self) -> Applied {
  if not @train.formation.coaches.any(Coach.is_numbered) { fail Refusal.nothing_left }
  Applied { stop: Stop(Train { ..@train, offset: @offset else @train.offset }), towns: @towns }
}

// The rest is what the claims above mean, and what their proofs need.

// Each clause is read against the train as the clauses before it have left it. This is none if one
// can't be read or made.
spec fn after_clauses(clauses: [Text], train: Train, station: Station, source: Source) -> Train? {
  last = clauses.last() else return train
  before = try after_clauses(clauses[..clauses.size - 1], train, station, source)
  if read_changes(last, before, station, source) returns changes {
    after_changes(changes, before)
  } else {
    none
  }
}

spec fn after_changes(changes: [Change], train: Train) -> Train? {
  last = changes.last() else return train
  before = try after_changes(changes[..changes.size - 1], train)
  after_change(last, before)
}

// This is an ordinary function, so a proof knows that the call returned wherever it's `some`.
fn after_change(change: Change, train: Train) -> Train? {
  train.after(change) catch _ { return none }
}

// The last distance from the mark that any of these clauses gives.
spec fn last_offset(clauses: [Text], train: Train, station: Station, source: Source) -> Offset? {
  last = try clauses.last()
  earlier = clauses[..clauses.size - 1]
  if after_clauses(earlier, train, station, source) is some(before)
      and read_changes(last, before, station, source) returns changes
      and last_offset_in(changes) is some(offset) {
    offset
  } else {
    last_offset(earlier, train, station, source)
  }
}

spec fn last_offset_in(changes: [Change]) -> Offset? {
  if (try changes.last()) is :stop_at(offset) {
    offset
  } else {
    last_offset_in(changes[..changes.size - 1])
  }
}

// The clause at `at` has a change with this reach.
spec fn reaches(
  reach: Reach,
  clauses: [Text],
  at: Size,
  train: Train,
  station: Station,
  source: Source,
) -> Bool {
  after_clauses(clauses[..at], train, station, source) is some(before)
    and read_changes(clauses[at], before, station, source) returns changes
    and changes.any(change => change.reach() == reach)
}

// Once a clause has named a part, no later one reaches the whole train without saying so.
spec fn is_clear(clauses: [Text], train: Train, station: Station, source: Source) -> Bool {
  every at in 0..clauses.size { is_clear_at(clauses, at, train, station, source) }
}

spec fn is_clear_at(
  clauses: [Text],
  at: Size,
  train: Train,
  station: Station,
  source: Source,
) -> Bool {
  if reaches(:whole_train, clauses, at, train, station, source) {
    says_whole_train(clauses[at])
      or every earlier in 0..at { not reaches(:part, clauses, earlier, train, station, source) }
  }
}

// Whatever the changes were, "stops at the mark" then gives the train that they'd have given with
// no distance among them.
pub proof fn the_mark_undoes_every_offset(changes: [Change], train: Train) {
  spec others = changes.filter(change => change is not :stop_at(_))
  claim if after_changes(changes, train) is some(moved)
      and after_changes(others, Train { ..train, offset: 0 }) is some(usual) {
    moved.after(:stop_at(0)) == usual
  }

  if not changes.is_empty() {
    the_mark_undoes_every_offset(changes[..changes.size - 1], train)
  }
}

proof fn a_refused_clause_is_final(
  clauses: [Text],
  count: Size,
  train: Train,
  station: Station,
  source: Source,
) {
  require count <= clauses.size

  claim if after_clauses(clauses[..count], train, station, source) is none {
    after_clauses(clauses, train, station, source) is none
  }

  if count < clauses.size {
    a_refused_clause_is_final(clauses[..clauses.size - 1], count, train, station, source)
  }
}

proof fn a_refused_change_is_final(changes: [Change], count: Size, train: Train) {
  require count <= changes.size

  claim if after_changes(changes[..count], train) is none { after_changes(changes, train) is none }

  if count < changes.size {
    a_refused_change_is_final(changes[..changes.size - 1], count, train)
  }
}
