// One train's call at the station, and the changes that a message can make to it.
import ./clock { Time }
import ./formation { Coach, End, Formation, two_reversals_restore_the_original }
import ./name { Name }
import ./offset { Offset }
import ./part { Part, names_the_same_span_once_reversed }
import ./platform { Heading, Platform }

pub data Train {
  id: Text,
  time: Time,
  formation: Formation,
  platform: Platform,
  heading: Heading,
  offset: Offset = 0,
  divides_at: Name? = none,
  is_cancelled: Bool = false,
}

pub type Change =
  | reverse(Part)
  | detach(Part)
  | lock(Part)
  | unlock(Part)
  | send(Part, destination: Name)
  | attach(End, List<Coach>)
  | use_platform(Platform)
  | head(Heading)
  | stop_at(Offset)
  | divide_at(Name)
  | cancel
  | reinstate

// How much of a train a change is about. Vehicles that are attached are a part of it.
pub type Reach = whole_train | part | no_coaches

pub fn Change.reach(self) -> Reach {
  match self {
    :reverse(part) | :detach(part) | :lock(part) | :unlock(part) | :send(part, _)
      if part is :whole | :all_coaches => :whole_train
    :cancel | :reinstate => :whole_train
    :reverse(_) | :detach(_) | :lock(_) | :unlock(_) | :send(_, _) | :attach(_, _) => :part
    :use_platform(_) | :head(_) | :stop_at(_) | :divide_at(_) => :no_coaches
  }
}

pub fn Train.after(self, change: Change) -> Train {
  // No coach is lost unless it's detached, and none changes its destination unless it's sent.
  claim if succeeds and change is not :detach(_) {
    every before in @formation.coaches {
      any now in result.formation.coaches {
        now.number == before.number
          and now.vehicle == before.vehicle
          and (now.destination == before.destination or change is :send(_, _))
      }
    }
  }

  // The whole train can always be reversed, and then its last coach leads and each faces about.
  spec size = @formation.coaches.size
  claim if change == :reverse(:whole) {
    succeeds
      and result.formation.coaches.size == size
      and every index, coach in @formation.coaches {
        result.formation.coaches[size - 1 - index]
          == Coach { ..coach, is_turned: not coach.is_turned }
      }
  }

  // A change is made to the part that it names, and any other change leaves the coaches alone.
  claim if succeeds {
    result.formation == match change {
      :reverse(part) => @formation.reversed(part.span_in(@formation))
      :detach(part) => @formation.without(part.span_in(@formation))
      :lock(part) => @formation.with_locks(part.span_in(@formation), true)
      :unlock(part) => @formation.with_locks(part.span_in(@formation), false)
      :send(part, to) => @formation.sent_to(part.span_in(@formation), to)
      :attach(end, added) => @formation.joined(added, end)
      :use_platform(_) | :head(_) | :stop_at(_) | :divide_at(_) | :cancel | :reinstate => @formation
    }
  }

  // Each of the train's other details is altered only by its own change.
  claim if succeeds {
    result.id == @id
      and result.time == @time
      and result.platform == (if change is :use_platform(to) { to } else { @platform })
      and result.heading == (if change is :head(to) { to } else { @heading })
      and result.divides_at == (if change is :divide_at(at) { some(at) } else { @divides_at })
      and result.is_cancelled == (change == :cancel or (@is_cancelled and change != :reinstate))
  }

  // The latest offset replaces any other, and lasts until the platform or the heading is different.
  claim if succeeds {
    is_same_approach = result.platform == @platform and result.heading == @heading
    result.offset
      == if change is :stop_at(to) { to } else if is_same_approach { @offset } else { 0 }
  }

  // Nobody is sent to a coach that isn't there or can't be opened: none appears unless it's
  // attached, and none that was locked opens unless it's unlocked.
  claim if succeeds and change is not :attach(_, _) {
    every now in result.formation.coaches {
      any before in @formation.coaches {
        now.number == before.number
          and now.vehicle == before.vehicle
          and (now.is_locked or not before.is_locked or change is :unlock(_))
      }
    }
  }

  // A change is refused only if it can't be made.
  claim succeeds == match change {
    :reverse(part) | :lock(part) | :unlock(part) | :send(part, _) =>
      part.span_in(@formation) succeeds
    :detach(part) => part.span_in(@formation) returns span and span.to - span.from < size
    :attach(_, added) => @formation.has_room_for(added)
    :use_platform(_) | :head(_) | :stop_at(_) | :divide_at(_) | :cancel | :reinstate => true
  }

  now = @formation
  match change {
    :reverse(part) => @formed(now.reversed(part.span_in(now)))
    :detach(part) => @formed(now.without(part.span_in(now)))
    :lock(part) => @formed(now.with_locks(part.span_in(now), true))
    :unlock(part) => @formed(now.with_locks(part.span_in(now), false))
    :send(part, destination) => @formed(now.sent_to(part.span_in(now), destination))
    :attach(end, coaches) => @formed(now.joined(coaches, end))
    :use_platform(platform) => Train {
      ..copy self,
      platform,
      offset: if platform == @platform { @offset } else { 0 },
    }
    :head(heading) => Train {
      ..copy self,
      heading,
      offset: if heading == @heading { @offset } else { 0 },
    }
    :stop_at(offset) => Train { ..copy self, offset }
    :divide_at(town) => Train { ..copy self, divides_at: town }
    :cancel => Train { ..copy self, is_cancelled: true }
    :reinstate => Train { ..copy self, is_cancelled: false }
  }
}

// Each vehicle's destination, and then where the train divides, if that was given.
pub fn Train.towns(self) -> List<Name> {
  var towns = @formation.coaches.map(coach => coach.destination)
  if @divides_at is some(town) { towns.push(town) }
  towns
}

fn Train.formed(self, take formation: Formation) -> Train { Train { ..copy self, formation } }

// Sending the same reversal twice gives back the original train, whichever part it names.
pub proof fn reversing_twice_restores(train: Train, part: Part) {
  claim if train.after(:reverse(part)) returns once { once.after(:reverse(part)) == train }

  if part.span_in(train.formation) returns span {
    names_the_same_span_once_reversed(part, train.formation, span)

    // The second message picks out the same coaches as the first, so it undoes it.
    two_reversals_restore_the_original(train.formation, span)
  }
}

// Where a train stops has no bearing on whether a change can be made, or on what else it does.
pub proof fn an_offset_alters_no_other_change(train: Train, offset: Offset, change: Change) {
  spec moved = Train { ..train, offset }
  claim (moved.after(change) succeeds) == (train.after(change) succeeds)
  claim if moved.after(change) returns one and train.after(change) returns other {
    Train { ..one, offset: 0 } == Train { ..other, offset: 0 }
  }
}
