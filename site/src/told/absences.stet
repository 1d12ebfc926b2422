// Decides when to forget what staff were told of a train whose line has been deleted.
import json { Json }
import ./roll { Roll }

// A line that's back sooner may only have been cut and pasted.
const time_to_forget = 10m

pub type Absence = since(Moment) | forgotten
pub Absence is Json

// By id, of the trains that staff were told of. One that's listed and remembered has no entry.
pub type Absences = Map<Text, Absence>

// A train that has no line has no rows either, so its time needn't be looked at until the list of
// trains is next edited. The page can be closed in between.
pub fn after_edit(
  absences: Absences,
  told_ids: [Text],
  before: Roll,
  after: Roll,
  now: Moment,
) -> Absences {
  // Each train's fate rests on its own line alone.
  claim every id in told_ids {
    result.get(id) == next_absence(absences.get(id), before.has(id), after.has(id), now)
  }

  var found = Absences()
  for id in told_ids {
    if next_absence(absences.get(id), before.has(id), after.has(id), now) is some(absence) {
      found[id] = absence
    }
  }

  found
}

fn next_absence(absence: Absence?, was_listed: Bool, is_listed: Bool, now: Moment) -> Absence? {
  // A train that has been gone for ten minutes is forgotten, and coming back doesn't undo that.
  claim if absence is some(:since(went)) { (result == Absence.forgotten) == (now - went >= 10m) }
  claim if absence == Absence.forgotten { result == absence }

  // Nothing is lost by editing a line, or by cutting it.
  claim if absence is none and was_listed { result != Absence.forgotten }

  // The ten minutes run from when the line went, and are called off when it's back.
  claim if result != Absence.forgotten {
    result == if is_listed { none } else { some(absence else :since(now)) }
  }

  match absence {
    some(:forgotten) => :forgotten
    some(:since(went)) if now - went >= time_to_forget => :forgotten
    // An older version of the page deleted it, and didn't note when.
    none if not was_listed => :forgotten
    _ if is_listed => none
    some(since) => since
    none => :since(now)
  }
}

pub fn forgotten_ids(absences: Absences) -> List<Text> {
  claim every id: Text { result.has(id) == (absences.get(id) == Absence.forgotten) }

  absences.keys().filter(id => absences.get(id) == Absence.forgotten)
}
