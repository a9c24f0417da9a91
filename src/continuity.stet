// Finds where a shooting order needs a state that an irreversible change has already destroyed.
//
// An order lists its unscheduled scenes last. They could be filmed in any order among themselves,
// so they can suffer from a change but don't cause one.
import ./plan { Plan }
import ./scene { Scene }
import ./subject { Subject }

// The scene at `needed_at` needs a subject as it was before one of its changes, which the scene at
// `made_at` has made. Both are places in the order. They're equal if a scene undoes it on camera.
pub data Clash { subject: Size, change: Size, made_at: Size, needed_at: Size }

spec fn is_after(subject: Subject, change: Int, state: Str) -> Bool {
  subject.position(state) is some(position) and position > change
}

spec fn is_before(subject: Subject, change: Int, state: Str) -> Bool {
  subject.position(state) is some(position) and position <= change
}

spec fn shows_after(scene: Scene, subject: Subject, change: Int) -> Bool {
  scene.tags.get(subject.name) is some(tag)
    and (is_after(subject, change, tag.opens) or is_after(subject, change, tag.closes))
}

spec fn shows_before(scene: Scene, subject: Subject, change: Int) -> Bool {
  scene.tags.get(subject.name) is some(tag)
    and (is_before(subject, change, tag.opens) or is_before(subject, change, tag.closes))
}

spec fn undoes(scene: Scene, subject: Subject, change: Int) -> Bool {
  scene.tags.get(subject.name) is some(tag)
    and is_after(subject, change, tag.opens)
    and is_before(subject, change, tag.closes)
}

// The scene at `later` needs the subject as it was before a change that's already been made.
spec fn goes_back(order: [Scene], later: Int, subject: Subject, change: Int) -> Bool {
  0 <= later < order.size
    and (undoes(order[later], subject, change) or any earlier in 0..later {
      order[earlier].day is not none
        and shows_after(order[earlier], subject, change)
        and shows_before(order[later], subject, change)
    })
}

spec fn never_goes_back(order: [Scene], subject: Subject, change: Int) -> Bool {
  every later in 0..order.size { not goes_back(order, later, subject, change) }
}

spec fn keeps_changes(order: [Scene], subject: Subject) -> Bool {
  every change in 0..subject.changes.size {
    subject.changes[change].undo_minutes is not none or never_goes_back(order, subject, change)
  }
}

// No scene needs an earlier state after an irreversible change.
pub spec fn is_possible(subjects: [Subject], order: [Scene]) -> Bool {
  every subject in subjects { keeps_changes(order, subject) }
}

// The scene at this place in the order needs an earlier state after an irreversible change.
pub spec fn is_impossible(subjects: [Subject], order: [Scene], at: Int) -> Bool {
  any subject in subjects { undoes_one_of(order, at, subject, subject.changes.size) }
}

// The scene at `at` goes back past an irreversible change, among the subject's first `count`.
spec fn undoes_one_of(order: [Scene], at: Int, subject: Subject, count: Int) -> Bool {
  any change in 0..min(count, subject.changes.size) {
    subject.changes[change].undo_minutes is none and goes_back(order, at, subject, change)
  }
}

// The positions of the states that a scene needs of a subject, whatever they're called.
spec fn needs(scene: Scene, subject: Subject) -> (Size?, Size?)? {
  tag = try scene.tags.get(subject.name)
  (subject.position(tag.opens), subject.position(tag.closes))
}

// Two plans have the same irreversible changes, and their scenes need the same of each subject.
pub spec fn differ_only_in_names(a: Plan, b: Plan) -> Bool {
  a.subjects.size == b.subjects.size
    and a.scenes.size == b.scenes.size
    and every at, scene in a.scenes { scene.day == b.scenes[at].day }
    and every index, subject in a.subjects {
      subject.changes.size == b.subjects[index].changes.size
        and every at, change in subject.changes {
          change.undo_minutes == b.subjects[index].changes[at].undo_minutes
        }
        and every at, scene in a.scenes {
          needs(scene, subject) == needs(b.scenes[at], b.subjects[index])
        }
    }
}

pub proof fn names_hide_no_clash(a: Plan, b: Plan) {
  require differ_only_in_names(a, b)

  claim is_possible(a.subjects, a.scenes) == is_possible(b.subjects, b.scenes)
}

// Returns the positions of the subject's states as the scene opens and closes, if it's in the
// scene.
pub fn positions(scene: Scene, subject: Subject) -> (Size, Size)? {
  tag = try scene.tags.get(subject.name)
  opens = subject.position(tag.opens) else panic("a plan's tags name its subjects' states")
  closes = subject.position(tag.closes) else panic("a plan's tags name its subjects' states")
  (opens, closes)
}

// Returns `(made_at, needed_at)` for each scene that needs this change to be undone.
fn reversals(order: [Scene], subject: Subject, change: Size) -> List<(Size, Size)> {
  claim result.is_empty() == never_goes_back(order, subject, change)
  claim every place: Size {
    result.any(pair => pair.1 == place) == goes_back(order, place, subject, change)
  }

  var found = List<(Size, Size)>()
  var made_at: Size? = none
  for at, scene in order {
    invariant found.is_empty()
      == every later in 0..at { not goes_back(order, later, subject, change) }
    invariant every place: Size {
      found.any(pair => pair.1 == place)
        == (place < at and goes_back(order, place, subject, change))
    }

    invariant (made_at is none) == every earlier in 0..at {
      order[earlier].day is none or not shows_after(order[earlier], subject, change)
    }

    (opens, closes) = positions(scene, subject) else continue
    if made_at is some(first) and min(opens, closes) <= change {
      found.push((first, at))
    } else if closes <= change < opens {
      found.push((at, at))
    }

    if made_at is none and scene.day is not none and max(opens, closes) > change { made_at = at }
  }

  found
}

pub fn clashes(subjects: [Subject], order: [Scene]) -> List<Clash> {
  claim result.is_empty() == is_possible(subjects, order)

  // The clashes point to every impossible scene, and to no other.
  claim every at: Size {
    result.any(clash => clash.needed_at == at) == is_impossible(subjects, order, at)
  }

  var found = List<Clash>()
  for index, subject in subjects {
    invariant every at: Size {
      found.any(clash => clash.needed_at == at) == is_impossible(subjects[..index], order, at)
    }

    for change in 0..subject.changes.size {
      invariant every at: Size {
        found.any(clash => clash.needed_at == at)
          == (is_impossible(subjects[..index], order, at)
            or undoes_one_of(order, at, subject, change))
      }

      if not subject.changes[change].is_irreversible() { continue }
      found.append(reversals(order, subject, change)
        .map(((made_at, needed_at)) => Clash { subject: index, change, made_at, needed_at }))
    }
  }

  found
}

// Says what's wrong, as in "1-2 needs hair long, but it's cut for good in 1-5".
pub fn Clash.explain(self, subjects: [Subject], order: [Scene]) -> Text {
  subject = subjects[@subject]
  needer = order[@needed_at]
  (opens, closes) = positions(needer, subject) else panic("a clash is about a scene's tag")
  needed = subject.state(min(opens, closes))
  made = subject.changes[@change].to
  "{needer.id} needs {subject.name} {needed}, but it's {made} for good in {order[@made_at].id}"
}
