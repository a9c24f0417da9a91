// A subject is one thing whose state has to match between scenes, such as an actor's hair or a
// window. Its states are in story order, and a state's position counts the changes that lead to it.
import ./units { Minutes, Name, Refusal }

pub table Kind | washes_off: Bool {
  hair         | false
  makeup       | true
  set          | false
}

// The change from one state to the next. It's irreversible if `undo_minutes` is none.
pub data Change { to: Name, minutes: Minutes, undo_minutes: Minutes? }

// The time to go straight from one state to another, in place of the changes between them.
pub data Shortcut { from: Name, to: Name, minutes: Minutes }

pub data Subject {
  name: Name,
  kind: Kind,
  first_state: Name,
  changes: List<Change> = [],
  shortcuts: List<Shortcut> = [],
}

pub fn Change.is_irreversible(self) -> Bool { @undo_minutes is none }

pub fn Subject.state(self, position: Size) -> Name {
  require position <= @changes.size

  if position == 0 { @first_state } else { @changes[position - 1].to }
}

pub fn Subject.states(self) -> List<Name> { List.filled_by(@changes.size + 1, at => @state(at)) }

pub fn Subject.position(self, state: Str) -> Size? {
  claim if result is some(at) { at <= @changes.size and @state(at) == state }
  claim (result is none) == (@first_state != state and @changes.all(change => change.to != state))

  if @first_state == state { return 0 }
  (try @changes.find_where(change => change.to == state)) + 1
}

pub spec fn state_names(subject: Subject) -> [Name] {
  [subject.first_state] + subject.changes.map(change => change.to)
}

spec fn leads(subject: Subject, shortcut: Shortcut, from: Size, to: Size) -> Bool {
  names = state_names(subject)
  names.get(from) == shortcut.from and names.get(to) == shortcut.to
}

// Returns how long it takes to get from one state to another, or none if that can't be done.
pub fn Subject.minutes_between(self, from: Size, to: Size) -> Int? {
  require from <= @changes.size and to <= @changes.size

  // Not even a shortcut gets back past an irreversible change.
  claim (result is none) == any at in to..from { @changes[at].undo_minutes is none }
  claim if result is some(minutes) { minutes >= 0 }

  // It takes a shortcut's time if there's one, and otherwise that of every change on the way.
  claim if result is some(minutes) {
    if from == to {
      minutes == 0
    } else if @shortcuts.any(each => leads(self, each, from, to)) {
      any each in @shortcuts { leads(self, each, from, to) and minutes == each.minutes }
    } else if from < to {
      minutes == range_list(from, to).sum(at => Int(@changes[at].minutes))
    } else {
      minutes == range_list(to, from).sum(at => Int(@changes[at].undo_minutes else 0))
    }
  }

  if to < from and @changes[to..from].any(change => change.is_irreversible()) { return none }
  if from == to { return 0 }
  shortcut = @shortcuts.first_where(each => each.from == @state(from) and each.to == @state(to))
  if shortcut is some(direct) { return direct.minutes }
  if from < to { return @changes[from..to].sum(change => Int(change.minutes)) }
  @changes[to..from].filter_map(change => change.undo_minutes).sum(minutes => Int(minutes))
}

// Returns the state that it's in the next morning. Makeup washes off as far as it can.
pub fn Subject.overnight(self, position: Size) -> Size {
  require position <= @changes.size

  claim result <= position
  claim every at in result..position { @changes[at].undo_minutes is not none }
  claim if @kind is :makeup {
    result == 0 or @changes[result - 1].undo_minutes is none
  } else {
    result == position
  }

  if not @kind.washes_off { return position }
  lasting = @changes[..position].find_last_where(change => change.is_irreversible()) else return 0
  lasting + 1
}

// One state has a new name, in the shortcuts too, and no time has changed.
pub spec fn is_renamed(before: Subject, after: Subject, position: Size, name: Name) -> Bool {
  was = state_names(before).get(position) else return false
  after.name == before.name
    and after.kind == before.kind
    and after.first_state == (if position == 0 { name } else { before.first_state })
    and after.changes.size == before.changes.size
    and every at, change in before.changes {
      after.changes[at] == if at + 1 == position { Change { ..change, to: name } } else { change }
    }
    and after.shortcuts.size == before.shortcuts.size
    and every at, shortcut in before.shortcuts {
      after.shortcuts[at].minutes == shortcut.minutes
        and after.shortcuts[at].from == (if shortcut.from == was { name } else { shortcut.from })
        and after.shortcuts[at].to == (if shortcut.to == was { name } else { shortcut.to })
    }
}

// Its shortcuts follow a state to its new name.
pub fn Subject.rename_state(edit self, position: Size, name: Name) {
  require position <= @changes.size

  claim is_renamed(old self, self, position, name)

  was = copy @state(position)
  if position == 0 { @first_state = name } else { @changes[position - 1].to = name }
  for edit shortcut in @shortcuts {
    if shortcut.from == was { shortcut.from = name }
    if shortcut.to == was { shortcut.to = name }
  }
}

// Joins the changes on either side of a state, so that removing it can't make anything reversible.
pub fn Subject.remove_state(edit self, position: Size) {
  require position <= @changes.size

  // Only that state goes, and it's as possible as it was to get back from any other to any other.
  claim if succeeds {
    state_names(self) == state_names(old self).without(position) and every at, change in @changes {
      change.is_irreversible()
        == ((at < position and (old @changes)[at].is_irreversible())
          or (at + 1 >= position and (old @changes)[at + 1].is_irreversible()))
    }
  }

  if position == 0 { fail Refusal { reason: "A subject keeps its first state." } }
  if position < @changes.size {
    @changes[position] = @changes[position - 1].then(@changes[position])
  }

  removed = @changes.remove(position - 1)
  @shortcuts.retain(shortcut => shortcut.from != removed.to and shortcut.to != removed.to)
}

fn Change.then(self, next: Change) -> Change {
  claim if succeeds {
    result.is_irreversible() == (@is_irreversible() or next.is_irreversible())
  }

  var joined = Change { to: next.to, minutes: total(@minutes, next.minutes), undo_minutes: none }
  if @undo_minutes is some(first) and next.undo_minutes is some(second) {
    joined.undo_minutes = total(first, second)
  }

  joined
}

fn total(first: Minutes, second: Minutes) -> Minutes {
  Minutes.of(first + second)
    else fail Refusal { reason: "That would leave a change that takes over a day." }
}
