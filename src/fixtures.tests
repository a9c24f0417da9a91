// Small productions that the tests share.
import ./subject { Change, Shortcut, Subject }

pub fn hair() -> Subject {
  Subject {
    name: "hair",
    kind: :hair,
    first_state: "long",
    changes: [
      Change { to: "curled", minutes: 30, undo_minutes: 20 },
      Change { to: "cut", minutes: 45, undo_minutes: none },
      Change { to: "dyed", minutes: 60, undo_minutes: 90 },
    ],
  }
}

pub fn face() -> Subject {
  Subject {
    name: "face",
    kind: :makeup,
    first_state: "bare",
    changes: [
      Change { to: "bruised", minutes: 40, undo_minutes: 15 },
      Change { to: "healing", minutes: 10, undo_minutes: 5 },
    ],
    shortcuts: [Shortcut { from: "bare", to: "healing", minutes: 25 }],
  }
}
