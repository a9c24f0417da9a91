import ./fixtures { face, hair }

test "a state is found by its name" {
  expect hair().states() == ["long", "curled", "cut", "dyed"]
  expect hair().position("long") == 0 and hair().position("dyed") == 3
  expect hair().position("bald") is none
}

test "skipping a state takes the time of every change on the way" {
  expect hair().minutes_between(0, 3) == 30 + 45 + 60
  expect face().minutes_between(2, 0) == 5 + 15
  expect hair().minutes_between(2, 2) == 0
}

test "a shortcut has its own time, in its own direction" {
  expect face().minutes_between(0, 2) == 25 and face().minutes_between(0, 1) == 40
}

test "nothing gets back past an irreversible change" {
  with_wig = Subject { ..hair(), shortcuts: [Shortcut { from: "cut", to: "long", minutes: 5 }] }
  expect with_wig.minutes_between(each(2, 3), each(0, 1)) is none
  expect with_wig.minutes_between(3, 2) == 90 and with_wig.minutes_between(1, 0) == 20
}

test "only makeup washes off overnight, and only as far as it can" {
  expect face().overnight(2) == 0 and hair().overnight(1) == 1
  expect Subject { ..hair(), kind: :makeup }.overnight(3) == 2
}

test "removing a state keeps the times between the others, and what can't be undone" {
  var subject = hair()
  subject.remove_state(2)
  expect subject.states() == ["long", "curled", "dyed"]
  expect subject.minutes_between(1, 2) == 105 and subject.minutes_between(2, 1) is none
  subject = face()
  subject.remove_state(1)
  expect subject.minutes_between(1, 0) == 20 and subject.minutes_between(0, 1) == 25
  subject.remove_state(1)
  expect subject.shortcuts.is_empty()
  expect subject.remove_state(0) fails Refusal { .. }
}
