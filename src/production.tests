import ./fixtures { ids, january, plan_of, scene_on }

const last_day = january(14)

fn approved() -> Production {
  var made = Production(plan_of([
    scene_on(11, "1-1", "hair=long"),
    scene_on(12, "1-2", "hair=long>cut"),
    scene_on(0, "1-3", "hair=cut"),
  ]))
  made.approve()
  made
}

fn Production.move(edit self, at: Size, day: Int) {
  var revised = copy @plan
  revised.move_scene(at, january(day))
  @revise(revised)
}

test "a change withdraws approval, and an impossible order can't get it back" {
  var production = approved()
  production.move(0, 13)
  expect not production.is_approved
  expect production.approve() fails Refusal {
    reason: "Can't approve: 1-1 needs hair long, but it's cut for good in 1-2.",
  }

  expect production.film_next(last_day) fails Refusal {
    reason: "Approve the order before filming from it.",
  }

  production.move(0, 14)
  production.approve()
  expect production.is_approved
}

test "a change that's refused leaves the approval alone" {
  var production = approved()
  expect production.move(0, 20) fails Refusal { .. }
  expect production == approved()
}

test "scenes are filmed in the approved order, until none has a day" {
  var production = approved()
  production.film_next(last_day)
  production.film_next(last_day)
  expect ids(production.filmed) == "1-1 1-2" and production.order() == approved().order()
  expect production.film_next(last_day) fails Refusal {
    reason: "None of the scenes that are left has a day.",
  }

  production.move(0, 12)
  production.approve()
  production.film_next(last_day)
  expect production.film_next(last_day) fails Refusal {
    reason: "There are no scenes left to film.",
  }
}

test "a scene that's written after the haircut was filmed can't have long hair" {
  var production = approved()
  production.film_next(last_day)
  production.film_next(last_day)
  var revised = copy production.plan
  revised.add_scene(scene_on(each(0, 12, 14), "2-1", "hair=long"))
  production.revise(revised)
  expect production.approve() fails Refusal { .. }
}
