// Checks that a plan makes sense, by itself and beside the scenes that are already filmed. Every
// edit and every saved file comes through here, so the other modules can rely on these rules.
import unicode
import ./continuity
import ./plan { Plan, day_rank, has_known_tags, is_in_day_order, move_key }
import ./scene { Scene }
import ./subject { Subject, state_names }
import ./units { Refusal }

pub fn check(plan: Plan, filmed: [Scene]) {
  claim if succeeds {
    plan.has_sound_names() and is_in_day_order(filmed + plan.scenes)
  }

  check_calendar(plan)
  check_routes(plan)
  if repeated_name(plan.subjects.map(subject => subject.name)) is some(name) {
    fail Refusal { reason: "There's already a subject called {name}." }
  }

  for done, subject in plan.subjects {
    invariant every each in plan.subjects[..done] { state_names(each).all_distinct(state => state) }

    check_subject(subject)
  }

  for scene in filmed { check_scene(plan, scene, "{scene.id}, which is filmed,") }
  for scene in plan.scenes { check_scene(plan, scene, "{scene.id}") }

  check_order(filmed, plan.scenes)
  if continuity.clashes(plan.subjects, filmed).first() is some(clash) {
    fail Refusal {
      reason: "The filmed scenes rule that out: {clash.explain(plan.subjects, filmed)}.",
    }
  }
}

fn first_repeat<T: Key + Copy + Owned>(items: [T]) -> Size? {
  var seen = Set<T>()
  for at, item in items {
    if seen.has(item) { return at }
    seen.add(item)
  }

  none
}

fn repeated_name(names: [Text]) -> Text? {
  claim if result is none { names.all_distinct(name => name) }

  names[try first_repeat(names.map(name => unicode.name_key(name)))]
}

fn check_calendar(plan: Plan) {
  dates = plan.days.map(day => day.date.day_number())
  if first_repeat(dates) is some(at) {
    fail Refusal { reason: "{plan.days[at].date} is already a filming day." }
  }

  numbers = plan.episodes.map(episode => episode.number)
  if first_repeat(numbers) is some(at) {
    fail Refusal { reason: "There's already an episode {numbers[at]}." }
  }

  if not dates.is_sorted() or not numbers.is_sorted() {
    fail Refusal { reason: "The days and the episodes have to be in order." }
  }
}

fn check_routes(plan: Plan) {
  if first_repeat(plan.routes.map(route => move_key(route.from, route.to))) is some(at) {
    ends = [plan.routes[at].from, plan.routes[at].to].sorted()
    fail Refusal { reason: "The move between {ends.join(" and ")} has two times." }
  }
}

fn check_subject(subject: Subject) {
  claim if succeeds { state_names(subject).all_distinct(state => state) }

  if repeated_name(subject.states()) is some(state) {
    fail Refusal { reason: "{subject.name} already has a state called {state}." }
  }

  for shortcut in subject.shortcuts {
    if subject.position(shortcut.from) is none
        or subject.position(shortcut.to) is none
        or shortcut.from == shortcut.to {
      fail Refusal { reason: "A shortcut has to join two different states of {subject.name}." }
    }
  }

  if first_repeat(subject.shortcuts.map(shortcut => (shortcut.from, shortcut.to))) is not none {
    fail Refusal { reason: "{subject.name} has the same shortcut twice." }
  }
}

// `who` names the scene at the start of a sentence.
fn check_scene(plan: Plan, scene: Scene, who: Str) {
  claim if succeeds { has_known_tags(scene, plan.subjects) }

  if not plan.episodes.any(episode => episode.number == scene.id.episode) {
    fail Refusal { reason: "{who} needs there to be an episode {scene.id.episode}." }
  }

  if scene.day is some(date) {
    day = plan.days.first_where(each => each.date == date)
      else fail Refusal { reason: "{who} needs {date} to be a filming day." }
    if day.is_postponed {
      fail Refusal { reason: "{who} is on {date}, which is postponed." }
    }
  }

  for name, tag in scene.tags {
    subject = plan.subjects.first_where(each => each.name == name)
      else fail Refusal { reason: "{who} is tagged with {name}." }
    if subject.position(tag.opens) is none or subject.position(tag.closes) is none {
      fail Refusal { reason: "{who} is tagged with {name}: {tag}." }
    }
  }
}

fn check_order(filmed: [Scene], waiting: [Scene]) {
  claim if succeeds { is_in_day_order(filmed + waiting) }

  ids = filmed.map(scene => scene.id) + waiting.map(scene => scene.id)
  if first_repeat(ids) is some(at) {
    fail Refusal { reason: "There's already a scene {ids[at]}." }
  }

  if filmed.first_where(scene => scene.day is none) is some(undated) {
    fail Refusal { reason: "{undated.id} is filmed, but has no day." }
  }

  if filmed.last()?.day is some(reached)
      and waiting.any(scene => day_rank(scene.day) < day_rank(reached)) {
    fail Refusal { reason: "Filming has reached {reached}, so nothing can be scheduled before it." }
  }

  ranks = filmed.map(scene => day_rank(scene.day)) + waiting.map(scene => day_rank(scene.day))
  if not ranks.is_sorted() {
    fail Refusal { reason: "The scenes have to be in the order of their days." }
  }
}
