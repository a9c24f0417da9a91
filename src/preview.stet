// The plan that a breakdown would give, and what to tell the user about it. The words come from
// comparing that plan with the present one, and not from the rows, so they say what's applied.
import time { Date }
import extra/tui { Style }
import ./breakdown { tag_cell }
import ./plan { Plan }
import ./production { Production }
import ./revision { Differences, Missing, differences, filmed_differences, revised_plan }
import ./scene { Scene, Tag }
import ./schedule { Schedule }
import ./styles
import ./subject { Subject }
import ./verdict { verdict }
import ./wording

// One thing that would happen. Its details go below its heading.
pub data Item { heading: Text, details: List<Text> = [], style: Style }

pub type Preview {
  pub readonly rows: List<Scene>,
  pub readonly missing: Missing,
  // The date that the episodes' outlooks go by.
  pub readonly today: Date,
  pub readonly plan: Plan,
  pub readonly has_changes: Bool,
  pub readonly counts: Text,
  pub readonly items: List<Item>,
}

// `before` is the production's schedule.
pub fn Preview.new(
  production: Production,
  before: Schedule,
  today: Date,
  take rows: List<Scene>,
  missing: Missing,
) -> Preview {
  claim if succeeds {
    identical(result.plan, revised_plan(production, old rows, missing))
  }

  plan = revised_plan(production, rows, missing)
  var revised = copy production
  revised.revise(plan)
  after = Schedule(revised, today)

  scenes = differences(production.plan.scenes, plan.scenes)
  filmed = filmed_items(filmed_differences(production.filmed, rows, missing), plan.subjects)
  impossible = impossible_items(before, after, plan.subjects)
  days = day_items(before, after)
  outlooks = outlook_items(before, after, plan)
  counts = """
    {scenes.added.size} to add, {scenes.removed.size} to cut, {scenes.changed.size} to change, {filmed.size.with_noun("filmed scene differs", "filmed scenes differ")}
    {impossible.size} newly impossible, {days.size.with_noun("day", "days")} and {outlooks.size.with_noun("episode", "episodes")} affected
    """
  items = scene_items(scenes, plan.subjects) + filmed + impossible + days + outlooks
  Preview { rows, missing, today, has_changes: plan != production.plan, plan, counts, items }
}

fn scene_items(scenes: Differences, subjects: [Subject]) -> List<Item> {
  added = scenes.added.map(scene => Item {
    heading: "Add {summary(scene)}",
    details: scene.tags.map((name, tag) => "{name}: {tag_cell(tag)}"),
    style: styles.good,
  })

  cut = scenes.removed.sorted_by(scene => scene.id).map(scene => Item {
    heading: "Cut {summary(scene)} · {scene.day.map(day => wording.short_date(day)) else "unscheduled"}",
    style: styles.bad,
  })

  changed = scenes.changed.sorted_by(pair => pair.0.id).map(((was, now)) => Item {
    heading: "Change {was.id} {was.title}",
    details: changed_values(was, now, subjects)
      .map(each => "{each.label}: {each.was} → {each.now}"),
    style: styles.work,
  })

  added + cut + changed
}

fn summary(scene: Scene) -> Text {
  "{scene.id} {scene.title} · {scene.location} · {scene.minutes} min"
}

fn filmed_items(filmed: Differences, subjects: [Subject]) -> List<Item> {
  differing = filmed.changed.sorted_by(pair => pair.0.id).map(((shot, row)) => Item {
    heading: "{shot.id} {shot.title} is filmed, and may need a reshoot",
    details: changed_values(shot, row, subjects)
      .map(each => "{each.label}: stays {each.was}, though the file has {each.now}"),
    style: styles.work,
  })

  differing + filmed.removed.sorted_by(shot => shot.id).map(shot => Item {
    heading: "{shot.id} {shot.title} is filmed and stays, though the file has no row for it",
    style: styles.work,
  })
}

data ChangedValue { label: Text, was: Text, now: Text }

fn changed_values(was: Scene, now: Scene, subjects: [Subject]) -> List<ChangedValue> {
  var values: List<ChangedValue> = [
    ChangedValue { label: "Title", was: quoted(was.title), now: quoted(now.title) },
    ChangedValue { label: "Location", was: quoted(was.location), now: quoted(now.location) },
    ChangedValue { label: "Minutes", was: "{was.minutes}", now: "{now.minutes}" },
  ]
  values.retain(value => value.was != value.now)
  for subject in subjects {
    (had, has) = (was.tags.get(subject.name), now.tags.get(subject.name))
    if had != has {
      values.push(ChangedValue { label: subject.name, was: tag_value(had), now: tag_value(has) })
    }
  }

  values
}

fn quoted(text: Str) -> Text { "\"{text}\"" }

fn tag_value(tag: Tag?) -> Text { tag.map(each => quoted(tag_cell(each))) else "no tag" }

fn impossible_items(before: Schedule, after: Schedule, subjects: [Subject]) -> List<Item> {
  already = Set.of(before.clashes.map(clash => before.order[clash.needed_at].id))
  var reasons = Map<Size, List<Text>>()
  for clash in after.clashes.sorted_by(each => each.needed_at) {
    if already.has(after.order[clash.needed_at].id) { continue }
    reasons.get_or_insert(clash.needed_at, []).push(clash.explain(subjects, after.order))
  }

  reasons.map((at, details) => Item {
    heading: "✗ {after.order[at].id} {after.order[at].title} becomes impossible",
    details,
    style: styles.bad,
  })
}

fn day_items(before: Schedule, after: Schedule) -> List<Item> {
  var items = List<Item>()
  for at, shooting in after.days {
    (was, now) = (before.days[at].timetable.length, shooting.timetable.length)
    if was == now { continue }
    is_over = shooting.minutes_over() > 0
    over = if is_over { ", {shooting.minutes_over()} over its limit" } else { "" }
    items.push(Item {
      heading: "{wording.short_date(shooting.day.date)}: {was} → {now} min{over}",
      style: if is_over { styles.bad } else { styles.plain },
    })
  }

  items
}

fn outlook_items(before: Schedule, after: Schedule, plan: Plan) -> List<Item> {
  var items = List<Item>()
  for at, episode in plan.episodes {
    (was, now) = (verdict(before.outlooks[at]), verdict(after.outlooks[at]))
    if was.text == now.text { continue }
    items.push(Item {
      heading: "Episode {episode.number}: {was.text} → {now.text}",
      style: now.style,
    })
  }

  items
}
