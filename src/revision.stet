// What a breakdown's rows do to a plan, and how one list of scenes differs from another.
import ./plan { Plan }
import ./production { Production }
import ./scene { Scene, SceneId }

// What becomes of a scene that has no row, in an episode that has some.
pub type Missing = cut | keep

spec fn has_id_of(scenes: [Scene], scene: Scene) -> Bool { scenes.any(each => each.id == scene.id) }

fn by_id(scenes: [Scene]) -> Map<SceneId, Scene> {
  claim every id: SceneId { result.has(id) == scenes.any(scene => scene.id == id) }
  claim every id: SceneId {
    if result.get(id) is some(found) {
      found.id == id and scenes.any(scene => identical(scene, found))
    }
  }

  Map.of(scenes, scene => (scene.id, scene))
}

// Returns those of `scenes` that aren't among `others`.
fn without(scenes: [Scene], others: [Scene]) -> List<Scene> {
  claim identical(result, scenes.filter(scene => not has_id_of(others, scene)))

  ids = Set.of(others.map(scene => scene.id))
  prove every scene in scenes { ids.has(scene.id) == has_id_of(others, scene) }
  scenes.filter(scene => not ids.has(scene.id))
}

spec fn stays(scene: Scene, rows: [Scene], missing: Missing) -> Bool {
  missing is :keep or has_id_of(rows, scene) or rows.all(row => row.id.episode != scene.id.episode)
}

// It keeps its day, and takes the rest from its row if it has one.
spec fn is_revised(before: Scene, after: Scene, rows: [Scene]) -> Bool {
  if has_id_of(rows, before) {
    any row in rows {
      row.id == before.id and identical(after, Scene { ..row, day: before.day })
    }
  } else {
    identical(after, before)
  }
}

pub fn revised_plan(production: Production, rows: [Scene], missing: Missing) -> Plan {
  spec staying = production.plan.scenes.filter(scene => stays(scene, rows, missing))
  spec new = rows.filter(row => not has_id_of(production.filmed + production.plan.scenes, row))

  // The scenes that stay keep their order, and the new ones follow them, unscheduled.
  claim result.scenes.size == staying.size + new.size
  claim every at, scene in staying { is_revised(scene, result.scenes[at], rows) }
  claim every at, row in new {
    identical(result.scenes[staying.size + at], Scene { ..row, day: none })
  }

  claim identical(result, Plan { ..production.plan, scenes: result.scenes })

  found = by_id(rows)
  episodes = Set.of(rows.map(row => row.id.episode))
  prove every scene in production.plan.scenes {
    (missing is :keep or found.has(scene.id) or not episodes.has(scene.id.episode))
      == stays(scene, rows, missing)
  }

  kept = production.plan.scenes.filter(
    scene => missing is :keep or found.has(scene.id) or not episodes.has(scene.id.episode)
  )
  prove identical(kept, staying)
  revised = kept.map(scene => Scene { ..found.get(scene.id) else scene, day: scene.day })
  prove every at, scene in kept { is_revised(scene, revised[at], rows) }
  added = without(rows, production.order()).map(row => Scene { ..row, day: none })
  Plan { ..production.plan, scenes: revised + added }
}

// A pair in `changed` is a scene before and after.
pub data Differences { added: List<Scene>, removed: List<Scene>, changed: List<(Scene, Scene)> }

pub fn differences(before: [Scene], after: [Scene]) -> Differences {
  claim identical(result.added, after.filter(scene => not has_id_of(before, scene)))
  claim identical(result.removed, before.filter(scene => not has_id_of(after, scene)))

  // No scene changes without being listed, and none is listed that hasn't changed.
  claim every scene in before {
    if has_id_of(after, scene) {
      after.any(each => each == scene) or result.changed.any(pair => identical(pair.0, scene))
    }
  }

  claim every pair in result.changed {
    pair.0.id == pair.1.id and pair.0 != pair.1 and before.has(pair.0) and after.has(pair.1)
  }

  found = by_id(after)
  var changed = List<(Scene, Scene)>()
  for scene in before {
    if found.get(scene.id) is some(revised) and revised != scene { changed.push((scene, revised)) }
  }

  Differences { added: without(after, before), removed: without(before, after), changed }
}

// Compares the rows with the filmed scenes of their episodes, which they can't change. While the
// missing scenes are kept, having no row isn't a difference.
pub fn filmed_differences(filmed: [Scene], rows: [Scene], missing: Missing) -> Differences {
  episodes = Set.of(rows.map(row => row.id.episode))
  ids = Set.of(filmed.map(scene => scene.id))
  found = differences(
    filmed
      .filter(scene => episodes.has(scene.id.episode))
      .map(scene => Scene { ..scene, day: none }),
    rows.filter(row => ids.has(row.id)),
  )
  match missing {
    :cut => found
    :keep => Differences { ..found, removed: [] }
  }
}
