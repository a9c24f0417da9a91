// Gives each location one spelling, so that typing "café" for one that's known as "Café" doesn't
// give the sheets a second. It takes the first that it has among the scenes and then the moves.
//
// The form and a breakdown differ only where a location has several spellings already, as it may in
// an edited file. The form passes over the scene's own, and a breakdown counts it. So if the first
// scene is at "CAFÉ" and the others at "Café", "café" gives it "Café" in the form, and "CAFÉ" in a
// breakdown.
import unicode
import ./production { Production }
import ./scene { SceneId }
import ./units { Name }

// A scene that's alone at its location can respell it, unless it's filmed.
data Spelling { name: Name, only_scene: SceneId? }

pub type Locations { by_key: Map<Text, Spelling> = Map() }

pub fn Locations.new(production: Production, passing_over: SceneId? = none) -> Locations {
  var known = Locations {}
  for scene in production.filmed { _ = known.note(scene.location, none) }
  for scene in production.plan.scenes {
    if scene.id != passing_over { _ = known.note(scene.location, scene.id) }
  }

  for route in production.plan.routes {
    for name in [route.from, route.to] { _ = known.note(name, none) }
  }

  known
}

// Returns the location that a scene gets when `name` is entered for it. One that's just what the
// scene `had` stays as it is. `scene` is none in the form for a new one.
pub fn Locations.spell(edit self, name: Name, scene: SceneId?, had: Name?) -> Name {
  if name == had { name } else { @note(name, scene) }
}

// Notes that a scene or a move is at this location, and returns the spelling that it should have.
fn Locations.note(edit self, name: Name, scene: SceneId?) -> Name {
  edit known = @by_key.get_or_insert(unicode.name_key(name), Spelling { name, only_scene: scene })
  if scene is not none and known.only_scene == scene {
    known.name = name
  } else {
    known.only_scene = none
  }

  known.name
}
