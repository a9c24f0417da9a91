// Gives each location one spelling, as the scene's form does, for many scenes at once.
import unicode
import ./production { Production }
import ./scene { SceneId }
import ./units { Name }

// A scene that's alone at its location can respell it, unless it's filmed.
data Spelling { name: Name, only_scene: SceneId? }

pub type Locations { by_key: Map<Text, Spelling> = Map() }

pub fn Locations.new(production: Production) -> Locations {
  var known = Locations {}
  for scene in production.filmed { _ = known.spell(scene.location, none) }
  for scene in production.plan.scenes { _ = known.spell(scene.location, scene.id) }
  for route in production.plan.routes {
    for name in [route.from, route.to] { _ = known.spell(name, none) }
  }

  known
}

// Notes that a scene is at this location, and returns the spelling that it should have.
pub fn Locations.spell(edit self, name: Name, scene: SceneId?) -> Name {
  edit known = @by_key.get_or_insert(unicode.name_key(name), Spelling { name, only_scene: scene })
  if scene is not none and known.only_scene == scene {
    known.name = name
  } else {
    known.only_scene = none
  }

  known.name
}
