// Keeps a production in its folder, as production.json.
import io
import json { Json }
import ./plan { Plan }
import ./production { Production }
import ./scene { Scene }
import ./units { Refusal }

// The file may have been edited by hand, so it's read into this record and then checked.
data Saved { is_approved: Bool, filmed: List<Scene>, plan: Plan }
Saved is Json { is_saved = true }

pub fn encode(production: Production) -> Text {
  saved = Saved {
    is_approved: production.is_approved,
    filmed: production.filmed,
    plan: production.plan,
  }

  json.pretty(json.encode(saved)) + "\n"
}

pub fn decode(contents: [u8]) -> Production {
  saved = json.decode_saved<Saved>(contents) catch e { fail Refusal { reason: "{e}" } }
  var production = Production(saved.plan, saved.filmed)

  // An order that was made impossible by hand opens as a draft, where it can be mended.
  if saved.is_approved {
    production.approve() catch _ {}
  }

  production
}

// Returns none if nothing has been saved there yet.
pub fn load(folder: Path) -> Production? {
  contents = io.read("{folder}/production.json") catch io.Error { reason: :missing, .. } {
    return none
  }

  decode(contents)
}

pub fn save(folder: Path, production: Production) {
  io.save("{folder}/production.json", encode(production))
}
