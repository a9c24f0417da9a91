// Keeps a production in its folder, as production.json and a sheet in sheets/ for each day.
import io
import json { Json }
import time { Date }
import ./plan { Plan }
import ./production { Production }
import ./scene { Scene }
import ./schedule { Schedule }
import ./sheet
import ./units { Refusal }

// The file may have been edited by hand, so it's read into this record and then checked.
data Saved { is_approved: Bool, filmed: List<Scene>, plan: Plan }
Saved is Json { is_saved = true }

pub fn encode(production: Production) -> Text {
  saved = Saved {
    is_approved: production.is_approved,
    filmed: production.filmed,
    plan: production.plan,
  }

  json.pretty(json.encode(saved)) + "\n"
}

pub fn decode(contents: [u8]) -> Production {
  saved = json.decode_saved<Saved>(contents) catch e { fail Refusal { reason: "{e}" } }
  var production = Production(saved.plan, saved.filmed)

  // An order that was made impossible by hand opens as a draft, where it can be mended.
  if saved.is_approved {
    production.approve() catch _ {}
  }

  production
}

// Returns none if nothing has been saved there yet.
pub fn load(folder: Path) -> Production? { decode(try read_if_there("{folder}/production.json")) }

pub fn save(folder: Path, production: Production, schedule: Schedule) {
  claim if succeeds { io.save returned _ }
  claim if succeeds {
    any io.save(_, contents, _) returned _ { contents == encode(production) }
  }

  claim if succeeds and production.is_approved { save_sheets returned _ }

  // The crew never gets a sheet for an order that isn't approved.
  claim if not production.is_approved { save_sheets never called }

  io.save("{folder}/production.json", encode(production))
  if production.is_approved { save_sheets(folder, production, schedule) }
}

// Brings the sheets up to date. One that's already right isn't touched.
pub fn save_sheets(folder: Path, production: Production, schedule: Schedule) {
  proved require production.is_approved

  sheets: Path = "{folder}/sheets"
  io.make_folders(sheets)
  for shooting in schedule.days {
    path: Path = "{sheets}/{shooting.day.date}.txt"
    page = sheet.text(production, schedule, shooting)
    if read_if_there(path) is some(saved) and saved == page.bytes { continue }
    io.save(path, page)
  }

  // The sheet for a day that's been dropped would send the crew to film it.
  for name in io.list_names(sheets) {
    date = Date.parse(name.strip_suffix(".txt") else continue) else continue
    if not schedule.days.any(shooting => shooting.day.date == date) { io.remove("{sheets}/{name}") }
  }
}

fn read_if_there(path: Path) -> List<u8>? {
  io.read(path) catch io.Error { reason: :missing, .. } { none }
}
