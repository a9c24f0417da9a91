// Keeps a production in its folder, as production.json and a sheet in sheets/ for each day.
import json { Json }
import time { Date }
import ./plan { Plan }
import ./production { Production }
import ./production_file { ProductionFile }
import ./scene { Scene }
import ./schedule { Schedule }
import ./sheet
import ./sheet_files { SheetFiles }
import ./units { Refusal }

// What production.json holds. If a draft followed an approved order whose sheets couldn't be saved,
// `owed_sheets` is that order, so that a later run can still save them.
pub data Contents { production: Production, owed_sheets: Production? = none }

// The file may have been edited by hand, so it's read into these records and then checked.
data Saved { is_approved: Bool, filmed: List<Scene>, plan: Plan, owed_sheets: Order? = none }
data Order { filmed: List<Scene>, plan: Plan }
Saved is Json { is_saved = true }

pub fn encode(production: Production, owed_sheets: Production? = none) -> Text {
  saved = Saved {
    is_approved: production.is_approved,
    filmed: production.filmed,
    plan: production.plan,
    owed_sheets: owed_sheets.map(owed => Order { filmed: owed.filmed, plan: owed.plan }),
  }

  json.pretty(json.encode(saved)) + "\n"
}

pub fn decode(text: [u8]) -> Contents {
  claim if succeeds and result.owed_sheets is some(owed) { owed.is_approved }

  saved = json.decode_saved<Saved>(text) catch e { fail Refusal { reason: "{e}" } }
  var production = Production(saved.plan, saved.filmed)

  // An order that was made impossible by hand opens as a draft, where it can be mended.
  if saved.is_approved {
    production.approve() catch _ {}
  }

  order = saved.owed_sheets else return Contents { production }
  var owed = Production(order.plan, order.filmed)
  owed.approve()
  Contents { production, owed_sheets: owed }
}

// Returns none if nothing has been saved there yet.
pub fn load(edit file: ProductionFile) -> Contents? { decode(try file.read()) }

pub fn save(
  edit file: ProductionFile,
  edit sheets: SheetFiles,
  production: Production,
  owed_sheets: Production?,
  today: Date,
) {
  claim if succeeds { ProductionFile.write returned _ }
  claim if succeeds {
    any ProductionFile.write(_, contents) returned _ { contents == encode(production, owed_sheets) }
  }

  claim if succeeds and production.is_approved { save_sheets returned _ }

  // The crew never gets a sheet for an order that isn't approved.
  claim if not production.is_approved { save_sheets never called }

  file.write(encode(production, owed_sheets))
  if production.is_approved { save_sheets(edit sheets, production, today) }
}

// Brings the sheets up to date.
pub fn save_sheets(edit sheets: SheetFiles, production: Production, today: Date) {
  proved require production.is_approved

  // This is worked out here, so that no caller can pair an approval with a draft's schedule.
  schedule = Schedule(production, today)
  sheets.update(
    schedule.days.map(shooting => shooting.day.date),
    at => sheet.text(production, schedule, schedule.days[at]),
  )
}
