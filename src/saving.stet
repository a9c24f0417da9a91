// When a production and its sheets are saved, and what the user is told about that.
import io
import time { Date }
import ./app { App }
import ./copies { KeptCopy }
import ./production { Production }
import ./production_file { ProductionFile }
import ./schedule { Schedule }
import ./sheet
import ./sheet_files { SheetFiles }
import ./storage { Contents }

pub type Saver {
  file: ProductionFile,
  sheets: SheetFiles,
  // The revision of the production that the folder holds, which is none until the first save.
  saved_revision: Int? = none,
  // The last approved order, until its sheets are saved.
  owed_sheets: Frozen<Production>?,
}
  claim if @owed_sheets is some(owed) { owed.is_approved }

// Also returns what production.json holds, which is none if nothing has been saved there yet.
pub fn open(folder: Path) -> (Saver, Contents?) {
  var file = ProductionFile(folder)
  contents = if file.read() is some(text) { storage.decode(text) } else { none }
  owed_sheets = contents?.owed_sheets.map(owed => Frozen.of(owed))
  (Saver { file, sheets: SheetFiles.open(folder), owed_sheets }, contents)
}

// Returns the text of production.json. A draft has the order whose sheets are owed beside it, for a
// later run to save them. An approved production is that order itself.
fn Saver.encoded(self, production: Production) -> Text {
  storage.encode(production, if production.is_approved { none } else { @owed_sheets?.value })
}

// Work goes on after a save fails, with a warning that stays until one succeeds.
pub fn Saver.save_or_warn(edit self, edit app: App) {
  claim @saved_revision == app.revision or app.save_problem is not none

  @save_changes(edit app) catch e { app.save_problem = "{e}" }
  app.latest_copies = @copies().filter_map(made => made.last())
}

fn Saver.save_changes(edit self, edit app: App) {
  // A change counts as saved, and a warning is taken down, only once production.json has been
  // written, and so have the sheets if the order is approved.
  claim if succeeds and (old @saved_revision != app.revision or old app.save_problem is not none) {
    beside = if app.production.is_approved { none } else { (old @owed_sheets)?.value }
    is_written = any ProductionFile.write(_, contents) returned _ {
      contents == storage.encode(app.production, beside)
    }

    has_sheets = any save_sheets(_, order, _) returned _ { identical(order, app.production.value) }
    is_written and (has_sheets or not app.production.is_approved)
  }

  claim if fails {
    @saved_revision == old @saved_revision and app.save_problem == old app.save_problem
  }

  // A draft gets no sheets of its own.
  claim if not app.production.is_approved and old @owed_sheets is none { save_sheets never called }

  if @saved_revision == app.revision and app.save_problem is none { return }
  if app.production.is_approved { @owed_sheets = app.production }

  // This comes first, so that sheets which can't be saved don't cost the user's work.
  @file.write(@encoded(app.production))
  if @owed_sheets is some(owed) { save_sheets(edit @sheets, owed, app.today) }

  @owed_sheets = none
  @saved_revision = app.revision
  app.save_problem = none
}

fn save_sheets(edit sheets: SheetFiles, production: Production, today: Date) {
  // The crew never gets a sheet for an order that isn't approved.
  proved require production.is_approved

  // This is worked out here, so that no caller can pair an approval with a draft's schedule.
  schedule = Schedule(production, today)
  sheets.update(
    schedule.days.map(shooting => shooting.day.date),
    at => sheet.text(production, schedule, schedule.days[at]),
  )
}

// Saves for the last time. If that fails, the production is printed, so that it isn't lost.
pub fn Saver.finish(edit self, edit app: App) {
  {
    @put_back_if_missing(app.production)
    @save_changes(edit app)
    @tell_of_edit(app.production)
  } catch e {
    Console.print(@encoded(app.production))
    fail e
  }
}

fn Saver.put_back_if_missing(edit self, production: Production) {
  if @file.condition() is not :missing { return }
  @file.write(@encoded(production))
  io.print_error("production.json was missing, and has been put back.")
}

// An edit stays if there was no change to save over it, even one that won't open.
fn Saver.tell_of_edit(self, production: Production) {
  :edited(contents) = @file.condition() else return
  io.print_error("production.json was edited while the program was open, and is left as it is.")
  _ = storage.decode(contents) catch _ {
    Console.print(@encoded(production))
    io.print_error("It won't open like that, so your production is printed above.")
  }
}

// Returns the copies that this run has made, in a list for each kind.
fn Saver.copies(self) -> [[KeptCopy]; 2] { [@file.copies.made, @sheets.copies.made] }

// The screen names only the latest copies, and is gone before the last save.
pub fn Saver.list_copies(self) {
  for made in @copies() {
    for kept in made { io.print_error(kept.message()) }
  }
}
