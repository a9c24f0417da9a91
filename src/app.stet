// The state of the interface, and what the user can do to it. There are no ports here, so the
// caller says what day it is.
import time { Date }
import ./breakdown_reader { Mistakes }
import ./copies { KeptCopy }
import ./form { Form }
import ./plan { Plan }
import ./preview { Preview }
import ./production { Production, films_nothing_ahead, keeps_filmed, refuse_if_ahead }
import ./scene { SceneId }
import ./schedule { Schedule }
import ./sheet
import ./tagging
import ./units { Refusal }

const undo_steps = 100

// A message about the last key. The next key clears it, unless that's with Alt.
pub data Notice { text: Text, is_refusal: Bool = false }

pub table Screen | title: Str {
  board          | "Board"
  episodes       | "Episodes"
  states         | "States"
  moves          | "Moves"
  chart          | "Continuity"
}

pub type Dialog =
  | confirm_filming
  | help
  | sheet(Text)
  | form(Form)
  | pick_day(Size)
  | tags(tagging.Draft)
  | mistakes(Frozen<Mistakes>)
  | preview(Frozen<Preview>)

// What a key has asked of the disk. Main does it before the next key is read.
pub type Request = read_breakdown | write_breakdown

// What the board's cursor does when the plan changes. If its scene is gone, it stays in place.
pub type Cursor = stays_in_place | follows_scene

pub type App {
  // These are frozen because the event loop copies the App at each key.
  pub readonly production: Frozen<Production>,
  pub readonly schedule: Frozen<Schedule>,
  pub readonly today: Date,
  // Counts the changes to the production, so that main knows when to save it.
  pub readonly revision: Int = 0,
  pub save_problem: Text? = none,
  // The latest of each kind that's been made of the user's edits.
  pub latest_copies: List<KeptCopy> = [],
  pub screen: Screen = :board,
  // The cursor on a screen that's a list.
  pub item: Size = 0,
  // The cursor on the board. Lane 0 has the unscheduled scenes, and the days follow it.
  pub lane: Size = 0,
  pub row: Size = 0,
  // The plans to go back to, with the latest last.
  pub readonly history: List<Frozen<Plan>> = [],
  pub notice: Notice? = none,
  pub dialog: Dialog? = none,
  pub request: Request? = none,
  // The last one that was typed.
  pub breakdown_path: Text = "",
}
  // The schedule that's shown is never stale.
  claim identical(@schedule.value, Schedule(@production, @today))
  // Filmed scenes stay fixed, even through an undo.
  claim every method except [attempt] { keeps_filmed(old @production, @production) }
  // No scene is marked as filmed on a day that hasn't come.
  claim every method except [attempt] {
    films_nothing_ahead(old @production, @production, old @today)
  }
  // Main can always tell that there's something to save.
  claim every method except [attempt] {
    @revision > old @revision
      or (@revision == old @revision and identical(@production, old @production))
  }

// The last three claims can't see an App being replaced as a whole, so each screen claims this too.
pub spec fn carries_on(before: App, after: App) -> Bool {
  keeps_filmed(before.production, after.production)
    and after.today == before.today
    and films_nothing_ahead(before.production, after.production, before.today)
    and (after.revision > before.revision
      or (after.revision == before.revision and identical(after.production, before.production)))
}

// The cursor starts on the next scene to film.
pub fn App.new(take production: Production, today: Date) -> App {
  schedule = Frozen.of(Schedule(production, today))
  var app = App { production: Frozen.of(production), schedule, today }
  if not app.production.plan.scenes.is_empty() { app.select(app.production.filmed.size) }
  app
}

pub fn App.lane_count(self) -> Int { @schedule.days.size + 1 }

pub fn App.lane_date(self, lane: Size) -> Date? {
  if lane == 0 { none } else { @schedule.days[lane - 1].day.date }
}

pub fn App.lane_of(self, day: Date?) -> Size {
  date = day else return 0
  1 + (@schedule.days.find_where(each => each.day.date == date) else panic("a scene's day exists"))
}

// Returns the places in the shooting order of a lane's scenes.
pub fn App.lane_scenes(self, lane: Size) -> List<Size> {
  date = @lane_date(lane)
  var places = List<Size>()
  for at, scene in @schedule.order {
    if scene.day == date { places.push(at) }
  }

  places
}

// Returns the selected scene's place in the shooting order, or none if the lane is empty.
pub fn App.selected(self) -> Size? { @lane_scenes(@lane).get(@row) }

pub fn App.select(edit self, at: Size) {
  @lane = @lane_of(@schedule.order[at].day)
  @row = @lane_scenes(@lane).find(at) else panic("a scene is in its day's lane")
}

// The cursor stops at the edges of the board.
pub fn App.move_cursor(edit self, lanes: Int, rows: Int) {
  @lane = (@lane + lanes).clamp(0, @lane_count() - 1)
  @row = (@row + rows).clamp(0, max(@lane_scenes(@lane).size - 1, 0))
}

// Selects the scene before or after in the shooting order. From an empty lane it selects the first.
pub fn App.step_through_order(edit self, step: Int) {
  at = if @selected() is some(from) { from + step } else { 0 }
  if 0 <= at < @schedule.order.size { @select(at) }
}

// Goes round to the first after the last.
pub fn App.select_next_impossible(edit self) {
  from = if @selected() is some(at) { at + 1 } else { 0 }
  places = @schedule.clashes.map(clash => clash.needed_at).sorted()
  first = places.first() else fail Refusal { reason: "No scene is impossible." }
  @select(places.first_where(at => at >= from) else first)
}

pub fn App.go_to(edit self, screen: Screen) {
  if screen != @screen { (@screen, @item) = (screen, 0) }
}

// Does what the user asked, or shows why it can't be done.
pub fn App.attempt(edit self, action: fn(edit App) fails Refusal) {
  action(edit self) catch refusal { @notice = Notice { text: refusal.reason, is_refusal: true } }
}

// Every change to the production comes through here, so that the schedule is never stale.
fn App.adopt(edit self, take production: Production) {
  proved require keeps_filmed(@production, production)
  proved require films_nothing_ahead(@production, production, @today)

  @schedule = Frozen.of(Schedule(production, @today))
  @production = Frozen.of(production)
  @revision += 1
  @move_cursor(0, 0)
}

pub fn App.set_today(edit self, today: Date) {
  if today == @today { return }
  @today = today
  @schedule = Frozen.of(Schedule(@production, today))
}

fn App.set_plan(edit self, take plan: Plan, cursor: Cursor) {
  claim identical(@production.filmed, old @production.filmed) and identical(@history, old @history)
  claim if succeeds {
    identical(@production.plan, old plan)
      and not @production.is_approved
      and @revision == old @revision + 1
  } else {
    identical(self, old self)
  }

  followed = if cursor is :follows_scene {
    @selected().map(at => @schedule.order[at].id)
  } else {
    none
  }

  var revised: Production = @production
  revised.revise(plan)
  @adopt(revised)
  if followed is some(id) { @select_id(id) }
}

// Edits the plan, in a way that can be undone. If the edit is refused, nothing changes.
pub fn App.revise(
  edit self,
  change: fn(edit Plan) fails Refusal,
  cursor: Cursor = :stays_in_place,
) {
  claim identical(@production.filmed, old @production.filmed)

  before = Frozen.of(@production.plan)
  var plan = copy @production.plan
  change(edit plan)
  if plan == @production.plan { return }
  @set_plan(plan, cursor)
  @history.push(before)
  if @history.size > undo_steps { _ = @history.remove(0) }
}

pub fn App.undo(edit self) {
  claim if succeeds {
    (old @history).last() is some(latest) and identical(@production.plan, latest.value)
  }

  earlier = @history.pop() else fail Refusal { reason: "There's nothing to undo." }
  @set_plan(earlier, :follows_scene)
  @notice = Notice { text: "Undone." }
}

// Puts the cursor on this scene, if there is one.
pub fn App.select_id(edit self, id: SceneId) {
  if @schedule.order.find_where(scene => scene.id == id) is some(at) { @select(at) }
}

// Returns the selected scene's index in the plan, and refuses one that's filmed.
pub fn App.selected_in_plan(self) -> Size {
  at = @selected() else fail Refusal { reason: "There's no scene here." }
  Size.of(at - @production.filmed.size)
    else fail Refusal { reason: "{@schedule.order[at].id} is filmed, so it stays fixed." }
}

pub fn App.move_to_day(edit self, day: Date?) {
  at = @selected_in_plan()
  @revise((edit plan) => plan.move_scene(at, day), cursor: :follows_scene)
}

// Moves the selected scene one lane to the left or the right, skipping the days that filming has
// passed.
pub fn App.move_sideways(edit self, step: Int) {
  _ = @selected_in_plan()

  // Nothing can be scheduled before the day that filming has reached.
  earliest = max(@lane_of(@production.filmed.last()?.day), 1)
  var lane = @lane + step
  if 0 < lane < earliest {
    lane = if step > 0 { earliest } else { 0 }
  }

  if lane >= @lane_count() { fail Refusal { reason: "There's no later filming day." } }
  if lane >= 0 { @move_to_day(@lane_date(lane)) }
}

// Swaps the selected scene with the one above or below it.
pub fn App.move_in_lane(edit self, step: Int) {
  at = @selected_in_plan()
  neighbor = @lane_scenes(@lane).get(@row + step) else return
  if neighbor < @production.filmed.size {
    fail Refusal { reason: "{@schedule.order[neighbor].id} is filmed, so it stays fixed." }
  }

  @revise((edit plan) => plan.scenes.swap(at, at + step))
  @move_cursor(0, step)
}

// If the order is refused, the cursor goes to a scene that's impossible.
pub fn App.approve(edit self) {
  if @schedule.clashes.first() is some(clash) { @select(clash.needed_at) }
  var approved: Production = @production
  approved.approve()
  @adopt(approved)
  @notice = Notice { text: "The order is approved, and its daily sheets go in the sheets folder." }
}

pub fn App.show_sheet(edit self) {
  shooting = @schedule.days.get(@lane - 1)
    else fail Refusal { reason: "Only a filming day has a sheet." }
  @dialog = :sheet(sheet.text(@production, @schedule, shooting))
}

// Filming can't be undone, so this asks first.
pub fn App.ask_to_film(edit self) {
  at = @selected_in_plan()
  refuse_if_ahead(@production.plan.scenes[at], @today)
  next = @production.next_to_film()
  if at != 0 {
    fail Refusal { reason: "{next.id} is next in the order. Film it first, or move it later." }
  }

  @dialog = :confirm_filming
}

pub fn App.film(edit self) {
  var advanced: Production = @production
  advanced.film_next(@today)
  @adopt(advanced)
  @history.clear()  // The earlier plans have this scene as still to be filmed.
  if not @production.plan.scenes.is_empty() { @select(@production.filmed.size) }
}
