// Says whether an episode is ready, and which scenes could make it miss its broadcast.
import time { Date, days_between }
import ./plan { Day, Episode }
import ./scene { Scene, SceneId }
import ./units { minutes_per_day }

// A scene that has several of these is reported with the first.
pub table Risk | label: Str {
  impossible   | "impossible"
  unscheduled  | "unscheduled"
  late         | "too late to edit"
  overdue      | "overdue"
  overtime     | "past the day's limit"
  collision    | "running into a later day's call"
}

// A scene, with what the rest of the schedule means for it.
pub data Entry {
  scene: Scene,
  is_filmed: Bool,
  is_impossible: Bool,
  is_overtime: Bool,
  // When it ends, in minutes after its day's date begins. On a night shoot that's over a day.
  wrap: Int,
  // The first later day that has scenes, and whose call comes before it ends.
  runs_into: Day?,
}

pub data Outlook {
  scene_count: Size,
  filmed_count: Size,
  // The day of the last scene that has one.
  last_day: Date?,
  // The fewest days that any of those scenes leaves before editing has to begin.
  spare_days: Int?,
  risks: List<(SceneId, Risk)>,
}

// The scene is over by the midnight at which the day with this number begins.
spec fn is_over_by(entry: Entry, day_number: Int) -> Bool {
  entry.scene.day is some(day)
    and day.day_number() < day_number
    and day.day_number() * minutes_per_day + entry.wrap <= day_number * minutes_per_day
}

// It's been shot in time, or can be on a day that isn't over yet.
spec fn is_safe(entry: Entry, episode: Episode, today: Date) -> Bool {
  is_over_by(entry, episode.airs.day_number() - episode.editing_days + 1)
    and (entry.is_filmed
      or (not is_over_by(entry, today.day_number())
        and not entry.is_impossible
        and not entry.is_overtime
        and entry.runs_into is none))
}

// Counts the midnights that pass between the start of its day's date and its last minute.
fn Entry.midnights(self) -> Int { max(@wrap - 1, 0) / minutes_per_day }

// Whether this is its day's date, or a later one that it runs into.
pub fn Entry.is_on(self, date: Date) -> Bool {
  @scene.day is some(day) and 0 <= days_between(day, date) <= @midnights()
}

// This is negative if it's too late to edit, and none if it's unscheduled.
fn Entry.spare_days(self, episode: Episode) -> Int? {
  days_between(try @scene.day, episode.airs) - @midnights() - episode.editing_days
}

pub fn Entry.risk(self, episode: Episode, today: Date) -> Risk? {
  claim (result is none) == is_safe(self, episode, today)

  // It never blames a limit that wasn't passed.
  claim if result is some(:overtime) { @is_overtime }

  if @is_impossible and not @is_filmed { return :impossible }
  day = @scene.day else return :unscheduled
  if @spare_days(episode) is some(spare) and spare < 0 { return :late }
  if @is_filmed { return none }
  if day.is_before(today) and not @is_on(today) { return :overdue }
  if @is_overtime { return :overtime }
  if @runs_into is none { none } else { :collision }
}

pub fn Outlook.is_ready(self) -> Bool { 0 < @filmed_count and @filmed_count == @scene_count }

// An episode that has no scenes yet can't be on track.
pub fn Outlook.is_at_risk(self) -> Bool { @scene_count == 0 or not @risks.is_empty() }

pub spec fn is_outlook(outlook: Outlook, entries: [Entry], episode: Episode, today: Date) -> Bool {
  opaque

  has_scenes = entries.any(entry => entry.scene.id.episode == episode.number)
  is_all_safe = every entry in entries {
    entry.scene.id.episode != episode.number or is_safe(entry, episode, today)
  }

  // An episode is ready exactly when it has scenes, and all of them are shot.
  outlook.is_ready()
      == (has_scenes
        and entries.all(entry => entry.scene.id.episode != episode.number or entry.is_filmed))
    // No episode misses its broadcast without a warning, and none gets a warning without a cause.
    and outlook.risks.is_empty() == is_all_safe
    and outlook.is_at_risk() == not (has_scenes and is_all_safe)
    and outlook.scene_count == entries.count(entry => entry.scene.id.episode == episode.number)
    and outlook.filmed_count
      == entries.count(entry => entry.scene.id.episode == episode.number and entry.is_filmed)
}

// It runs into its episode's editing, or is still to be filmed and runs into a call.
pub spec fn is_harmful(entry: Entry, episode: Episode) -> Bool {
  (entry.scene.day is some(day)
      and day.day_number() * minutes_per_day + entry.wrap
        > (episode.airs.day_number() - episode.editing_days + 1) * minutes_per_day)
    or (not entry.is_filmed and entry.runs_into is not none)
}

pub proof fn harm_is_a_risk(outlook: Outlook, entries: [Entry], episode: Episode, today: Date) {
  require is_outlook(outlook, entries, episode, today)

  claim every entry in entries {
    if entry.scene.id.episode == episode.number and is_harmful(entry, episode) {
      outlook.is_at_risk()
    }
  }
}

pub fn outlook(entries: [Entry], episode: Episode, today: Date) -> Outlook {
  claim is_outlook(result, entries, episode, today)

  var found = Outlook {
    scene_count: 0,
    filmed_count: 0,
    last_day: none,
    spare_days: none,
    risks: [],
  }

  for entry in entries {
    if entry.scene.id.episode != episode.number { continue }
    found.scene_count += 1
    if entry.is_filmed { found.filmed_count += 1 }
    if entry.spare_days(episode) is some(spare) {
      found.last_day = entry.scene.day
      found.spare_days = min(spare, found.spare_days else spare)
    }

    if entry.risk(episode, today) is some(risk) { found.risks.push((entry.scene.id, risk)) }
  }

  found
}
