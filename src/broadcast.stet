// Says whether an episode is ready, and which scenes could make it miss its broadcast.
import time { Date, days_between }
import ./plan { Episode }
import ./scene { Scene, SceneId }

// A scene that has several of these is reported with the first.
pub table Risk | label: Str {
  impossible   | "impossible"
  unscheduled  | "unscheduled"
  late         | "too late to edit"
  overdue      | "overdue"
  overtime     | "past the day's limit"
}

// A scene, with what the rest of the schedule means for it.
pub data Entry { scene: Scene, is_filmed: Bool, is_impossible: Bool, is_overtime: Bool }

pub data Outlook {
  scene_count: Size,
  filmed_count: Size,
  // The day of the last scene that has one.
  last_day: Date?,
  risks: List<(SceneId, Risk)>,
}

// It's been shot in time, or can be on a day that's still to come.
spec fn is_safe(entry: Entry, episode: Episode, today: Date) -> Bool {
  entry.scene.day is some(day)
    and day.day_number() + episode.editing_days <= episode.airs.day_number()
    and (entry.is_filmed
      or (day.day_number() >= today.day_number()
        and not entry.is_impossible
        and not entry.is_overtime))
}

pub fn Entry.risk(self, episode: Episode, today: Date) -> Risk? {
  claim (result is none) == is_safe(self, episode, today)

  if @is_impossible and not @is_filmed { return :impossible }
  day = @scene.day else return :unscheduled
  if days_between(day, episode.airs) < episode.editing_days { return :late }
  if @is_filmed { return none }
  if day.is_before(today) { return :overdue }
  if @is_overtime { :overtime } else { none }
}

pub fn Outlook.is_ready(self) -> Bool { 0 < @filmed_count and @filmed_count == @scene_count }

// An episode that has no scenes yet can't be on track.
pub fn Outlook.is_at_risk(self) -> Bool { @scene_count == 0 or not @risks.is_empty() }

pub spec fn is_outlook(outlook: Outlook, entries: [Entry], episode: Episode, today: Date) -> Bool {
  opaque

  has_scenes = entries.any(entry => entry.scene.id.episode == episode.number)
  is_all_safe = every entry in entries {
    entry.scene.id.episode != episode.number or is_safe(entry, episode, today)
  }

  // An episode is ready exactly when it has scenes, and all of them are shot.
  outlook.is_ready()
      == (has_scenes
        and entries.all(entry => entry.scene.id.episode != episode.number or entry.is_filmed))
    // No episode misses its broadcast without a warning, and none gets a warning without a cause.
    and outlook.risks.is_empty() == is_all_safe
    and outlook.is_at_risk() == not (has_scenes and is_all_safe)
    and outlook.scene_count == entries.count(entry => entry.scene.id.episode == episode.number)
    and outlook.filmed_count
      == entries.count(entry => entry.scene.id.episode == episode.number and entry.is_filmed)
}

pub fn outlook(entries: [Entry], episode: Episode, today: Date) -> Outlook {
  claim is_outlook(result, entries, episode, today)

  var found = Outlook { scene_count: 0, filmed_count: 0, last_day: none, risks: [] }
  for entry in entries {
    if entry.scene.id.episode != episode.number { continue }
    found.scene_count += 1
    if entry.is_filmed { found.filmed_count += 1 }
    if entry.scene.day is not none { found.last_day = entry.scene.day }
    if entry.risk(episode, today) is some(risk) { found.risks.push((entry.scene.id, risk)) }
  }

  found
}
