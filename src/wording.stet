// How days, times and other things are written, where the screen shares them with what's printed.
import time { Date }
import ./plan { Day }
import ./scene { Scene }
import ./timetable { Reset, Slot }
import ./units { minutes_per_day }

const weekdays = ["Mon", "Tue", "Wed", "Thu", "Fri", "Sat", "Sun"]

pub fn day_and_month(date: Date) -> Text {
  "{date.day} {time.month_names[date.month - 1].first_bytes(3)}"
}

// As in "Mon 11 Jan".
pub fn short_date(date: Date) -> Text { "{weekdays[date.weekday() - 1]} {day_and_month(date)}" }

// Writes the minutes since a day's midnight as "08:30", or as "01:15+1" if it's the next day.
pub fn clock(minutes: Int) -> Text {
  days = minutes / minutes_per_day
  time_of_day = "{(minutes / 60 % 24).zero_pad(2)}:{(minutes % 60).zero_pad(2)}"
  if days == 0 { time_of_day } else { "{time_of_day}+{days}" }
}

pub fn reset(work: Reset) -> Text {
  cost = if work.minutes is some(minutes) { "{minutes} min" } else { "impossible" }
  "Reset {work.subject}: {work.from} → {work.to}, {cost}"
}

// Lists the move and the resets that come before a scene.
pub fn preparation(slot: Slot, scene: Scene) -> List<Text> {
  resets = slot.resets.map(work => reset(work))
  move = slot.move else return resets
  ["Move {move.from} → {scene.location}, {move.minutes} min"] + resets
}

pub fn runs_into(later: Day) -> Text {
  "Runs into the call of {short_date(later.date)}, {clock(later.call)}"
}

expect clock(0) == "00:00" and clock(1439) == "23:59" and clock(1515) == "01:15+1"
expect short_date(Date { year: 2027, month: 1, day: 10 }) == "Sun 10 Jan"
