// A form's fields, and reading what was typed in them. A field refuses a value by its label.
import time { Date }
import unicode
import ./parsing
import ./scene { Number, SceneId }
import ./units { CallTime, Minutes, Name, Refusal, minutes_per_day }

// What a form changes, by its index in the plan. A none means that it adds a new one.
pub type Target =
  | episode(Size?)
  | day(Size?)
  | scene(Size?)
  | subject(Size?)
  | new_state(subject: Size, after: Size)
  | state(subject: Size, position: Size)
  | shortcut(subject: Size, at: Size?)
  // Here a none means the usual move.
  | move((Name, Name)?)
  // This one only asks for a file.
  | breakdown

// `hint` is shown while the field is empty. If there are `choices`, the value is one of them.
pub data Field { label: Text, value: Text = "", hint: Text = "", choices: List<Text> = [] }

const usual_hints: List<(Text, Text)> = [
  ("↑↓", "field"),
  ("Ctrl-U", "clear"),
  ("Enter", "save"),
  ("Esc", "cancel"),
]

pub data Form {
  title: Text,
  target: Target,
  fields: List<Field>,
  // The keys that are listed below the fields.
  hints: List<(Text, Text)> = usual_hints,
  problem: Text? = none,
}

// Moves to the next choice or the one before, going round at the ends.
pub fn Field.choose(edit self, step: Int) {
  at = @choices.find(@value) else panic("a field's value is one of its choices")
  @value = @choices[(at + step).floor_mod(@choices.size)]
}

fn Field.typed(self) -> Str { unicode.trim(@value) }

fn Field.refusal(self, expected: Str) -> Refusal { parsing.refusal(@label, expected) }

pub fn Field.number(self) -> Number { parsing.number(@label, @value) }

pub fn Field.count(self) -> Size {
  Size.of(parsing.integer(@label, @value)) else fail @refusal("a count, from 0")
}

pub fn Field.date(self) -> Date {
  Date.parse(@typed()) else fail @refusal("a date, as in 2027-01-31")
}

pub fn Field.name(self, had: Name?) -> Name { parsing.name(@label, @value, had, :field) }

pub fn Field.minutes(self) -> Minutes { parsing.minutes(@label, @value) }

pub const never_word = "never"

pub fn Field.minutes_or_never(self) -> Minutes? {
  if @typed().equals_no_case_ascii(never_word) { return none }
  @minutes() catch _ {
    fail @refusal("from 0 to {minutes_per_day}, or {never_word}")
  }
}

pub fn Field.scene_id(self) -> SceneId {
  SceneId.read(@typed()) else fail @refusal("an episode and a number, as in 3-12 or 3-12A")
}

pub fn Field.call_time(self) -> CallTime {
  read_call_time(@typed()) else fail @refusal("a time of day, as in 07:30")
}

fn read_call_time(text: Str) -> CallTime? {
  (hours, some(minutes)) = text.cut(':') else return none
  if minutes.size != 2 { return none }
  hour = try time.Hour.of(try hours.parse_digits(10))
  minute = try time.MinuteOrSecond.of(try minutes.parse_digits(10))
  hour * 60 + minute
}

expect read_call_time("7:05") == 425 and read_call_time("23:59") == 1439
expect read_call_time(each("", "7", "7:5", "24:00", "07:60", "-1:00")) is none
