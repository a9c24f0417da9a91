// The values that every other module shares.
import unicode

pub const minutes_per_day = 1440

// How long one scene, change or move takes. Each happens within a filming day.
pub type Minutes = Int where 0 <= it <= minutes_per_day

// A time of day, in minutes after midnight.
pub type CallTime = Int where 0 <= it < minutes_per_day

// Why a change wasn't made, in a sentence for the user.
pub data Refusal { reason: Text }

// A name is one line of text, so that it can't disturb the screen or a sheet.
pub type Name = Text where is_name(it), "must be one line, and not blank"

pub fn is_name(text: Str) -> Bool {
  not unicode.trim(text).is_empty() and text.chars.all(char => not char.is_unsafe_to_print())
}

// Whether a person would take two names for the same, whatever their case or Unicode form.
pub fn is_same_name(a: Str, b: Str) -> Bool { unicode.name_key(a) == unicode.name_key(b) }

expect is_name("지우의 앞머리") and not is_name(" ") and not is_name("a\nb")
expect is_same_name("Café", "cafe\u{301}") and not is_same_name("Café", "Cave")
