// Reads the values that are typed both in a form's fields and in a breakdown's cells. A value is
// refused by its `label`.
import unicode
import ./scene { Number }
import ./units { Minutes, Name, Refusal, minutes_per_day }

pub fn refusal(label: Str, expected: Str) -> Refusal {
  Refusal { reason: "{label} has to be {expected}." }
}

pub fn integer(label: Str, text: Str) -> Int {
  unicode.trim(text).to_int() else fail refusal(label, "a whole number")
}

pub fn number(label: Str, text: Str) -> Number {
  Number.of(integer(label, text)) else fail refusal(label, "1 or more")
}

pub fn minutes(label: Str, text: Str) -> Minutes {
  Minutes.of(integer(label, text)) else fail refusal(label, "from 0 to {minutes_per_day}")
}

// Where a name was typed, which decides what counts as leaving it alone. A field opens with the
// name exactly as it is, so any difference is the user's. A cell has been trimmed, and a
// spreadsheet may have changed its Unicode form, so it only has to be the same once both are
// tidied.
pub type Source = field | cell

// Returns the name tidied, unless it's still the one that was `had` before, since tidying that
// would be a renaming.
pub fn name(label: Str, text: Str, had: Name?, source: Source) -> Name {
  entered = tidied(text)
  if had is some(kept) {
    is_left_alone = match source {
      :field => kept == text
      :cell => tidied(kept) == entered
    }

    if is_left_alone { return kept }
  }

  Name.of(entered) else fail refusal(label, "a line of text")
}

// A Mac may send Hangul as separate letters, which are joined here into syllables.
fn tidied(text: Str) -> Text { unicode.nfc(unicode.trim(text)) }
