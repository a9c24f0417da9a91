// A form's fields, and reading what was typed in them. A field refuses a value by its label.
import time { Date }
import unicode
import ./scene { Number }
import ./units { Refusal }

// What a form changes. A none means that it adds a new one.
pub type Target = episode(Size?)

// `hint` is shown while the field is empty.
pub data Field { label: Text, value: Text = "", hint: Text = "" }

pub data Form { title: Text, target: Target, fields: List<Field>, problem: Text? = none }

fn Field.typed(self) -> Str { unicode.trim(@value) }

fn Field.refusal(self, expected: Str) -> Refusal {
  Refusal { reason: "{@label} has to be {expected}." }
}

fn Field.integer(self) -> Int { @typed().to_int() else fail @refusal("a whole number") }

pub fn Field.number(self) -> Number { Number.of(@integer()) else fail @refusal("1 or more") }

pub fn Field.count(self) -> Size { Size.of(@integer()) else fail @refusal("a count, from 0") }

pub fn Field.date(self) -> Date {
  Date.parse(@typed()) else fail @refusal("a date, as in 2027-01-31")
}
