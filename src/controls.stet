// How the screens and dialogs read their keys, and list them.
import extra/term_ui as ui
import extra/tui { Run }
import ./styles

pub fn is_pressed(key: tui.Key, letter: Char) -> Bool {
  ui.is_pressed(key) or ui.is_pressed(:char(letter))
}

pub fn is_shifted(arrow: tui.Key, capital: Char) -> Bool {
  ui.is_pressed(arrow, mods: :shift) or ui.is_pressed(:char(capital))
}

// Lists keys, each with what it does.
pub fn key_hints(hints: [(Str, Str)]) {
  ui.styled_text(
    hints.flat_map(((key, action)) => [
      Run { text: key, style: styles.accent },
      Run { text: " {action}  " },
    ]),
    wraps: false,
  )
}
