// The terminal, with Alt-Esc left out of what's typed. term_ui reads Esc and any other key together
// as Alt, but it reads Alt-Esc as Esc twice, which would close a dialog.
import screen_io { ScreenIo }

pub data WithoutAltEscape {}

pub WithoutAltEscape is ScreenIo {
  fn read(self, max_bytes: Size) -> ScreenIo.read {
    match ScreenIo.read(max_bytes) {
      :bytes(typed) => :bytes(without_alt_escape(typed))
      other => other
    }
  }

  forward size, palette, is_full_screen, hold, release, draw, write, wait_for_resize, suspend
}

// Before [ or O, the second Esc begins a key such as an arrow.
fn without_alt_escape(typed: [u8]) -> List<u8> {
  var kept = List<u8>(), at = 0
  while at < typed.size {
    if typed[at..].starts_with("\x1b\x1b") and typed.get(at + 2) is not some('[' | 'O') {
      at += 2
    } else {
      kept.push(typed[at])
      at += 1
    }
  }

  kept
}
