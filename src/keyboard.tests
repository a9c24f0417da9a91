// Alt and a key, typed at the real main.
import tasks
import server/scenarios { write_file }
import ./fixtures { revised_pages }
import ./machine {
  copies, on_machine, press, press_and_settle, saved_text, screen, settle, start_approved,
}

// A terminal sends Alt and a key as Esc and then that key.
fn alt(key: Str) -> Text { "\x1b{key}" }

// Every key that a terminal sends as one character, and some that it sends as a sequence.
fn every_key() -> List<Text> {
  sequences = ["[A", "[B", "[C", "[D", "[H", "[F", "[Z", "[3~", "[5~", "[6~", "[1;2C", "OP"]
  List.filled_by(128, code => "{Char(u8(code))}")
    + ["é", "한"]
    + sequences.map(rest => "\x1b{rest}")
}

// In a text field, Alt with these edits or moves by words.
const word_keys: List<Text> = ["b", "d", "f", "\x7f", "\x1b[C", "\x1b[D"]

test "Alt with a key leaves a form open, and removes and films nothing" with scenarios {
  on_machine(() => {
    program = start_approved()
    settle()
    before = saved_text()
    press(program, "e early" + alt("\x7f") + "box", "Opening up box")
    press_and_settle(program, alt("f") + "y")
    expect screen(program).contains("Edit 1-1")
    press_and_settle(program, "\x1b")
    expect not screen(program).contains("Edit 1-1")

    press_and_settle(program, alt("x") + "t" + alt("x"))
    expect screen(program).contains("States in 1-1") and screen(program).contains("✓ Approved")
    expect saved_text() == before and copies().is_empty()
  })
}

test "Alt with any key does nothing on any screen or dialog, but for words in a text field"
    with scenarios {
  set_time_limit(120s)
  on_machine(() => {
    write_file("pages.csv", revised_pages)
    write_file("wrong.csv", revised_pages.replace("150", "long"))
    program = start_approved()
    settle()
    (keys, title, has_text_field) = each(
      ("a", "The order is approved", false),
      ("2", "Outlook", false),
      ("3", "Ji-woo's hair", false),
      ("4", "usual", false),
      ("5", "for good", false),
      ("f", "Mark 1-1 as filmed?", false),
      ("?", "Keys", false),
      ("s", "Daily sheet", false),
      ("m", "Move the scene to", false),
      ("t", "States in 1-1", false),
      ("ipages.csv\r", "1 to add", false),
      ("iwrong.csv\r", "The breakdown is refused", false),
      ("3N\t", "◂", false),
      ("e", "Edit 1-1", true),
      ("i", "Bring in a breakdown", true),
    )
    press_and_settle(program, keys)
    saved = saved_text()
    for key in every_key() {
      drawn = program.terminal_output()
      program.type_text(alt(key))
      _ = tasks.sleep(2s)
      expect (has_text_field and word_keys.has(key)) or program.terminal_output() == drawn
    }

    expect screen(program).contains(title) and program.exit_code() is none
    expect saved_text() == saved and copies().is_empty()
  })
}
