import ./driver { Driver, down, on_sample, right }
import ./fixtures { hair, plan_of, scene_on }
import ./production { Production }
import ./scene { Tag }

const screen_key = "5"

test "each subject has a lane, which marks the state that can't be had" {
  var user = on_sample()
  _ = user.press(screen_key + right.repeat(11))
  expect user.selected() == "3-2"
  expect user.row_with("●1→2")
    == "Ji-woo's hair ●1 ────●1→2 ──●2 ────●2 ────✗1 ────●3 ────●2 ────●3 ────"
  expect user.row_with("(for good)") == "Ji-woo's hair: 1 long 2 fringe cut (for good) 3 pinned up"
  expect user.press(down.repeat(5)).contains("Café window:  1 whole")
}

test "the cursor runs through the days to the unscheduled scenes, and the board follows it" {
  var user = on_sample()
  expect user.press(screen_key + right.repeat(20)).contains("No day")
  _ = user.press("1")
  expect user.lane() == "3-5"
}

test "t opens at the highlighted subject" {
  var user = on_sample()
  expect user.press(screen_key + down + down + "t").contains("States in 1-1")
  screen = user.press(right + "\r")
  expect screen.contains("Ji-woo's hair: long · Café window: smashed")
}

// More subjects than the chart or the dialog has room for.
const subject_count = 30
type Row = Int where 0 <= it < subject_count

test "tagging from the chart changes the highlighted subject in the highlighted scene, and no other" (
  row: Row,
) {
  var plan = plan_of([scene_on(11, "1-1"), scene_on(12, "1-2"), scene_on(0, "1-3")])
  plan.subjects = List.filled_by(subject_count, at => Subject { ..hair(), name: "wig {at}." })
  var user = Driver(Production(plan))
  column = each(0..3)
  _ = user.press(screen_key + down.repeat(row) + right.repeat(column))
  expect ui.highlighted_text(user.render()).contains("wig {row}.")
  _ = user.press("t")
  expect ui.highlighted_text(user.render())
    .lines()
    .any(line => line.contains("wig {row}.") and line.contains("not in the scene"))
  _ = user.press(right + "\r")
  plan.scenes[column].tags["wig {row}."] = Tag { opens: "long", closes: "long" }
  expect user.app.production.plan == plan

  // The board has no highlighted subject, so there it opens at the first.
  _ = user.press("1t")
  expect user.app.dialog is some(:tags(draft)) and draft.row == 0
}
