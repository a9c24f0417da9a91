import ./driver { Driver, down, on_sample }
import ./fixtures { plan_of, scene_on }
import ./storage
import ./production { Production }

const screen_key = "4"

test "the moves that the schedule makes are listed, with their times" {
  var user = on_sample()
  _ = user.press(screen_key)
  expect user.row_with("Café ↔ Rooftop") == "Café ↔ Rooftop 20 2"
  expect user.row_with("Bukchon ↔ Café") == "Bukchon ↔ Café usual, 60 1"
}

test "a move's own time takes the place of the usual one, until it's removed" {
  var user = on_sample()
  _ = user.fill(screen_key + "e", ["70"])
  expect user.lengths() == [465, 560, 440, 345, 190]
  _ = user.fill(down + "e", ["5"])
  _ = user.fill("e", ["15"])
  expect user.lengths() == [465, 505, 440, 345, 190]
  _ = user.press("x")
  expect user.lengths() == [465, 560, 440, 345, 190]
}

test "a move has one row and one time, however a file spells its ends" {
  saved = storage.encode(Production(plan_of([
    scene_on(11, "1-1", location: "Studio"),
    scene_on(11, "1-2", location: "river"),
    scene_on(11, "1-3", location: "RIVER"),
    scene_on(11, "1-4", location: "studio"),
  ])))
  var user = Driver(storage.decode(saved).production)
  expect user.press(screen_key).count("↔") == 1 and user.row_with("↔") == "river ↔ studio 35 2"
  expect user.lengths()[0] == 4 * 60 + 2 * 35
  _ = user.fill(down + "e", ["5"])
  expect user.lengths()[0] == 4 * 60 + 2 * 5
  _ = user.press("x")
  expect user.lengths()[0] == 4 * 60 + 2 * 50 and user.press("").count("↔") == 1
}
