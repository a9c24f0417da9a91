import ./fixtures { january, plan_of, scene_on }

fn underway() -> Production {
  var production = Production(plan_of([
    scene_on(11, "1-1", "hair=long face=bare>bruised"),
    scene_on(12, "1-2A", "hair=curled", location: "한강"),
    scene_on(12, "1-3", "hair=dyed"),
    scene_on(0, "2-1"),
  ]))
  production.approve()
  production.film_next(january(11))
  production
}

test "a production reads back as it was, approved or not" {
  var production = underway()
  expect decode(encode(production)) == Contents { production }
  production.revise(production.plan)
  expect decode(encode(production)) == Contents { production }
}

test "an order whose sheets are owed reads back beside the draft, unless it's impossible" {
  owed = underway()
  draft = Production(plan_of([]))
  saved = encode(draft, owed)
  expect decode(saved) == Contents { production: draft, owed_sheets: owed }
  edited = saved
    .replace(`"closes": "curled"`, `"closes": "cut"`)
    .replace(`"opens": "dyed"`, `"opens": "long"`)
  expect decode(edited) fails Refusal { .. }
}

// Takes out what older versions didn't save.
fn as_older(text: Str) -> Text {
  lines = text.lines().filter(line => not line.contains(`"approval"`))
  lines.join("\n").replace(",\n        \"is_postponed\": false", "")
}

test "a change of spacing keeps the approval, and a file from before the checksum has it" {
  saved = encode(underway())
  respaced = each(
    saved.replace("  ", "\t"),
    saved.replace("\n", "\r\n"),
    saved.replace("\n", "").replace(": ", ":"),
    saved.replace("한강", `\ud55c\uac15`),
    as_older(saved),
  )
  expect not as_older(saved).contains("is_postponed")
  expect decode(respaced) == Contents { production: underway() }
}

test "an edit to the draft leaves the owed sheets, and an edit to their order drops them" {
  saved = encode(Production(plan_of([scene_on(11, "1-9")])), underway())
  expect decode(saved.replace("Scene 1-9", "Dawn")).owed_sheets == underway()
  expect decode(saved.replace("Scene 1-3", "Dawn"))
    is Contents { owed_sheets: none, has_lost_approval: true, .. }
}

test "an approval in an older file doesn't count if the order is impossible" {
  edited = as_older(encode(underway())).replace(`"closes": "curled"`, `"closes": "cut"`)
  expect decode(edited).production.is_approved
  expect not decode(edited.replace(`"opens": "dyed"`, `"opens": "long"`)).production.is_approved
}

test "a file that's been edited into nonsense is refused" {
  (old_text, new_text) = each(
    (`"minutes": 60`, `"minutes": 1.5`),
    (`"minutes": 60`, `"minutes": -1`),
    (`"opens": "dyed"`, `"opens": "green"`),
    (`"1-3"`, `"1-1"`),
    (`"한강"`, `"\u001b[2J"`),
    (`"routes"`, `"roots"`),
  )
  expect decode(encode(underway()).replace(old_text, new_text)) fails Refusal { .. }
}

// Each of these differs from the text by one digit, letter or Bool, or by a missing line.
fn small_edits(text: Str) -> List<Text> {
  var edits: List<Text> = [text.replace("false", "true")]
  for at, byte in text.bytes {
    if byte.is_digit() or byte.is_letter() {
      edits.push(text[..at] + (if byte == '1' { "2" } else { "1" }) + text[at + 1..])
    }
  }

  lines = text.lines()
  edits + List.filled_by(lines.size, at => (lines[..at] + lines[at + 1..]).join("\n"))
}

test "however the file is edited, an order that it gives as approved is the one that was" {
  approved = underway()
  draft = Production(plan_of([scene_on(11, "1-1")]))
  saved = each(encode(approved), encode(draft), encode(draft, approved))
  for edited in small_edits(saved) {
    contents = decode(edited) catch _ { continue }
    expect not contents.production.is_approved or contents.production == approved
    expect contents.owed_sheets is none or contents.owed_sheets == approved
  }
}

test "a postponed day reads back, and is an ordinary one if the file has a scene on it" {
  var plan = plan_of([scene_on(11, "1-1")])
  _ = plan.postpone(0, filmed: [])
  saved = encode(Production(plan))
  expect plan.days[0].is_postponed and decode(saved).production.plan == plan
  edited = saved.replace(`"day": "2027-01-12"`, `"day": "2027-01-11"`)
  expect decode(edited).production.plan == plan_of([scene_on(11, "1-1")])
}

// approval.stet says why this must never change.
test "the checksum of an approved order is the one that's in saved files" {
  expect Order.of(underway()).approval == "864b865de6aa2b27"
}
