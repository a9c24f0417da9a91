// How a production is written in production.json, and read back.
import json { Json }
import xxh
import ./plan { Plan }
import ./production { Production }
import ./scene { Scene }
import ./units { Refusal }

// What production.json holds. If a draft followed an approved order whose sheets couldn't be saved,
// `owed_sheets` is that order, so that a later run can still save them.
pub data Contents {
  production: Production,
  owed_sheets: Production? = none,
  // Whether an order that the file gives as approved was edited after it was saved.
  has_lost_approval: Bool = false,
}

// The file may have been edited by hand, so it's read into these records and then checked. An
// `approval` is the checksum of the order as it was approved. It's empty in a draft, and none in
// the files of older versions.
data Saved {
  is_approved: Bool,
  approval: Text? = none,
  filmed: List<Scene>,
  plan: Plan,
  owed_sheets: Order? = none,
}

data Order { approval: Text? = none, filmed: List<Scene>, plan: Plan }
Saved is Json { is_saved = true }

// This goes by the values and not the file's text, so that spacing doesn't count.
fn checksum(filmed: List<Scene>, plan: Plan) -> Text {
  xxh.xxh64(json.encode(Saved { is_approved: true, filmed, plan })).hex(16)
}

fn approval_of(production: Production) -> Text {
  if production.is_approved { checksum(production.filmed, production.plan) } else { "" }
}

fn is_edited(approval: Text?, filmed: List<Scene>, plan: Plan) -> Bool {
  approval is some(recorded) and recorded != checksum(filmed, plan)
}

pub fn encode(production: Production, owed_sheets: Production? = none) -> Text {
  saved = Saved {
    is_approved: production.is_approved,
    approval: approval_of(production),
    filmed: production.filmed,
    plan: production.plan,
    owed_sheets: owed_sheets.map(owed => Order {
      approval: approval_of(owed),
      filmed: owed.filmed,
      plan: owed.plan,
    }),
  }

  json.pretty(json.encode(saved)) + "\n"
}

// A scene may have been put on a postponed day by hand.
fn read_order(take plan: Plan, filmed: List<Scene>) -> Production {
  for day in filmed.map(scene => scene.day) + plan.scenes.map(scene => scene.day) {
    plan.reopen(day)
  }

  Production(plan, filmed)
}

pub fn decode(text: [u8]) -> Contents {
  claim if succeeds and result.owed_sheets is some(owed) { owed.is_approved }

  saved = json.decode_saved<Saved>(text) catch e { fail Refusal { reason: "{e}" } }
  has_lost_approval = saved.is_approved and is_edited(saved.approval, saved.filmed, saved.plan)
  var production = read_order(saved.plan, saved.filmed)

  // An older file has no checksum, but still opens as a draft if it was made impossible by hand.
  if saved.is_approved and not has_lost_approval {
    production.approve() catch _ {}
  }

  order = saved.owed_sheets else return Contents { production, has_lost_approval }
  var owed = read_order(order.plan, order.filmed)
  owed.approve()
  if is_edited(order.approval, order.filmed, order.plan) {
    return Contents { production, has_lost_approval: true }
  }

  Contents { production, owed_sheets: owed, has_lost_approval }
}
