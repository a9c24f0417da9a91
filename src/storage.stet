// How a production is written in production.json, and read back.
import json { Json }
import ./approval { checksum }
import ./plan { Plan }
import ./production { Production }
import ./scene { Scene }
import ./units { Refusal }

// What production.json holds. If a draft followed an approved order whose sheets couldn't be saved,
// `owed_sheets` is that order, so that a later run can still save them.
pub data Contents {
  production: Production,
  owed_sheets: Production? = none,
  // Whether an order that the file gives as approved was edited after it was saved.
  has_lost_approval: Bool = false,
}

// An order as it's written in the file, which may have been edited by hand. `approval` is its
// checksum as it was approved. It's empty in a draft, and none in the files of older versions.
data Order { approval: Text? = none, filmed: List<Scene>, plan: Plan }

// The file's layout, which has the production's own Order at its top level. A format.Flat would
// save listing those fields, but it changes which of a file's mistakes is reported.
data Saved {
  is_approved: Bool,
  approval: Text? = none,
  filmed: List<Scene>,
  plan: Plan,
  owed_sheets: Order? = none,
}

Saved is Json { is_saved = true }

fn Order.of(production: Production) -> Order {
  Order {
    approval: if production.is_approved {
      checksum(production.filmed, production.plan)
    } else {
      ""
    },
    filmed: production.filmed,
    plan: production.plan,
  }
}

fn Order.is_edited(self) -> Bool {
  @approval is some(recorded) and recorded != checksum(@filmed, @plan)
}

// Refuses an order that isn't consistent.
fn Order.into_draft(take self) -> Production {
  // A scene may have been put on a postponed day by hand.
  @plan.end_postponements(@filmed)

  // A fresh copy lies closer together in memory, so a long drama's sheets take a tenth less time.
  Production(@plan, copy @filmed)
}

pub fn encode(production: Production, owed_sheets: Production? = none) -> Text {
  own = Order.of(production)
  saved = Saved {
    is_approved: production.is_approved,
    approval: own.approval,
    filmed: own.filmed,
    plan: own.plan,
    owed_sheets: owed_sheets.map(owed => Order.of(owed)),
  }

  json.pretty(json.encode(saved)) + "\n"
}

pub fn decode(text: [u8]) -> Contents {
  claim if succeeds and result.owed_sheets is some(owed) { owed.is_approved }

  saved = json.decode_saved<Saved>(text) catch e { fail Refusal { reason: "{e}" } }
  own = Order { approval: saved.approval, filmed: saved.filmed, plan: saved.plan }
  has_lost_approval = saved.is_approved and own.is_edited()
  var production = own.into_draft()

  // An older file has no checksum, but still opens as a draft if it was made impossible by hand.
  if saved.is_approved and not has_lost_approval {
    production.approve() catch _ {}
  }

  // The owed order can't be mended on the board, so here one that's impossible is refused.
  order = saved.owed_sheets else return Contents { production, has_lost_approval }
  is_edited = order.is_edited()
  var owed = order.into_draft()
  owed.approve()
  if is_edited { return Contents { production, has_lost_approval: true } }
  Contents { production, owed_sheets: owed, has_lost_approval }
}
