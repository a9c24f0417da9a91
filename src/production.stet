// A production is what's been filmed, the plan for the rest, and whether that plan is approved.
// Only this module can change those, so its claims hold whatever the interface does.
import time { Date }
import ./consistency
import ./continuity { is_possible }
import ./plan { Plan, is_in_day_order }
import ./scene { Scene }
import ./units { Refusal }
import ./wording

pub type Production {
  // In the order that they were shot.
  pub readonly filmed: List<Scene>,
  pub readonly plan: Plan,
  pub readonly is_approved: Bool,
}
  // The claims on renaming and on resets rely on these.
  claim @plan.has_sound_names() and is_in_day_order(@filmed + @plan.scenes)
  // No approved order needs an earlier state after an irreversible change.
  claim if @is_approved { is_possible(@plan.subjects, @filmed + @plan.scenes) }
  // Filmed scenes stay fixed.
  claim every method { keeps_filmed(old self, self) }

pub spec fn keeps_filmed(before: Production, after: Production) -> Bool {
  before.filmed.size <= after.filmed.size
    and identical(after.filmed[..before.filmed.size], before.filmed)
}

// Each scene that's newly filmed is on a day that has come.
pub spec fn films_nothing_ahead(before: Production, after: Production, today: Date) -> Bool {
  every at in before.filmed.size..after.filmed.size {
    after.filmed[at].day is some(day) and day.day_number() <= today.day_number()
  }
}

pub fn Production.new(take plan: Plan, take filmed: List<Scene> = []) -> Production {
  consistency.check(plan, filmed)
  Production { filmed, plan, is_approved: false }
}

// Every scene, filmed or not, in shooting order.
pub fn Production.order(self) -> List<Scene> { @filmed + @plan.scenes }

// Replaces the plan, which then has to be approved again.
pub fn Production.revise(edit self, take plan: Plan) {
  claim if succeeds { identical(@plan, old plan) and not @is_approved }
  claim if fails { identical(self, old self) }

  consistency.check(plan, @filmed)
  @is_approved = false
  @plan = plan
}

pub fn Production.approve(edit self) {
  claim succeeds == is_possible(@plan.subjects, @filmed + @plan.scenes)
  claim @is_approved == succeeds
  claim identical(@plan, old @plan) and identical(@filmed, old @filmed)

  order = @order()
  if continuity.clashes(@plan.subjects, order).first() is some(clash) {
    fail Refusal { reason: "Can't approve: {clash.explain(@plan.subjects, order)}." }
  }

  @is_approved = true
}

// Returns the scene that's to be filmed next, or says why there isn't one.
pub fn Production.next_to_film(self) -> Scene {
  next = @plan.scenes.first() else fail Refusal { reason: "There are no scenes left to film." }
  if next.day is none {
    fail Refusal { reason: "None of the scenes that are left has a day." }
  }

  if not @is_approved {
    fail Refusal { reason: "Approve the order before filming from it." }
  }

  next
}

pub fn refuse_if_ahead(scene: Scene, today: Date) {
  if scene.day is some(day) and day.is_after(today) {
    fail Refusal {
      reason: "{scene.id} is on {wording.short_date(day)}, which hasn't come. Move it to the day that it was shot.",
    }
  }
}

pub fn Production.film_next(edit self, today: Date) {
  claim succeeds
    == (old @is_approved
      and (old @plan).scenes.first()?.day is some(day)
      and day.day_number() <= today.day_number())
  claim films_nothing_ahead(old self, self, today)
  claim if succeeds { @filmed.size == old @filmed.size + 1 } else { identical(self, old self) }
  claim identical(@filmed + @plan.scenes, old @filmed + old @plan.scenes)

  // Filming a scene never leaves another that can't be filmed.
  claim if succeeds {
    @is_approved and is_possible(@plan.subjects, @filmed + @plan.scenes)
  }

  refuse_if_ahead(@next_to_film(), today)
  @filmed.push(@plan.scenes.remove(0))
}
