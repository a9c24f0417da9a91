// The words for an episode's outlook, on its screen and in a breakdown's preview.
import extra/tui { Run }
import ./broadcast { Outlook }
import ./styles

pub fn verdict(outlook: Outlook) -> Run {
  if outlook.is_ready() {
    if outlook.is_at_risk() {
      return Run { text: "Ready, but shot late", style: styles.bad }
    }

    return Run { text: "Ready", style: styles.good }
  }

  if outlook.scene_count == 0 { return Run { text: "At risk: no scenes", style: styles.bad } }
  if outlook.is_at_risk() {
    return Run {
      text: "At risk: {outlook.risks.size.with_noun("scene", "scenes")}",
      style: styles.bad,
    }
  }

  spare = outlook.spare_days else panic("an episode that's on track has its scenes on days")
  Run { text: "On track, {spare.with_noun("day", "days")} spare" }
}
