// The text that the survey command prints.
import ./report { effort_text, number_text }
import ./survey { Outcome, Row }

// A line for each sentence, and then the total.
pub fn sentences(rows: [Row], has_limits: Bool) -> Text {
  var lines = ""
  for row in rows {
    lines.add("{number_text(row.sentence.count)} x {row.sentence.text}: ")
    lines.add("{outcome_text(row.outcome, has_limits)}\n")
  }

  lines + total_line(rows)
}

fn outcome_text(outcome: Outcome, has_limits: Bool) -> Text {
  match outcome {
    :planned(plan) => {
      effort = plan.effort()
      effort_text(effort.presses, effort.waiting) + caveat(plan.is_easiest)
    }
    :refused if has_limits => "no way within the limits, aiming at the middle"
    :refused => "can't be said"
    :gave_up => "the budget ran out"
  }
}

fn caveat(is_easiest: Bool) -> Str {
  if is_easiest { "" } else { " (may be easier)" }
}

fn total_line(rows: [Row]) -> Text {
  total = survey.total(rows)
  listed = rows.sum(row => row.sentence.count)
  is_easiest = not rows.any(row => row.outcome is :planned(plan) and not plan.is_easiest)
  effort = effort_text(total.presses, total.waiting) + caveat(is_easiest)
  "Total for {number_text(total.times)} of {number_text(listed)}: {effort}\n"
}
