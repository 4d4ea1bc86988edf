// The text that the survey command prints.
import ./comparison
import ./request { Measure }
import ./survey { Outcome, Row }
import ./usage { Usage }
import ./wording { effort_text, number_text, with_noun }

// A line for each sentence, and then the total.
pub fn sentences(rows: [Row], least: Measure, has_limits: Bool) -> Text {
  var lines = ""
  for row in rows {
    lines.add("{number_text(row.sentence.count)} x {row.sentence.text}: ")
    lines.add(outcome_text(row.outcome, has_limits))
    if row.before is some(before) {
      verdict = comparison.verdict(row.outcome, before, least)
      lines.add("; before: {outcome_text(before, has_limits)}; {verdict.name}")
    }

    lines.add("\n")
  }

  lines + total_line(rows)
}

fn outcome_text(outcome: Outcome, has_limits: Bool) -> Text {
  match outcome {
    :planned(plan) => {
      effort = plan.effort()
      effort_text(effort.presses, effort.waiting) + caveat(plan.is_easiest)
    }
    :refused if has_limits => "no way within the limits, aiming at the middle"
    :refused => "can't be said"
    :gave_up => "the budget ran out"
  }
}

fn caveat(is_easiest: Bool) -> Str {
  if is_easiest { "" } else { " (may be easier)" }
}

fn total_line(rows: [Row]) -> Text {
  total = survey.total(rows)
  listed = rows.sum(row => row.sentence.count)
  is_easiest = not rows.any(row => row.outcome is :planned(plan) and not plan.is_easiest)
  effort = effort_text(total.presses, total.waiting) + caveat(is_easiest)
  "Total for {number_text(total.times)} of {number_text(listed)}: {effort}\n"
}

pub fn compared_line(rows: [Row]) -> Text {
  totals = comparison.totals(rows)
  now = effort_text(totals.now.presses, totals.now.waiting)
  before = effort_text(totals.before.presses, totals.before.waiting)
  "Compared on {number_text(totals.now.times)}: {now}; before: {before}\n"
}

pub fn buttons(usages: [Usage]) -> Text {
  var lines = ""
  for usage in usages {
    uses = with_noun(usage.tally.times, "use", "uses")
    effort = effort_text(usage.tally.presses, usage.tally.waiting)
    lines.add("{usage.path.join(" > ")}: {uses}, {effort}\n")
  }

  lines
}
