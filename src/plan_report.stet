// The text that the plan command prints.
import ./board { Board }
import ./plan { NotFound, Plan }
import ./run_report
import ./session

pub const budget_warning = "# The budget ran out, so there may be an easier way.\n"

// What run would print with --trace, but with the summary in comments. So it's a list of presses.
pub fn text(board: Board, plan: Plan) -> Text {
  claim plan.is_easiest or result.ends_with(budget_warning)

  var printed = run_report.listing(board, plan.presses)
  summary = run_report.summary(session.replay(board, plan.presses))
  for line in summary.lines() { printed.add("# {line}\n") }
  if not plan.is_easiest { printed.add(budget_warning) }
  printed
}

// Says why there's no plan for the sentence.
pub fn explanation(failure: NotFound, sentence: Str) -> Text {
  reached = sentence.first_bytes(failure.reached)
  progress = if reached.is_empty() { "" } else { " (the search got as far as \"{reached}\")" }
  match failure.reason {
    :unwritten(character) => {
      code = Int(character).hex(4).upper_ascii()
      "this board can't say that: no button writes \"{character}\" (U+{code})"
    }
    :impossible => "this board can't say that{progress}"
    :over_limits => "this board can't say that within the limits, "
      + "by presses at the middle of each highlight{progress}"
    :out_of_budget => "the budget ran out{progress}, but a larger --budget may find a way"
  }
}
