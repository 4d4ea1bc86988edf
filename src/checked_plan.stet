// Proposes presses for a sentence. Nothing that the search finds is shown until it's been replayed.
import ./board { Board }
import ./plan { NotFound, Plan }
import ./plan_report { budget_warning }
import ./planner { find_plan }
import ./request { Request }
import ./scanning { Millis }
import ./session
import ./times

// A plan that has passed the replay, and the text that was replayed. Only `propose` can make one.
pub type CheckedPlan { pub readonly plan: Plan, pub readonly printed: Text }

// Reads the printed text back as the run command would. Returns its presses, if they do what was
// asked.
fn checked_presses(board: Board, request: Request, printed: Str) -> List<Millis>? {
  presses = times.parse_presses(printed) catch _ { return none }
  replayed = session.replay(board, presses)
  if replayed.message.words != request.sentence.bytes { return none }
  if request.allows(replayed.effort) { presses } else { none }
}

pub fn propose(board: Board, request: Request) -> CheckedPlan {
  claim if succeeds {
    checked_presses(board, request, result.printed) == result.plan.presses
  }

  // What that check has to mean, without the test of limits that the search uses too.
  claim if succeeds {
    presses = times.parse_presses(result.printed)
    session.replay(board, presses).message.words == request.sentence.bytes
      and (if request.max_presses is some(limit) { presses.size <= limit })
      and (if request.max_waiting is some(limit) { (presses.last() else 0) <= limit })
  }

  // A search that gave up still says so here, by its failure or by the plan's last line.
  claim find_plan.calls.size == 1
  claim (fails NotFound { reason: :out_of_budget, .. })
    == (find_plan failed NotFound { reason: :out_of_budget, .. })
  claim every find_plan(_, _) returned searched {
    if succeeds and not searched.is_easiest { result.printed.ends_with(budget_warning) }
  }

  claim every find_plan(_, _) returned searched {
    if succeeds { result.plan.is_easiest == searched.is_easiest }
  }

  found = find_plan(board, request)
  printed = plan_report.text(board, found)
  presses =
    checked_presses(board, request, printed) else panic("the search's presses didn't pass replay")

  CheckedPlan { plan: Plan { presses, is_easiest: found.is_easiest }, printed }
}
