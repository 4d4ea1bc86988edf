// Proposes presses for a sentence. Nothing that the search finds is shown until it's been replayed.
import ./board { Board }
import ./report
import ./search { NotFound, Request }
import ./session
import ./times

const budget_warning = "# The budget ran out, so there may be an easier way.\n"

// Whether the printed text, read back as the run command reads it, does what was asked.
fn fulfills(board: Board, request: Request, printed: Str) -> Bool {
  presses = times.parse_presses(printed) catch _ { return false }
  replayed = session.replay(board, presses)
  replayed.message.words == request.sentence.bytes and request.allows(replayed.effort)
}

// Returns the plan as it's to be printed, which is itself a list of presses.
pub fn propose(board: Board, request: Request) -> Text {
  claim if succeeds { fulfills(board, request, result) }

  // What that check has to mean, without the test of limits that the search uses too.
  claim if succeeds {
    presses = times.parse_presses(result)
    session.replay(board, presses).message.words == request.sentence.bytes
      and (if request.max_presses is some(limit) { presses.size <= limit })
      and (if request.max_waiting is some(limit) { (presses.last() else 0) <= limit })
  }

  // A search that gave up still says so here, by its failure or by the plan's last line.
  claim search.find_way.calls.size == 1
  claim (fails NotFound { reason: :out_of_budget, .. })
    == (search.find_way failed NotFound { reason: :out_of_budget, .. })
  claim every search.find_way(_, _) returned way {
    if succeeds and not way.is_easiest { result.ends_with(budget_warning) }
  }

  found = search.find_way(board, request)
  var printed = report.listing(board, found.presses)
  outcome = report.outcome(session.replay(board, found.presses))
  for line in outcome.lines() { printed.add("# {line}\n") }
  if not found.is_easiest { printed.add(budget_warning) }

  if not fulfills(board, request, printed) { panic("the search's presses didn't pass replay") }
  printed
}
