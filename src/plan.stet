// Proposes presses for a sentence. Nothing that the search finds is shown until it's been replayed.
import ./board { Board }
import ./report
import ./scanning { Millis }
import ./search { NotFound, Request }
import ./session
import ./times

const budget_warning = "# The budget ran out, so there may be an easier way.\n"

// `printed` is itself a list of presses. `is_easiest` is false if the budget ran out.
pub data Proposal { printed: Text, is_easiest: Bool }

// These are read from the printed text, since that's what was checked.
pub fn Proposal.presses(self) -> List<Millis> {
  times.parse_presses(@printed) catch _ { panic("a plan was read back before it was proposed") }
}

// Whether the printed text, read back as the run command reads it, does what was asked.
fn fulfills(board: Board, request: Request, printed: Str) -> Bool {
  presses = times.parse_presses(printed) catch _ { return false }
  replayed = session.replay(board, presses)
  replayed.message.words == request.sentence.bytes and request.allows(replayed.effort)
}

pub fn propose(board: Board, request: Request) -> Proposal {
  claim if succeeds { fulfills(board, request, result.printed) }

  // What that check has to mean, without the test of limits that the search uses too.
  claim if succeeds {
    presses = times.parse_presses(result.printed)
    session.replay(board, presses).message.words == request.sentence.bytes
      and (if request.max_presses is some(limit) { presses.size <= limit })
      and (if request.max_waiting is some(limit) { (presses.last() else 0) <= limit })
  }

  // A search that gave up still says so here, by its failure or by the plan's last line.
  claim search.find_way.calls.size == 1
  claim (fails NotFound { reason: :out_of_budget, .. })
    == (search.find_way failed NotFound { reason: :out_of_budget, .. })
  claim every search.find_way(_, _) returned way {
    if succeeds and not way.is_easiest { result.printed.ends_with(budget_warning) }
  }

  claim every search.find_way(_, _) returned way {
    if succeeds { result.is_easiest == way.is_easiest }
  }

  found = search.find_way(board, request)
  var printed = report.listing(board, found.presses)
  summary = report.summary(session.replay(board, found.presses))
  for line in summary.lines() { printed.add("# {line}\n") }
  if not found.is_easiest { printed.add(budget_warning) }

  if not fulfills(board, request, printed) { panic("the search's presses didn't pass replay") }
  Proposal { printed, is_easiest: found.is_easiest }
}
