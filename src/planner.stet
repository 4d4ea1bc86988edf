// Finds a plan by one search, or by the better of two.
//
// A remover makes so many words hopeful that the budget may run out before a plain way is reached.
// So a search that gave up is followed by one that never presses a remover, on a fresh budget.
import ./board { Board, Choice }
import ./plan { NotFound, Plan }
import ./request { Measure, Request }
import ./search { search_board }

pub fn find_plan(board: Board, request: Request) -> Plan {
  // A search that gave up says so, whether or not it had found a way by then.
  claim if succeeds { result.is_easiest == (search.Search.run_pass never failed) }
  claim (fails NotFound { reason: :out_of_budget, .. })
    == (fails and search.Search.run_pass failed _)

  // Giving up never leaves the person worse off than never pressing the removers.
  claim if search_board(without_removers(board), request) returns plain {
    not (fails NotFound { reason: :out_of_budget, .. })
      and if succeeds and not result.is_easiest {
        request.least.rank(result.effort()) <= request.least.rank(plain.effort())
      }
  }

  var reached: Size = 0
  first: Plan? = search_board(board, request) catch failure {
    if failure.reason is not :out_of_budget { fail failure }
    reached = failure.reached
    none
  }

  if first is some(plan) and plan.is_easiest { return plan }

  // The budget ran out, with or without a plan.
  second = if has_remover(board) { search_without_removers(board, request) } else { none }
  easier_of(first, second, request.least) else fail NotFound { reason: :out_of_budget, reached }
}

// A remover might have helped, so this plan is never called the easiest, and none is no refusal.
fn search_without_removers(board: Board, request: Request) -> Plan? {
  plan = search_board(without_removers(board), request) catch _ { return none }
  Plan { ..plan, is_easiest: false }
}

// The first plan wins a tie.
fn easier_of(take first: Plan?, take second: Plan?, least: Measure) -> Plan? {
  (some(one), some(other)) = (first, second) else return first else second
  if least.rank(other.effort()) < least.rank(one.effort()) { other } else { one }
}

fn is_remover(choice: Choice) -> Bool {
  choice is :button(button) and button.action is :act(change, _) and change.is_remover()
}

fn has_remover(board: Board) -> Bool {
  board.pages.any(page => page.choices.any(is_remover))
    or board.groups.any(group => group.choices.any(is_remover))
}

fn without_removers(take board: Board) -> Board {
  // So on a board with no remover, a second search would only repeat the first.
  claim has_remover(old board) or result == old board

  for edit page in board.pages { set_removers_aside(edit page.choices) }
  for edit group in board.groups { set_removers_aside(edit group.choices) }
  board
}

// The search never tries undo, so as an undo button a remover keeps its place but isn't pressed.
fn set_removers_aside(edit choices: [Choice]) {
  claim (old choices).any(is_remover) or choices == old choices

  for edit choice in choices {
    if is_remover(choice) and edit choice is :button(button) { button.action = :undo }
  }
}
