// Shares a survey's effort among the buttons that its plans press.
import ./board { Board, ButtonId }
import ./routes
import ./scanning { Millis }
import ./sentences { Count }
import ./session { Effort, Session }
import ./survey { Row, Tally, total_presses, total_waiting }

// `path` has the button's page, its groups and its label.
pub data Usage { button: ButtonId, path: List<Text>, tally: Tally = Tally {} }

spec fn presses_on(usages: [Usage]) -> Int { usages.sum(usage => usage.tally.presses) }
spec fn waiting_on(usages: [Usage]) -> Int { usages.sum(usage => usage.tally.waiting) }

// Lists every button except undo. The most waiting comes first, with ties in the order of the text.
pub fn by_button(board: Board, rows: [Row]) -> List<Usage> {
  // The buttons add up to the total.
  claim presses_on(result) == total_presses(rows)
  claim waiting_on(result) == total_waiting(rows)

  var usages = unused_buttons(board)
  for at, row in rows {
    invariant presses_on(usages.values()) == total_presses(rows[..at])
    invariant waiting_on(usages.values()) == total_waiting(rows[..at])

    if row.outcome is :planned(plan) {
      add_uses(edit usages, uses_in(board, plan.presses), row.sentence.count)
    }
  }

  usages.values().sorted_by(usage => (-usage.tally.waiting, Int(usage.button)))
}

fn unused_buttons(board: Board) -> Map<ButtonId, Usage> {
  claim every _, usage in result { usage.tally == Tally {} }

  var usages = Map<ButtonId, Usage>()
  for page in board.pages {
    on_page = routes.routes_on(board, page)
    for at, route in on_page {
      if route.choice is :button(button) and button.action is not :undo {
        path = [page.name] + routes.labels_along(board, on_page, at)
        usages[button.id] = Usage { button: button.id, path }
      }
    }
  }

  usages
}

// A button's effort is all that was spent since the button before, so it includes its groups.
data Use { button: ButtonId, effort: Effort }

fn uses_in(board: Board, presses: [Millis]) -> List<Use> {
  claim result.sum(used => used.effort.presses) == presses.size
  claim result.sum(used => used.effort.waiting) == (presses.last() else 0)

  var session = Session.new(board), uses = List<Use>(), shared_out = Effort {}
  for time in presses {
    some(:button(button)) = session.press(board, time) else continue
    uses.push(Use { button: button.id, effort: session.effort.minus(shared_out) })
    shared_out = session.effort
  }

  if shared_out != session.effort { panic("a plan's last press selects a button") }
  uses
}

fn add_uses(edit usages: Map<ButtonId, Usage>, uses: [Use], count: Count) {
  claim presses_on(usages.values())
    == presses_on((old usages).values()) + count * uses.sum(used => used.effort.presses)
  claim waiting_on(usages.values())
    == waiting_on((old usages).values()) + count * uses.sum(used => used.effort.waiting)

  for used in uses {
    edit usage = usages.get(used.button) else panic("a plan never presses undo")
    usage.tally.add(count, used.effort)
  }
}
