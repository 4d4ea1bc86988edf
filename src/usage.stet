// Shares a survey's effort among the buttons that its plans press.
import ./board { Board, ButtonId }
import ./routes
import ./scanning { Millis }
import ./session { Effort, Session }
import ./survey { Row, Tally }

// `path` has the button's page, its groups and its label.
pub data Usage { button: ButtonId, path: List<Text>, tally: Tally = Tally {} }

// Lists every button except undo. The most waiting comes first, with ties in the order of the text.
pub fn by_button(board: Board, rows: [Row]) -> List<Usage> {
  var usages = unused_buttons(board)
  for row in rows {
    :planned(plan) = row.outcome else continue
    for used in uses_in(board, plan.presses) {
      edit usage = usages.get(used.button) else panic("a plan never presses undo")
      usage.tally.add(row.sentence.count, used.effort)
    }
  }

  usages.values().sorted_by(usage => (-usage.tally.waiting, Int(usage.button)))
}

fn unused_buttons(board: Board) -> Map<ButtonId, Usage> {
  var usages = Map<ButtonId, Usage>()
  for page in board.pages {
    on_page = routes.routes_on(board, page)
    for at, route in on_page {
      if route.choice is :button(button) and button.action is not :undo {
        path = [page.name] + routes.labels_along(board, on_page, at)
        usages[button.id] = Usage { button: button.id, path }
      }
    }
  }

  usages
}

// A button's effort is all that was spent since the button before, so it includes its groups.
data Use { button: ButtonId, effort: Effort }

fn uses_in(board: Board, presses: [Millis]) -> List<Use> {
  var session = Session.new(board), uses = List<Use>(), shared_out = Effort {}
  for time in presses {
    some(:button(button)) = session.press(board, time) else continue
    uses.push(Use { button: button.id, effort: session.effort.minus(shared_out) })
    shared_out = session.effort
  }

  if shared_out != session.effort { panic("a plan's last press selects a button") }
  uses
}
