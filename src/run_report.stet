// The text that the run command prints.
import unicode
import ./board { Board, Choice }
import ./message { Message }
import ./scanning { Millis }
import ./session { Session }
import ./times { format_time }
import ./wording { effort_text }

const traced_bytes = 40

// The speech on one line, and its effort on the next.
pub fn summary(session: Session) -> Text {
  too_soon = if session.too_soon > 0 { " ({session.too_soon} too soon)" } else { "" }
  effort = effort_text(session.effort.presses, session.effort.waiting)
  "{session.message.speech()}\n{effort}{too_soon}\n"
}

// A line for each press, with what it did in a comment, so that it can be read back as presses.
pub fn listing(board: Board, presses: [Millis]) -> Text {
  var session = Session.new(board), lines = ""
  for time in presses {
    choice = session.press(board, time)
    lines.add("{format_time(time).pad_end(8)} # {describe(board, choice, session.message)}\n")
  }

  lines
}

fn describe(board: Board, choice: Choice?, after: Message) -> Text {
  match choice {
    none => "too soon"
    some(:group(group)) => "group  {board.group(group).label}"
    some(:button(button)) => {
      label = unicode.pad_end(button.label, 12)
      page = unicode.pad_end(board.page(after.view.showing()).name, 10)
      recent = after.recent_speech(traced_bytes)
      cut = if recent.size < after.words.size { "…" } else { "" }
      "button {label} page {page} \"{cut}{recent}\""
    }
  }
}
