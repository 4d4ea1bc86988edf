// The text that the commands print.
import unicode
import ./board { Board, Choice }
import ./message { Message }
import ./scanning { Millis }
import ./session { Effort, Session }
import ./times { format_time }

const traced_bytes = 40

pub fn effort_text(effort: Effort) -> Text {
  presses = effort.presses.with_noun("press", "presses")
  "{presses}, {format_time(effort.waiting)} of waiting"
}

// The speech on one line, and its effort on the next.
pub fn outcome(session: Session) -> Text {
  too_soon = if session.too_soon > 0 { " ({session.too_soon} too soon)" } else { "" }
  "{session.message.speech()}\n{effort_text(session.effort)}{too_soon}\n"
}

// A line for each press, with what it did in a comment, so that it can be read back as presses.
pub fn listing(board: Board, presses: [Millis]) -> Text {
  var session = Session.new(board), lines = ""
  for time in presses {
    choice = session.press(board, time)
    lines.add("{format_time(time).pad_end(8)} # {describe(board, choice, session.message)}\n")
  }

  lines
}

fn describe(board: Board, choice: Choice?, after: Message) -> Text {
  match choice {
    none => "too soon"
    some(:group(group)) => "group  {board.group(group).label}"
    some(:button(button)) => {
      label = unicode.pad_end(button.label, 12)
      page = unicode.pad_end(board.page(after.view.showing()).name, 10)
      recent = after.recent_speech(traced_bytes)
      cut = if recent.size < after.words.size { "…" } else { "" }
      "button {label} page {page} \"{cut}{recent}\""
    }
  }
}
