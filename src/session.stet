// Runs timed presses on a board.
import ./board { Board, Choice, GroupId }
import ./message { Message }
import ./scanning { Millis }

// All the time up to the last press is spent waiting for the highlight or reacting to it.
pub data Effort { presses: Int = 0, waiting: Millis = 0 }

pub fn Effort.plus(self, more: Effort) -> Effort {
  Effort { presses: @presses + more.presses, waiting: @waiting + more.waiting }
}

pub type Session {
  pub readonly message: Message,
  pub readonly effort: Effort = Effort {},
  pub readonly too_soon: Int = 0,  // how many of the presses selected nothing
  scan_start: Millis = 0,
  group: GroupId? = none,  // where scanning started, or none for the top of the page
}

pub fn Session.new(board: Board) -> Session { Session { message: Message.new(board.start) } }

// Returns the choice that the person was reacting to, if they pressed at this time.
fn Session.choice_at(self, board: Board, time: Millis) -> read Choice? {
  from board

  on_page = board.page(@message.view.showing()).choices[..]
  in_group = if @group is some(group) { board.group(group).choices[..] } else { on_page[..0] }
  highlight = try board.timing.selected(time - @scan_start, in_group.size, on_page.size)
  if highlight.is_in_group { in_group[highlight.position] } else { on_page[highlight.position] }
}

// Returns what the press selected, or none if it came too soon.
pub fn Session.press(edit self, board: Board, time: Millis) -> Choice? {
  require time >= @effort.waiting

  claim @effort.presses == old @effort.presses + 1 and @effort.waiting == time
  claim (result is none) == (time - old @scan_start < board.timing.delay)

  // Only a button changes the words or the page.
  claim if result is not some(:button(_)) { identical(@message, old @message) }

  @effort = Effort { presses: @effort.presses + 1, waiting: time }
  choice = @choice_at(board, time) else {
    @too_soon += 1
    return none
  }

  @scan_start = time
  @group = none
  match choice {
    :group(group) => @group = group
    :button(button) => match button.action {
      :act(change, move) => @message.act(change, move)
      :undo => @message.undo()
    }
  }

  choice
}

// The presses have to be in order of time.
pub fn replay(board: Board, presses: [Millis]) -> Session {
  claim result.effort.presses == presses.size
  claim result.effort.waiting == (presses.last() else 0)

  var session = Session.new(board)
  for time in presses { _ = session.press(board, time) }

  session
}
