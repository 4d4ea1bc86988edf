// Runs timed presses on a board.
import ./board { Board, Choice, GroupId, View }
import ./message { Message }
import ./scanning { Millis, light_after }

// All the time up to the last press is spent waiting for the highlight or reacting to it.
pub data Effort { presses: Int = 0, waiting: Millis = 0 }

pub fn Effort.plus(self, more: Effort) -> Effort {
  Effort { presses: @presses + more.presses, waiting: @waiting + more.waiting }
}

pub fn Effort.minus(self, part: Effort) -> Effort {
  Effort { presses: @presses - part.presses, waiting: @waiting - part.waiting }
}

pub type Session {
  pub readonly message: Message,
  pub readonly effort: Effort = Effort {},
  pub readonly too_soon: Int = 0,  // how many of the presses selected nothing
  scan_start: Millis = 0,
  group: GroupId? = none,  // where scanning started, or none for the top of the page
}

pub fn Session.new(board: Board) -> Session {
  // The person starts with no words, and with a scan of the first page.
  claim result.message.words.is_empty() and result.message.view == View { page: board.start }
  claim result.scan_start == 0 and result.group is none

  Session { message: Message.new(board.start) }
}

// The choice that's highlighted at a moment of the current scan. It indexes the board itself, so
// that it shares no lookup with the code.
spec fn Session.highlighted(self, board: Board, moment: Int) -> Choice? {
  view = @message.view
  on_page = (try board.pages.get(Int(view.temporary else view.page))).choices
  in_group: [Choice] = if @group is some(id) { (try board.groups.get(Int(id))).choices } else { [] }
  moves = (moment - @scan_start) / board.timing.step
  light = light_after(moves, board.timing.rounds, in_group.size, on_page.size)
  if light.is_in_group { in_group.get(light.position) } else { on_page.get(light.position) }
}

// Returns the choice that the person was reacting to, if they pressed at this time.
fn Session.choice_at(self, board: Board, time: Millis) -> read Choice? {
  from board

  on_page = board.page(@message.view.showing()).choices[..]
  in_group = if @group is some(group) { board.group(group).choices[..] } else { on_page[..0] }
  highlight = try board.timing.selected(time - @scan_start, in_group.size, on_page.size)
  if highlight.is_in_group { in_group[highlight.position] } else { on_page[highlight.position] }
}

// Returns what the press selected, or none if it came too soon.
pub fn Session.press(edit self, board: Board, time: Millis) -> Choice? {
  require time >= @effort.waiting

  claim @effort.presses == old @effort.presses + 1 and @effort.waiting == time
  claim @too_soon == old @too_soon + if result is none { 1 } else { 0 }

  // A press selects what was highlighted one delay earlier, if this scan had begun by then.
  claim (result is none) == (time - old @scan_start < board.timing.delay)
  claim if result is not none {
    result == (old self).highlighted(board, time - board.timing.delay)
  }

  // Scanning starts again in a selected group, or at the top of the page after a button.
  claim match result {
    none => @scan_start == old @scan_start and @group == old @group
    some(:group(selected)) => @scan_start == time and @group == selected
    some(:button(_)) => @scan_start == time and @group is none
  }

  // Only a button changes the words or the page.
  claim if result is not some(:button(_)) { identical(@message, old @message) }

  // A button does what the board says that it does.
  claim if result is some(:button(button)) {
    match button.action {
      :act(change, move) => identical(@message, (old @message).acted(change, move))
      :undo => identical(@message, (old @message).undone())
    }
  }

  @effort = Effort { presses: @effort.presses + 1, waiting: time }
  choice = @choice_at(board, time) else {
    @too_soon += 1
    return none
  }

  @scan_start = time
  @group = none
  match choice {
    :group(group) => @group = group
    :button(button) => match button.action {
      :act(change, move) => @message.act(change, move)
      :undo => @message.undo()
    }
  }

  choice
}

// The presses have to be in order of time.
pub fn replay(board: Board, presses: [Millis]) -> Session {
  claim result.effort.presses == presses.size
  claim result.effort.waiting == (presses.last() else 0)

  // Every press is made once, in order, at its own time.
  claim before Session.press(_, _, time) { presses.get(Session.press.calls.size) == time }
  claim Session.press.calls.size == presses.size

  var session = Session.new(board)
  for time in presses { _ = session.press(board, time) }

  session
}

// In any session, an undo button gives back the very message that stood before the latest button
// that's still to be undone, whatever groups and too-soon presses came between. Once they've all
// been undone, it leaves the message as it was at the start.
pub fn undo_goes_back(board: Board, presses: [Millis]) -> Bool {
  claim result

  var session = Session.new(board), copies = List<Message>()
  start = session.message
  for time in presses {
    invariant start.undone() == start
    invariant every at in 0..copies.size {
      copies[at] == (copies.get(at + 1) else session.message).undone()
    }

    invariant (copies.first() else session.message) == start

    before = copy session.message
    some(:button(button)) = session.press(board, time) else continue
    if button.action is not :undo {
      copies.push(before)
    } else if session.message != (copies.pop() else start) {
      return false
    }
  }

  true
}
