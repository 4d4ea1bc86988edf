// Runs timed presses on a board.
import ./board { Board, Choice, GroupId, View }
import ./message { Message }
import ./scanning { Highlight, Millis, Sizes, light_after }

// All the time up to the last press is spent waiting for the highlight or reacting to it.
pub data Effort { presses: Int = 0, waiting: Millis = 0 }

pub fn Effort.plus(self, more: Effort) -> Effort {
  Effort { presses: @presses + more.presses, waiting: @waiting + more.waiting }
}

pub fn Effort.minus(self, part: Effort) -> Effort {
  Effort { presses: @presses - part.presses, waiting: @waiting - part.waiting }
}

pub type Session {
  pub readonly message: Message,
  pub readonly effort: Effort = Effort {},
  pub readonly too_soon: Int = 0,  // how many of the presses selected nothing
  scan_start: Millis = 0,
  group: GroupId? = none,  // where scanning started, or none for the top of the page
}

pub fn Session.new(board: Board) -> Session {
  // The person starts with no words, and with a scan of the first page.
  claim result.message.words.is_empty() and result.message.view == View { page: board.start }
  claim result.scan_start == 0 and result.group is none

  Session { message: Message.new(board.start) }
}

// What the person sees: their message, and the choice that's highlighted.
spec data Screen { message: Message, choice: Choice }

// The screen at a moment of the current scan. It indexes the board itself, so that it shares no
// lookup with the code.
spec fn Session.screen_at(self, board: Board, moment: Int) -> Screen? {
  view = @message.view
  on_page = (try board.pages.get(Int(view.temporary else view.page))).choices
  in_group: [Choice] = if @group is some(id) { (try board.groups.get(Int(id))).choices } else { [] }
  covered: [Choice] = if view.temporary is none {
    []
  } else {
    (try board.pages.get(Int(view.page))).choices
  }

  sizes = Sizes { group: in_group.size, page: on_page.size, covered: covered.size }
  light = light_after((moment - @scan_start) / board.timing.step, board.timing, sizes)
  match light.stage {
    :group => Screen { message: @message, choice: try in_group.get(light.position) }
    :page => Screen { message: @message, choice: try on_page.get(light.position) }
    :covered => Screen { message: @message.closed(), choice: try covered.get(light.position) }
  }
}

// Returns the highlight that the person was reacting to, if they pressed at this time.
fn Session.highlight_at(self, board: Board, time: Millis) -> Highlight? {
  view = @message.view
  board.timing.selected(time - @scan_start, Sizes {
    group: if @group is some(group) { board.group(group).choices.size } else { 0 },
    page: board.page(view.showing()).choices.size,
    covered: if view.temporary is none { 0 } else { board.page(view.page).choices.size },
  })
}

// Returns what the press selected, or none if it came too soon.
pub fn Session.press(edit self, board: Board, time: Millis) -> Choice? {
  require time >= @effort.waiting

  claim @effort.presses == old @effort.presses + 1 and @effort.waiting == time
  claim @too_soon == old @too_soon + if result is none { 1 } else { 0 }

  // A press selects what was highlighted one delay earlier, if this scan had begun by then.
  claim (result is none) == (time - old @scan_start < board.timing.delay)
  spec seen = (old self).screen_at(board, time - board.timing.delay)
  claim if result is not none { seen is some(screen) and result == screen.choice }

  // Scanning starts again in a selected group, or at the top of the page after a button.
  claim match result {
    none => @scan_start == old @scan_start and @group == old @group
    some(:group(selected)) => @scan_start == time and @group == selected
    some(:button(_)) => @scan_start == time and @group is none
  }

  // A button does what the board says that it does, to the message that the person saw.
  claim if result is none { identical(@message, old @message) }
  claim if result is some(choice) and seen is some(screen) {
    identical(@message, match choice {
      :group(_) => screen.message
      :button(button) => match button.action {
        :act(change, move) => screen.message.acted(change, move)
        :undo => screen.message.undone()
      }
    })
  }

  // Waiting never changes the words. It changes the page only by closing a temporary one, and only
  // on a board with `linger`.
  claim if result is not none and seen is some(screen) {
    screen.message.words == old @message.words
      and screen.message.is_open == old @message.is_open
      and (identical(screen.message, old @message)
        or (board.timing.linger is not none
          and screen.message.view == View { page: old @message.view.page }))
  }

  @effort = Effort { presses: @effort.presses + 1, waiting: time }
  highlight = @highlight_at(board, time) else {
    @too_soon += 1
    return none
  }

  if highlight.stage is :covered { @message.close_page() }
  choice = if highlight.stage is :group and @group is some(group) {
    board.group(group).choices[highlight.position]
  } else {
    board.page(@message.view.showing()).choices[highlight.position]
  }

  @scan_start = time
  @group = none
  match choice {
    :group(group) => @group = group
    :button(button) => match button.action {
      :act(change, move) => @message.act(change, move)
      :undo => @message.undo()
    }
  }

  choice
}

// The presses have to be in order of time.
pub fn replay(board: Board, presses: [Millis]) -> Session {
  claim result.effort.presses == presses.size
  claim result.effort.waiting == (presses.last() else 0)

  // Every press is made once, in order, at its own time.
  claim before Session.press(_, _, time) { presses.get(Session.press.calls.size) == time }
  claim Session.press.calls.size == presses.size

  var session = Session.new(board)
  for time in presses { _ = session.press(board, time) }

  session
}

// In any session, an undo button gives back the very message that stood before the latest button
// that's still to be undone, whatever groups, too-soon presses and closings by `linger` came
// between. Once they've all been undone, it leaves the message as it was at the start.
pub fn undo_goes_back(board: Board, presses: [Millis]) -> Bool {
  claim result

  var session = Session.new(board), copies = List<Message>()
  start = session.message
  for time in presses {
    invariant start.undone() == start
    invariant every at in 0..copies.size {
      copies[at] == (copies.get(at + 1) else session.message).undone()
    }

    invariant (copies.first() else session.message) == start

    var before = copy session.message
    if session.highlight_at(board, time) is some(seen) and seen.stage is :covered {
      before.close_page()
    }

    some(:button(button)) = session.press(board, time) else continue
    if button.action is not :undo {
      copies.push(before)
    } else if session.message != (copies.pop() else start) {
      return false
    }
  }

  true
}
