// Compares the search with a model that tries every run of a few presses on a small board.
//
// The model drops no run, and every sentence that it says is checked. So it would catch a flaw in
// the search's idea that only the words and the view matter, which quickest_runs.tests shares.
import ./board { Board }
import ./plan { NotFound }
import ./ranking { easiest_allowed, in_order_of }
import ./request { Measure, Request }
import ./search { find_presses }
import ./session { Effort, Session, replay }
import ./small_boards { Buttons, small_board }

const most_presses = 5

pub type FewPresses = Int where 0 <= it <= most_presses
type Seconds = Int where 0 <= it <= 60

// Tries every run of a few presses in a real session, including those that undo or let the
// highlight come round again, or let a page close after one round. Returns the efforts with which
// each sentence was said.
fn try_every_run(board: Board) -> Map<Text, Set<Effort>> {
  var efforts = Map<Text, Set<Effort>>(), sessions: List<Session> = [Session.new(board)]
  while sessions.pop() is some(current) {
    efforts.get_or_insert(current.message.speech(), Set()).add(current.effort)
    if current.effort.presses == most_presses { continue }
    may_close = board.timing.linger is not none and current.message.view.temporary is not none
    for position in 0..if may_close { 6 } else { 4 } {
      var next = copy current
      _ = next.press(board, current.effort.waiting + 7000 + 2000 * position)
      sessions.push(next)
    }
  }

  efforts
}

test "whatever a few presses can say is found, and with no more effort" (buttons: Buttons) {
  small = small_board(buttons, each("", "linger 1"))
  for sentence, efforts in try_every_run(small) {
    found = replay(small, find_presses(small, Request { sentence, budget: 10_000_000 }))
    expect found.message.speech() == sentence
    for effort in efforts {
      expect in_order_of(:waiting, found.effort) <= in_order_of(:waiting, effort)
    }
  }
}

test "within limits, the search finds exactly the best way, or says that there's none" (
  buttons: Buttons,
  least: Measure,
  max_presses: FewPresses,
  max_seconds: Seconds?,
) {
  small = small_board(buttons, each("", "linger 1"))
  max_waiting = max_seconds.map(seconds => seconds * 1000)
  for sentence, efforts in try_every_run(small) {
    request = Request { sentence, budget: 10_000_000, least, max_presses, max_waiting }
    if easiest_allowed(efforts.keys(), request) is some(effort) {
      found = replay(small, find_presses(small, request))
      expect found.message.speech() == sentence and found.effort == effort
    } else {
      expect find_presses(small, request) fails NotFound { reason: :over_limits, .. }
    }
  }
}
