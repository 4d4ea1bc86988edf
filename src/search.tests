import ./parser { parse_board }
import ./session { Session, replay }

// Each press takes 1s, and another 2s for each choice that it lets pass.
fn board_of(pages: Str) -> Board { parse_board("scan 2s {pages}") }

fn find_presses(board: Board, request: Request) -> List<Millis> {
  found = find_way(board, request)
  expect found.is_easiest
  found.presses
}

fn find(pages: Str, sentence: Str, budget: Budget = 10_000) -> List<Millis> {
  find_presses(board_of(pages), Request { sentence, budget })
}

test "the quickest way is found, even if it takes more presses" {
  pages = `page home { button "ni" prefix button "na" button "x" button "y" button "nina" }`
  expect find(pages, "nina") == [1000, 4000]
  expect find(pages, "") == []
}

test "the fewest presses can be asked for instead" {
  five =
    board_of(`page home { button "ni" prefix button "na" button "x" button "y" button "nina" }`)
  expect find_presses(five, Request { sentence: "nina", budget: 100, least: :presses }) == [9000]
}

test "a slower start is kept if only it can finish within the limit on presses" {
  five =
    board_of(`page home { button "ni" prefix button "na" button "x" button "y" button "nina" }`)
  request = Request { sentence: "nina x", budget: 100, max_presses: 2 }
  expect find_presses(five, request) == [9000, 14_000]
  expect find_presses(five, Request { ..request, max_waiting: 14_000 }) == [9000, 14_000]
  expect find_presses(five, Request { ..request, max_waiting: 13_999 }) fails NotFound {
    reason: :over_limits,
    ..,
  }
}

test "a way may go through other pages, and through words that aren't in the sentence" {
  pages = `page a { button "pika" word open b } page b { button "-iwa" ending "a" to "iwa" }`
  expect find(pages, "pikiwa pika") == [1000, 2000, 3000]
}

test "a sentence that can't be said is told apart from a budget that's too small" {
  pages = `page home { button "maji" button "chai" }`
  expect find(pages, "maji moto") fails NotFound { reason: :impossible, reached: 4 }
  expect find(pages, each("maji ", "maji  chai", "Maji")) fails NotFound { reason: :impossible, .. }
  expect find(pages, "maji chai", budget: 3) fails NotFound { reason: :out_of_budget, reached: 4 }
  expect find(pages, "maji chai", budget: 4) == [1000, 4000]
}

test "the budget ends a search that could stray for ever" {
  pages = `page home { button "s" suffix button "one" ending "s" to "" }`
  expect find(pages, "x") fails NotFound { reason: :out_of_budget, .. }
}

test "if the budget runs out, a way that strays less is given, but not called the easiest" {
  detour = board_of(`page p { button "cups" button "-" ending "s" to "" button "x" button "cup" }`)
  request = Request { sentence: "cup", budget: 5 }
  expect find_way(detour, request) == Found { presses: [7000], is_easiest: false }
  expect find_way(detour, Request { ..request, budget: 100 })
    == Found { presses: [1000, 4000], is_easiest: true }
}

table Words | source: Str {
  nothing   | ""
  word      | `word "a"`
  phrase    | `word "ab a"`
  prefix    | `prefix "a"`
  other     | `prefix "b"`
  suffix    | `suffix "b"`
  space     | "space"
  swap      | `ending "a" to "b"`
  grow      | `ending "b" to "ba" or "" to "b"`
  shrink    | `ending "ab" to "b"`
  erase     | `ending "b" to ""`
}

table Pages | source: Str {
  close     | "close"
  stay      | "stay"
  go_first  | "go first"
  go_second | "go second"
  open      | "open second"
}

type Buttons = [(Words, Pages); 6]

fn small_board(buttons: Buttons) -> Board {
  [a, b, c, d, e, f] = buttons.map(((change, move)) => "button \"x\" {change.source} {move.source}")
    else panic("there are six")
  first = "page first \{ {a} group \"g\" \{ {b} {c} } {d} }"
  board_of("delay 6s {first} page second \{ {e} button \"u\" undo {f} }")
}

const most_presses = 5

// Tries every run of a few presses in a real session, including those that undo or let the
// highlight come round again. Returns the efforts with which each sentence was said.
fn try_everything(board: Board) -> Map<Text, Set<Effort>> {
  var efforts = Map<Text, Set<Effort>>(), sessions: List<Session> = [Session.new(board)]
  while sessions.pop() is some(current) {
    efforts.get_or_insert(current.message.speech(), Set()).add(current.effort)
    if current.effort.presses == most_presses { continue }
    for wait in [7000, 9000, 11_000, 13_000] {
      var next = copy current
      _ = next.press(board, current.effort.waiting + wait)
      sessions.push(next)
    }
  }

  efforts
}

test "whatever a few presses can say is found, and with no more effort" (buttons: Buttons) {
  small = small_board(buttons)
  for sentence, efforts in try_everything(small) {
    found = replay(small, find_presses(small, Request { sentence, budget: 10_000_000 }))
    expect found.message.speech() == sentence
    for effort in efforts {
      expect (found.effort.waiting, found.effort.presses) <= (effort.waiting, effort.presses)
    }
  }
}

type FewPresses = Int where 0 <= it <= most_presses
type Seconds = Int where 0 <= it <= 60

test "within limits, the search finds exactly the best way, or says that there's none" (
  buttons: Buttons,
  least: Measure,
  max_presses: FewPresses,
  max_seconds: Seconds?,
) {
  small = small_board(buttons)
  max_waiting = max_seconds.map(seconds => seconds * 1000)
  for sentence, efforts in try_everything(small) {
    allowed = efforts.keys().filter(effort => {
      effort.presses <= max_presses and effort.waiting <= (max_waiting else effort.waiting)
    })

    request = Request { sentence, budget: 10_000_000, least, max_presses, max_waiting }
    best = allowed.min_by(effort => match least {
      :waiting => (effort.waiting, effort.presses)
      :presses => (effort.presses, effort.waiting)
    })

    if best is some(effort) {
      found = replay(small, find_presses(small, request))
      expect found.message.speech() == sentence and found.effort == effort
    } else {
      expect find_presses(small, request) fails NotFound { reason: :over_limits, .. }
    }
  }
}
