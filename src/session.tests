import ./board { PageId }
import ./parser { parse_board }
import ./sketches { Sketch }

const source = """
  scan 10ms delay 4ms rounds 2
  page home \{
    group "Who" \{
      button "ni" prefix open tense
      group "Family" \{ button "mama" button "baba" button "dada" }
    }
    button "soma"
    button "Undo" undo
  }
  page tense \{ button "na" prefix button "Undo" undo }
  """

fn said(presses: [Millis]) -> Text { replay(parse_board(source), presses).message.speech() }

test "scanning starts again at each selection" {
  expect said([4, 8, 12, 26]) == "ninasoma"
  expect said([13, 27, 51]) == "dada"
}

test "a press within the delay of the one before selects nothing, but is counted" {
  session = replay(parse_board(source), [14, 17, 28])
  expect session.message.speech() == "soma soma"
  expect session.effort == Effort { presses: 3, waiting: 28 } and session.too_soon == 1
}

test "a group that isn't used gives way to the top of the page" {
  expect said([4, 18, 18 + 63]) == "dada"
  expect said([4, 18, 18 + 74]) == "soma"
}

test "undo goes back through a temporary page to the start" {
  parsed = parse_board(source)
  once = replay(parsed, [4, 8, 12, 36]).message
  expect once.speech() == "ni" and once.view.showing() == PageId(1)
  expect replay(parsed, [4, 8, 12, 36, 50]).message == Message.new(parsed.start)
  expect replay(parsed, [4, 8, 12, 36, 50, 74]).message == Message.new(parsed.start)
}

test "undo passes over a group that was left unused, and a press that came too soon" {
  parsed = parse_board(source)
  presses: List<Millis> = [14, 28, 29, 32, 32 + 64]  // soma, soma, too soon, Who and Undo
  undone = replay(parsed, presses)
  expect undone.too_soon == 1 and undone.message == replay(parsed, [14]).message
  expect undo_goes_back(parsed, presses)
}

// With this, "ni" at 8 opens a page that's highlighted until 28, and so is selected from until 32.
fn lingering(pages: Str = source) -> Board { parse_board("linger 1 {pages}") }

test "a press within the delay of a page's closing acts on that page" {
  kept = lingering(source.replace(`button "Undo" undo }`, `button "ku" prefix stay }`))
  late = replay(kept, [4, 8, 31])
  expect late.message.speech() == "niku" and late.message.view.temporary == PageId(1)
  expect late.too_soon == 0
}

test "a group on the covered page is scanned there, and gives way to that page" {
  expect replay(lingering(), [4, 8, 32]).message.view == View { page: PageId(0) }
  expect replay(lingering(), [4, 8, 32, 32 + 54]).message.speech() == "nisoma"
}

test "undo doesn't bring back a page that had closed by itself before the button" {
  presses: List<Millis> = [4, 8, 42, 66]  // Who, ni, soma and Undo
  undone = replay(lingering(), presses).message
  expect undone.speech() == "ni" and undone.is_open and undone.view == View { page: PageId(0) }
  expect undo_goes_back(lingering(), presses + [90, 114])
}

test "undo takes back the latest button, and not a page's closing" {
  expect replay(lingering(), [4, 8, 52]).message == Message.new(PageId(0))
}

test "a temporary page that undo brings back has all of its rounds again" {
  presses: List<Millis> = [4, 8, 12, 36]  // Who, ni, na and Undo
  expect replay(lingering(), presses + [36 + 13]).message.speech() == "nina"
  expect replay(lingering(), presses + [36 + 34]).message.speech() == "nisoma"
}

data Frame { choice: Choice, has_closed: Bool }
data Filmed { selections: List<Choice?>, message: Message }

// Plays the screen a millisecond at a time and films it. A press looks its choice up in the film.
fn filmed(board: Board, presses: [Millis]) -> Filmed {
  var message = Message.new(board.start), selections = List<Choice?>(), now = 0
  var film = List<Frame>(), choices = copy board.page(board.start).choices
  var position = 0, shown_for = 0, rounds_left: Int? = none, page_rounds = 0, has_closed = false
  for time in presses {
    while now <= time {
      film.push(Frame { choice: choices[position], has_closed })
      now += 1
      shown_for = (shown_for + 1) % board.timing.step
      if shown_for > 0 { continue }
      position = (position + 1) % choices.size
      if position > 0 { continue }
      if rounds_left is none { page_rounds += 1 }
      rounds_left = rounds_left.map(left => left - 1)
      if rounds_left == 0 {
        choices = board.page(message.view.showing()).choices
        rounds_left = none
      } else if message.view.temporary is not none and board.timing.linger == page_rounds {
        choices = board.page(message.view.page).choices
        has_closed = true
      }
    }

    seen: Frame? = film.get(film.size - 1 - board.timing.delay)
    selections.push(seen?.choice)
    frame = seen else continue
    if frame.has_closed { message.close_page() }
    match frame.choice {
      :group(group) => {
        choices = board.group(group).choices
        rounds_left = board.timing.rounds
      }
      :button(button) => {
        if button.action is :act(change, move) { message.act(change, move) } else { message.undo() }
        choices = board.page(message.view.showing()).choices
        rounds_left = none
      }
    }

    film.clear()
    now = time
    position = 0
    shown_for = 0
    page_rounds = 0
    has_closed = false
  }

  Filmed { selections, message }
}

type Few = Int where 1 <= it <= 12
type Gap = Int where 0 <= it <= 100

test "presses select what a film of the screen shows" (
  gaps: List<Gap>,
  step: Few,
  delay: Few?,
  rounds: Few,
  linger: Few?,
) {
  timing = scanning.Timing { step, delay: delay else 0, rounds, linger }
  parsed = Board { ..parse_board(source), timing }
  var presses = List<Millis>(), session = Session.new(parsed), selections = List<Choice?>()
  for gap in gaps { presses.push((presses.last() else 0) + gap) }
  for time in presses { selections.push(session.press(parsed, time)) }
  expect selections == filmed(parsed, presses).selections
}

test "a replay agrees with the film on any board" (sketch: Sketch, gaps: List<Few>) {
  parsed = parse_board(sketch.source())
  var presses = List<Millis>()
  for gap in gaps { presses.push((presses.last() else 0) + gap - 1) }

  expect replay(parsed, presses).message == filmed(parsed, presses).message
}
