// Compares the search with a model that follows only the quickest run to each screen.
//
// That gets much further than every_run.tests, so it can take a `Sketch`'s nested groups, timings
// and scripts. It also tries sentences that can't be said, and budgets that cut the search short.
import ./board { Board, View }
import ./parser { parse_board }
import ./plan { NotFound }
import ./planner { find_plan }
import ./ranking { easiest_allowed, in_order_of }
import ./request { Measure, Request }
import ./search { find_presses }
import ./session { Effort, Session, replay }
import ./sketches { Sketch, most_choices }

pub type SmallBudget = Int where 0 <= it <= 400
type SparePresses = Int where 0 <= it <= 2
pub type ShortWait = Int where 0 <= it <= 60  // in milliseconds, as a sketch's times are

// `efforts` has the least waiting with which each sentence can be said, for each number of presses
// up to `depth`.
pub data QuickestRuns { depth: Int, efforts: Map<Text, List<Effort>> }

// Tries every highlight in real sessions, a press at a time, for as long as there are few of them.
// Where two show the same words and screen, the quicker goes on.
pub fn try_quickest_runs(sketch: Sketch, board: Board) -> QuickestRuns {
  var efforts = Map<Text, List<Effort>>(), sessions: List<Session> = [Session.new(board)], depth = 0
  loop {
    for current in sessions {
      efforts.get_or_insert(current.message.speech(), []).push(current.effort)
    }

    if depth == 12 or sessions.size > 40 { return QuickestRuns { depth, efforts } }
    var quickest = Map<(Text, Bool, View, Text), Session>()
    for current in sessions {
      // This goes past a temporary page's rounds, to each choice of the page that it covered.
      rounds = if current.message.view.temporary is none { 0 } else { sketch.linger else 0 }
      for position in 0..=most_choices * (rounds + 1) {
        var next = copy current
        choice = next.press(board, current.effort.waiting + sketch.wait_for(position))
        group = if choice is some(:group(id)) { "{Int(id)}" } else { "" }
        screen = (Text(next.message.speech()), next.message.is_open, next.message.view, group)
        if quickest.get(screen) is some(rival) and rival.effort.waiting <= next.effort.waiting {
          continue
        }

        quickest[screen] = next
      }
    }

    sessions = quickest.values()
    depth += 1
  }
}

// Some of the sentences that were said, each with a few that differ from it by a letter.
pub fn QuickestRuns.sentences(self, sketch: Sketch) -> List<Text> {
  (first, second) = (sketch.alphabet.first, sketch.alphabet.second)
  said = @efforts.keys()
  var sentences = List<Text>()
  for chunk in said.chunks(said.size.ceil_div(12)) {
    sentence = chunk[chunk.size - 1]
    sentences.extend([sentence, sentence + first, sentence.trim_suffix(first) + second])
  }

  sentences
}

fn QuickestRuns.easiest(self, request: Request) -> Effort? {
  easiest_allowed(try @efforts.get(request.sentence), request)
}

test "with nested groups and any script, the search finds exactly the best way, or none" (
  sketch: Sketch,
  least: Measure,
  spare_presses: SparePresses,
  max_waiting: ShortWait?,
) {
  parsed = parse_board(sketch.source())
  runs = try_quickest_runs(sketch, parsed)
  max_presses = max(runs.depth - spare_presses, 0)
  for sentence in runs.sentences(sketch) {
    request = Request { sentence, budget: 10_000_000, least, max_presses, max_waiting }
    if runs.easiest(request) is some(effort) {
      found = replay(parsed, find_presses(parsed, request))
      expect found.message.speech() == sentence and found.effort == effort
    } else if sentence.char_list().any(c => c != ' ' and not sketch.written().contains("{c}")) {
      expect find_plan(parsed, request) fails NotFound { reason: :unwritten(_), .. }
    } else {
      expect find_plan(parsed, request) fails NotFound { reason: :impossible | :over_limits, .. }
    }
  }
}

test "a search that's cut short never calls a sentence unsayable, or a harder way the easiest" (
  sketch: Sketch,
  least: Measure,
  budget: SmallBudget,
  max_waiting: ShortWait?,
) {
  parsed = parse_board(sketch.source())
  runs = try_quickest_runs(sketch, parsed)
  for sentence in runs.sentences(sketch) {
    request = Request { sentence, budget, least, max_waiting }
    known = runs.easiest(request)
    found = find_plan(parsed, request) catch failure {
      expect failure.reason is :out_of_budget or known is none
      continue
    }

    replayed = replay(parsed, found.presses)
    expect replayed.message.speech() == sentence
    expect replayed.effort.waiting <= (max_waiting else replayed.effort.waiting)
    if found.is_easiest and known is some(effort) {
      expect in_order_of(least, replayed.effort) <= in_order_of(least, effort)
    }
  }
}
