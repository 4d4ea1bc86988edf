// Examples of the search, which is called through `find_plan`, as the commands call it. It's also
// compared with two exhaustive models, in every_run.tests and quickest_runs.tests.
import ./meter { Budget }
import ./parser { parse_board }
import ./planner { find_plan }
import ./request { Measure }
import ./sample_boards { detour }

// "nina" takes two quick presses, or one slow one.
const nina = `page home { button "ni" prefix button "na" button "x" button "y" button "nina" }`

// Nothing on the second page leads back to the first.
const dead_end =
  `page a { button "ni" prefix open b button "soma" } page b { button "x" word stay }`

// Each press takes 1s, and another 2s for each choice that it lets pass.
pub fn board_of(pages: Str) -> Board { parse_board("scan 2s {pages}") }

pub fn find_presses(board: Board, request: Request) -> List<Millis> {
  found = find_plan(board, request)
  expect found.is_easiest
  found.presses
}

fn find(pages: Str, sentence: Str, budget: Budget = 10_000) -> List<Millis> {
  find_presses(board_of(pages), Request { sentence, budget })
}

test "the quickest way is found, even if it takes more presses" {
  expect find(nina, "nina") == [1000, 4000]
  expect find(nina, "") == []
}

test "the fewest presses can be asked for instead" {
  five = board_of(nina)
  expect find_presses(five, Request { sentence: "nina", budget: 100, least: :presses }) == [9000]
}

test "a slower start is kept if only it can finish within the limit on presses" {
  five = board_of(nina)
  request = Request { sentence: "nina x", budget: 100, max_presses: 2 }
  expect find_presses(five, request) == [9000, 14_000]
  expect find_presses(five, Request { ..request, max_waiting: 14_000 }) == [9000, 14_000]
  expect find_presses(five, Request { ..request, max_waiting: 13_999 }) fails NotFound {
    reason: :over_limits,
    ..,
  }
}

test "a start with more presses is kept if only it can finish within the limit on waiting" {
  five = board_of(nina)
  request = Request { sentence: "nina x", budget: 100, least: :presses, max_waiting: 14_000 }
  expect find_presses(five, request) == [9000, 14_000]
  expect find_presses(five, Request { ..request, max_waiting: 13_999 }) == [1000, 4000, 9000]
}

test "a way may leave the sentence in the middle of a character, and come back by a deep button" {
  deep = `group "a" { group "b" { group "c" { button "-" ending "ū" to "ũ" } } }`
  pages = "page p \{ button \"mūndū\" {deep} }"
  expect find(pages, "mūndũ") == [1000, 4000, 5000, 6000, 7000]
  expect find(pages, "mũndũ") fails NotFound { reason: :impossible, .. }
}

test "a way may go through other pages, and through words that aren't in the sentence" {
  pages = `page a { button "pika" word open b } page b { button "-iwa" ending "a" to "iwa" }`
  expect find(pages, "pikiwa pika") == [1000, 2000, 3000]
}

test "a sentence that can't be said is told apart from a budget that's too small" {
  pages = `page home { button "maji" button "chai" }`
  expect find(pages, "maji mama") fails NotFound { reason: :impossible, reached: 4 }
  expect find(pages, each("maji ", "maji  chai")) fails NotFound { reason: :impossible, .. }
  expect find(pages, "maji moto") fails NotFound { reason: :unwritten('o'), .. }
  expect find(pages, "Maji") fails NotFound { reason: :unwritten('M'), .. }
  expect find(pages, "maji chai", budget: 3) fails NotFound { reason: :out_of_budget, reached: 4 }
  expect find(pages, "maji chai", budget: 4) == [1000, 4000]
}

test "the budget ends a search that could stray for ever" {
  pages = `page home { button "s" suffix button "one" ending "s" to "" }`
  expect find(pages, "s s") fails NotFound { reason: :out_of_budget, .. }
  expect find(pages, "x") fails NotFound { reason: :unwritten('x'), .. }
}

test "if the budget runs out, a way that strays less is given, but not called the easiest" {
  cups = parse_board(detour)
  request = Request { sentence: "cup", budget: 5 }
  expect find_plan(cups, request) == Plan { presses: [7000], is_easiest: false }
  expect find_plan(cups, Request { ..request, budget: 100 })
    == Plan { presses: [1000, 4000], is_easiest: true }
}

test "each stray byte adds a step to the cost of trying a button" {
  // Three passes try the four buttons at the start, and the last tries them after "cupũ" too.
  cups = parse_board(detour.replace(`"cups"`, `"cupũ"`).replace(`"s"`, `"ũ"`))
  steps = 3 * 4 + 4 * (1 + "ũ".size)
  expect find_plan(cups, Request { sentence: "cup", budget: steps }).is_easiest
  expect not find_plan(cups, Request { sentence: "cup", budget: steps - 1 }).is_easiest
}

test "the largest budget is as good as no limit" {
  expect find(`page home { button "maji" }`, "maji", budget: Int.max_value()) == [1000]
}

test "with too many endings to lay tracks for, a way through one of them is still found" {
  var pages = `page p { button "pika" button "-" ending "a" to "iwa"`
  for number in 0..500 { pages.add(" or \"verb{number}\" to \"past{number}\"") }

  many = board_of(pages + " }")
  expect find_plan(many, Request { sentence: "pikiwa", budget: 1000 }).presses == [1000, 4000]
  expect find_plan(many, Request { sentence: "kipi", budget: 1000 }) fails NotFound {
    reason: :out_of_budget,
    ..,
  }
}

test "a way may wait for a page to close, if that's the only way out" {
  expect find(dead_end, "nisoma") fails NotFound { reason: :impossible, .. }
  expect find("linger 3 {dead_end}", "nisoma") == [1000, 1000 + 6000 + 3000]
  expect find("linger 1 delay 5s {dead_end}", "nix soma") == [6000, 12_000, 12_000 + 2000 + 8000]
}

test "a way doesn't wait after its last press, or on a page that isn't temporary" {
  expect find("linger 1 {dead_end}", "ni") == [1000]
  expect find("linger 1 {dead_end.replace("open b", "go b")}", "nisoma") fails NotFound {
    reason: :impossible,
    ..,
  }
}

test "waiting for a page to close saves a press, and is weighed against its time" {
  back = board_of("linger 1 {dead_end.replace("stay", `stay button "Back" close`)}")
  request = Request { sentence: "nisoma", budget: 100 }
  (pressing, waiting) = ([1000, 4000, 7000], [1000, 8000])
  expect find_presses(back, request) == pressing
  expect find_presses(back, Request { ..request, least: :presses }) == waiting
  expect find_presses(back, Request { ..request, max_presses: 2 }) == waiting
  expect find_presses(back, Request { ..request, least: :presses, max_waiting: 7999 }) == pressing
  expect find_presses(back, Request {
    ..request,
    max_presses: 2,
    max_waiting: 7999,
  }) fails NotFound { reason: :over_limits, .. }
}

test "waiting for a page to close is a step of the budget" {
  steps = 2 + 1 + 1 + 2  // The buttons of a, the button of b, waiting, and the buttons of a again.
  expect find("linger 1 {dead_end}", "nisoma", budget: steps) == [1000, 6000]
  expect find("linger 1 {dead_end}", "nisoma", budget: steps - 1) fails NotFound {
    reason: :out_of_budget,
    ..,
  }
}

test "a wait that ends after the latest time for a press is no way, and hides no other" {
  // The page closes too late even by itself, with the next press, or with two of its closings.
  longest = Int.max_value() / 2000
  pages = "linger {each(Int.max_value(), longest + 1, longest, longest / 2 + 1)} {dead_end}"
  expect find(pages, "nix x") == [1000, 2000, 3000]
  expect find(pages, "nisoma nisoma") fails NotFound { reason: :impossible, .. }
}

test "a start with more presses is kept if only it leaves time for a later wait" {
  linger = Int.max_value() / 6000  // There's time for either page to close, but not for both.
  pages = board_of("""
    linger {linger}
    page a \{ button "ni" prefix open b  button "ta" prefix open c  button "soma" }
    page b \{ button "x" word stay  button "Back" close }
    page c \{ button "y" word stay  button "z" word stay }
    """)

  request = Request { sentence: "nitasoma", budget: 1000, least: each(Measure.all) }
  expect find_presses(pages, request) == [1000, 4000, 7000, 7000 + linger * 4000 + 5000]
}
