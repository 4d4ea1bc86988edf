// The choice between the search that may press removers and the one that doesn't.
import ./every_run { FewPresses }
import ./parser { parse_board }
import ./quickest_runs { ShortWait, SmallBudget, try_quickest_runs }
import ./ranking { in_order_of }
import ./sample_boards { detour }
import ./search { board_of }
import ./session { replay }
import ./sketches { Item, Letter, Sketch, most_choices }

type Place = Int where 0 <= it < most_choices

// An undo button is as good as one that's never pressed, since no plan needs it.
fn never_removing(item: Item) -> Item {
  some((:endings(swaps), _)) = item.action else return item
  if swaps.any(((_, to)) => to.is_empty()) { Item { ..item, action: none } } else { item }
}

test "a way without removers is given when the budget runs out, but not called the easiest" {
  cups = parse_board(detour)
  expect find_plan(cups, Request { sentence: "x x", budget: 6 })
    == Plan { presses: [5000, 10_000], is_easiest: false }
  expect find_plan(cups, Request { sentence: "x x", budget: 5 }) fails NotFound {
    reason: :out_of_budget,
    ..,
  }
}

test "a way that presses a remover is kept if it's the easier one, or the only one" {
  first = `button "s" suffix button "-" ending "s" to "" or "x" to "y" button "x" button "z"`
  pages = board_of("page p \{ {first} {each("", `button "y"`)} }")
  expect find_plan(pages, Request { sentence: "y", budget: 40 })
    == Plan { presses: [5000, 8000], is_easiest: false }
}

test "of two plans that are equally easy, the first is kept" {
  first = Plan { presses: [1000, 5000], is_easiest: false }
  second = Plan { presses: [3000, 5000], is_easiest: false }
  expect easier_of(first, second, each(Measure.all)) == first
}

test "on any budget, a remover never makes a plan harder or takes it away, but for its place" (
  drawn: Sketch,
  place: Place,
  removed: Letter,
  least: Measure,
  budget: SmallBudget,
  max_presses: FewPresses?,
  max_waiting: ShortWait?,
) {
  var sketch = copy drawn
  sketch.home[place].action = (:endings([([removed], [])]), :close)  // It may have others too.
  var plain_sketch = copy sketch
  for edit item in plain_sketch.home { item = never_removing(item) }
  for edit item in plain_sketch.second { item = never_removing(item) }
  for edit item in plain_sketch.third { item = never_removing(item) }

  (parsed, plain) = (parse_board(sketch.source()), parse_board(plain_sketch.source()))
  for sentence in try_quickest_runs(plain_sketch, plain).sentences(sketch) {
    request = Request { sentence, budget, least, max_presses, max_waiting }
    rival = find_plan(plain, request) catch _ { continue }
    found = replay(parsed, find_plan(parsed, request).presses)
    expect found.message.speech() == sentence
    expect in_order_of(least, found.effort)
      <= in_order_of(least, replay(plain, rival.presses).effort)
  }
}
