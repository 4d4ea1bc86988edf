// Searches for the easiest presses that say a sentence, by Dijkstra's algorithm.
//
// After any button, scanning starts at the top of a page, so what can follow depends only on the
// words and the view. Undo leads back to words and a view that were reached with less effort, so
// it's never tried.
import ./board { Board, Choice, View }
import ./routes { Route }
import ./scanning { Millis }
import ./session { Effort }
import ./target { Draft, Target }
import ./words { Change }

pub type Budget = Int where it >= 0

pub data Request {
  sentence: Text,
  budget: Budget,  // how many steps the search may take, where trying a button is a step
}

// Why the search ended without a way. Only `out_of_budget` leaves open whether there is one.
pub type Reason = impossible | out_of_budget

// `reached` is how many bytes of the sentence the search managed to say.
pub data NotFound { reason: Reason, reached: Size }

data State { draft: Draft, view: View }

// A way to reach a state: an earlier visit, and the route that was taken on its page.
type Way { state: State, effort: Effort, last: (Size, Size)? }
type Visit { view: View, effort: Effort, last: (Size, Size)? }

type Search {
  target: Target,
  routes: List<List<Route>>,  // for each page
  steps_left: Int,
  queue: Heap<Way> = Heap(),
  visits: List<Visit> = [],
  visited: Set<State> = Set(),
  reached: Size = 0,
}

fn is_easier(a: Way, b: Way) -> Bool {
  (a.effort.waiting, a.effort.presses) < (b.effort.waiting, b.effort.presses)
}

fn change_of(choice: Choice) -> Change? {
  if choice is :button(button) and button.action is :act(change, _) { change } else { none }
}

// Returns the times of the presses.
pub fn find_presses(board: Board, request: Request) -> List<Millis> {
  all_routes = board.pages.map(page => routes.routes_on(board, page))
  changes = all_routes.flat_map(on_page => on_page.filter_map(route => change_of(route.choice)))
  var search = Search {
    target: Target(request.sentence, changes),
    routes: all_routes,
    steps_left: request.budget,
  }

  start = State { draft: Draft {}, view: View { page: board.start } }
  search.queue.push(Way { state: start, effort: Effort {}, last: none }, is_easier)
  while search.queue.pop(is_easier) is some(way) {
    if search.visited.has(way.state) { continue }
    search.visit(way)
    if search.target.is_said(way.state.draft) { return search.presses_to_latest_visit() }
    search.try_buttons(way)
  }

  fail NotFound { reason: :impossible, reached: search.reached }
}

fn Search.visit(edit self, way: Way) {
  @visited.add(way.state)
  @visits.push(Visit { view: way.state.view, effort: way.effort, last: way.last })
  @reached = max(@reached, way.state.draft.matched)
}

// Queues the ways that go on from the latest visit.
fn Search.try_buttons(edit self, way: Way) {
  for at, route in @routes[Int(way.state.view.showing())] {
    :button(button) = route.choice else continue
    :act(change, move) = button.action else continue

    // Stray letters have to be copied, so they're charged for too. Otherwise a board that can
    // stray without end would use far more time and memory than its budget.
    steps = 1 + way.state.draft.stray.size
    if steps > @steps_left { fail NotFound { reason: :out_of_budget, reached: @reached } }
    @steps_left -= steps

    draft = @target.after(way.state.draft, change) else continue
    state = State { draft, view: way.state.view.after(move) }
    if @visited.has(state) { continue }
    effort = way.effort.plus(route.effort)
    @queue.push(Way { state, effort, last: (@visits.size - 1, at) }, is_easier)
  }
}

fn Search.presses_to_latest_visit(self) -> List<Millis> {
  var buttons = List<List<Millis>>(), at = @visits.size - 1
  while @visits[at].last is some((earlier, route)) {
    from = @visits[earlier]
    on_page = @routes[Int(from.view.showing())]
    buttons.push(routes.presses_along(on_page, route, from.effort.waiting))
    at = earlier
  }

  buttons.reversed().flat_map(presses => presses)
}
