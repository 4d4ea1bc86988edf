// One search for the easiest presses that say a sentence, by Dijkstra's algorithm.
//
// After any button, and when a temporary page closes by itself, scanning starts at the top of a
// page, so what can follow depends only on the words and the view. Undo leads back to words and a
// view that were reached with less effort, so it's never tried.
//
// If endings can shorten a word, there may be endless ways to stray from the sentence and come
// back. So the search is made in passes, each of which lets the words stray further, and a way from
// an early pass is there to fall back on when the budget runs out.
import ./board { Board, Choice, PageId, View }
import ./characters { first_unwritten }
import ./meter { Meter, Spent }
import ./plan { NotFound, Plan, Reason }
import ./request { Request }
import ./routes { Route }
import ./scanning { Millis }
import ./session { Effort }
import ./target { Draft, Target }
import ./words { Change }

pub fn search_board(board: Board, request: Request) -> Plan {
  layout = Layout(board)
  if first_unwritten(request.sentence, layout.changes) is some(character) {
    fail NotFound { reason: :unwritten(character), reached: 0 }
  }

  var search = Search(layout, request)
  search.run_passes()
}

// What a search needs to know about a board.
type Layout {
  start: PageId,
  routes: List<List<Route>>,  // for each page
  lingers: List<Millis?>,  // how long each page stays by itself, if it's opened as a temporary one
  changes: List<Change>,  // of all the buttons
}

fn Layout.new(board: Board) -> Layout {
  all_routes = board.pages.map(page => routes.routes_on(board, page))
  changes = all_routes.flat_map(on_page => on_page.filter_map(route => change_of(route.choice)))
  lingers = board.pages.map(page => board.timing.closes_after(page.choices.size))
  Layout { start: board.start, routes: all_routes, lingers, changes }
}

fn change_of(choice: Choice) -> Change? {
  if choice is :button(button) and button.action is :act(change, _) { change } else { none }
}

data State { draft: Draft, view: View }

// What was done after an earlier visit: a route was taken on its page, or the page was left to
// close.
type Leg = route(Size) | wait

// A way to reach a state: an earlier visit, and the leg from there.
type Way { state: State, effort: Effort, rank: (Int, Int), last: (Size, Leg)? }
type Visit { view: View, effort: Effort, last: (Size, Leg)? }

fn is_easier(a: Way, b: Way) -> Bool { a.rank < b.rank }

// The kinds of way that a pass came upon, and didn't follow.
type LeftOut {
  over_limits: Bool = false,
  strays_too_far: Bool = false,
  ends_too_late: Bool = false,  // after the latest time that a press can have
}

type Pass {
  max_stray: Int,
  is_waiting_limited: Bool,  // by the request, or by the latest time that a press can have
  queue: Heap<Way> = Heap(),
  visits: List<Visit> = [],
  visited: Map<State, Int> = Map(),  // the lowest `limit_used` of each state's visits
  left_out: LeftOut = LeftOut {},
}

// Returns the pass that has to follow this one, or none if this one's answer is final.
fn Pass.next(self) -> Pass? {
  // The latest time is a limit like any other, so a harder way may be the only one within it.
  if @left_out.ends_too_late and not @is_waiting_limited {
    return Pass { max_stray: @max_stray, is_waiting_limited: true }
  }

  if not @left_out.strays_too_far { return none }
  Pass { max_stray: 2 * @max_stray + 1, is_waiting_limited: @is_waiting_limited }
}

// Why there's no way, if the final pass found none.
fn Pass.refusal(self) -> Reason {
  if @left_out.over_limits { :over_limits } else { :impossible }
}

// Once another pass is sure to come, a draft that strays too far for this one needs no more work.
fn Pass.leaves_for_next(self, draft: Draft) -> Bool {
  @left_out.strays_too_far and draft.stray.size > @max_stray
}

type Search {
  request: Request,
  layout: Layout,
  target: Target,
  meter: Meter,
  pass: Pass,
  reached: Size = 0,  // the most bytes of the sentence that any visit has said
}

fn Search.new(take layout: Layout, request: Request) -> Search {
  target = Target(request.sentence, layout.changes, request.budget)
  pass = Pass { max_stray: 0, is_waiting_limited: request.max_waiting is not none }
  Search { request, layout, target, meter: Meter(request.budget), pass }
}

fn Search.run_passes(edit self) -> Plan {
  var best: List<Millis>? = none
  loop {
    best = @run_pass() catch out_of_budget {
      return Plan { presses: best else fail out_of_budget, is_easiest: false }
    }

    @pass = @pass.next() else break
  }

  presses = best else fail NotFound { reason: @pass.refusal(), reached: @reached }
  Plan { presses, is_easiest: true }
}

// Returns the presses of the easiest way that this pass allows. Fails if the budget runs out.
fn Search.run_pass(edit self) -> List<Millis>? {
  // A pass ends without a way only when nothing is left in its queue.
  claim if succeeds and result is none { @pass.queue.is_empty() }
  claim if fails { fails NotFound { reason: :out_of_budget, .. } }

  @offer(State { draft: Draft {}, view: View { page: @layout.start } }, Effort {}, none)
  loop {
    way = try @pass.queue.pop(is_easier)
    if @has_done_better(way.state, way.effort) { continue }
    @visit(way)
    if @target.is_said(way.state.draft) { return @presses_to_latest_visit() }
    {
      @try_buttons(way)
      @try_waiting(way)
    } catch Spent {} {
      fail NotFound { reason: :out_of_budget, reached: @reached }
    }
  }
}

// How much of its limit the effort uses, in the measure that isn't being made least. A harder way
// to a state is still worth following if it uses less, since only it may finish within the limit.
fn Search.limit_used(self, effort: Effort) -> Int {
  match @request.least {
    :waiting => if @request.max_presses is none { 0 } else { effort.presses }
    :presses => if @pass.is_waiting_limited { effort.waiting } else { 0 }
  }
}

// Visits are made in order of rank, so any earlier one was at least as easy.
fn Search.has_done_better(self, state: State, effort: Effort) -> Bool {
  @pass.visited.get(state) is some(used) and used <= @limit_used(effort)
}

fn Search.offer(edit self, take state: State, effort: Effort, last: (Size, Leg)?) {
  if @has_done_better(state, effort) { return }
  if not @request.allows(effort) {
    @pass.left_out.over_limits = true
  } else if state.draft.stray.size > @pass.max_stray {
    @pass.left_out.strays_too_far = true
  } else {
    @pass.queue.push(Way { state, effort, rank: @request.least.rank(effort), last }, is_easier)
  }
}

// Offers a way that goes on from the latest visit, by a leg that takes `effort`. With a huge
// `linger`, it may end later than any press can come.
fn Search.offer_leg(edit self, take state: State, leg: Leg, effort: Effort) {
  latest = @pass.visits.size - 1
  so_far = @pass.visits[latest].effort
  if effort.waiting > Int.max_value() - so_far.waiting {
    @pass.left_out.ends_too_late = true
  } else {
    @offer(state, so_far.plus(effort), (latest, leg))
  }
}

fn Search.visit(edit self, way: Way) {
  @pass.visited[way.state] = @limit_used(way.effort)
  @pass.visits.push(Visit { view: way.state.view, effort: way.effort, last: way.last })
  @reached = max(@reached, way.state.draft.matched)
}

// Queues the ways that go on from the latest visit.
fn Search.try_buttons(edit self, way: Way) {
  page = Int(way.state.view.showing())
  @meter.spend_looks(@layout.routes[page].size)
  for at in 0..@layout.routes[page].size {
    route = @layout.routes[page][at]
    :button(button) = route.choice else continue
    :act(change, move) = button.action else continue

    // Stray letters have to be copied, so they're charged for too. Otherwise a board that can
    // stray without end would use far more time and memory than its budget.
    @meter.spend_steps(1 + way.state.draft.stray.size)
    @meter.spend_looks(@target.looks_for(change))

    draft = @target.after(way.state.draft, change)
    if @pass.leaves_for_next(draft) or @target.rules_out(draft, edit @meter) { continue }
    state = State { draft, view: way.state.view.after(move) }
    @offer_leg(state, :route(at), route.effort)
  }
}

// Queues the way that lets the latest visit's page close by itself, if it does.
fn Search.try_waiting(edit self, way: Way) {
  page = way.state.view.temporary else return
  waiting = @layout.lingers[Int(page)] else return
  @meter.spend_steps(1 + way.state.draft.stray.size)

  state = State { ..way.state, view: way.state.view.after(:close) }
  @offer_leg(state, :wait, Effort { waiting })
}

fn Search.presses_to_latest_visit(self) -> List<Millis> {
  var buttons = List<List<Millis>>(), at = @pass.visits.size - 1
  while @pass.visits[at].last is some((earlier, leg)) {
    if leg is :route(route) {
      from = @pass.visits[earlier]
      on_page = @layout.routes[Int(from.view.showing())]
      buttons.push(routes.presses_along(on_page, route, from.effort.waiting))
    }

    at = earlier
  }

  buttons.reversed().flat_map(presses => presses)
}
