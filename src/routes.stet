// The presses that lead from the top of a page to each of its buttons.
import ./board { Board, Button, Choice, Page }
import ./scanning { Millis }
import ./session { Effort }

// The way to one choice, which goes by way of its group's route if it's in a group.
pub data Route { choice: Choice, effort: Effort, via: Size? }

// Returns a route to every group and button on the page. `via` is a position in that list.
pub fn routes_on(board: Board, page: Page) -> List<Route> {
  var routes = routes_to(board, page.choices, Effort {}, none), at = 0
  while at < routes.size {
    if routes[at].choice is :group(group) {
      routes.append(routes_to(board, board.group(group).choices, routes[at].effort, at))
    }

    at += 1
  }

  routes
}

fn routes_to(board: Board, choices: [Choice], so_far: Effort, via: Size?) -> List<Route> {
  List.filled_by(choices.size, position => {
    press = Effort { presses: 1, waiting: board.timing.aim(position) }
    Route { choice: choices[position], effort: so_far.plus(press), via }
  })
}

// Returns the times of the presses for one of the routes, if the page's scan begins at `start`.
pub fn presses_along(routes: [Route], route: Size, start: Millis) -> List<Millis> {
  var presses = List<Millis>(), next: Size? = route
  while next is some(at) {
    presses.push(start + routes[at].effort.waiting)
    next = routes[at].via
  }

  presses.reversed()
}
