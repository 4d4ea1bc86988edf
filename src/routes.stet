// The presses that lead from the top of a page to each of its buttons.
import ./board { Board, Button, Choice, Page }
import ./scanning { Millis }
import ./session { Effort }

// The way to one choice, which goes by way of its group's route if it's in a group.
pub data Route { choice: Choice, effort: Effort, via: Size? }

// Returns a route to every group and button on the page. `via` is a position in that list.
pub fn routes_on(board: Board, page: Page) -> List<Route> {
  // No choice is overlooked, however deep it is.
  claim reaches_all(result, board, page.choices, Effort {}, none)
  claim every at, route in result {
    if route.choice is :group(group) {
      reaches_all(result, board, board.group(group).choices, route.effort, at)
    }
  }

  var routes = routes_to(board, page.choices, Effort {}, none), at = 0
  while at < routes.size {
    invariant every done in 0..at {
      if routes[done].choice is :group(group) {
        reaches_all(routes, board, board.group(group).choices, routes[done].effort, done)
      }
    }

    if routes[at].choice is :group(group) {
      routes.append(routes_to(board, board.group(group).choices, routes[at].effort, at))
    }

    at += 1
  }

  routes
}

// Whether each of the choices has a route that goes on from `via`, by one press that's aimed at it.
spec fn reaches_all(
  routes: [Route],
  board: Board,
  choices: [Choice],
  so_far: Effort,
  via: Size?,
) -> Bool {
  every position, choice in choices {
    any route in routes {
      route.choice == choice
        and route.via == via
        and route.effort.presses == so_far.presses + 1
        and route.effort.waiting
          == so_far.waiting
            + board.timing.delay
            + position * board.timing.step
            + board.timing.step / 2
    }
  }
}

fn routes_to(board: Board, choices: [Choice], so_far: Effort, via: Size?) -> List<Route> {
  claim reaches_all(result, board, choices, so_far, via)

  List.filled_by(choices.size, position => {
    press = Effort { presses: 1, waiting: board.timing.aim(position) }
    Route { choice: choices[position], effort: so_far.plus(press), via }
  })
}

// Returns the times of the presses for one of the routes, if the page's scan begins at `start`.
pub fn presses_along(routes: [Route], route: Size, start: Millis) -> List<Millis> {
  var presses = List<Millis>(), next: Size? = route
  while next is some(at) {
    presses.push(start + routes[at].effort.waiting)
    next = routes[at].via
  }

  presses.reversed()
}

// Returns the labels that one of the routes selects, from the top of the page.
pub fn labels_along(board: Board, routes: [Route], route: Size) -> List<Text> {
  var labels = List<Text>(), next: Size? = route
  while next is some(at) {
    labels.push(match routes[at].choice {
      :group(group) => board.group(group).label
      :button(button) => button.label
    })

    next = routes[at].via
  }

  labels.reversed()
}
