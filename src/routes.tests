import ./parser { parse_board }
import ./session { Session }

const source = """
  scan 1s delay 300ms
  page home \{
    button "a"
    group "outer" \{ button "b" button "c" group "inner" \{ button "d" button "e" } }
  }
  """

test "each press waits for the delay and the middle of its highlight" {
  parsed = parse_board(source)
  routes = routes_on(parsed, parsed.pages[0])
  expect routes.size == 7
  expect routes[6].choice is :button(button) and button.label == "e"
  expect routes[6].effort == Effort { presses: 3, waiting: 6400 }
  expect presses_along(routes, 6, 10_000) == [11_800, 14_600, 16_400]
}

test "every route selects its choice, with the effort that it says" (timing: scanning.Timing) {
  parsed = Board { ..parse_board(source), timing }
  routes = routes_on(parsed, parsed.pages[0])
  for at, route in routes {
    var session = Session.new(parsed), selected: Choice? = none
    for time in presses_along(routes, at, 0) { selected = session.press(parsed, time) }
    expect selected == route.choice and session.effort == route.effort
  }
}
