const timing = Timing { step: 1000, delay: 300, rounds: 2 }

fn on_page(position: Size) -> Highlight { Highlight { stage: :page, position } }
fn in_group(position: Size) -> Highlight { Highlight { stage: :group, position } }
fn on_covered(position: Size) -> Highlight { Highlight { stage: :covered, position } }

test "a press selects what was highlighted one delay earlier" {
  expect timing.selected(299, Sizes { page: 3 }) is none
  expect timing.selected(300, Sizes { page: 3 }) == on_page(0)
  expect timing.selected(1299, Sizes { page: 3 }) == on_page(0)
  expect timing.selected(1300, Sizes { page: 3 }) == on_page(1)
}

test "the page is scanned round and round" {
  expect timing.selected(3299, Sizes { page: 3 }) == on_page(2)
  expect timing.selected(3300, Sizes { page: 3 }) == on_page(0)
}

test "a group is left after its rounds, but a delayed press still reaches its last choice" {
  expect timing.selected(2300, Sizes { group: 2, page: 3 }) == in_group(0)
  expect timing.selected(4299, Sizes { group: 2, page: 3 }) == in_group(1)
  expect timing.selected(4300, Sizes { group: 2, page: 3 }) == on_page(0)
  expect timing.selected(5300, Sizes { group: 2, page: 3 }) == on_page(1)
}

const lingering = Timing { ..timing, linger: 2 }

test "a page closes after its rounds, but a delayed press still reaches its last choice" {
  sizes = Sizes { page: 3, covered: 2 }
  expect lingering.selected(3300, sizes) == on_page(0)
  expect lingering.selected(6299, sizes) == on_page(2)
  expect lingering.selected(6300, sizes) == on_covered(0)
  expect lingering.selected(7300, sizes) == on_covered(1)
  expect lingering.selected(60_300, sizes) == on_covered(0)
}

test "a temporary page's count starts after a group's last round" {
  sizes = Sizes { group: 2, page: 3, covered: 2 }
  expect lingering.selected(10_299, sizes) == on_page(2)
  expect lingering.selected(10_300, sizes) == on_covered(0)
}

test "a page stays if it isn't temporary, or if there's no linger" {
  expect lingering.selected(6300, Sizes { page: 3 }) == on_page(0)
  expect timing.selected(6300, Sizes { page: 3, covered: 2 }) == on_page(0)
}

test "the largest numbers don't overflow" {
  largest = Int.max_value()
  expect Timing { step: 1, delay: 0, rounds: largest }.selected(largest, Sizes {
    group: 2,
    page: 3,
  }) == in_group(1)

  expect Timing { step: 1, delay: 0, rounds: largest }.selected(largest, Sizes {
    group: 1,
    page: 3,
  }) == on_page(0)

  endless = Timing { step: 1, delay: 0, rounds: 1, linger: largest }
  expect endless.selected(largest, Sizes { page: 3, covered: 2 }) == on_page(1)
  expect endless.selected(largest, Sizes { page: 1, covered: 2 }) == on_covered(0)
}
