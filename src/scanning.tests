const timing = Timing { step: 1000, delay: 300, rounds: 2 }

fn on_page(position: Size) -> Highlight { Highlight { is_in_group: false, position } }
fn in_group(position: Size) -> Highlight { Highlight { is_in_group: true, position } }

test "a press selects what was highlighted one delay earlier" {
  expect timing.selected(299, 0, 3) is none
  expect timing.selected(300, 0, 3) == on_page(0)
  expect timing.selected(1299, 0, 3) == on_page(0)
  expect timing.selected(1300, 0, 3) == on_page(1)
}

test "the page is scanned round and round" {
  expect timing.selected(3299, 0, 3) == on_page(2)
  expect timing.selected(3300, 0, 3) == on_page(0)
}

test "a group is left after its rounds, but a delayed press still reaches its last choice" {
  expect timing.selected(2300, 2, 3) == in_group(0)
  expect timing.selected(4299, 2, 3) == in_group(1)
  expect timing.selected(4300, 2, 3) == on_page(0)
  expect timing.selected(5300, 2, 3) == on_page(1)
}

test "the largest numbers don't overflow" {
  largest = Int.max_value()
  expect Timing { step: 1, delay: 0, rounds: largest }.selected(largest, 2, 3) == in_group(1)
  expect Timing { step: 1, delay: 0, rounds: largest }.selected(largest, 1, 3) == on_page(0)
}
