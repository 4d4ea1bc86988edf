import ./parser { parse_board }
import ./sample_boards { detour }

fn two_words() -> Board {
  parse_board(`scan 1s page home { button "maji" button "chai" }`)
}

test "the check accepts only presses that say exactly the sentence" {
  request = Request { sentence: "maji chai", budget: 100 }
  expect checked_presses(two_words(), request, "0.5s 2s") == [500, 2000]
  wrong = each("", "0.5s", "0.5s 1s", "0.5s 2s 2.5s", "0.5s 2")
  expect checked_presses(two_words(), request, wrong) is none
}

test "the check refuses presses that go over a limit" {
  request = Request { sentence: "maji chai", budget: 100, max_presses: 2, max_waiting: 2000 }
  expect checked_presses(two_words(), request, "0.5s 2s") == [500, 2000]
  expect checked_presses(two_words(), request, "0.5s 2.001s") is none
  expect checked_presses(two_words(), Request { ..request, max_presses: 1 }, "0.5s 2s") is none
}

test "a checked plan has the presses that it prints, and says whether the budget ran out" {
  cups = parse_board(detour)
  hurried = propose(cups, Request { sentence: "cup", budget: 5 })
  expect hurried.plan == Plan { presses: [7000], is_easiest: false }
  expect times.parse_presses(hurried.printed) == hurried.plan.presses
  thorough = propose(cups, Request { sentence: "cup", budget: 100 })
  expect thorough.plan == Plan { presses: [1000, 4000], is_easiest: true }
  expect times.parse_presses(thorough.printed) == thorough.plan.presses
}
