import ./words { Ending }

test "temporary pages replace each other, and close onto the page that they covered" {
  var message = Message.new(PageId(0))
  message.act(:prefix("ni"), :open(PageId(1)))
  message.act(:prefix("na"), :open(PageId(2)))
  message.act(:prefix("ku"), :stay)
  expect message.view.showing() == PageId(2)
  message.act(:word("penda"), :close)
  expect message.view == View { page: PageId(0) } and message.speech() == "ninakupenda"
}

test "going to a page closes a temporary one for good" {
  var message = Message.new(PageId(0))
  message.act(:nothing, :open(PageId(1)))
  message.act(:nothing, :go(PageId(2)))
  message.act(:word("maji"), :close)
  expect message.view == View { page: PageId(2) }
}

test "undo brings back a swapped ending, an open word and a temporary page" {
  var message = Message.new(PageId(0))
  message.act(:prefix("soma"), :open(PageId(1)))
  message.act(:endings([Ending { from: "a", to: "eni" }]), :go(PageId(2)))
  message.undo()
  expect message.speech() == "soma" and message.is_open
  expect message.view == View { page: PageId(0), temporary: PageId(1) }
}

test "recent speech never starts inside a character" {
  var message = Message.new(PageId(0))
  message.act(:word("mũndũ"), :close)
  expect [1, 2, 5, 6, 99].map(size => message.recent_speech(size))
    == ["", "ũ", "ndũ", "ũndũ", "mũndũ"]
}

type Step = undo | act(Change, Move)

test "undo agrees with keeping a copy before each button" (steps: List<Step>) {
  var message = Message.new(PageId(0)), copies = List<Message>()
  for step in steps {
    match step {
      :act(change, move) => {
        copies.push(message)
        message.act(change, move)
      }
      :undo => {
        message.undo()
        expect message == (copies.pop() else Message.new(PageId(0)))
      }
    }
  }
}
