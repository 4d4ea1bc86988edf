import ./board { PageId }
import ./message { Message }
import ./words { swap_ending }

const ample = 1_000_000_000

fn is_hopeful(start: Str, sentence: Str, changes: [Change], budget: Budget = ample) -> Bool {
  var meter = Meter(ample)
  target = Target(sentence, changes, budget)
  not target.rules_out(target.after(Draft {}, :word(start)), edit meter)
}

test "without endings, only beginnings of the sentence are kept" {
  expect is_hopeful("nina", "ninataka maji", []) and is_hopeful("maji", "maji", [])
  expect not is_hopeful("nita", "ninataka maji", []) and not is_hopeful("majini", "maji", [])
}

test "words may stray if a chain of endings can mend them" {
  swaps = [swap_ending("a", "ia"), swap_ending("a", "wa"), swap_ending("a", "i")]
  expect is_hopeful(each("pika", "pikia", "pikiwa"), "pikiwi", swaps)
  expect not is_hopeful(each("pike", "pikaa", "pikiwia"), "pikiwi", swaps)
}

test "words may stray for any length if an ending can be taken away again and again" {
  swaps = [swap_ending("s", "")]
  expect is_hopeful("cupsssss", "cup", swaps) and not is_hopeful("cupsst", "cup", swaps)
}

test "all words are kept if the budget is too small to lay the tracks" {
  expect is_hopeful("nita", "ninataka maji", [], budget: 0)
}

// With two letters and short texts, endings often fit and often overlap.
type Letter = a | b
type Letters = List<Letter> where it.size <= 3
type Kind = word | prefix | suffix | swap | space

fn spelled(letters: [Letter]) -> Text { letters.map(letter => letter.name).join("") }

fn change_of(kind: Kind, first: Letters, second: Letters) -> Change {
  match kind {
    :word => :word(spelled(first) + "a")
    :prefix => :prefix(spelled(first) + "b")
    :suffix => :suffix("a" + spelled(first))
    :swap => swap_ending(spelled(first), spelled(second))
    :space => :space
  }
}

test "no draft on the way to a sentence is dropped, and each holds the real words" (
  steps: List<(Kind, Letters, Letters)>,
) {
  changes = steps.map(((kind, first, second)) => change_of(kind, first, second))
  var message = Message.new(PageId(0)), said = List<List<u8>>()
  for change in changes {
    message.act(change, :close)
    said.push(message.words)
  }

  target = Target(message.speech(), changes, ample)
  var draft = Draft {}, meter = Meter(ample)
  for at, change in changes {
    draft = target.after(draft, change)
    expect not target.rules_out(draft, edit meter)
    expect concat([message.words[..draft.matched], draft.stray]) == said[at]
  }

  expect target.is_said(draft)
}
