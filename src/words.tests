fn said(changes: [Change]) -> Text {
  var words = List<u8>(), is_open = false
  for change in changes {
    splice = change.splice(words, is_open)
    words.truncate(words.size - splice.dropped)
    words.extend(splice.added)
    is_open = splice.is_open
  }

  words.into_text() else panic("changes keep the words in UTF-8")
}

pub fn swap_ending(from: Str, to: Str) -> Change { :endings([Ending { from, to }]) }

test "words get a space between them, and none before the first" {
  expect said([:word("habari yako"), :nothing, :word("rafiki")]) == "habari yako rafiki"
}

test "prefixes join what comes next, and suffixes what came before" {
  expect said([:word("mimi"), :prefix("ni"), :prefix("na"), :word("soma")]) == "mimi ninasoma"
  expect said([:word("nyumba"), :suffix("ni"), :suffix(","), :word("sasa")]) == "nyumbani, sasa"
  expect said([:prefix("n"), :suffix("i"), :word("mimi")]) == "ni mimi"
}

test "a space finishes a spelled word, and leaves nothing trailing" {
  expect said([:prefix("n"), :prefix("a"), :space, :space, :prefix("w"), :space]) == "na w"
}

test "the first ending that fits is swapped" {
  plural = Change.endings([Ending { from: "y", to: "ies" }, Ending { from: "", to: "s" }])
  expect said([:word("baby"), plural, :word("cup"), plural]) == "babies cups"
}

test "endings can be swapped again, and needn't be ASCII" {
  expect said([:word("pika"), swap_ending("a", "iwa"), swap_ending("a", "i")]) == "pikiwi"
  expect said([:word("mũndũ"), swap_ending("ũ", "ĩ")]) == "mũndĩ"
}

test "an ending that doesn't fit changes nothing, and leaves a word open" {
  expect said([swap_ending("a", "i")]) == ""
  expect said([:prefix("si"), swap_ending("a", "i"), :word("jui")]) == "sijui"
}

test "an ending can be taken away, unless it's the whole word" {
  expect said([:word("cups"), swap_ending("s", "")]) == "cup"
  expect said([:word("s"), swap_ending("s", "")]) == "s"
  expect said([:word("an s"), swap_ending("s", ""), :word("sound")]) == "an s sound"
}
