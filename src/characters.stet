// Which characters a board's buttons can write, whatever pages they're on.
import ./board { PageId }
import ./message { Message }
import ./words { Change, is_well_formed }

// Returns the sentence's first character, other than a space, that none of the changes adds.
pub fn first_unwritten(sentence: Str, changes: [Change]) -> Char? {
  claim if result is some(character) {
    utf8_chars(sentence).has(Int(character)) and not may_appear(Int(character), changes)
  }

  var written = Set<Char>()
  for done, change in changes {
    invariant every character: Char {
      if any earlier in changes[..done] { writes(earlier, Int(character)) } {
        written.has(character)
      }
    }

    match change {
      :nothing | :space => {}
      :word(text) | :prefix(text) | :suffix(text) => add_characters(edit written, text)
      :endings(swaps) => for swap in swaps { add_characters(edit written, swap.to) }
    }
  }

  sentence.char_list().first_where(character => character != ' ' and not written.has(character))
}

fn add_characters(edit written: Set<Char>, text: Str) {
  claim every character: Char {
    written.has(character) == ((old written).has(character) or utf8_chars(text).has(Int(character)))
  }

  for character in text.chars { written.add(character) }
}

spec fn writes(change: Change, code: Int) -> Bool {
  match change {
    :nothing | :space => false
    :word(text) | :prefix(text) | :suffix(text) => utf8_chars(text).has(code)
    :endings(swaps) => any swap in swaps { utf8_chars(swap.to).has(code) }
  }
}

spec fn may_appear(code: Int, changes: [Change]) -> Bool {
  code == ' ' or any change in changes { writes(change, code) }
}

// A change cuts the words between characters, and then adds only a space and its own text.
proof fn adds_only_what_it_writes(words: List<u8>, is_open: Bool, change: Change, code: Int) {
  require is_well_formed(words), code != ' ', not writes(change, code)
  require not utf8_chars(words).has(code)

  spec splice = change.splice(words, is_open)
  spec kept = words.size - splice.dropped
  claim not utf8_chars(words[..kept] + splice.added).has(code)

  utf8_chars_cut(words, kept)
}

// A sentence that's refused for a character can't be said by any of the changes, in any order.
pub fn refusal_is_right(sentence: Str, changes: [Change], pressed: [Change]) -> Bool {
  require pressed.all(change => changes.has(change))

  claim result

  character = first_unwritten(sentence, changes) else return true
  var message = Message.new(PageId(0))
  for change in pressed {
    invariant not utf8_chars(message.words).has(Int(character))

    proof adds_only_what_it_writes(message.words, message.is_open, change, Int(character))
    message.act(change, :close)
  }

  message.words != sentence.bytes
}
