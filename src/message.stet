// What the person has said so far and which page they see, with the history that undo needs.
import ./board { Move, PageId, View }
import ./words { Change, is_well_formed }

// How to take back one button. It holds only the bytes that the button removed, since a copy of
// all the words for each button would make a long session's memory quadratic.
type Reversal { kept: Size, removed: List<u8>, was_open: Bool, view: View }

pub type Message {
  pub readonly words: List<u8> = [],
  pub readonly is_open: Bool = false,
  pub readonly view: View,
  history: List<Reversal> = [],
}
  claim is_well_formed(@words)
  claim can_be_undone(@history, @words)

  // No page is temporary until a button opens one.
  claim (@history.first()?.view else @view).temporary is none

// Whether each reversal, from the latest back, has the bytes that it means to keep, and leaves
// well-formed words.
spec fn can_be_undone(history: [Reversal], words: [u8]) -> Bool {
  latest = history.last() else return true
  if latest.kept > words.size { return false }
  earlier = words[..latest.kept] + latest.removed
  is_well_formed(earlier) and can_be_undone(history[..history.size - 1], earlier)
}

pub fn Message.new(start: PageId) -> Message { Message { view: View { page: start } } }

pub fn Message.act(edit self, change: Change, move: Move) {
  claim @view == (old @view).after(move)
  claim if change.splice(old @words, old @is_open) returns made {
    @words == (old @words)[..old @words.size - made.dropped] + made.added
      and @is_open == made.is_open
  }

  splice = change.splice(@words, @is_open)
  kept = @words.size - splice.dropped
  removed = @words.split_off(kept)
  @history.push(Reversal { kept, removed, was_open: @is_open, view: @view })
  @words.extend(splice.added)
  @is_open = splice.is_open
  @view = @view.after(move)
}

// Takes back the latest button that hasn't been taken back yet, if there is one.
pub fn Message.undo(edit self) {
  latest = @history.pop() else return
  @words.truncate(latest.kept)
  @words.extend(latest.removed)
  @is_open = latest.was_open
  @view = latest.view
}

// Closes a temporary page without a button, so undo has nothing more to take back.
pub fn Message.close_page(edit self) {
  claim @words == old @words and @is_open == old @is_open
  claim @view == View { page: old @view.page }
  claim identical(@undone(), (old self).undone())

  @view = @view.after(:close)
}

// What `act`, `undo` and `close_page` make of a message, for claims, which can't make a call that
// edits.
pub fn Message.acted(self, change: Change, move: Move) -> Message {
  var message = copy self
  message.act(change, move)
  message
}

pub fn Message.undone(self) -> Message {
  var message = copy self
  message.undo()
  message
}

pub fn Message.closed(self) -> Message {
  var message = copy self
  message.close_page()
  message
}

// Undo restores the words, the page and the history itself, so it also holds for any number of
// buttons followed by as many undos.
pub fn undo_restores_everything(before: Message, change: Change, move: Move) -> ProofOnly<Bool> {
  claim result

  var message = copy before
  message.act(change, move)
  message.undo()
  proof_only(identical(message, before))
}

pub fn Message.speech(self) -> Str {
  claim never panics
  claim result.bytes == @words

  @speech_from(0)
}

// Returns the end of the speech, without going through all of it.
pub fn Message.recent_speech(self, max_bytes: Size) -> Str {
  claim never panics
  claim result.size <= max_bytes and @words.ends_with(result)

  var start = max(@words.size - max_bytes, 0)
  while @words.get(start) is some(0x80..=0xbf) { start += 1 }  // These continue a character.
  @speech_from(start)
}

fn Message.speech_from(self, start: Size) -> Str {
  @words[start..].utf8() else panic("buttons add and remove only whole characters")
}
