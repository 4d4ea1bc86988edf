part of target

proof fn draft_keeps_up(target: Target, draft: Draft, words: List<u8>, change: Change) {
  require target.holds(draft, words), target.sees_far_enough(change)

  claim if target.after(draft, change) returns some(next) {
    splice = change.splice(words, draft.is_open)
    target.holds(next, words[..words.size - splice.dropped] + splice.added)
      and next.is_open == splice.is_open
  }
}
