// Why `drafts_follow_the_words` holds. The sentence can be spelled along the tracks. If the words
// after a change can be, so can those before it. And a draft is dropped only if it can't be.
part of target

// Whether a draft stands for these words, with as much of them matched as can be.
spec fn Target.holds(self, draft: Draft, words: [u8]) -> Bool {
  draft.matched <= @sentence.size
    and words == @sentence[..draft.matched] + draft.stray
    and (draft.stray.is_empty() or @sentence.get(draft.matched) != draft.stray[0])
}

// Whether the tail that `after` looks at is long enough for the change.
spec fn Target.sees_far_enough(self, change: Change) -> Bool {
  if change is :endings(swaps) {
    every swap in swaps { swap.from.size <= @longest_ending }
  }
}

spec fn lists_endings(endings: [Ending], change: Change) -> Bool {
  if change is :endings(swaps) {
    every swap in swaps { swap.from.is_empty() or endings.has(swap) }
  }
}

// Changing the tail of the words comes to the same as changing all of them.
proof fn draft_keeps_up(target: Target, draft: Draft, words: List<u8>, change: Change) {
  require target.holds(draft, words), target.sees_far_enough(change)

  claim if target.after(draft, change) returns next {
    splice = change.splice(words, draft.is_open)
    target.holds(next, words[..words.size - splice.dropped] + splice.added)
      and next.is_open == splice.is_open
  }
}

// Any bytes at all, which a List<u8> can't stand for, since its size has a limit.
spec data Rest { bytes: [u8] }

spec fn forks_at(spots: [Spot], at: Int) -> [Size] {
  if spots.get(at) is some(spot) { spot.forks } else { [] }
}

// Whether the bytes can be spelled from a spot, if the first of them is on that spot's own track.
spec fn spells(spots: [Spot], at: Int, bytes: [u8]) -> Bool {
  decreases bytes.size

  first = bytes.first() else return true
  if not 0 <= at < spots.size - 1 { return false }
  spots[at].next == first
    and (spells(spots, at + 1, bytes[1..])
      or any fork in forks_at(spots, at + 1) { spells(spots, fork, bytes[1..]) })
}

// The same, but the first byte may be on a fork.
spec fn can_spell(spots: [Spot], at: Int, bytes: [u8]) -> Bool {
  spells(spots, at, bytes) or any fork in forks_at(spots, at) { spells(spots, fork, bytes) }
}

spec fn any_spells(spots: [Spot], from: [Size], bytes: [u8]) -> Bool {
  any at in from { can_spell(spots, at, bytes) }
}

// Whether `onward` has each spot that the byte leads to, from a spot or from one of its forks.
spec fn has_stepped(spots: [Spot], at: Size, byte: u8, onward: [Size]) -> Bool {
  every start in 0..spots.size {
    if (start == at or forks_at(spots, at).has(start)) and spots[start].next == byte {
      any next in onward { next == start + 1 }
    }
  }
}

// No way of going on after `bytes` is lost between `from` and `to`.
spec fn leads(spots: [Spot], from: [Size], bytes: [u8], to: [Size]) -> Bool {
  every rest: Rest {
    if any_spells(spots, from, bytes + rest.bytes) { any_spells(spots, to, rest.bytes) }
  }
}

// No way of going on after `bytes` is lost between the sentence's first spot and `reached`.
spec fn covers(spots: [Spot], reached: [Size], bytes: [u8]) -> Bool {
  every rest: Rest {
    if can_spell(spots, 0, bytes + rest.bytes) { any_spells(spots, reached, rest.bytes) }
  }
}

spec fn Tracks.has_reached_all(self, sentence: [u8]) -> Bool {
  @reached.size == sentence.size + 1
    and every size in 0..=sentence.size { covers(@spots, @reached[size], sentence[..size]) }
}

spec fn Tracks.are_laid_for(self, sentence: [u8], changes: [Change]) -> Bool {
  can_spell(@spots, 0, sentence)
    and @has_reached_all(sentence)
    and every change in changes { has_detours_for(@spots, change) }
}

// Whether no track spells a draft's stray bytes.
spec fn Tracks.is_dead_end(self, draft: Draft) -> Bool {
  @reached.get(draft.matched) is some(from) and not any_spells(@spots, from, draft.stray)
}

spec fn is_track(spots: [Spot], start: Int, text: [u8]) -> Bool {
  0 <= start
    and start + text.size < spots.size
    and every at in 0..text.size { spots[start + at].next == text[at] }
}

spec fn keeps_tracks(before: [Spot], after: [Spot]) -> Bool {
  before.size <= after.size and every at in 0..before.size { after[at].next == before[at].next }
}

// Whether a spot already has every fork that `add_detours` would give it.
spec fn is_settled(spots: [Spot], at: Int, endings: [Ending], tracks: Map<Text, Size>) -> Bool {
  every ending in endings {
    if can_spell(spots, at, ending.to) {
      tracks.get(ending.from) is some(track) and forks_at(spots, at).has(track)
    }
  }
}

// Wherever the new ending can be spelled, so can the old one.
spec fn has_detours(spots: [Spot], ending: Ending) -> Bool {
  every at in 0..spots.size {
    if can_spell(spots, at, ending.to) { can_spell(spots, at, ending.from) }
  }
}

spec fn has_detours_for(spots: [Spot], change: Change) -> Bool {
  if change is :endings(swaps) {
    every swap in swaps { has_detours(spots, swap) }
  }
}

proof fn track_is_spelled(spots: [Spot], start: Int, text: [u8]) {
  require is_track(spots, start, text)
  decreases text.size

  claim spells(spots, start, text)

  if text.size > 0 { track_is_spelled(spots, start + 1, text[1..]) }
}

proof fn leads_on(
  spots: [Spot],
  from: [Size],
  bytes: [u8],
  middle: [Size],
  more: [u8],
  to: [Size],
) {
  require leads(spots, from, bytes, middle), leads(spots, middle, more, to)

  claim leads(spots, from, bytes + more, to)
}

proof fn beginning_is_spelled(spots: [Spot], at: Int, start: [u8], rest: [u8]) {
  decreases start.size

  claim if spells(spots, at, start + rest) { spells(spots, at, start) }

  if start.size > 0 {
    beginning_is_spelled(spots, at + 1, start[1..], rest)
    prove every fork in forks_at(spots, at + 1) {
      if spells(spots, fork, start[1..] + rest) { spells(spots, fork, start[1..]) }
    } by {
      beginning_is_spelled(spots, fork, start[1..], rest)
    }
  }
}

proof fn old_ending_is_spelled(spots: [Spot], at: Int, stem: [u8], ending: Ending) {
  require has_detours(spots, ending), stem.size > 0
  decreases stem.size

  claim if spells(spots, at, stem + ending.to.bytes) { spells(spots, at, stem + ending.from.bytes) }

  if stem.size > 1 {
    old_ending_is_spelled(spots, at + 1, stem[1..], ending)
    prove every fork in forks_at(spots, at + 1) {
      if spells(spots, fork, stem[1..] + ending.to.bytes) {
        spells(spots, fork, stem[1..] + ending.from.bytes)
      }
    } by {
      old_ending_is_spelled(spots, fork, stem[1..], ending)
    }
  }
}

// A change only adds bytes or swaps an ending, and neither can make hopeless words hopeful.
proof fn hopeless_for_good(spots: [Spot], words: List<u8>, is_open: Bool, change: Change) {
  require has_detours_for(spots, change), spots.size > 0

  spec splice = change.splice(words, is_open)
  spec stem = words[..words.size - splice.dropped]
  claim if can_spell(spots, 0, stem + splice.added) { can_spell(spots, 0, words) }

  if splice.dropped == 0 {
    prove every at: Size {
      if spells(spots, at, words + splice.added) { spells(spots, at, words) }
    } by {
      beginning_is_spelled(spots, at, words, splice.added)
    }
  } else if change is :endings(swaps) {
    spec swapped = swaps.first_where(swap => {
      words == stem + swap.from.bytes and splice.added == swap.to.bytes
    })

    if swapped is some(swap) and stem.size > 0 {
      prove every at: Size {
        if spells(spots, at, stem + splice.added) { spells(spots, at, words) }
      } by {
        old_ending_is_spelled(spots, at, stem, swap)
      }
    }
  }
}
