// Tells the search which words could still become the target sentence.
//
// Without endings, those are just the beginnings of the sentence. With them, the words may have to
// stray from it, as "pika" and "pikia" do on the way to "pikiwa". So the hopeful words are those
// that can be spelled along *tracks*. The first track is the sentence, and each old ending has one
// too. Wherever a new ending can be spelled, the track forks into that of the old ending that it
// replaces. This ignores the pages, so it may keep hopeless words, but it never drops hopeful ones.
part proofs/target

import ./board { PageId }
import ./message { Message }
import ./words { Change, Ending }

// Words, held as how many bytes of the sentence they begin with, and what follows those.
pub data Draft { matched: Size = 0, stray: List<u8> = [], is_open: Bool = false }

// A place on a track: the byte that comes next on it, and the starts of the tracks that fork there.
type Spot { next: u8?, forks: List<Size> = [] }

pub type Target {
  sentence: List<u8>,
  longest_ending: Size,
  spots: List<Spot> = [],
  reached: List<List<Size>> = [],  // the spots that each beginning of the sentence leads to
}

// `changes` has to include every change that will be passed to `after`.
pub fn Target.new(sentence: Str, changes: [Change]) -> Target {
  claim result.sentence == sentence.bytes
  claim every change in changes { result.sees_far_enough(change) }
  claim every change in changes { has_detours_for(result.spots, change) }
  claim can_spell(result.spots, 0, sentence)
  claim result.has_reached_all()

  endings = distinct_endings(changes)
  longest_ending = endings.map(ending => ending.from.size).max() else 0
  var target = Target { sentence: copy sentence.bytes, longest_ending }
  _ = target.add_track(sentence)
  target.add_detours(endings)
  proof track_is_spelled(target.spots, 0, sentence)

  var spots: List<Size> = [0]
  for at, byte in sentence.bytes {
    invariant target.reached.size == at and covers(target.spots, spots, sentence.bytes[..at])

    target.reached.push(spots)
    spots = target.follow(spots, [byte])
  }

  target.reached.push(spots)
  target
}

// Leaves out the endings that only add, since the words don't stray for those.
fn distinct_endings(changes: [Change]) -> List<Ending> {
  claim every change in changes { lists_endings(result, change) }

  var endings = Set<Ending>()
  for at, change in changes {
    invariant every done in changes[..at] {
      if done is :endings(swaps) {
        every swap in swaps { swap.from.is_empty() or endings.has(swap) }
      }
    }

    if change is :endings(swaps) {
      endings.extend(swaps.filter(swap => not swap.from.is_empty()))
    }
  }

  endings.keys()
}

// Returns the track's first spot.
fn Target.add_track(edit self, text: Str) -> Size {
  claim identical(self, Target { ..old self, spots: @spots })
  claim result == old @spots.size and keeps_tracks(old @spots, @spots)
  claim is_track(@spots, result, text)

  start = @spots.size
  for byte in text.bytes { @spots.push(Spot { next: byte }) }
  @spots.push(Spot { next: none })
  start
}

fn Target.add_detours(edit self, endings: [Ending]) {
  claim identical(self, Target { ..old self, spots: @spots })
  claim keeps_tracks(old @spots, @spots)
  claim every ending in endings { has_detours(@spots, ending) }

  var tracks = Map<Text, Size>()
  for done, ending in endings {
    invariant keeps_tracks(old @spots, @spots)
    invariant every text, start in tracks { is_track(@spots, start, text) }
    invariant every earlier in endings[..done] { tracks.has(earlier.from) }

    if not tracks.has(ending.from) { tracks[ending.from] = @add_track(ending.from) }
  }

  // A new fork can make another ending possible, so this repeats until none is added. Forks lead
  // onward, so going backward needs fewer passes.
  spec unforked = @spots
  var has_grown = true
  while has_grown {
    invariant @spots.size == unforked.size and keeps_tracks(unforked, @spots)
    invariant has_grown
      or every spot in 0..@spots.size { is_settled(@spots, spot, endings, tracks) }

    has_grown = false
    for at in reverse 0..@spots.size {
      invariant @spots.size == unforked.size and keeps_tracks(unforked, @spots)
      invariant has_grown
        or every spot in at..@spots.size { is_settled(@spots, spot, endings, tracks) }

      spec before = @spots
      spec had_grown = has_grown
      for done, ending in endings {
        invariant @spots.size == unforked.size and keeps_tracks(unforked, @spots)
        invariant has_grown
          or (not had_grown
            and @spots == before
            and is_settled(@spots, at, endings[..done], tracks))

        if @follow([at], ending.to).is_empty() or @spots[at].forks.has(tracks[ending.from]) {
          continue
        }

        @spots[at].forks.push(tracks[ending.from])
        has_grown = true
      }
    }
  }

  prove every ending in endings { has_detours(@spots, ending) } by {
    prove is_track(@spots, tracks[ending.from], ending.from)
    track_is_spelled(@spots, tracks[ending.from], ending.from)
  }
}

// Returns the spots that spelling `bytes` can lead to.
fn Target.follow(self, from: [Size], bytes: [u8]) -> List<Size> {
  claim leads(@spots, from, bytes, result)
  claim if any_spells(@spots, from, bytes) { not result.is_empty() }

  first = bytes.first() else return copy from
  var spots = @step(from, first)
  for done, byte in bytes[1..] {
    if spots.is_empty() {
      proof leads_on(@spots, from, bytes[..done + 1], spots, bytes[done + 1..], spots)
      break
    }

    spots = @step(spots, byte)
  }

  spots
}

// Forks of forks needn't be followed. An ending that can be spelled from a fork can be spelled from
// the spot that has that fork, so `add_detours` gives the spot those forks too.
fn Target.step(self, from: [Size], byte: u8) -> List<Size> {
  claim leads(@spots, from, [byte], result)

  var onward = List<Size>()
  for done, at in from {
    invariant every earlier in from[..done] { has_stepped(@spots, earlier, byte, onward) }

    if @spots[at].next == byte { onward.push(at + 1) }
    for fork in @spots[at].forks {
      if @spots[fork].next == byte { onward.push(fork + 1) }
    }
  }

  onward.sort()
  onward.dedup()
  onward
}

pub fn Target.is_said(self, draft: Draft) -> Bool {
  draft.matched == @sentence.size and draft.stray.is_empty()
}

// Returns the draft after a change, or none if only undo could then lead to the sentence.
pub fn Target.after(self, draft: Draft, change: Change) -> Draft? {
  start = max(draft.matched - @longest_ending - 1, 0)
  var tail = concat([@sentence[start..draft.matched], draft.stray])
  splice = change.splice(tail, draft.is_open)
  tail.truncate(tail.size - splice.dropped)
  tail.extend(splice.added)

  var same = 0
  while same < tail.size and @sentence.get(start + same) == tail[same] { same += 1 }
  matched = start + same
  stray = tail[same..]
  if not stray.is_empty() and @follow(@reached[matched], stray).is_empty() { return none }
  Draft { matched, stray, is_open: splice.is_open }
}

// After any of the changes, in any order, the search takes its draft for the sentence exactly if a
// real message says it. So no draft is dropped on the way to the sentence.
pub fn drafts_follow_the_words(sentence: Str, changes: [Change], pressed: [Change]) -> Bool {
  require pressed.all(change => changes.has(change))

  claim result

  target = Target(sentence, changes)
  var message = Message.new(PageId(0)), draft: Draft? = Draft {}
  for change in pressed {
    invariant if draft is some(kept) {
      target.holds(kept, message.words) and kept.is_open == message.is_open
    } else {
      not can_spell(target.spots, 0, message.words)
    }

    proof hopeless_for_good(target.spots, message.words, message.is_open, change)
    if draft is some(kept) {
      proof draft_keeps_up(target, kept, message.words, change)
      proof only_hopeless_is_dropped(target, kept, message.words, change)
      draft = target.after(kept, change)
    }

    message.act(change, :close)
  }

  (draft is some(last) and target.is_said(last)) == (message.words == sentence.bytes)
}
