// Tells the search which words could still become the target sentence.
//
// Without endings, those are just the beginnings of the sentence. With them, the words may have to
// stray from it, as "pika" and "pikia" do on the way to "pikiwa". So the hopeful words are those
// that can be spelled along *tracks*. The first track is the sentence, and each old ending has one
// too. Wherever a new ending can be spelled, the track forks into that of the old ending that it
// replaces. This ignores the pages, so it may keep hopeless words, but it never drops hopeful ones.
part proofs/target

import ./board { PageId }
import ./message { Message }
import ./meter { Budget, Meter, Spent }
import ./words { Change, Ending }

// Words, held as how many bytes of the sentence they begin with, and what follows those.
pub data Draft { matched: Size = 0, stray: List<u8> = [], is_open: Bool = false }

// A place on a track: the byte that comes next on it, and the starts of the tracks that fork there.
type Spot { next: u8?, forks: List<Size> = [] }

// Handling a spot takes about as long as comparing this many bytes.
const looks_per_spot = 8

type Tracks {
  spots: List<Spot> = [],
  reached: List<List<Size>> = [],  // the spots that each beginning of the sentence leads to
}

pub type Target {
  sentence: List<u8>,
  longest_ending: Size,
  tracks: Tracks?,  // If laying them would go over the budget, all words count as hopeful.
}

// `changes` has to include every change that will be passed to `after`.
pub fn Target.new(sentence: Str, changes: [Change], budget: Budget) -> Target {
  claim result.sentence == sentence.bytes
  claim every change in changes { result.sees_far_enough(change) }
  claim if result.tracks is some(laid) { laid.are_laid_for(sentence, changes) }

  endings = distinct_endings(changes)
  longest_ending = endings.map(ending => ending.from.size).max() else 0
  tracks: Tracks? = Tracks(sentence, endings, budget) catch Spent {} { none }
  Target { sentence: copy sentence.bytes, longest_ending, tracks }
}

fn Tracks.new(sentence: Str, endings: [Ending], budget: Budget) -> Tracks {
  claim if succeeds {
    every ending in endings { has_detours(result.spots, ending) }
  }

  claim if succeeds { can_spell(result.spots, 0, sentence) }
  claim if succeeds { result.has_reached_all(sentence) }

  var tracks = Tracks {}, meter = Meter(budget)
  _ = tracks.add_track(sentence)
  tracks.add_detours(endings, edit meter)
  proof track_is_spelled(tracks.spots, 0, sentence)

  var spots: List<Size> = [0]
  for at, byte in sentence.bytes {
    invariant tracks.reached.size == at and covers(tracks.spots, spots, sentence.bytes[..at])
    invariant every size in 0..at {
      covers(tracks.spots, tracks.reached[size], sentence.bytes[..size])
    }

    tracks.reached.push(spots)
    spots = tracks.follow(spots, [byte], edit meter)
  }

  tracks.reached.push(spots)
  tracks
}

// Leaves out the endings that only add, since the words don't stray for those.
fn distinct_endings(changes: [Change]) -> List<Ending> {
  claim every change in changes { lists_endings(result, change) }

  var endings = Set<Ending>()
  for at, change in changes {
    invariant every done in changes[..at] {
      if done is :endings(swaps) {
        every swap in swaps { swap.from.is_empty() or endings.has(swap) }
      }
    }

    if change is :endings(swaps) {
      endings.extend(swaps.filter(swap => not swap.from.is_empty()))
    }
  }

  endings.keys()
}

// Returns the track's first spot.
fn Tracks.add_track(edit self, text: Str) -> Size {
  claim identical(self, Tracks { ..old self, spots: @spots })
  claim result == old @spots.size and keeps_tracks(old @spots, @spots)
  claim is_track(@spots, result, text)

  start = @spots.size
  for byte in text.bytes { @spots.push(Spot { next: byte }) }
  @spots.push(Spot { next: none })
  start
}

fn Tracks.add_detours(edit self, endings: [Ending], edit meter: Meter) {
  claim identical(self, Tracks { ..old self, spots: @spots })
  claim keeps_tracks(old @spots, @spots)
  claim if succeeds {
    every ending in endings { has_detours(@spots, ending) }
  }

  var tracks = Map<Text, Size>()
  for done, ending in endings {
    invariant keeps_tracks(old @spots, @spots)
    invariant every text, start in tracks { is_track(@spots, start, text) }
    invariant every earlier in endings[..done] { tracks.has(earlier.from) }

    if not tracks.has(ending.from) { tracks[ending.from] = @add_track(ending.from) }
  }

  // A new fork can make another ending possible, so this repeats until none is added. Forks lead
  // onward, so going backward needs fewer passes.
  spec unforked = @spots
  var has_grown = true
  while has_grown {
    invariant @spots.size == unforked.size and keeps_tracks(unforked, @spots)
    invariant has_grown
      or every spot in 0..@spots.size { is_settled(@spots, spot, endings, tracks) }

    has_grown = false
    for at in reverse 0..@spots.size {
      invariant @spots.size == unforked.size and keeps_tracks(unforked, @spots)
      invariant has_grown
        or every spot in at..@spots.size { is_settled(@spots, spot, endings, tracks) }

      spec before = @spots
      spec had_grown = has_grown
      for done, ending in endings {
        invariant @spots.size == unforked.size and keeps_tracks(unforked, @spots)
        invariant has_grown
          or (not had_grown
            and @spots == before
            and is_settled(@spots, at, endings[..done], tracks))

        meter.spend_looks(looks_per_spot + ending.from.size + @spots[at].forks.size)
        if @follow([at], ending.to, edit meter).is_empty() { continue }
        if @spots[at].forks.has(tracks[ending.from]) { continue }

        @spots[at].forks.push(tracks[ending.from])
        has_grown = true
      }
    }
  }

  prove every ending in endings { has_detours(@spots, ending) } by {
    prove is_track(@spots, tracks[ending.from], ending.from)
    track_is_spelled(@spots, tracks[ending.from], ending.from)
  }
}

// Returns the spots that spelling `bytes` can lead to.
fn Tracks.follow(self, from: [Size], bytes: [u8], edit meter: Meter) -> List<Size> {
  claim if succeeds { leads(@spots, from, bytes, result) }
  claim if succeeds and any_spells(@spots, from, bytes) { not result.is_empty() }

  first = bytes.first() else return copy from
  var spots = @step(from, first, edit meter)
  for done, byte in bytes[1..] {
    if spots.is_empty() {
      proof leads_on(@spots, from, bytes[..done + 1], spots, bytes[done + 1..], spots)
      break
    }

    spots = @step(spots, byte, edit meter)
  }

  spots
}

// Forks of forks needn't be followed. An ending that can be spelled from a fork can be spelled from
// the spot that has that fork, so `add_detours` gives the spot those forks too.
fn Tracks.step(self, from: [Size], byte: u8, edit meter: Meter) -> List<Size> {
  claim if succeeds { leads(@spots, from, [byte], result) }

  var onward = List<Size>()
  for done, at in from {
    invariant every earlier in from[..done] { has_stepped(@spots, earlier, byte, onward) }

    meter.spend_looks(looks_per_spot + @spots[at].forks.size)
    if @spots[at].next == byte { onward.push(at + 1) }
    for fork in @spots[at].forks {
      if @spots[fork].next == byte { onward.push(fork + 1) }
    }
  }

  meter.spend_looks(looks_per_spot * onward.size)
  onward.sort()
  onward.dedup()
  onward
}

pub fn Target.is_said(self, draft: Draft) -> Bool {
  draft.matched == @sentence.size and draft.stray.is_empty()
}

// About how much work `after` does for a change, apart from copying the draft's stray bytes.
pub fn Target.looks_for(self, change: Change) -> Int {
  @longest_ending + match change {
    :nothing | :space => 0
    :word(text) | :prefix(text) | :suffix(text) => text.size
    :endings(swaps) => swaps.sum(swap => 1 + swap.from.size + swap.to.size)
  }
}

pub fn Target.after(self, draft: Draft, change: Change) -> Draft {
  start = max(draft.matched - @longest_ending - 1, 0)
  var tail = concat([@sentence[start..draft.matched], draft.stray])
  splice = change.splice(tail, draft.is_open)
  tail.truncate(tail.size - splice.dropped)
  tail.extend(splice.added)

  var same = 0
  while same < tail.size and @sentence.get(start + same) == tail[same] { same += 1 }
  Draft { matched: start + same, stray: tail[same..], is_open: splice.is_open }
}

// Whether the tracks show that only undo could lead from the draft to the sentence.
pub fn Target.rules_out(self, draft: Draft, edit meter: Meter) -> Bool {
  claim if succeeds and result { @tracks is some(laid) and laid.is_dead_end(draft) }

  tracks = @tracks else return false
  if draft.stray.is_empty() { return false }
  tracks.follow(tracks.reached[draft.matched], draft.stray, edit meter).is_empty()
}

// After any of the changes, in any order, the search takes its draft for the sentence exactly if a
// real message says it. So no draft is dropped on the way to the sentence. It fails only if the
// budget is spent.
pub fn drafts_follow_the_words(
  sentence: Str,
  changes: [Change],
  pressed: [Change],
  budget: Budget,
) -> Bool {
  require pressed.all(change => changes.has(change))

  claim if succeeds { result }

  target = Target(sentence, changes, budget)
  var message = Message.new(PageId(0)), draft: Draft? = Draft {}, meter = Meter(budget)
  for change in pressed {
    invariant if draft is some(kept) {
      target.holds(kept, message.words) and kept.is_open == message.is_open
    } else {
      target.tracks is some(tracks) and not can_spell(tracks.spots, 0, message.words)
    }

    if target.tracks is some(tracks) {
      proof hopeless_for_good(tracks.spots, message.words, message.is_open, change)
    }

    if draft is some(kept) {
      proof draft_keeps_up(target, kept, message.words, change)
      next = target.after(kept, change)
      draft = if target.rules_out(next, edit meter) { none } else { next }
    }

    message.act(change, :close)
  }

  (draft is some(last) and target.is_said(last)) == (message.words == sentence.bytes)
}
