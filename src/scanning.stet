// Where the highlight is at a given time. Every time is in milliseconds.
//
// Scanning starts again at each press that selects something: in the group that it selected, or
// else at the top of the page.

pub const hour = 3_600_000

pub type Step = Int where 1 <= it <= hour
pub type Delay = Int where 0 <= it <= hour
pub type Rounds = Int where it >= 1
pub type Millis = Int where it >= 0

pub data Timing {
  step: Step,  // how long each choice is highlighted
  delay: Delay,  // how long the person takes to press after seeing a choice
  rounds: Rounds,  // how often a group is scanned before the highlight goes back to the page
  linger: Rounds? = none,  // how often a temporary page is scanned before it closes by itself
}

// A choice of the group that's being scanned, or else of the page, counted from 0.
pub data Highlight { is_in_group: Bool, position: Size }

pub spec data Light { is_in_group: Bool, position: Int, rounds_done: Int }

// The highlight as the person sees it, one move at a time.
pub spec fn light_after(moves: Int, rounds: Int, group_size: Int, page_size: Int) -> Light {
  if moves <= 0 {
    return Light { is_in_group: group_size > 0, position: 0, rounds_done: 0 }
  }

  light = light_after(moves - 1, rounds, group_size, page_size)
  size = if light.is_in_group { group_size } else { page_size }
  if light.position + 1 < size { return Light { ..light, position: light.position + 1 } }
  if light.is_in_group and light.rounds_done + 1 >= rounds {
    return Light { is_in_group: false, position: 0, rounds_done: 0 }
  }

  Light { ..light, position: 0, rounds_done: light.rounds_done + 1 }
}

// Returns what a press selects, `elapsed` after scanning started, or none if it's too soon to be a
// reaction to this scan. `group_size` is 0 if scanning started at the top of the page.
pub fn Timing.selected(self, elapsed: Millis, group_size: Size, page_size: Size) -> Highlight? {
  require page_size > 0

  claim (result is none) == (elapsed < @delay)
  claim if result is some(highlight) {
    light = light_after((elapsed - @delay) / @step, @rounds, group_size, page_size)
    highlight.is_in_group == light.is_in_group and highlight.position == light.position
  }

  // No press selects a choice that isn't there.
  claim if result is some(highlight) {
    highlight.position < if highlight.is_in_group { group_size } else { page_size }
  }

  if elapsed < @delay { return none }
  moves = (elapsed - @delay) / @step
  proof light_in_closed_form(moves, @rounds, group_size, page_size)
  if group_size > 0 and moves / group_size < @rounds {
    return Highlight { is_in_group: true, position: moves % group_size }
  }

  Highlight { is_in_group: false, position: (moves - @rounds * group_size) % page_size }
}

proof fn light_in_closed_form(moves: Int, rounds: Int, group_size: Int, page_size: Int) {
  require moves >= 0, rounds >= 1, group_size >= 0, page_size >= 1

  spec light = light_after(moves, rounds, group_size, page_size)
  claim light.rounds_done >= 0 and light.position >= 0
  claim if light.is_in_group {
    light.position < group_size
      and light.rounds_done < rounds
      and moves == light.rounds_done * group_size + light.position
  } else {
    light.position < page_size
      and moves == rounds * group_size + light.rounds_done * page_size + light.position
  }

  if moves > 0 {
    light_in_closed_form(moves - 1, rounds, group_size, page_size)
  }
}

// Returns how long after scanning starts to press for a choice. It aims for the middle of the
// highlight, since a person can't hit its first millisecond.
pub fn Timing.aim(self, position: Size) -> Millis { @delay + position * @step + @step / 2 }

// An aimed press selects its choice, even if it's early or late by anything under half a step.
pub proof fn aim_has_a_margin(
  timing: Timing,
  wanted: Highlight,
  group: Size,
  page: Size,
  at: Millis,
) {
  require page > 0, wanted.is_in_group == (group > 0)
  require wanted.position < if group > 0 { group } else { page }
  require -timing.step < 2 * (at - timing.aim(wanted.position)) < timing.step

  claim timing.selected(at, group, page) == wanted
}
