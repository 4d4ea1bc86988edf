// Where the highlight is at a given time. Every time is in milliseconds.
//
// Scanning starts again at each press that selects something: in the group that it selected, or
// else at the top of the page.

pub const hour = 3_600_000

pub type Step = Int where 1 <= it <= hour
pub type Delay = Int where 0 <= it <= hour
pub type Rounds = Int where it >= 1
pub type Millis = Int where it >= 0

pub data Timing {
  step: Step,  // how long each choice is highlighted
  delay: Delay,  // how long the person takes to press after seeing a choice
  rounds: Rounds,  // how often a group is scanned before the highlight goes back to the page
  linger: Rounds? = none,  // how often a temporary page is scanned before it closes by itself
}

// What a scan goes through, in this order: the group that was selected, the page that's showing,
// and the page that's covered by it, if it's a temporary one that closes by itself.
pub type Stage = group | page | covered

// How many choices each stage has. `group` is 0 if scanning started at the top of the page, and
// `covered` is 0 if the page isn't a temporary one.
pub data Sizes { group: Size = 0, page: Size, covered: Size = 0 }

spec fn Sizes.at(self, stage: Stage) -> Int {
  match stage {
    :group => @group
    :page => @page
    :covered => @covered
  }
}

// A choice of one stage, counted from 0.
pub data Highlight { stage: Stage, position: Size }

pub spec data Light { stage: Stage, position: Int, rounds_done: Int }

// The highlight as the person sees it, one move at a time.
pub spec fn light_after(moves: Int, timing: Timing, sizes: Sizes) -> Light {
  if moves <= 0 {
    return Light {
      stage: if sizes.group > 0 { :group } else { :page },
      position: 0,
      rounds_done: 0,
    }
  }

  light = light_after(moves - 1, timing, sizes)
  if light.position + 1 < sizes.at(light.stage) {
    return Light { ..light, position: light.position + 1 }
  }

  rounds_done = light.rounds_done + 1
  if light.stage is :group and rounds_done >= timing.rounds {
    return Light { stage: :page, position: 0, rounds_done: 0 }
  }

  is_on_temporary = light.stage is :page and sizes.covered > 0
  if is_on_temporary and timing.linger is some(linger) and rounds_done >= linger {
    return Light { stage: :covered, position: 0, rounds_done: 0 }
  }

  Light { ..light, position: 0, rounds_done }
}

// Returns what a press selects, `elapsed` after scanning started, or none if it's too soon to be a
// reaction to this scan.
pub fn Timing.selected(self, elapsed: Millis, sizes: Sizes) -> Highlight? {
  require sizes.page > 0

  claim (result is none) == (elapsed < @delay)
  claim if result is some(highlight) {
    light = light_after((elapsed - @delay) / @step, self, sizes)
    highlight.stage == light.stage and highlight.position == light.position
  }

  // No press selects a choice that isn't there.
  claim if result is some(highlight) { highlight.position < sizes.at(highlight.stage) }

  if elapsed < @delay { return none }
  moves = (elapsed - @delay) / @step
  proof light_in_closed_form(moves, self, sizes)
  if sizes.group > 0 and moves / sizes.group < @rounds {
    return Highlight { stage: :group, position: moves % sizes.group }
  }

  on_page = moves - @rounds * sizes.group
  if sizes.covered > 0 and @linger is some(linger) and on_page / sizes.page >= linger {
    return Highlight { stage: :covered, position: (on_page - linger * sizes.page) % sizes.covered }
  }

  Highlight { stage: :page, position: on_page % sizes.page }
}

proof fn light_in_closed_form(moves: Int, timing: Timing, sizes: Sizes) {
  require moves >= 0, sizes.page >= 1

  spec light = light_after(moves, timing, sizes)
  spec in_stage = light.rounds_done * sizes.at(light.stage) + light.position
  claim light.rounds_done >= 0 and 0 <= light.position < sizes.at(light.stage)
  claim match light.stage {
    :group => light.rounds_done < timing.rounds and moves == in_stage
    :page => moves == timing.rounds * sizes.group + in_stage
      and if sizes.covered > 0 and timing.linger is some(linger) { light.rounds_done < linger }
    :covered => timing.linger is some(linger)
      and moves == timing.rounds * sizes.group + linger * sizes.page + in_stage
  }

  if moves > 0 { light_in_closed_form(moves - 1, timing, sizes) }
}

// Returns how long after scanning starts to press for a choice. It aims for the middle of the
// highlight, since a person can't hit its first millisecond.
pub fn Timing.aim(self, position: Size) -> Millis { @delay + position * @step + @step / 2 }

// An aimed press selects its choice, even if it's early or late by anything under half a step.
pub proof fn aim_has_a_margin(timing: Timing, wanted: Highlight, sizes: Sizes, at: Millis) {
  require sizes.page > 0, wanted.stage == if sizes.group > 0 { :group } else { :page }
  require wanted.position < sizes.at(wanted.stage)
  require -timing.step < 2 * (at - timing.aim(wanted.position)) < timing.step

  claim timing.selected(at, sizes) == wanted
}

// Returns how long a temporary page stays if it's left alone. That's none if it stays for good, or
// beyond the latest time that a press can have.
pub fn Timing.closes_after(self, page_size: Size) -> Millis? {
  claim if @linger is some(linger) and linger * page_size * @step <= Int.max_value() {
    result is some(wait) and wait == linger * page_size * @step
  } else {
    result is none
  }

  moves = try (try @linger).checked_mul(page_size)
  try moves.checked_mul(@step)
}

// Once a page has closed by itself, presses select what they would in a new scan of the page that
// it covered. So they can be aimed in the same way.
pub proof fn closing_starts_a_scan(timing: Timing, sizes: Sizes, wait: Millis, later: Millis) {
  require sizes.group == 0, sizes.page > 0, sizes.covered > 0
  require timing.closes_after(sizes.page) == wait
  require later >= timing.delay, wait + later <= Int.max_value()

  claim timing.selected(later, Sizes { page: sizes.covered }) is some(fresh)
    and timing.selected(wait + later, sizes) == Highlight { ..fresh, stage: :covered }
}
