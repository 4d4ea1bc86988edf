// Counts the search's work against its budget.
//
// A budget is in *steps*, of which trying a button is one, and that bounds the search's memory. But
// a step takes longer on a board with long texts or many endings. So to bound the time, each step
// also brings an allowance of *looks*. A look is about the work of comparing a byte.

pub type Budget = Int where it >= 0

// With this many, the steps run out first even on a board with a hundred endings.
const looks_per_step = 500

pub data Spent {}

pub type Meter { steps_left: Int, looks_left: i128 }

pub fn Meter.new(budget: Budget) -> Meter {
  Meter { steps_left: budget, looks_left: i128(budget) * looks_per_step }
}

pub fn Meter.spend_steps(edit self, steps: Int) {
  if steps > @steps_left { fail Spent {} }
  @steps_left -= steps
}

pub fn Meter.spend_looks(edit self, looks: Int) {
  if looks > @looks_left { fail Spent {} }
  @looks_left -= looks
}
