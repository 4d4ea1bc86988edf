// What a helper asks of a search: the sentence, what counts as easiest, and the limits.
import ./meter { Budget }
import ./scanning { Millis }
import ./session { Effort }

pub type Measure = waiting | presses

pub data Request {
  sentence: Text,
  budget: Budget,             // how many steps the search may take, where trying a button is a step
  least: Measure = :waiting,  // The other measure breaks ties.
  max_presses: Int? = none,
  max_waiting: Millis? = none,
}

pub fn Request.allows(self, effort: Effort) -> Bool {
  if @max_presses is some(limit) and effort.presses > limit { return false }
  if @max_waiting is some(limit) and effort.waiting > limit { return false }
  true
}

// The easier of two efforts has the lower rank.
pub fn Measure.rank(self, effort: Effort) -> (Int, Int) {
  match self {
    :waiting => (effort.waiting, effort.presses)
    :presses => (effort.presses, effort.waiting)
  }
}
