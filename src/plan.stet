// The answer to a request for a sentence: a plan, or the reason why none was found.
import ./scanning { Millis }
import ./session { Effort }

// Presses that say the sentence. `is_easiest` is false if the budget ran out before every easier
// way had been ruled out.
pub data Plan { presses: List<Millis>, is_easiest: Bool }

pub fn Plan.effort(self) -> Effort {
  Effort { presses: @presses.size, waiting: @presses.last() else 0 }
}

// Why the search ended without a way. Only `out_of_budget` leaves open whether there is one.
pub type Reason =
  | unwritten(Char)  // No button writes this character of the sentence.
  | impossible
  | over_limits
  | out_of_budget

// `reached` is how many bytes of the sentence the search managed to say.
pub data NotFound { reason: Reason, reached: Size }
