// Plans each sentence of a list, and weighs the efforts by how often the sentences are said.
import ./board { Board }
import ./plan { propose }
import ./scanning { Millis }
import ./search { Request }
import ./sentences { Count, Sentence }
import ./session { Effort }

// `is_easiest` is false if the budget ran out before every easier way had been ruled out.
pub data Plan { presses: List<Millis>, is_easiest: Bool }

pub fn Plan.effort(self) -> Effort {
  Effort { presses: @presses.size, waiting: @presses.last() else 0 }
}

// Only `gave_up` leaves open whether the board can say the sentence.
pub type Outcome = planned(Plan) | refused | gave_up

pub fn Outcome.ran_out_of_budget(self) -> Bool {
  match self {
    :planned(planned) => not planned.is_easiest
    :refused => false
    :gave_up => true
  }
}

pub fn outcome_of(board: Board, request: Request) -> Outcome {
  proposal = propose(board, request) catch failure {
    return match failure.reason {
      :impossible | :over_limits => :refused
      :out_of_budget => :gave_up
    }
  }

  :planned(Plan { presses: proposal.presses(), is_easiest: proposal.is_easiest })
}

// `before` is the outcome on an earlier board, if one was given.
pub data Row { sentence: Sentence, outcome: Outcome, before: Outcome? }

// How often something is done, and the effort of all those times. A long list on a slow board can
// add up to more than an Int holds.
pub data Tally { times: i128 = 0, presses: i128 = 0, waiting: i128 = 0 }

pub fn Tally.add(edit self, count: Count, effort: Effort) {
  @times += count
  @presses += i128(count) * effort.presses
  @waiting += i128(count) * effort.waiting
}

// The sentences that have a plan, each weighed by its count.
pub fn total(rows: [Row]) -> Tally {
  var tally = Tally {}
  for row in rows {
    if row.outcome is :planned(planned) { tally.add(row.sentence.count, planned.effort()) }
  }

  tally
}
