// Plans each sentence of a list, and weighs the efforts by how often the sentences are said.
import ./board { Board }
import ./checked_plan { propose }
import ./plan { NotFound, Plan }
import ./request { Request }
import ./sentences { Count, Sentence }
import ./session { Effort }
import ./times

// Only `gave_up` leaves open whether the board can say the sentence.
pub type Outcome = planned(Plan) | refused | gave_up

pub fn Outcome.ran_out_of_budget(self) -> Bool {
  match self {
    :planned(planned) => not planned.is_easiest
    :refused => false
    :gave_up => true
  }
}

pub fn outcome_of(board: Board, request: Request) -> Outcome {
  // The outcome is what the plan command gets for the same request, with the presses that it
  // prints.
  claim propose.calls.size == 1
  claim before propose(on, asked) { on == board and asked == request }
  claim (result is :planned(_)) == (propose never failed)
  claim (result is :gave_up) == (propose failed NotFound { reason: :out_of_budget, .. })
  claim every propose(_, _) returned proposed {
    result is :planned(planned)
      and planned.presses == times.parse_presses(proposed.printed)
      and planned.is_easiest == proposed.plan.is_easiest
  }

  checked = propose(board, request) catch failure {
    return match failure.reason {
      :unwritten(_) | :impossible | :over_limits => :refused
      :out_of_budget => :gave_up
    }
  }

  :planned(checked.plan)
}

// `before` is the outcome on an earlier board, if one was given.
pub data Row { sentence: Sentence, outcome: Outcome, before: Outcome? }

// How often something is done, and the effort of all those times. A long list on a slow board can
// add up to more than an Int holds.
pub data Tally { times: i128 = 0, presses: i128 = 0, waiting: i128 = 0 }

pub fn Tally.add(edit self, count: Count, effort: Effort) {
  @times += count
  @presses += i128(count) * effort.presses
  @waiting += i128(count) * effort.waiting
}

// What a sentence adds to a total, worked out from its presses alone.
pub spec fn weighed_presses(count: Int, outcome: Outcome?) -> Int {
  if outcome is some(:planned(planned)) { count * planned.presses.size } else { 0 }
}

pub spec fn weighed_waiting(count: Int, outcome: Outcome?) -> Int {
  if outcome is some(:planned(planned)) { count * (planned.presses.last() else 0) } else { 0 }
}

pub spec fn total_presses(rows: [Row]) -> Int {
  rows.sum(row => weighed_presses(row.sentence.count, row.outcome))
}

pub spec fn total_waiting(rows: [Row]) -> Int {
  rows.sum(row => weighed_waiting(row.sentence.count, row.outcome))
}

// The sentences that have a plan, each weighed by its count.
pub fn total(rows: [Row]) -> Tally {
  claim result.times
    == rows.sum(row => if row.outcome is :planned(_) { row.sentence.count } else { 0 })
  claim result.presses == total_presses(rows) and result.waiting == total_waiting(rows)

  var tally = Tally {}
  for row in rows {
    if row.outcome is :planned(planned) { tally.add(row.sentence.count, planned.effort()) }
  }

  tally
}
