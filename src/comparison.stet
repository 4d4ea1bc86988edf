// Compares a survey's outcomes with those on an earlier board.
import ./request { Measure }
import ./survey { Outcome, Row, Tally, weighed_presses, weighed_waiting }

// The report prints these names.
pub type Verdict = unsure | easier | harder | same | gained | lost | neither

spec fn has_easiest(outcome: Outcome?) -> Bool {
  outcome is some(:planned(plan)) and plan.is_easiest
}

// Whether the first of two plans takes less effort. It doesn't use the search's ranks.
spec fn takes_less(a: Outcome, b: Outcome, least: Measure) -> Bool {
  presses = weighed_presses(1, a) - weighed_presses(1, b)
  waiting = weighed_waiting(1, a) - weighed_waiting(1, b)
  match least {
    :waiting => waiting < 0 or (waiting == 0 and presses < 0)
    :presses => presses < 0 or (presses == 0 and waiting < 0)
  }
}

pub fn verdict(now: Outcome, before: Outcome, least: Measure) -> Verdict {
  // Any verdict but `unsure` rests on two searches that finished.
  claim (result is :easier | :harder | :same) == (has_easiest(now) and has_easiest(before))
  claim (result is :gained) == (has_easiest(now) and before is :refused)
  claim (result is :lost) == (now is :refused and has_easiest(before))
  claim (result is :neither) == (now is :refused and before is :refused)
  claim if result is :easier | :harder | :same {
    (result is :easier) == takes_less(now, before, least)
      and (result is :harder) == takes_less(before, now, least)
  }

  if now.ran_out_of_budget() or before.ran_out_of_budget() { return :unsure }
  match (now, before) {
    (:planned(new), :planned(earlier)) => {
      (new_rank, earlier_rank) = (least.rank(new.effort()), least.rank(earlier.effort()))
      if new_rank < earlier_rank {
        :easier
      } else if new_rank > earlier_rank {
        :harder
      } else {
        :same
      }
    }
    (:planned(_), _) => :gained
    (_, :planned(_)) => :lost
    else => :neither
  }
}

pub data Totals { now: Tally = Tally {}, before: Tally = Tally {} }

spec fn compared_count(row: Row) -> Int {
  if has_easiest(row.outcome) and has_easiest(row.before) { row.sentence.count } else { 0 }
}

spec fn is_surely_easier(row: Row, least: Measure) -> Bool {
  before = row.before else return false
  has_easiest(row.outcome) and has_easiest(before) and takes_less(row.outcome, before, least)
}

// Weighs only the sentences whose easiest way is known on both boards.
pub fn totals(rows: [Row]) -> Totals {
  claim result.now.times == rows.sum(row => compared_count(row))
  claim result.now.presses == rows.sum(row => weighed_presses(compared_count(row), row.outcome))
  claim result.now.waiting == rows.sum(row => weighed_waiting(compared_count(row), row.outcome))
  claim result.before.presses == rows.sum(row => weighed_presses(compared_count(row), row.before))
  claim result.before.waiting == rows.sum(row => weighed_waiting(compared_count(row), row.before))

  // Whatever was lost or given up on, the board only looks better if a sentence really got easier.
  claim if result.now.presses < result.before.presses {
    any row in rows { is_surely_easier(row, :presses) }
  }

  claim if result.now.waiting < result.before.waiting {
    any row in rows { is_surely_easier(row, :waiting) }
  }

  var both = Totals {}
  for row in rows {
    (:planned(new), some(:planned(earlier))) = (row.outcome, row.before) else continue
    if new.is_easiest and earlier.is_easiest {
      both.now.add(row.sentence.count, new.effort())
      both.before.add(row.sentence.count, earlier.effort())
    }
  }

  both
}
