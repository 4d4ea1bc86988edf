// Compares a survey's outcomes with those on an earlier board.
import ./search { Measure }
import ./survey { Outcome, Row, Tally }

// The report prints these names.
pub type Verdict = unsure | easier | harder | same | gained | lost | neither

pub fn verdict(now: Outcome, before: Outcome, least: Measure) -> Verdict {
  if now.ran_out_of_budget() or before.ran_out_of_budget() { return :unsure }
  match (now, before) {
    (:planned(new), :planned(earlier)) => {
      (new_rank, earlier_rank) = (least.rank(new.effort()), least.rank(earlier.effort()))
      if new_rank < earlier_rank {
        :easier
      } else if new_rank > earlier_rank {
        :harder
      } else {
        :same
      }
    }
    (:planned(_), _) => :gained
    (_, :planned(_)) => :lost
    else => :neither
  }
}

pub data Totals { now: Tally = Tally {}, before: Tally = Tally {} }

// Weighs only the sentences whose easiest way is known on both boards.
pub fn totals(rows: [Row]) -> Totals {
  var both = Totals {}
  for row in rows {
    (:planned(new), some(:planned(earlier))) = (row.outcome, row.before) else continue
    if new.is_easiest and earlier.is_easiest {
      both.now.add(row.sentence.count, new.effort())
      both.before.add(row.sentence.count, earlier.effort())
    }
  }

  both
}
