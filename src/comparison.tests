import ./plan { Plan }
import ./scanning { Millis }
import ./sentences { Sentence }

fn sure(presses: [Millis]) -> Outcome { :planned(Plan { presses, is_easiest: true }) }
fn hurried(presses: [Millis]) -> Outcome { :planned(Plan { presses, is_easiest: false }) }

test verdict {
  sure([1, 2]), sure([3]), :waiting    => :easier
  sure([1, 2]), sure([3]), :presses    => :harder
  sure([1, 3]), sure([3]), :waiting    => :harder
  sure([2]), sure([3]), :presses       => :easier
  sure([1, 3]), sure([2, 3]), :waiting => :same
  sure([1]), :refused, :waiting        => :gained
  :refused, sure([1]), :waiting        => :lost
  :refused, :refused, :waiting         => :neither
}

test "if either search ran out of budget, the sentence is unsure and isn't weighed" {
  cut_short = each(Outcome.gave_up, hurried([2]))
  other = each(Outcome.gave_up, hurried([2]), Outcome.refused, sure([1]), sure([2]), sure([3]))
  (outcome, before) = each((cut_short, other), (other, cut_short))
  expect verdict(outcome, before, each(Measure.all)) == :unsure
  expect totals([Row { sentence: Sentence { text: "a", count: 2 }, outcome, before }]) == Totals {}
}
