// How the models of the search judge efforts. It doesn't call `Measure.rank` or `Request.allows`,
// so a slip in those can't hide here too.
import ./request { Measure, Request }
import ./session { Effort }

pub fn in_order_of(least: Measure, effort: Effort) -> (Int, Int) {
  if least is :waiting {
    (effort.waiting, effort.presses)
  } else {
    (effort.presses, effort.waiting)
  }
}

// The easiest of the efforts that are within the request's limits.
pub fn easiest_allowed(efforts: [Effort], request: Request) -> Effort? {
  allowed = efforts.filter(effort => {
    effort.presses <= (request.max_presses else effort.presses)
      and effort.waiting <= (request.max_waiting else effort.waiting)
  })

  allowed.min_by(effort => in_order_of(request.least, effort))
}
