// The rules that a user relies on, stated of the calls that they can import. `read`'s own
// claims say that it does what `decode` does with its samples, so these rules hold of it too.

import ./disk { max_wheels }
import ./meterwheels { Exposure, Optics, Reading, Refusal, Thresholds, WheelCount, decode, read }
import ./misfit { are_distant, fits_best, value_count }
import ./sensing { views_of }

// No answer from the optics makes `read` panic. The claim can't go on `read` itself, where it would
// cover each program's provider too, and the simulator panics on purpose.
pub fn read_never_panics(wheels: WheelCount, thresholds: Thresholds) -> Reading fails Refusal
    uses Optics {
  claim never panics

  read(wheels, thresholds)
}

// Rule 2. If distant readings fit equally well, none is given.
pub proof fn distant_ties_are_refused(
  exposures: [Exposure],
  thresholds: Thresholds,
  a: Int,
  b: Int,
) {
  require 1 <= exposures.size <= max_wheels

  spec views = views_of(exposures, thresholds)

  require fits_best(views, a), fits_best(views, b), are_distant(a, b, value_count(exposures.size))

  claim decode(exposures, thresholds) fails
}
