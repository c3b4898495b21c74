// The rules that a user relies on, stated of the calls that they can import.

import ./meterwheels { Optics, Reading, Refusal, Thresholds, WheelCount, read }

// No answer from the optics makes `read` panic. The claim can't go on `read` itself, where it would
// cover each program's provider too, and the simulator panics on purpose.
pub fn read_never_panics(wheels: WheelCount, thresholds: Thresholds) -> Reading fails Refusal
    uses Optics {
  claim never panics

  read(wheels, thresholds)
}
