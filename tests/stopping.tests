// A panic cuts a read short. A program that carries on after one, as a server does, has to switch
// the optics off itself, and this is the way that README.md gives.

import meterwheels { Levels, Optics, Wheel, read }
import sim
import tasks

// The hardware, whose state outlasts a read that panics.
shared port Pins = Board { set_power, set_lamps, switch_all_off, count_call, is_off }

type Board { is_powered: Bool = false, lit: Set<Wheel> = Set(), calls: Int = 0 }

fn Board.set_power(edit self, is_on: Bool) { @is_powered = is_on }
fn Board.is_off(self) -> Bool { not @is_powered and @lit.is_empty() }

fn Board.set_lamps(edit self, wheel: Wheel, is_on: Bool) {
  if is_on { @lit.add(wheel) } else { @lit.swap_remove(wheel) }
}

fn Board.switch_all_off(edit self) {
  @lit.clear()
  @is_powered = false
}

fn Board.count_call(edit self) -> Int {
  @calls += 1
  @calls
}

// Its driver, which panics at one of its samples.
shared type Driver { panicking: Int }

Driver is Optics {
  fn power_on(self) { Pins.set_power(true) }
  fn power_off(self) { Pins.set_power(false) }
  fn lamps_on(self, wheel: Wheel) { Pins.set_lamps(wheel, true) }
  fn lamps_off(self, wheel: Wheel) { Pins.set_lamps(wheel, false) }

  fn sample(self, _wheel: Wheel) -> Levels? {
    if Pins.count_call() == @panicking { panic("the bus is stuck") }
    [0; 7]
  }
}

unique type Shutoff {} cleanup Pins.switch_all_off()

test "a caller's cleanup leaves the lamps and the power off after a panic" with Pins = Board {} {
  sim.allow_panics(1)
  with Optics = Driver { panicking: each(1..=9) } {
    expect tasks.isolated(() => {
      _shutoff = Shutoff {}
      read(2)
    }) fails tasks.StopReport { .. }
  }

  expect Pins.is_off()
}
