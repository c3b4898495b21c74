// A simulated meter that provides the Optics port. It has gears with play, beams that a slot's edge
// can cut in half, stray light, noise and faulty sensors. It panics if it's driven wrongly.

pub module

import random
import ./disk { Sensor, Wheel, WheelCount, max_wheels, sectors_per_turn, sensors_per_wheel, slots }
import ./meterwheels { Levels, Optics }

// Water and angles are both in hundredths of a count, so a wheel turns 100 for each digit.
const digit = 100
const sector = 25

// How far a wheel is ahead of the one that carries it. The driver is made for up to a fifth of a
// digit either way.
pub type Play = Int where -20 <= it <= 20

pub type Fault =
  | dead_lamp   // Or dirt in the beam. The sensor always seems to face solid disk.
  | weak_lamp   // It gives half its light.
  | light_leak  // The lamp's light gets round the disk, so the sensor always seems to face a slot.
  | saturated
  | stuck_half_lit  // It gets half of the lamp's light wherever the disk stands.
  | inverted        // It takes a slot for solid disk, and solid disk for a slot.

pub type Meter {
  pub readonly wheels: WheelCount,
  pub water: Int,  // All that has passed. It keeps growing when the register rolls over.
  pub play: [Play; max_wheels] = [0; max_wheels],  // Wheel 0's isn't used.
  pub flow: Int = 0,  // The water that passes during each sample.
  pub stray_light: u16 = 100,
  pub noise: u16 = 40,  // The most that's added to a level at random.
  pub faults: Map<(Wheel, Sensor), Fault> = Map(),
  rng: random.Rng,
  is_powered: Bool = false,
  lit_wheel: Wheel? = none,
}

// The water is in hundredths of a count, so 199_50 is halfway from 199 to 200.
pub fn Meter.new(wheels: WheelCount, water: Int, seed: Int = 0) -> Meter {
  Meter { wheels, water, rng: random.new(seed) }
}

// How far a wheel has turned in all. It moves the next only on its way from 9 to 0.
fn Meter.angle(self, wheel: Wheel) -> Int {
  var angle = @water
  for above in 1..=wheel {
    driving = angle + @play[above]
    angle =
      driving.floor_div(10 * digit) * digit + max(driving.floor_mod(10 * digit) - 9 * digit, 0)
  }

  angle
}

// A beam is five hundredths of a digit wide, and each fifth of it that meets a slot adds to the
// level.
const beam_width = 5
const lamp_level = 2000
const ceiling = 4095

fn light_through(angle: Int, sensor: Sensor) -> Int {
  var level = 0
  for ray in angle - beam_width / 2..=angle + beam_width / 2 {
    tracks = slots[(ray + sector / 2).floor_div(sector).floor_mod(sectors_per_turn)]
    if (tracks >> sensor) % 2 == 1 { level += lamp_level / beam_width }
  }

  level
}

fn Meter.level(edit self, wheel: Wheel, angle: Int, sensor: Sensor) -> u16 {
  from_lamp = match @faults.get((wheel, sensor)) {
    none => light_through(angle, sensor)
    some(:dead_lamp) => 0
    some(:weak_lamp) => light_through(angle, sensor) / 2
    some(:light_leak) => lamp_level
    some(:saturated) => return ceiling
    some(:stuck_half_lit) => lamp_level / 2
    some(:inverted) => lamp_level - light_through(angle, sensor)
  }

  in_dark = @stray_light + @rng.between(0, @noise)
  u16(min(if @lit_wheel == wheel { in_dark + from_lamp } else { in_dark }, ceiling))
}

pub Meter is Optics {
  fn power_on(edit self) {
    if @is_powered { panic("the power is already on") }
    @is_powered = true
  }

  fn power_off(edit self) {
    if @lit_wheel is not none { panic("a wheel was left lit") }
    @is_powered = false
  }

  fn lamps_on(edit self, wheel: Wheel) {
    if not @is_powered { panic("there's no power for the lamps") }
    if @lit_wheel is not none { panic("the supply can only light one wheel") }
    @lit_wheel = wheel
  }

  fn lamps_off(edit self, wheel: Wheel) {
    if @lit_wheel != wheel { panic("that wheel isn't lit") }
    @lit_wheel = none
  }

  fn sample(edit self, wheel: Wheel) -> Levels? {
    if not @is_powered { panic("there's no power for the sensors") }
    if wheel >= @wheels { return none }
    angle = @angle(wheel)
    @water += @flow
    var levels: Levels = [0; sensors_per_wheel]
    for sensor in 0..sensors_per_wheel { levels[sensor] = @level(wheel, angle, sensor) }
    levels
  }
}
