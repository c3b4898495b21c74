// The sensors that a technician should look at, as the driver reports them to its callers.

import ./disk { Sensor, Wheel, max_wheels, sensors_per_wheel }
import ./sensors { SensorSet, no_sensors }

pub type Suspects { internal readonly sensors: SensorSet }

pub Suspects is Equal

pub const no_suspects = Suspects { sensors: no_sensors }

internal fn Suspects.new(sensors: SensorSet) -> Suspects { Suspects { sensors } }

pub fn Suspects.is_empty(self) -> Bool { @sensors.is_empty() }

pub fn Suspects.has(self, wheel: Wheel, sensor: Sensor) -> Bool { @sensors.has(wheel, sensor) }

// Each suspect's wheel and sensor, from the lowest wheel up.
pub fn Suspects.list(self) -> List<(Int, Int)> {
  var found = List<(Int, Int)>()
  for wheel in 0..max_wheels {
    for sensor in 0..sensors_per_wheel {
      if @has(wheel, sensor) { found.push((wheel, sensor)) }
    }
  }

  found
}

pub Suspects is Shown {
  fn text(self) -> Text {
    if @is_empty() { return "none" }
    @list().map(((wheel, sensor)) => "wheel {wheel} sensor {sensor}").join(", ")
  }
}
