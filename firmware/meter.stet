// The driver as a library for firmware that has no C library. The C side provides the Optics port.
import meterwheels

// Returns the value on a six-wheel meter, or none if the read is refused.
export fn read_value() -> Int? {
  meterwheels.read(6).value catch _ { none }
}
