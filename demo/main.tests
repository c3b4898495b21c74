import system { FakeLog, FakeStdout }

test "the demo bills the water that passed" {
  var stdout = FakeStdout.new()
  code = with Console = edit stdout, Log = FakeLog.new() { main() }
  expect code == 0
  expect stdout.out.utf8_lossy() == """
    All six wheels are between 9 and 0.
      reads 999999, adds 19, suspects: none
    The lowest has reached 0, and the top one has barely left 9.
      reads 000000, adds 1, suspects: none
    A lamp dies on the thousands wheel.
      reads 003172, adds 3172, suspects: wheel 3 sensor 3
    It's replaced, but dirt makes that wheel's 3 look as much like a 6.
      not billed: distant readings fit equally well (suspects: wheel 3 sensor 1, wheel 3 sensor 2)
    The wheel is cleaned.
      reads 003250, adds 78, suspects: none
    3270 gallons were billed, and 3270 passed.

    """
}
