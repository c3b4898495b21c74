// Compares an account with a slow, plain one that lists every value that fits, and that leaves a
// sensor out by saturating it in the simulator.

import random
import ./disk { Sensor, Wheel }
import ./meterwheels { read }
import ./plain { values_that_fit }
import ./sensing { View }
import ./simulator { Meter }
import ./tests/meters { break_a_sensor, worn }

type Missed = slot | solid_disk
type Outcome = billed(Visit) | refused(Refusal) | rejected(TallyError)

data PlainAccount {
  tally: Tally,
  allowances: List<Int> = [],
  aside: Map<(Wheel, Sensor), Missed> = Map(),
}

fn saturating(take meter: Meter, sensors: [(Wheel, Sensor)]) -> Meter {
  for sensor in sensors { meter.faults[sensor] = :saturated }
  meter
}

// The last is the second look at the lowest wheel.
fn looks_at(take meter: Meter) -> List<View> {
  wheels = meter.wheels
  looks = with Optics = take meter { burst(wheels) } catch _ { panic("every wheel answers") }
  looks[..wheels + 1].map(look => look.view(Thresholds {}))
}

fn first_look(meter: Meter) -> List<View> { looks_at(meter)[..meter.wheels] }

fn lowest_wheel_moves(meter: Meter) -> Bool {
  looks = looks_at(meter)
  (first, second) = (looks[0], looks[meter.wheels])
  var flipped = 0
  for sensor in 0..7 {
    if first.is_open(sensor) and second.is_blocked(sensor) { flipped += 1 }
    if first.is_blocked(sensor) and second.is_open(sensor) { flipped += 1 }
  }

  flipped >= 2
}

fn accepts(take tally: Tally, value: Int, limit: Size) -> Bool {
  _ = tally.record(value, limit) catch _ { return false }
  true
}

fn PlainAccount.fitting(self, meter: Meter, left_out: [(Wheel, Sensor)], limit: Size) -> List<Int> {
  values = values_that_fit(first_look(saturating(meter, left_out)))
  values.filter(value => accepts(@tally, value, limit))
}

fn PlainAccount.learn(edit self, meter: Meter, limit: Size) {
  left_out = @aside.keys()
  if lowest_wheel_moves(saturating(meter, left_out)) { return }
  views = first_look(meter)
  fits_nothing = values_that_fit(first_look(saturating(meter, left_out))).is_empty()
  var explanations = List<((Wheel, Sensor), Missed, List<Int>)>()
  for wheel, view in views {
    for index in 0..7 {
      sensor: (Wheel, Sensor) = (wheel, index)
      (sees_slot, sees_disk) = ((view.open >> index) % 2 == 1, (view.blocked >> index) % 2 == 1)
      if @aside.get(sensor) is some(missed) {
        if not (if missed == :slot { sees_slot } else { sees_disk }) { continue }
        others = left_out.filter(other => other != sensor)
        if not @fitting(meter, others, limit).is_empty() { _ = @aside.swap_remove(sensor) }
      } else if fits_nothing {
        values = @fitting(meter, left_out + [sensor], limit)
        missed: Missed = if sees_disk { :slot } else { :solid_disk }
        if not values.is_empty() { explanations.push((sensor, missed, values)) }
      }
    }
  }

  if explanations is [(sensor, missed, values)] and values.all(value => value % 10 is 1..=7) {
    @aside[sensor] = missed
  }
}

fn PlainAccount.visit(edit self, meter: Meter, allowance: Size) -> Outcome {
  @allowances.push(allowance)
  limit = min(3 + @allowances.sum(), 10.pow(meter.wheels) / 2)
  reading = with Optics = saturating(meter, @aside.keys()) { read(meter.wheels) } catch refusal {
    if refusal.reason == :ambiguous { @learn(meter, limit) }
    return :refused(refusal)
  }

  fitting = values_that_fit(first_look(saturating(meter, @aside.keys())))
  @learn(meter, limit)
  if not fitting.has(reading.value) {
    return :refused(Refusal { reason: :contradicted, suspects: reading.suspects })
  }

  added = @tally.record(reading.value, limit) catch error { return :rejected(error) }
  @allowances.clear()
  :billed(Visit { reading, added })
}

// Lists every value that the dial could have shown. It returns none for a refusal.
fn PlainAccount.enter(edit self, digits: Int, left_off: Int) -> Int? {
  if digits < 0 or not (0 <= left_off < @tally.wheels) { return none }
  turn = 10.pow(@tally.wheels)
  shown = List.filled_by(turn, value => value).filter(value => value / 10.pow(left_off) == digits)
  entered = try shown.first()
  last = @tally.billed_to
  var added = 0
  if not shown.has(last) and not shown.has((last - 1).floor_mod(turn)) {
    while (last + added) % turn != entered { added += 1 }
    if 2 * added >= turn { return none }
    @tally = Tally(@tally.wheels, entered, @tally.total + added) catch _ { panic("it was shown") }
  }

  @allowances = [shown.size - 1]
  added
}

fn outcome_of(edit account: Account, take meter: Meter, allowance: Size) -> Outcome {
  with Optics = take meter { :billed(account.visit(allowance)) } catch error {
    match error {
      Refusal(refusal) => :refused(refusal)
      TallyError(rejection) => :rejected(rejection)
    }
  }
}

// Changes a meter as the time between two calls might, and returns the water that passed.
fn let_time_pass(edit rng: random.Rng, edit meter: Meter) -> Int {
  if rng.chance(0.15) { meter.faults.clear() }
  if rng.chance(0.25) { break_a_sensor(edit rng, edit meter) }
  meter.flow = if rng.chance(0.2) { rng.below(20) } else { 0 }
  if rng.chance(0.1) { meter.flow = rng.between(-100, 100) }

  turn = 10.pow(meter.wheels)
  passed = if rng.chance(0.3) { rng.between(-300, 200) } else { rng.below(turn * 30) }
  meter.water += passed
  passed
}

// An entry's digits and the wheels left off, which are mostly true to the dial.
fn written_down(edit rng: random.Rng, meter: Meter) -> (Int, Int) {
  (wheels, turn) = (meter.wheels, 10.pow(meter.wheels))
  left_off = if rng.chance(0.2) { rng.between(-1, wheels + 1) } else { rng.below(wheels) }
  seen = meter.water.floor_div(100).floor_mod(turn) / 10.pow(max(left_off, 0))
  (if rng.chance(0.2) { rng.between(-1, turn) } else { seen }, left_off)
}

test "an account agrees with the plain version through faults, entries and saving" (seed: u32) {
  entry_share = each(0.0, 0.5)
  var rng = random.new(seed)
  wheels = rng.between(1, 4)
  turn = 10.pow(wheels)
  start = rng.below(turn)
  var meter = worn(edit rng, wheels, start * 100), account = Account(wheels, start)
  var plain = PlainAccount { tally: Tally(wheels, start) }
  for _ in 0..60 {
    passed = let_time_pass(edit rng, edit meter)
    if rng.chance(entry_share) {
      (digits, left_off) = written_down(edit rng, meter)
      added: Int? = account.enter(digits, left_off) catch _ { none }
      expect added == plain.enter(digits, left_off)
    } else {
      any_allowance = rng.below(if rng.chance(0.5) { turn } else { turn / 4 })
      allowance = if rng.chance(0.4) { any_allowance } else { passed.abs() / 100 }
      expect outcome_of(edit account, meter, allowance) == plain.visit(meter, allowance)
    }

    expect account.tally.billed_to == plain.tally.billed_to
    expect account.tally.total == plain.tally.total
    expect account.allowed == min(plain.allowances.sum(), turn / 2)
    expect account.set_aside().list()
      == plain.aside.keys().map(((w, s)) => (Int(w), Int(s))).sorted()
    account = Account.from_saved(account.saved())
  }
}
