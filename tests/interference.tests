// Runs the driver on a battery that's feeding an inverter, or has a wire that opens for an instant.

import cellchain { Diagnosis, Reading }
import random
import cellchain/protocol { CellCount, Command }
import cellchain/simulator { Battery }
import ./batteries { one_chip }
import ./sites
import ./trials { Flicker, Ripple, Trial, most_conversions }

fn good(count: Size) -> List<Diagnosis> { List.filled(count, :good) }

fn expect_always_good(layout: [CellCount], ripple: Ripple) {
  var trial = Trial(Battery(layout, 3300.0), ripple)
  for _ in 0..1000 {
    expect trial.scan()
    expect trial.monitor.diagnose() == good(layout.sum())
  }
}

test "an inverter's ripple doesn't stop the charger, or get a wire blamed" {
  expect_always_good([8, 8], Ripple { millivolts: 30.0 })
}

test "the worst ripple doesn't stop the charger or get a wire blamed, on a short or long chain" {
  set_time_limit(120s)
  ripple = Ripple { millivolts: 50.0, hertz: each(99.0, 100.0, 101.0) }
  expect_always_good([4], ripple)
  expect_always_good(List<CellCount>.filled(16, 12), ripple)
}

test "bad wires are named through the ripple, and no others" {
  var battery = Battery([8, 8], 3300.0), expected = good(16)
  battery.chips[0].wires[3] = :broken
  battery.chips[1].wires[5] = :loose(3000.0)
  expected[2] = :unmeasured(:bad_wire(:sound, :broken))
  expected[3] = :unmeasured(:bad_wire(:broken, :sound))
  expected[12] = :unmeasured(:bad_wire(:sound, :loose))
  expected[13] = :unmeasured(:bad_wire(:loose, :sound))
  var trial = Trial(battery, Ripple { millivolts: 50.0 })
  for _ in 0..1000 {
    expect not trial.scan()
    expect trial.monitor.diagnose() == expected
  }
}

// Each chip has wires that are good enough, or one that has to be named. The cells stay within
// their limits.
fn draw_battery(edit rng: random.Rng) -> Battery {
  layout = List<CellCount>.filled_by(1 + rng.below(16), _ => 1 + rng.below(12))
  var battery = Battery(layout, 0.0)
  for edit cell in battery.cells { cell.millivolts = F64(2550 + rng.below(1051)) }
  has_bad_wires = rng.chance(0.5)
  for edit chip in battery.chips {
    if has_bad_wires and rng.chance(0.5) {
      at = rng.below(chip.wires.size)
      chip.wires[at] = if rng.chance(0.5) { :broken } else { :loose(F64(3000 + rng.below(4000))) }
    } else {
      for edit wire in chip.wires { wire = :loose(F64(100 * rng.below(11))) }
    }
  }

  battery
}

// Conversions that have to be tried again spread a scan out in time.
fn expect_no_difference(ripple: Ripple, edit rng: random.Rng) {
  var battery = draw_battery(edit rng)
  for command in [Command.measure, :pull_up, :pull_down] {
    battery.chips[0].commands_to_miss.grow_by(rng.below(3), command)
  }

  var quiet = Trial(battery), rippled = Trial(battery, ripple, seed: rng.below(1_000_000))
  if rng.chance(0.5) { rippled.rig.lateness = 300us }
  for _ in 0..3 {
    expect rippled.scan() == quiet.scan()
    expect rippled.monitor.diagnose() == quiet.monitor.diagnose()
    for at, cell in rippled.monitor.cells {
      :valid(millivolts) = cell.reading else continue
      error = F64(millivolts) - rippled.rig.battery.cells[at].millivolts
      expect error.abs() < ripple.millivolts + 1.0
    }
  }
}

test "an ordinary inverter changes no verdict, whatever the chain and its wires" (seed: Int) {
  var rng = random.new(seed)
  ripple = Ripple { millivolts: F64(rng.below(51)), hertz: 99.0 + F64(rng.below(21)) / 10.0 }
  expect_no_difference(ripple, edit rng)
}

test "a ripple of 12 mV changes no verdict, at any frequency" (seed: Int) {
  var rng = random.new(seed)
  expect_no_difference(Ripple { millivolts: 12.0, hertz: 1000.0 * rng.float() }, edit rng)
}

test "a cell that the ripple carries across its limit doesn't cast doubt on its wires" {
  var battery = Battery([4], 3500.0)
  battery.cells[2].millivolts = 3650.0
  var trial = Trial(battery, Ripple { millivolts: 50.0, hertz: each(99.0, 101.0) })
  for _ in 0..200 {
    may_charge = trial.scan()
    expect trial.monitor.cells.all(cell => cell.reading is :valid(_))
    expect may_charge == (trial.monitor.diagnose()[2] is not :overcharged)
    expect trial.rig.battery.draining().has(2)
  }
}

// A wire that opens as one scan ends is still displaced when the next begins.
fn after_any_scan(take battery: Battery, wire: Size) -> Trial {
  var trial = Trial(battery)
  if each(true, false) {
    _ = trial.scan(Flicker { wire, conversion: each(0..most_conversions) })
  } else {
    _ = trial.scan()
  }

  trial
}

test "a wire that's open for one conversion doesn't get the lowest cell drained" {
  var battery = one_chip([3450, 3450, 3445, 3450])
  battery.chips[0].wires[2] = :loose(200.0)
  var trial = after_any_scan(battery, wire: 2)
  _ = trial.scan(Flicker { wire: 2, conversion: each(0..5) })
  expect trial.rig.battery.draining() == []
}

test "a wire that's open for one conversion doesn't get an overcharged cell charged" {
  var battery = one_chip([3600, 3600, 3600, 3680])
  battery.chips[0].wires[4] = :loose(400.0)
  var trial = after_any_scan(battery, wire: 4)
  expect not trial.scan(Flicker { wire: 4, conversion: each(0..5) })
}

test "a battery with steady wires of a kilohm is charged and balanced" {
  voltages = [3450, 3450, 3445, 3500]
  var battery = one_chip(voltages)
  for wire in [2, 4] { battery.chips[0].wires[wire] = :loose(1000.0) }
  var trial = Trial(battery)
  for _ in 0..2 {
    expect trial.scan()
    expect trial.monitor.cells.map(cell => cell.reading) == voltages.map(it => Reading.valid(it))
    expect trial.monitor.diagnose() == good(4) and trial.rig.battery.draining() == [3]
  }
}

// The cells lie close to each other and to a limit, where a millivolt can turn a decision.
fn draw_close_battery(edit rng: random.Rng) -> Battery {
  var battery = Battery(List<CellCount>.filled_by(1 + rng.below(3), _ => 1 + rng.below(5)), 0.0)
  spread = 1 + rng.below(40)
  lowest = [2500, 3500, 3650][rng.below(3)] - rng.below(2 * spread)
  for edit cell in battery.cells { cell.millivolts = F64(lowest + rng.below(spread)) }
  for edit chip in battery.chips {
    for edit wire in chip.wires {
      if rng.chance(0.7) { wire = :loose(F64(rng.below(10 << rng.below(9)))) }
    }
  }

  battery
}

test "no one conversion with an open wire gets a cell harmed, in any battery" (seed: Int) {
  var rng = random.new(seed)
  for _ in 0..10 {
    size = if rng.chance(0.7) { 0.0 } else { F64(rng.below(51)) }
    ripple = Ripple { millivolts: size, hertz: 99.0 + 2.0 * rng.float() }
    var trial = Trial(draw_close_battery(edit rng), ripple, seed)
    chip = rng.below(trial.rig.battery.chips.size)
    wire = rng.below(trial.rig.battery.chips[chip].wires.size)
    for _ in 0..10 {
      if rng.chance(0.2) {
        trial.rig.battery.chips[chip].commands_to_miss.push(:measure)
      }

      may_charge = trial.scan(Flicker { chip, wire, conversion: rng.below(5) })
      voltages = trial.rig.battery.cells.map(cell => cell.millivolts.round())
      if may_charge {
        expect voltages.all(it => 2500.0 - size <= it <= 3650.0 + size)
      }

      for at in trial.rig.battery.draining() { expect voltages.any(other => other < voltages[at]) }
    }
  }
}

test "no one conversion with an open wire gets the lowest cell drained on request" (seed: Int) {
  var rng = random.new(seed)
  for _ in 0..10 {
    var trial = Trial(draw_close_battery(edit rng))
    at = rng.below(trial.monitor.cells.size)
    cell = trial.monitor.cells[at]
    for _ in 0..10 {
      trial.monitor.request_drain(at, target: 2500)
      wire = cell.channel + rng.below(2)
      _ = trial.scan(Flicker { chip: cell.chip, wire, conversion: rng.below(5) })
      voltages = trial.rig.battery.cells.map(it => it.millivolts.round())
      for drained in trial.rig.battery.draining() {
        expect voltages.any(other => other < voltages[drained])
      }
    }
  }
}

// Scans once, and then again with a wire of a kilohm open for one conversion.
fn expect_flicker_moves_nothing(take battery: Battery, wire: Size, steady: Diagnosis) {
  battery.chips[0].wires[wire] = :loose(1000.0)
  var trial = after_any_scan(battery, wire)
  _ = trial.scan(Flicker { wire, conversion: each(0..most_conversions) })
  for at, cell in trial.monitor.cells {
    :valid(millivolts) = cell.reading else continue
    expect (F64(millivolts) - sites.expected_reading(trial.rig.battery, at)).abs() <= 25.0
  }

  _ = trial.scan()
  expect trial.monitor.cells[wire].reading is :valid(millivolts)
    and F64(millivolts) == trial.rig.battery.cells[wire].millivolts
  expect trial.monitor.diagnose()[wire] == steady
}

test "beside a broken wire, a flickering one doesn't get a weak cell called good" {
  var battery = one_chip([3300, 3100, 3300, 3300])
  battery.chips[0].wires[0] = :broken
  expect_flicker_moves_nothing(battery, wire: 1, steady: :weak)
}

test "beside a bad wire, a flickering one doesn't get a good cell called overcharged" {
  var battery = one_chip([3600, 3600, 3600, 3600])
  battery.chips[0].wires[1] = each(simulator.Wire.broken, :loose(3000.0))
  expect_flicker_moves_nothing(battery, wire: 2, steady: :good)
}

test "beside a dead cell, a flickering wire doesn't get a weak cell called good" {
  expect_flicker_moves_nothing(one_chip([3300, 100, 3100, 3300]), wire: 2, steady: :weak)
}

// Any of its wires may be bad, and any of its cells dead or off the scale, but one that powers it.
fn draw_faulty_chip(edit rng: random.Rng) -> Battery {
  var battery = Battery([2 + rng.below(1 + rng.below(11))], 3300.0)
  spared = rng.below(battery.cells.size)
  for at, edit cell in battery.cells {
    if at == spared or rng.chance(0.6) { continue }
    cell.millivolts =
      F64([0, 100, rng.below(200), rng.below(600), 4800 + rng.below(400)][rng.below(5)])
  }

  for edit wire in battery.chips[0].wires {
    wire = match rng.below(10) {
      0 => :broken
      1 => :loose(F64(10 * rng.below(1000)))
      2..=4 => :loose(F64(10 * rng.below(101)))
      else => :sound
    }
  }

  battery
}

// README.md allows 25 mV, and 50 more for each kilohm in an end wire beside the flickering one.
fn allowed_error(wires: [simulator.Wire], flickering: Size) -> F64 {
  ends = [0, wires.size - 1].filter(end => (end - flickering).abs() == 1)
  25.0 + ends.sum(end => if wires[end] is :loose(ohms) { ohms / 20.0 } else { 0.0 })
}

test "whatever else is wrong with a chip, a flicker moves no reading by over 25 mV" (seed: Int) {
  var rng = random.new(seed)
  for _ in 0..20 {
    var battery = draw_faulty_chip(edit rng)
    wire = 1 + rng.below(battery.cells.size - 1)
    battery.chips[0].wires[wire] = :loose(F64(10 * rng.below(230)))
    wires = copy battery.chips[0].wires
    ripple = Ripple { millivolts: if rng.chance(0.8) { 0.0 } else { 50.0 } }
    var trial = Trial(battery, ripple, seed)
    for _ in 0..6 {
      conversion = if rng.chance(0.5) { 0 } else { rng.below(most_conversions) }
      _ = trial.scan(if rng.chance(0.93) { Flicker { wire, conversion } } else { none })
      for at, cell in trial.monitor.cells {
        :valid(millivolts) = cell.reading else continue

        // A wire that stays broken can be missed beside a ruined cell, as README.md says.
        if wires[at..at + 2].has(:broken) { continue }
        error = F64(millivolts) - sites.expected_reading(trial.rig.battery, at)
        expect error.abs() < allowed_error(wires, wire) + ripple.millivolts + 0.6
      }
    }
  }
}

// Its last wire has a kilohm, so the test currents can't vouch for its last cell.
fn chip_with_blind_spot() -> Battery {
  var battery = one_chip([3300, 3300, 3100, 3300])
  battery.chips[0].wires[0] = :broken
  battery.chips[0].wires[4] = :loose(1000.0)
  battery
}

test "with no flicker, a chip that's measured again keeps its readings, ripple or not" {
  var trial = Trial(chip_with_blind_spot(), Ripple { millivolts: each(0.0, 50.0), hertz: 99.0 })
  for _ in 0..100 {
    // The retries let the ripple slip by over 25 mV between the two plain conversions.
    trial.rig.battery.chips[0].commands_to_miss = [:pull_up, :pull_up, :pull_down, :pull_down]
    _ = trial.scan()
    expect trial.rig.conversions == 10 and trial.monitor.diagnose()[1..] == [:good, :weak, :good]
  }
}

test "two dead cells with a wire that has just broken between them are still judged" {
  var battery = one_chip([3300, 100, 100, 3300])
  battery.chips[0].wires[2] = :broken
  var trial = Trial(battery)
  _ = trial.scan()
  expect trial.monitor.diagnose() == [:good, :dead, :dead, :good]
}

test "beside a cell that's off the scale, a flicker can't pass for a wire that stays broken" {
  var battery = one_chip([5200, 0, 3300])
  battery.chips[0].wires[2] = :loose(1000.0)
  expect_flicker_moves_nothing(battery, wire: 1, steady: :dead)
}
