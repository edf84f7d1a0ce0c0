// Runs the driver as an importer would, and judges it by what really happens in the battery.

import cellchain { Monitor }
import random
import cellchain/protocol { Bus, CellCount }
import cellchain/simulator { Battery }
import ./sites { Event, Level, Site, is_stuck, small_site }

fn expect_true_reading(battery: Battery, cell: cellchain.Cell, millivolts: Int, actual: F64) {
  wires = battery.chips[cell.chip].wires
  if not wires[cell.channel..cell.channel + 2].has(:broken) {
    expect (F64(millivolts) - actual).abs() < 1.0
  } else if wires.has(:sound) {
    // An input between dead cells has no room to swing, so no test current can show that its wire
    // is broken.
    expect actual < 500.0 and millivolts < 500
  } else {
    // With no sound wire to compare it to, a small swing can be missed. That takes a ruined cell.
    expect actual < 2000.0 and millivolts < 2000
  }
}

fn expect_no_harm(site: Site, battery: Battery, monitor: Monitor, may_charge: Bool) {
  expect battery.neighbor_clashes == 0
  limits = site.chemistry.limits
  voltages = battery.cells.map(cell => cell.millivolts)
  if may_charge {
    expect voltages.all(it => F64(limits.lowest - 1) < it < F64(limits.highest + 1))
  }

  for i, cell in monitor.cells {
    if is_stuck(battery, i) {
      expect cell.reading is :invalid(:stuck_resistor | :not_paused | :no_answer)
    } else {
      expect cell.reading != :invalid(:stuck_resistor)
    }

    if cell.reading is :valid(millivolts) {
      expect_true_reading(battery, cell, millivolts, sites.expected_reading(battery, i))
    }

    if not cell.is_draining { continue }
    chip = battery.chips[cell.chip]
    expect voltages.any(other => other < voltages[i])
    expect chip.celsius < 70.0 and not chip.has_broken_thermometer
    on_board = battery.draining().filter(other => monitor.cells[other].chip == cell.chip)
    milliwatts = on_board.sum(other => voltages[other].powi(2) / 33_000.0)
    expect milliwatts <= F64(site.board_milliwatts)
  }

  // Unless the chain couldn't be paused, only what this scan chose is switched on.
  if monitor.cells.any(cell => cell.reading is :valid(_)) {
    expect battery.draining().all(i => monitor.cells[i].is_draining or is_stuck(battery, i))
  }
}

// Returns whether charging is allowed.
fn scan_and_judge(site: Site, edit battery: Battery, edit monitor: Monitor) -> Bool {
  spoiled_before = battery.spoiled_conversions
  may_charge = with Bus = edit battery {
    monitor.scan()
    monitor.charging() is :allowed_until(_)
  }

  // Only a stuck resistor on a silent chip can spoil a conversion, and then nothing is decided.
  // It's named if the chip answers after the measuring.
  if battery.spoiled_conversions > spoiled_before {
    stuck = battery.draining()
    expect not stuck.is_empty()
    expect stuck.all(i => is_stuck(battery, i))
    expect stuck.all(i => monitor.cells[i].reading is :invalid(:no_answer | :stuck_resistor))
    expect not may_charge and monitor.cells.all(cell => not cell.is_draining)
  }

  expect_no_harm(site, battery, monitor, may_charge)
  may_charge
}

fn run_faults(site: Site, steps: [(Event, Level)], seed: Int) {
  var battery = site.unbalanced_battery(seed)
  var monitor = with Bus = edit battery { site.new_monitor() }
  for (event, delay) in steps {
    site.inflict(event, edit battery)
    if event is :restart_program {
      monitor = with Bus = edit battery { site.new_monitor() }
    }

    _ = scan_and_judge(site, edit battery, edit monitor)
    battery.pass_time(100ms * delay)
  }

  site.inflict(:repair, edit battery)
  expect scan_and_judge(site, edit battery, edit monitor)
}

test "no run of faults does harm, and the driver recovers" (
  site: Site,
  steps: List<(Event, Level)>,
  seed: Int,
) {
  run_faults(site, steps, seed)

  // Faults meet each other more often in a small battery.
  run_faults(small_site, steps, seed)
}

// The program makes or cancels a request before some of the scans.
fn run_faults_with_requests(site: Site, steps: [(Event, Level)], seed: Int) {
  limits = site.chemistry.limits
  var battery = site.unbalanced_battery(seed), rng = random.new(seed)
  site.inflict(:switch_load(rng.below(16)), edit battery)
  var monitor = with Bus = edit battery { site.new_monitor() }
  var standing: cellchain.DrainRequest? = none
  for (event, delay) in steps {
    site.inflict(if rng.chance(0.3) { :repair } else { event }, edit battery)
    if rng.chance(0.5) {
      (cell, target) = (rng.below(battery.cells.size), limits.highest - rng.below(600))
      monitor.request_drain(cell, target)
      standing = cellchain.DrainRequest { cell, target }
    } else if rng.chance(0.2) {
      monitor.cancel_drain_request()
      standing = none
    }

    _ = scan_and_judge(site, edit battery, edit monitor)
    if standing is some(request) and monitor.cells[request.cell].reading is :valid(millivolts) {
      if millivolts <= request.target { standing = none }
    }

    expect monitor.drain_request == standing
    for at, cell in monitor.cells {
      if cell.is_draining and at != standing?.cell {
        expect cell.reading is :valid(millivolts) and millivolts > limits.drain_above
      }
    }

    battery.pass_time(100ms * delay)
  }
}

test "a request to drain does no harm, whatever faults it meets" (
  site: Site,
  steps: List<(Event, Level)>,
  seed: Int,
) {
  run_faults_with_requests(site, steps, seed)
  run_faults_with_requests(small_site, steps, seed)
}

test "a living cell that wasn't listed is never charged, whatever its chip's wires do" (
  site: Site,
  seed: Int,
) {
  var battery = site.unbalanced_battery(seed), rng = random.new(seed), listed = site
  chip = site.layout.find_where(cell_count => cell_count > 1) else return
  listed.layout[chip] = 1 + rng.below(site.layout[chip] - 1)
  for _ in 0..10 {
    for at, edit wire in battery.chips[chip].wires {
      // Most of the listed cells' wires are left sound, so that they seldom stop the charger.
      is_sound = rng.chance(if at <= listed.layout[chip] { 0.9 } else { 0.3 })
      wire = if is_sound { :sound } else if rng.chance(0.7) { :broken } else { :loose(50_000.0) }
    }

    with Bus = edit battery {
      for _ in 0..2 {
        var monitor = listed.new_monitor()
        monitor.scan()
        expect monitor.charging() is :refused(_) and monitor.cells.all(it => not it.is_draining)
      }
    }
  }
}

test "a noisy bus does no harm, and seldom stops the charger" {
  var battery = small_site.unbalanced_battery(1), allowed = 0
  battery.noise = 0.01
  var monitor = with Bus = edit battery { small_site.new_monitor() }
  for _ in 0..2000 {
    allowed += Int(scan_and_judge(small_site, edit battery, edit monitor))
    battery.pass_time(1s)
  }

  expect allowed >= 1980
}

test "a battery in a hot room comes into balance, and its lowest cell loses nothing" {
  var battery = small_site.unbalanced_battery(1), hottest = 0.0
  battery.air_celsius = 55.0
  for edit cell in battery.cells { cell.amp_hours = 0.1 }
  var monitor = with Bus = edit battery { small_site.new_monitor() }
  for _ in 0..5000 {
    with Bus = edit battery { monitor.scan() }
    battery.pass_time(1s)
    for chip in battery.chips { hottest = max(hottest, chip.celsius) }
  }

  expect battery.cells.all(cell => 3450.0 <= cell.millivolts < 3466.0)
  expect battery.cells[1].millivolts == 3450.0 and battery.draining() == []
  expect 56.0 < hottest < 70.0
}

test "two dead cells with a broken wire between them are both found dead" {
  var battery = small_site.unbalanced_battery(0)
  battery.cells[5].millivolts = 1.0
  battery.cells[6].millivolts = 0.0
  battery.chips[1].wires[2] = :broken
  with Bus = edit battery {
    var monitor = small_site.new_monitor()
    for _ in 0..2 { monitor.scan() }
    expect monitor.diagnose()[5..7] == [:dead, :dead] and monitor.charging() is :refused(_)
  }
}

test "however bad a chip's wires are, they don't make a good cell look bad" (seed: Int) {
  var rng = random.new(seed)
  for _ in 0..50 {
    cells_per_chip: List<CellCount> = [rng.below(12) + 1]
    millivolts = 2500 + rng.below(1150)
    var battery = Battery(cells_per_chip, F64(millivolts))
    sound_share = rng.float() / 2.0
    for edit wire in battery.chips[0].wires {
      if rng.chance(sound_share) { continue }
      wire = if rng.chance(0.5) { :broken } else { :loose(10.0.pow(3.0 + 2.5 * rng.float())) }
    }

    with Bus = edit battery {
      var monitor = Site { ..small_site, layout: cells_per_chip }.new_monitor()
      for _ in 0..2 { monitor.scan() }
      expect monitor.cells.all(
        cell => cell.reading is :invalid(_) or cell.reading == :valid(millivolts)
      )
    }
  }
}

test "ruined cells are found even if none of their chip's wires is sound" {
  var battery = small_site.unbalanced_battery(0)
  battery.cells[4].millivolts = 0.0
  battery.cells[5].millivolts = 500.0
  battery.chips[1].wires = [:broken, :broken, :loose(2756.0), :loose(5262.0)]
  with Bus = edit battery {
    var monitor = small_site.new_monitor()
    monitor.scan()
    expect monitor.diagnose()[4..6] == [:dead, :weak] and monitor.charging() is :refused(_)
  }
}

test "a cell that's run down until it reverses is found dead, and no wire is blamed" {
  var battery = Battery([4], 3300.0)
  battery.cells[1].amp_hours = 5.0
  battery.charging_amps = -10.0
  battery.pass_time(2h)
  expect battery.cells[1].millivolts == -700.0
  with Bus = edit battery {
    var monitor = Site { ..small_site, layout: [4] }.new_monitor()
    monitor.scan()
    expect monitor.diagnose() == [:good, :dead, :good, :good]
  }
}
