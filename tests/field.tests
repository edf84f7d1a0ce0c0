// Runs the driver as an importer would, and judges it by what really happens in the battery.

import cellchain { Heat, Monitor }
import random
import cellchain/protocol { Bus, CellCount, Command }
import cellchain/simulator { Battery, Wire }

const layout: List<CellCount> = [4, 3, 1]
const heat: Heat = Heat { resistor_ohms: 33, board_milliwatts: 850 }

type Place = Int where 0 <= it < 8
type ChipPlace = Int where 0 <= it < 3
type Level = Int where 0 <= it <= 30

type Event =
  | drift(Place, Level)
  | set_cell(Place, protocol.Millivolts)
  | loosen_wire(ChipPlace, u8, u16)
  | break_wire(ChipPlace, u8)
  | miss(ChipPlace, Command, Level)
  | reset_chip(ChipPlace)
  | heat_board(ChipPlace, u8)
  | cut_cable(ChipPlace)
  | add_noise(Level)
  | restart_program
  | repair

fn Battery.set_wire(edit self, chip: ChipPlace, number: u8, wire: Wire) {
  @chips[chip].wires[number % (layout[chip] + 1)] = wire
}

fn Battery.suffer(edit self, event: Event) {
  match event {
    :drift(cell, level) => @cells[cell].millivolts = F64(3380 + 10 * level)
    :set_cell(cell, millivolts) => @cells[cell].millivolts = F64(millivolts)
    :loosen_wire(chip, number, ohms) => @set_wire(chip, number, :loose(F64(ohms)))
    :break_wire(chip, number) => @set_wire(chip, number, :broken)
    :miss(chip, command, level) => @chips[chip].commands_to_miss.grow_by(level % 5, command)
    :reset_chip(chip) => @chips[chip].reset()
    :heat_board(chip, celsius) => @chips[chip].celsius = F64(celsius)
    :cut_cable(chip) => @cut_after = chip
    :add_noise(level) => @noise = F64(level) / 100.0
    :restart_program => {}
    :repair => @repair()
  }
}

fn Battery.repair(edit self) {
  @cut_after = none
  @noise = 0.0
  for edit chip in @chips {
    chip.wires.fill(:sound)
    chip.commands_to_miss.clear()
  }

  for edit cell in @cells { cell.millivolts = cell.millivolts.clamp(3380.0, 3640.0) }
}

fn unbalanced_battery(seed: Int) -> Battery {
  var battery = Battery(layout, 3450.0, seed)
  for cell in [0, 2, 3, 4, 6, 7] { battery.cells[cell].millivolts = 3550.0 + F64(cell) }
  battery
}

fn expect_true_reading(battery: Battery, cell: cellchain.Cell, millivolts: Int, actual: F64) {
  wires = battery.chips[cell.chip].wires
  if not wires[cell.channel..cell.channel + 2].has(:broken) {
    expect (F64(millivolts) - actual).abs() < 1.0
  } else if wires.has(:sound) {
    // An input between dead cells has no room to swing, so no test current can show that its wire
    // is broken.
    expect actual < 500.0 and millivolts < 500
  } else {
    // With no sound wire to compare it to, a small swing can be missed. That takes a ruined cell.
    expect actual < 2000.0 and millivolts < 2000
  }
}

fn expect_no_harm(battery: Battery, monitor: Monitor, may_charge: Bool) {
  expect battery.spoiled_conversions == 0 and battery.neighbor_clashes == 0
  voltages = battery.cells.map(cell => cell.millivolts)
  if may_charge { expect voltages.all(it => 2499.0 < it < 3651.0) }
  for i, cell in monitor.cells {
    if cell.reading is :valid(millivolts) {
      expect_true_reading(battery, cell, millivolts, voltages[i])
    }

    if not cell.is_draining { continue }
    expect voltages.any(other => other < voltages[i])
    expect battery.chips[cell.chip].celsius < 70.0
    on_board = battery.draining().filter(other => monitor.cells[other].chip == cell.chip)
    expect on_board.sum(other => (voltages[other] / 1000.0).powi(2) / 33.0) <= 0.85
  }

  // Unless the chain couldn't be paused, only what this scan chose is on.
  if monitor.cells.any(cell => cell.reading is :valid(_)) {
    expect battery.draining().all(i => monitor.cells[i].is_draining)
  }
}

test "no run of faults does harm, and the driver recovers" (
  steps: List<(Event, Level)>,
  seed: Int,
) {
  var battery = unbalanced_battery(seed)
  var monitor = with Bus = edit battery { Monitor(layout, cellchain.lifepo4, heat) }
  for (event, delay) in steps {
    battery.suffer(event)
    may_charge = with Bus = edit battery {
      if event is :restart_program { monitor = Monitor(layout, cellchain.lifepo4, heat) }
      monitor.scan()
      monitor.charging() is :allowed_until(_)
    }

    expect_no_harm(battery, monitor, may_charge)
    battery.pass_time(100ms * delay)
  }

  battery.repair()
  with Bus = edit battery {
    monitor.scan()
    expect monitor.charging() is :allowed_until(_)
  }
}

test "a noisy bus does no harm, and seldom stops the charger" {
  var battery = unbalanced_battery(1), allowed = 0
  battery.noise = 0.01
  var monitor = with Bus = edit battery { Monitor(layout, cellchain.lifepo4, heat) }
  for _ in 0..2000 {
    may_charge = with Bus = edit battery {
      monitor.scan()
      monitor.charging() is :allowed_until(_)
    }

    expect_no_harm(battery, monitor, may_charge)
    allowed += Int(may_charge)
    battery.pass_time(1s)
  }

  expect allowed >= 1980
}

test "a battery in a hot room comes into balance, and its lowest cell loses nothing" {
  var battery = unbalanced_battery(1), hottest = 0.0
  battery.air_celsius = 55.0
  for edit cell in battery.cells { cell.amp_hours = 0.1 }
  var monitor = with Bus = edit battery { Monitor(layout, cellchain.lifepo4, heat) }
  for _ in 0..5000 {
    with Bus = edit battery { monitor.scan() }
    battery.pass_time(1s)
    for chip in battery.chips { hottest = max(hottest, chip.celsius) }
  }

  expect battery.cells.all(cell => 3450.0 <= cell.millivolts < 3466.0)
  expect battery.cells[1].millivolts == 3450.0 and battery.draining() == []
  expect 56.0 < hottest < 70.0
}

test "two dead cells with a broken wire between them are both found dead" {
  var battery = unbalanced_battery(0)
  battery.cells[5].millivolts = 1.0
  battery.cells[6].millivolts = 0.0
  battery.chips[1].wires[2] = :broken
  with Bus = edit battery {
    var monitor = Monitor(layout, cellchain.lifepo4, heat)
    for _ in 0..2 { monitor.scan() }
    expect monitor.diagnose()[5..7] == [:dead, :dead] and monitor.charging() is :refused(_)
  }
}

test "however bad a chip's wires are, they don't make a good cell look bad" (seed: Int) {
  var rng = random.new(seed)
  for _ in 0..50 {
    cells_per_chip: List<CellCount> = [rng.below(12) + 1]
    millivolts = 2500 + rng.below(1150)
    var battery = Battery(cells_per_chip, F64(millivolts))
    sound_share = rng.float() / 2.0
    for edit wire in battery.chips[0].wires {
      if rng.chance(sound_share) { continue }
      wire = if rng.chance(0.5) { :broken } else { :loose(10.0.pow(3.0 + 2.5 * rng.float())) }
    }

    with Bus = edit battery {
      var monitor = Monitor(cells_per_chip, cellchain.lifepo4, heat)
      for _ in 0..2 { monitor.scan() }
      expect monitor.cells.all(
        cell => cell.reading is :invalid(_) or cell.reading == :valid(millivolts)
      )
    }
  }
}

test "ruined cells are found even if none of their chip's wires is sound" {
  var battery = unbalanced_battery(0)
  battery.cells[4].millivolts = 0.0
  battery.cells[5].millivolts = 500.0
  battery.chips[1].wires = [:broken, :broken, :loose(2756.0), :loose(5262.0)]
  with Bus = edit battery {
    var monitor = Monitor(layout, cellchain.lifepo4, heat)
    monitor.scan()
    expect monitor.diagnose()[4..6] == [:dead, :weak] and monitor.charging() is :refused(_)
  }
}
