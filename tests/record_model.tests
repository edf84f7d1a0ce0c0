// Compares the service record with a plain model, and with what really happens in the battery.

import cellchain { Monitor, Wire }
import random
import cellchain/protocol { Bus, CellCount, Command }
import cellchain/simulator { Battery }
import ./trials { Flicker, Ripple, Trial, most_conversions }

// A wire is known by its chip and its number.
type Model {
  marked: Set<Int> = Set(),
  last_readings: Map<Int, Int> = Map(),
  gaps: Map<Int, Int> = Map(),
  spells: Map<(Int, Int), Int> = Map(),
  ongoing: Set<(Int, Int)> = Set(),
  ever_broken: Set<(Int, Int)> = Set(),
}

// The latest scan's two plain conversions, as they crossed the bus.
fn Trial.plain_conversions(self) -> List<List<Int>> {
  transfers = @rig.transfers
  test_start = transfers.find_where(it => it.0 == Command.pull_up.code) else panic("no wire test")
  [transfers[..test_start], transfers[test_start..]].map(part => {
    (_, reply) = part.last_where(it => it.0 == Command.read_cells.code) else panic("no results")
    @monitor.cells.map(
      cell => Int(reply.load_be16(cell.chip * protocol.cell_block_size + 2 + 2 * cell.channel))
    )
  })
}

fn median(voltages: [Int]) -> Int { voltages.sorted()[voltages.size / 2] }

fn Model.note_cells(edit self, trial: Trial) {
  for at, cell in trial.monitor.cells {
    :valid(millivolts) = cell.reading else continue
    if @last_readings.get(at) is some(last) and millivolts > last + 150 { @marked.clear() }
    @last_readings[at] = millivolts
  }

  applies = trial.monitor.cells.all(cell => cell.reading is :valid(_))
    and trial.plain_conversions().all(found => found.all(it => it >= 500))
  both: List<List<Int>> = if applies { trial.plain_conversions() } else { [] }
  for at, cell in trial.monitor.cells {
    is_level = applies and both.all(it => it[at] > 3400 and it[at] >= median(it) - 15)
    is_early = applies and both.all(it => median(it) <= 3400 and it[at] < median(it) - 150)
    if is_level { @marked.add(at) }
    if is_early and @marked.has(at) {
      gap = min(median(both[0]) - both[0][at], median(both[1]) - both[1][at])
      @gaps[at] = max(gap, @gaps.get(at) else 0)
    }

    if (cell.is_draining and not is_level) or cell.reading == :invalid(:stuck_resistor) {
      @marked.swap_remove(at)
    }
  }
}

fn Model.note_wires(edit self, monitor: Monitor) {
  for at, diagnosis in monitor.diagnose() {
    cell = monitor.cells[at]
    for side in 0..2 {
      wire: (Int, Int) = (cell.chip, cell.channel + side)
      if cell.reading is :valid(_) { @ongoing.swap_remove(wire) }
      :unmeasured(:bad_wire(negative, positive)) = diagnosis else continue
      grade = [negative, positive][side]
      if grade is :broken { @ever_broken.add(wire) }
      if grade is :loose | :broken and not @ongoing.has(wire) {
        @spells.increment(wire)
        @ongoing.add(wire)
      }
    }
  }
}

fn Model.worn(self) -> List<(Int, Int)> { @gaps.map((cell, gap) => (cell, gap)).sorted() }

fn Model.bad_wires(self) -> List<(Int, Int, Int, Wire)> {
  @spells.map((wire, count) => (wire, count)).sorted().map(((wire, count)) => {
    (wire.0, wire.1, count, if @ever_broken.has(wire) { Wire.broken } else { Wire.loose })
  })
}

fn draw_layout(edit rng: random.Rng) -> List<CellCount> {
  List<CellCount>.filled_by(1 + rng.below(3), _ => [1, 2, 3, 4, 12][rng.below(5)])
}

// The cells lie close to the rules' thresholds.
fn draw_voltages(edit battery: Battery, edit rng: random.Rng) {
  level = [3300, 3400, 3401, 3500, 3600][rng.below(5)]
  for edit cell in battery.cells {
    lag = if rng.chance(0.6) {
      0
    } else {
      [-30, 15, 16, 60, 150, 151, rng.below(3200)][rng.below(7)]
    }

    cell.millivolts = F64(level - lag)
  }
}

fn mend_everything(edit battery: Battery) {
  battery.cut_after = none
  for edit chip in battery.chips { chip.wires.fill(:loose(200.0)) }
  for edit cell in battery.cells { cell.is_resistor_stuck = false }
}

// The twin has its record emptied before each scan, and has to act just the same.
fn scan_beside_twin(edit trial: Trial, edit twin: Trial, empty_record: [u8], flicker: Flicker?) {
  twin.rig = trial.rig
  twin.monitor.load_record(empty_record)
  expect trial.scan(flicker) == twin.scan(flicker)
  expect trial.monitor.cells == twin.monitor.cells
  expect trial.rig.transfers == twin.rig.transfers
  expect trial.rig.battery.draining() == twin.rig.battery.draining()
}

test "the record agrees with the model, through faults, repairs and restarts" (seed: Int) {
  var rng = random.new(seed), model = Model {}
  layout = draw_layout(edit rng)
  var trial = Trial(Battery(layout, 3500.0)), twin = Trial(Battery(layout, 3500.0))
  empty_record = trial.monitor.save_record()
  for _ in 0..60 {
    cell = rng.below(layout.sum())
    chip = rng.below(layout.size)
    wire = rng.below(layout[chip] + 1)
    if rng.chance(0.5) { mend_everything(edit trial.rig.battery) }
    match rng.below(20) {
      0 | 1 => trial.rig.battery.chips[chip].wires[wire] = :broken
      2 | 3 => trial.rig.battery.chips[chip].wires[wire] = :loose(3000.0)
      4 => trial.rig.battery.cut_after = chip
      5 => trial.rig.battery.cells[cell].is_resistor_stuck = true
      6 => trial.rig.battery.chips[chip].commands_to_miss.grow_by(rng.below(4), :measure)
      7 => {
        trial.monitor.report_cell_replaced(cell)
        model.gaps.swap_remove(cell)
        model.marked.clear()
      }
      8 => {
        trial.monitor.report_wire_mended(chip, wire)
        model.spells.swap_remove((chip, wire))
        model.ongoing.swap_remove((chip, wire))
        model.ever_broken.swap_remove((chip, wire))
      }
      9 => {
        bytes = trial.monitor.save_record()
        trial.monitor.load_record(empty_record)
        trial.monitor.load_record(bytes)
        model.marked.clear()
      }
      else => {}
    }

    draw_voltages(edit trial.rig.battery, edit rng)

    // Each of the two plain conversions may be tried twice more.
    conversion = rng.below(most_conversions + 4)
    flicker: Flicker? = if rng.chance(0.85) { Flicker { chip, wire, conversion } } else { none }
    scan_beside_twin(edit trial, edit twin, empty_record, flicker)
    model.note_cells(trial)
    model.note_wires(trial.monitor)
    expect trial.worn() == model.worn()
    expect trial.bad_wires() == model.bad_wires()
  }
}

// The cells are small, so that a resistor takes about 6 mV from one between scans.
test "cells of equal capacity are never called worn, however they're balanced" (seed: Int) {
  var rng = random.new(seed)
  layout = draw_layout(edit rng)
  var battery = Battery(layout, 0.0)
  for edit cell in battery.cells {
    lag = if rng.chance(0.7) { rng.below(20) } else { rng.below(400) }
    cell = simulator.Cell { millivolts: F64(3640 - lag), amp_hours: 0.005 }
  }

  // Such a board drains nothing, so its cells hold the median up while the others' are drained.
  for edit board in battery.chips { board.has_broken_thermometer = rng.chance(0.5) }

  chip = rng.below(layout.size)
  wire = rng.below(layout[chip] + 1)
  battery.chips[chip].wires[wire] = :loose(F64(rng.below(2000)))
  var trial = Trial(battery, Ripple { millivolts: F64(rng.below(51)) }, seed)
  for _ in 0..4 {
    for lift in [-300.0, 300.0] {
      for _ in 0..rng.below(30) {
        conversion = rng.below(most_conversions)
        _ = trial.scan(if rng.chance(0.75) { Flicker { chip, wire, conversion } } else { none })
      }

      for edit cell in trial.rig.battery.cells { cell.millivolts += lift }
    }
  }

  expect trial.worn() == []
}

test "cells of equal capacity are never called worn, whatever is drained on request" (seed: Int) {
  var rng = random.new(seed)
  var battery = Battery(draw_layout(edit rng), 0.0)
  for edit cell in battery.cells {
    lag = if rng.chance(0.7) { rng.below(20) } else { rng.below(400) }
    cell = simulator.Cell { millivolts: F64(3640 - lag), amp_hours: 0.002 }
  }

  var trial = Trial(battery, Ripple { millivolts: F64(rng.below(51)) }, seed)
  for _ in 0..4 {
    for lift in [-300.0, 300.0] {
      trial.monitor.request_drain(rng.below(trial.monitor.cells.size), 2900 + rng.below(500))
      for _ in 0..rng.below(30) { _ = trial.scan() }
      for edit cell in trial.rig.battery.cells { cell.millivolts += lift }
    }
  }

  expect trial.worn() == []
}

fn Trial.scan_with_fault(edit self, edit rng: random.Rng) {
  chip = rng.below(@rig.battery.chips.size)
  wire = rng.below(@rig.battery.chips[chip].wires.size)
  match rng.below(3) {
    0 => @rig.battery.chips[chip].wires[wire] = :broken
    1 => @rig.battery.cut_after = chip
    else => {}
  }

  _ = @scan()
  mend_everything(edit @rig.battery)
}

// A wire or the cable may be off while the agent works.
test "no cell is called worn when some are swapped for fuller ones, unreported" (seed: Int) {
  var rng = random.new(seed)
  var trial = Trial(Battery(draw_layout(edit rng), 3500.0))
  _ = trial.scan()
  level = 2600 + rng.below(700)
  trial.scan_at(List.filled(trial.monitor.cells.size, level))
  for _ in 0..rng.below(3) { trial.scan_with_fault(edit rng) }
  for edit cell in trial.rig.battery.cells {
    if rng.chance(0.6) {
      cell.millivolts = F64(level + 151 + rng.below(1 << rng.below(9)))
    }
  }

  for _ in 0..5 { trial.scan_with_fault(edit rng) }
  expect trial.worn() == []
}
