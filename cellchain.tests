import sim
import tasks
import ./protocol { Millivolts }
import ./simulator { Battery }
import ./tests/batteries { one_chip, set_voltages }

const layout: List<CellCount> = [4, 3]
const heat: Heat = Heat { resistor_ohms: 33, board_milliwatts: 1300 }

with Bus = Battery(layout, 3300.0)

fn new_monitor(cells_per_chip: [CellCount] = layout) -> Monitor {
  Monitor(cells_per_chip, lifepo4, heat)
}

fn scanned(cells_per_chip: [CellCount] = layout) -> Monitor {
  var monitor = new_monitor(cells_per_chip)
  monitor.scan()
  monitor
}

fn Monitor.readings(self) -> List<Reading> { @cells.map(cell => cell.reading) }
fn valid(count: Size) -> List<Reading> { List.filled(count, :valid(3300)) }
fn invalid(count: Size, fault: Fault) -> List<Reading> { List.filled(count, :invalid(fault)) }

// Turns on a resistor of the second chip, as the program may have done before it restarted.
fn leave_a_resistor_on() {
  var request: List<u8> = [0x02, 0xc1, 0xb2, 0x00, 0x00, 0x1d, 0x0f, 0x00, 0x01, 0x0d, 0x2e]
  var reply = List<u8>()
  Bus.transfer(request, edit reply)
  expect Bus.draining() == [4]
}

test "a chain has to have a chip" { expect new_monitor([]) fails NoChips {} }

test "a scan reads each cell from its own chip and channel" {
  for i in 0..7 { Bus.cells[i].millivolts = 3000.0 + F64(i) }
  var monitor = new_monitor()
  expect monitor.readings() == invalid(7, :not_scanned)
  monitor.scan()
  for i, cell in monitor.cells {
    expect cell.chip == i / 4 and cell.channel == i % 4 and cell.reading == :valid(3000 + i)
  }
}

test "draining is stopped, and the wires recover, before anything is measured" {
  leave_a_resistor_on()
  var monitor = scanned()
  expect monitor.readings() == valid(7) and Bus.spoiled_conversions == 0
}

test "nothing is measured while a chip keeps missing the pause" {
  leave_a_resistor_on()
  Bus.chips[1].commands_to_miss = [:pause, :pause, :pause]
  var monitor = scanned()
  expect monitor.readings() == invalid(7, :not_paused) and Bus.spoiled_conversions == 0
}

test "cells before a cut are read once those beyond it must have stopped draining" {
  leave_a_resistor_on()
  Bus.cut_after = 1
  var monitor = scanned()
  expect monitor.readings() == invalid(4, :not_paused) + invalid(3, :no_answer)
  Bus.wait(protocol.drain_timeout)
  monitor.scan()
  expect monitor.readings() == valid(3) + invalid(1, :not_paused) + invalid(3, :no_answer)
  expect Bus.spoiled_conversions == 0
}

test "a stuck resistor is named, and no earlier reading outlives it" {
  var monitor = scanned()
  Bus.wait(protocol.drain_timeout)
  Bus.cells[5].is_resistor_stuck = true
  monitor.scan()
  expect monitor.readings()
    == invalid(5, :not_paused) + invalid(1, :stuck_resistor) + invalid(1, :not_paused)
}

test "a resistor that's stuck beyond a cut doesn't make the cell before it look overcharged" {
  set_voltages(edit Bus.cells, [3620, 3620, 3620, 3620, 3620, 3620, 3620])
  Bus.cells[4].is_resistor_stuck = true
  Bus.cut_after = 1
  var monitor = new_monitor()
  Bus.wait(protocol.drain_timeout)
  monitor.scan()
  expect monitor.diagnose()[..4] == [:good, :good, :good, :unmeasured(:not_paused)]
}

test "a wire that has just broken spoils the cells on both sides, and no others" {
  var monitor = scanned()
  Bus.chips[1].wires[1] = :broken
  monitor.scan()
  expect monitor.readings()
    == valid(4)
      + invalid(1, :bad_wire(:sound, :broken))
      + invalid(1, :bad_wire(:broken, :sound))
      + valid(1)

  Bus.chips[1].wires[1] = :sound
  monitor.scan()
  expect monitor.readings() == valid(7)
}

test "a reading doesn't count if any of its chip's conversions is missing" {
  Bus.chips[0].commands_to_miss =
    List.filled(3, each(protocol.Command.measure, :pull_up, :pull_down))
  var monitor = scanned()
  expect monitor.readings() == invalid(4, :no_answer) + valid(3)
}

test "charging is refused before the first scan" {
  expect new_monitor().charging() == :refused(:no_reading(0))
}

test "charging is allowed at each limit, and refused just past it" {
  cell = each(0, 6)
  for millivolts in [2500.0, 3650.0] {
    Bus.cells[cell].millivolts = millivolts
    expect scanned().charging() is :allowed_until(_)
  }

  Bus.cells[cell].millivolts = 2499.0
  expect scanned().charging() == :refused(:too_low(cell))
  Bus.cells[cell].millivolts = each(3651.0, 9000.0)
  expect scanned().charging() == :refused(:too_high(cell))
}

test "charging stops when the readings get old, counting from before they were taken" {
  monitor = scanned()
  :allowed_until(end) = monitor.charging() else panic("refused")
  expect end < Bus.now() + 2s - 3 * protocol.conversion_time
  Bus.wait(end - Bus.now() - 1us)
  expect monitor.charging() == :allowed_until(end)
  Bus.wait(1us)
  expect monitor.charging() == :refused(:stale)
}

test "readings from the future aren't fresh" {
  monitor = scanned()
  Bus.now.answer_next(0s)
  expect monitor.charging() == :refused(:stale)
}

test "a broken wire that hides an overcharged cell stops charging" {
  Bus.chips[0].wires[4] = :broken
  Bus.cells[3].millivolts = 3900.0
  expect scanned().charging() == :refused(:no_reading(3))
}

test "charging is refused if the battery has cells that weren't listed" {
  expect scanned([4]).charging() == :refused(:unlisted_cells)
  expect scanned([4, 2]).charging() == :refused(:unlisted_cells)
}

test "charging is refused if cells that were listed aren't there" {
  expect scanned([4, 4]).charging() == :refused(:too_low(7))
  expect scanned([4, 3, 1]).charging() is :refused(:no_reading(_))
}

test "a bad cell and a bad wire in the same battery are told apart" {
  Bus.cells[0].millivolts = 0.0
  Bus.cells[2].millivolts = 2900.0
  Bus.chips[1].wires[3] = :loose(5000.0)

  // By the second scan, an input without its wire would read as a dead cell.
  Bus.chips[1].wires[1] = :broken
  var monitor = scanned()
  monitor.scan()
  expect monitor.diagnose() == [
    :dead,
    :good,
    :weak,
    :good,
    :unmeasured(:bad_wire(:sound, :broken)),
    :unmeasured(:bad_wire(:broken, :sound)),
    :unmeasured(:bad_wire(:sound, :loose)),
  ]
}

test "a broken wire doesn't get a good cell called weak" {
  var battery = Battery([4], 3300.0)
  battery.cells[3].millivolts = 3500.0
  battery.chips[0].wires[2] = :broken
  var monitor = with Bus = edit battery { scanned([4]) }
  expect monitor.diagnose().map(it => "{it}") == [
    "differs from the few cells that were measured: mend the other faults, and scan again",
    "broken sense wire at its positive terminal",
    "broken sense wire at its negative terminal",
    "good",
  ]

  battery.chips[0].wires[2] = :sound
  with Bus = edit battery { monitor.scan() }
  expect monitor.diagnose() == [:good, :good, :good, :high]
}

fn first_with_wire_2_broken(voltages: [Int]) -> Diagnosis {
  var battery = one_chip(voltages)
  battery.chips[0].wires[2] = :broken
  with Bus = edit battery { scanned([voltages.size]).diagnose()[0] }
}

test first_with_wire_2_broken {
  [2400, 3300, 3300, 3500]       => :weak
  [2900, 3300, 3300, 3300, 3300] => :weak
}

test "the chosen cells drain until the next scan, which isn't misled by them" {
  set_voltages(edit Bus.cells, [3500, 3450, 3550, 3600, 3590, 3450, 3520])
  var monitor = scanned()
  expect Bus.draining() == [0, 3, 6]
  expect monitor.cells.map(cell => cell.is_draining)
    == [true, false, false, true, false, false, true]
  readings = monitor.readings()
  Bus.wait(1s)
  monitor.scan()
  expect monitor.readings() == readings and Bus.spoiled_conversions == 0
}

test "a chip that misses a new choice doesn't keep its old one" {
  set_voltages(edit Bus.cells, [3450, 3450, 3450, 3600, 3550, 3450, 3450])
  var monitor = scanned()
  Bus.cells[4].millivolts = 3640.0
  Bus.chips[0].commands_to_miss = [:pause, :drain]
  monitor.scan()
  expect Bus.draining() == [4] and Bus.neighbor_clashes == 0
}

test "a cut during draining delays the readings until the chips beyond it have timed out" {
  var monitor = new_monitor()
  Bus.wait(1h)
  set_voltages(edit Bus.cells, [3450, 3450, 3450, 3450, 3600, 3450, 3450])
  monitor.scan()
  Bus.cut_after = 1
  for _ in 0..4 {
    Bus.wait(700ms)
    monitor.scan()
    expect monitor.charging() is :refused(_)
  }

  expect monitor.cells[2].reading == :valid(3450) and Bus.spoiled_conversions == 0
}

test "nothing is drained with a bad wire, unlisted cells or old readings" {
  set_voltages(edit Bus.cells, [3600, 3450, 3450, 3450, 3450, 3450, 3450])
  _ = scanned([4, 2])
  expect Bus.draining() == []
  var slow = Monitor(layout, lifepo4, heat, Timing { max_age: 1ms })
  slow.scan()
  expect Bus.draining() == []
  Bus.chips[1].wires[2] = :broken
  _ = scanned()
  expect Bus.draining() == []
}

test "a board with a broken thermometer drains nothing, and the others carry on" {
  set_voltages(edit Bus.cells, [3600, 3450, 3450, 3450, 3450, 3600, 3450])
  Bus.chips[0].has_broken_thermometer = true
  expect scanned().charging() is :allowed_until(_) and Bus.draining() == [5]
}

test "a healthy scan takes 126 bytes a chip, plus 41" {
  chip_count = each(1, 2, 16)
  long = List<CellCount>.filled(chip_count, 12)
  var battery = Battery(long, 3450.0)
  battery.cells[11].millivolts = 3600.0
  with Bus = edit battery { _ = scanned(long) }
  expect battery.bytes_moved == 126 * chip_count + 41 and battery.draining() == [11]
}

test "a healthy scan of 16 chips takes under 100 ms" {
  long = List<CellCount>.filled(16, 12)
  var battery = Battery(long, 3450.0)
  battery.cells[11].millivolts = 3600.0
  with Bus = edit battery { _ = scanned(long) }
  expect battery.time < 100ms and battery.draining() == [11]
}

test "an NMC battery has its own limits" {
  var monitor = Monitor(layout, nmc, heat)
  set_voltages(edit Bus.cells, [2800, 3900, 3300, 3901, 3300, 3300, 4200])
  monitor.scan()
  expect monitor.charging() is :allowed_until(_) and Bus.draining() == [3, 6]
  Bus.cells[2].millivolts = each(2799.0, 4201.0)
  monitor.scan()
  expect monitor.charging() is :refused(:too_low(2) | :too_high(2))
}

test "an unlisted cell is noticed even if it's nearly dead, and lies beyond a dead one" {
  set_voltages(edit Bus.cells, [3300, 3300, 0, 501])
  expect scanned([2, 3]).charging() == :refused(:unlisted_cells)
}

test "an unlisted cell whose wire is broken still stops charging" {
  Bus.cells[6].millivolts = 4000.0
  Bus.chips[1].wires[3] = :broken
  var monitor = scanned([4, 2])

  // The test currents have left the input where the cell reads nothing.
  monitor.scan()
  expect monitor.charging() == :refused(:unlisted_cells)
  expect scanned([4, 2]).charging() == :refused(:unlisted_cells)
}

test "an unlisted cell that has been seen isn't forgotten when it dies" {
  var monitor = scanned([4, 2])
  Bus.cells[6].millivolts = 0.0
  monitor.scan()
  expect monitor.charging() == :refused(:unlisted_cells)
}

fn are_accepted(highest: Millivolts, drain_above: Millivolts) -> Bool {
  _ = tasks.isolated(() => Limits { lowest: 2500, highest, drain_above }) catch _ { return false }
  true
}

test "limits in the wrong order are refused" {
  sim.allow_panics(1)
  expect are_accepted(highest: 3650, drain_above: each(0, 3400, 3650))
  expect not are_accepted(highest: 3400, drain_above: 3650)
}

fn accepts(lowest: Millivolts, margin: Millivolts, tolerance: Millivolts) -> Bool {
  _ = tasks.isolated(() => Limits { ..lifepo4, lowest, margin, tolerance }) catch _ { return false }
  true
}

test "a lower limit at which a cell is dead is refused" {
  sim.allow_panics(1)
  expect not accepts(lowest: each(250, 499), margin: 15, tolerance: 150)
}

test "a tolerance that isn't above the margin is refused" {
  sim.allow_panics(1)
  expect not accepts(lowest: 2500, margin: 60, tolerance: each(50, 60))
}

test "under the loosest limits, a dead cell still stops charging and draining" {
  var battery = Battery([4], 3500.0)
  battery.cells[2].millivolts = 499.0
  with Bus = edit battery {
    var monitor = Monitor([4], Limits { ..lifepo4, lowest: 500, margin: 15, tolerance: 16 }, heat)
    monitor.scan()
    expect monitor.diagnose()[2] == :dead and monitor.charging() == :refused(:too_low(2))
  }

  expect battery.draining() == []
}

expect Timing {} == Timing { settle: 50ms, max_age: 2s }
