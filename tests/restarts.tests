// Saves the service record, and loads it into other monitors.

import cellchain { ServiceRecord }
import cellchain/protocol { Bus, CellCount }
import cellchain/simulator { Battery }
import ./trials { Trial, after_scans }

fn with_worn_cell_and_broken_wire() -> Trial {
  var trial = trials.with_worn_cell()
  trial.rig.battery.chips[0].wires[0] = :broken
  _ = trial.scan()
  trial
}

test "a restart brings back the entries and an unfinished spell, but no mark or reading" {
  before = with_worn_cell_and_broken_wire()
  var trial = Trial(before.rig.battery)
  trial.monitor.load_record(before.monitor.save_record())
  expect trial.worn() == [(2, 151)] and trial.bad_wires() == [(0, 0, 1, :broken)]
  expect trial.monitor.diagnose().all(it => "{it}" == "not measured yet")
  with Bus = edit trial.rig { expect trial.monitor.charging() is :refused(_) }
  _ = trial.scan()
  expect trial.bad_wires() == [(0, 0, 1, :broken)]
  trial.rig.battery.chips[0].wires[0] = :sound
  trial.scan_at([3300, 3100, 3300, 3300])
  expect trial.monitor.diagnose() == [:good, :weak, :worn, :good]
}

test "loading replaces a monitor's own entries and marks, and leaves its readings" {
  var trial = with_worn_cell_and_broken_wire()
  cells = copy trial.monitor.cells
  trial.monitor.load_record(after_scans([[3500, 3500, 3500, 3500]]).monitor.save_record())
  expect trial.monitor.service_record() == ServiceRecord {} and trial.monitor.cells == cells
  trial.rig.battery.chips[0].wires[0] = :sound
  trial.scan_at([3300, 3100, 3300, 3300])
  expect trial.monitor.diagnose() == [:good, :weak, :good, :good]
}

test "a record that was saved under other limits loads" {
  before = after_scans([[3500, 3500, 3500, 3500], [3300, 3300, 3100, 3300]])
  var trial = Trial(Battery([4], 3800.0), limits: cellchain.nmc)
  trial.monitor.load_record(before.monitor.save_record())
  expect trial.scan()
  expect trial.monitor.diagnose() == [:good, :good, :worn, :good] and trial.worn() == [(2, 200)]
}

fn damaged_copies(bytes: List<u8>) -> List<List<u8>> {
  var copies = List.filled_by(bytes.size, size => copy bytes[..size])
  for bit in 0..8 * bytes.size {
    var flipped = copy bytes
    flipped[bit / 8] ^= u8(1 << (bit % 8))
    copies.push(flipped)
  }

  copies + [bytes + [0], List.filled(bytes.size, 0x00), List.filled(bytes.size, 0xff)]
}

test "bytes that are damaged, cut short or too long are refused, and change nothing" {
  bytes = with_worn_cell_and_broken_wire().monitor.save_record()
  expect bytes.size <= 56
  var trial = after_scans([[3500, 3500, 3500, 3500], [3000, 3300, 3300, 3300]])
  for damaged in damaged_copies(bytes) {
    expect trial.monitor.load_record(damaged) fails :damaged
    expect trial.worn() == [(0, 300)] and trial.bad_wires() == []
  }

  trial.scan_at([3000, 3100, 3300, 3300])
  expect trial.worn() == [(0, 300), (1, 200)]
}

fn expect_other_layout(saved_by: [CellCount], loaded_by: [CellCount]) {
  var trial = Trial(Battery(loaded_by, 3300.0))
  bytes = Trial(Battery(saved_by, 3300.0)).monitor.save_record()
  expect trial.monitor.load_record(bytes) fails :other_layout
}

test "another layout's record is refused as that, even if it's the same size" {
  var trial = Trial(Battery([2, 2], 3300.0))
  trial.rig.battery.chips[1].wires[1] = :broken
  _ = trial.scan()
  bytes = with_worn_cell_and_broken_wire().monitor.save_record()
  expect trial.monitor.load_record(bytes) fails :other_layout
  expect trial.worn() == [] and trial.bad_wires() == [(1, 1, 1, :broken)]
  expect_other_layout([4, 3], [3, 4])
  expect_other_layout([10], [1, 1, 1, 1, 1, 1])
}

test "a chain of 12,000 cells keeps its record across a restart" {
  var trial = Trial(Battery(List<CellCount>.filled(1000, 12), 3500.0))
  _ = trial.scan()
  trial.scan_at(List.filled_by(12_000, cell => if cell % 3 == 2 { 3100 } else { 3300 }))
  for edit chip in trial.rig.battery.chips { chip.wires[12] = :broken }
  _ = trial.scan()
  var restarted = Trial(trial.rig.battery)
  restarted.monitor.load_record(trial.monitor.save_record())
  restarted.monitor.report_wire_mended(chip: 999, wire: 12)
  expect restarted.worn() == List.filled_by(4000, i => (3 * i + 2, 200))
  expect restarted.bad_wires() == List.filled_by(999, chip => (chip, 12, 1, cellchain.Wire.broken))
}
