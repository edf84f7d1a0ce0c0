// Asks for one cell to be drained down to a target, as an agent does after fitting a new one.

import cellchain { DrainRequest, NotInLayout, TargetOutsideLimits }
import random
import cellchain/protocol
import cellchain/simulator { Battery }
import ./batteries { one_chip }
import ./trials { Flicker, Ripple, Trial }

const with_new_cell: List<Int> = [3250, 3250, 3380, 3250]
const standing: DrainRequest = DrainRequest { cell: 2, target: 3300 }

fn with_request() -> Trial {
  var trial = Trial(one_chip(with_new_cell))
  trial.monitor.request_drain(cell: 2, target: 3300)
  trial
}

test "a request can be read, replaced and canceled, and no bytes move" {
  var trial = with_request()
  expect trial.monitor.drain_request == standing
  target = each(2500, 3650)
  trial.monitor.request_drain(3, target)
  expect trial.monitor.drain_request == DrainRequest { cell: 3, target }
  for _ in 0..2 {
    trial.monitor.cancel_drain_request()
    expect trial.monitor.drain_request is none
  }

  expect trial.rig.battery.bytes_moved == 0
}

test "a request's cell is refused before its target is, and a refusal changes nothing" {
  var trial = with_request()
  target = each(Int.min_value(), -1, 2499, 3651, 5001, Int.max_value())
  expect trial.monitor.request_drain(each(-1, 4), target) fails NotInLayout {}
  expect trial.monitor.request_drain(0, target) fails TargetOutsideLimits {}
  expect trial.monitor.drain_request == standing
}

fn stands_after(voltages: [Int]) -> Bool {
  var trial = with_request()
  trial.scan_at(voltages)
  trial.monitor.drain_request == standing
}

test stands_after {
  [3250, 3250, 3301, 3250] => true
  [3250, 3250, 3300, 3250] => false
  [3350, 3350, 3301, 3350] => true
  [2400, 3250, 3301, 3250] => true
  [2400, 3250, 3300, 3250] => false
  [3250, 3250, 0, 3250]    => false
}

test "a request ends even if another cell has no reading" {
  var trial = with_request()
  trial.rig.battery.chips[0].wires[0] = :broken
  trial.scan_at([3250, 3250, 3300, 3250])
  expect trial.monitor.drain_request is none
}

test "a request doesn't end while its own cell has no reading" {
  var trial = Trial(one_chip([3250, 3250, 3290, 3250]))
  _ = trial.scan()
  trial.monitor.request_drain(cell: 2, target: 3300)
  match each(0..3) {
    0 => trial.rig.battery.chips[0].wires[3] = :broken
    1 => trial.rig.battery.cut_after = 0
    else => trial.rig.battery.cells[2].is_resistor_stuck = true
  }

  for _ in 0..3 { _ = trial.scan() }
  expect trial.monitor.drain_request == standing
}

// Returns the cells whose resistors are on after the scan.
fn Trial.next_drains(edit self) -> List<Int> {
  _ = @scan()
  @rig.battery.draining()
}

test "a requested cell is drained below the voltage where draining starts" {
  var trial = Trial(one_chip(with_new_cell))
  expect trial.next_drains() == []
  bytes_moved = trial.rig.battery.bytes_moved
  trial.monitor.request_drain(cell: 2, target: 3300)
  expect trial.rig.battery.bytes_moved == bytes_moved
  expect trial.scan()
  expect trial.rig.battery.draining() == [2]
  expect trial.monitor.diagnose() == [:good, :good, :good, :good]
  expect trial.monitor.drain_request == standing
}

test "a requested cell comes down to its target, and no further" {
  var trial = with_request()
  trial.rig.battery.cells[2].amp_hours = 1.0
  while trial.rig.battery.time < 1h { _ = trial.scan() }
  expect trial.monitor.drain_request is none and trial.rig.battery.draining() == []
  expect trial.monitor.cells.map(cell => cell.reading)
    == [:valid(3250), :valid(3250), :valid(3300), :valid(3250)]
}

test "a request that has ended doesn't come back" {
  var trial = with_request()
  trial.scan_at([3250, 3250, 3301, 3250])
  expect trial.rig.battery.draining() == [2]
  for millivolts in [3300, 3380] {
    trial.scan_at([3250, 3250, millivolts, 3250])
    expect trial.rig.battery.draining() == [] and trial.monitor.drain_request is none
  }
}

fn drained_with(board_milliwatts: u16) -> List<Int> {
  var trial = Trial(one_chip([3500, 3250, 3380, 3250]), board_milliwatts: board_milliwatts)
  trial.monitor.request_drain(cell: 2, target: 3300)
  drained = trial.next_drains()
  trial.monitor.cancel_drain_request()
  expect trial.next_drains() == [0]
  drained
}

test drained_with {
  1300 => [0, 2]
  500  => [2]
}

test "only the latest request that was accepted counts" {
  var trial = Trial(one_chip([3380, 3250, 3380, 3250]))
  trial.monitor.request_drain(cell: 2, target: 3300)
  trial.monitor.request_drain(cell: 0, target: 3320)
  for cell in [4, -1] {
    expect trial.monitor.request_drain(cell, 3300) fails NotInLayout {}
  }

  for target in [2499, 3651] {
    expect trial.monitor.request_drain(2, target) fails TargetOutsideLimits {}
  }

  expect trial.next_drains() == [0]
  trial.monitor.request_drain(cell: 0, target: 3650)
  expect trial.next_drains() == []
  expect trial.monitor.drain_request is none
}

test "a request waits for a broken wire to be mended" {
  var trial = with_request()
  trial.rig.battery.chips[0].wires[3] = :broken
  expect trial.next_drains() == []
  expect trial.monitor.drain_request == standing
  trial.rig.battery.chips[0].wires[3] = :sound
  trial.monitor.report_wire_mended(chip: 0, wire: 3)
  expect trial.next_drains() == [2]
}

test "ordinary balancing can still drain a cell that's below its target" {
  var trial = Trial(one_chip([3250, 3250, 3450, 3250]))
  trial.monitor.request_drain(cell: 2, target: 3500)
  expect trial.next_drains() == [2]
  expect trial.monitor.drain_request is none
}

test "a cell that has met its target doesn't go ahead of a fuller neighbor" {
  var trial = Trial(one_chip([3250, 3550, 3450, 3250]))
  trial.monitor.request_drain(cell: 2, target: each(3450, 3500))
  expect trial.next_drains() == [1]
}

test "a request outlasts a repair and a load, and isn't saved" {
  var trial = with_request()
  trial.monitor.report_cell_replaced(2)
  bytes = trial.monitor.save_record()
  trial.monitor.load_record(bytes)
  expect trial.monitor.drain_request == standing
  expect trial.next_drains() == [2]

  var restarted = Trial(trial.rig.battery)
  expect restarted.monitor.save_record() == bytes
  restarted.monitor.load_record(bytes)
  expect restarted.monitor.drain_request is none
  for _ in 0..3 { expect restarted.next_drains() == [] }
}

fn drained_while_it_stands(voltages: [Int]) -> List<Int> {
  var trial = with_request()
  trial.scan_at(voltages)
  expect trial.monitor.drain_request == standing
  trial.rig.battery.draining()
}

test drained_while_it_stands {
  [3250, 3600, 3380, 3600] => [2]
  [3380, 3380, 3380, 3380] => []
  [3390, 3500, 3380, 3390] => [1]
  [3365, 3500, 3380, 3390] => [1]
  [3364, 3500, 3380, 3390] => [2]
  [3250, 3250, 3700, 3250] => [2]
  [2500, 3250, 3380, 3250] => [2]
  [2499, 3250, 3380, 3250] => []
  [5000, 3250, 3380, 3250] => []
}

test "a request waits for its board to cool" {
  var trial = with_request()
  trial.rig.battery.chips[0].celsius = 80.0
  expect trial.next_drains() == []
  trial.rig.battery.pass_time(5m)
  expect trial.next_drains() == [2]
}

test "a request keeps an overcharged neighbor from draining, until it's canceled" {
  var trial = Trial(one_chip([3450, 3700, 3580, 3450]))
  trial.monitor.request_drain(cell: 2, target: 3500)
  expect trial.next_drains() == [2] and trial.refusal() == "cell 1 is over its upper limit"
  expect trial.monitor.drain_request is not none
  trial.monitor.cancel_drain_request()
  expect trial.next_drains() == [1]
}

fn drained_within(board_milliwatts: u16) -> List<Int> {
  var trial = Trial(one_chip(with_new_cell), board_milliwatts: board_milliwatts)
  trial.monitor.request_drain(cell: 2, target: 3300)
  drained = trial.next_drains()
  expect trial.monitor.drain_request == standing
  drained
}

test "a request waits if its board's allowance is too small for one resistor" {
  expect drained_within(403) == [] and drained_within(404) == [2]
}

test "a ripple can end a request early" {
  var trial = with_request()
  trial.rig.ripple = Ripple { millivolts: 50.0 }
  for _ in 0..30 { trial.scan_at([3250, 3250, 3340, 3250]) }
  expect trial.monitor.drain_request is none
}

// The twin is never asked for anything.
test "a request that's met or canceled makes no difference to a scan" (seed: Int) {
  var rng = random.new(seed)
  var trial = Trial(Battery([4, 3], 3500.0)), twin = Trial(Battery([4, 3], 3500.0))
  for _ in 0..30 {
    trial.monitor.request_drain(rng.below(7), 3300 + 50 * rng.below(7))
    if rng.chance(0.3) { trial.monitor.cancel_drain_request() }
    voltages = List.filled_by(7, _ => 3300 + 50 * rng.below(7))
    (wire, conversion) = (rng.below(5), rng.below(trials.most_conversions))
    flicker: Flicker? = if rng.chance(0.3) { Flicker { wire, conversion } } else { none }
    twin.rig = trial.rig
    trial.scan_at(voltages, flicker)
    twin.scan_at(voltages, flicker)
    if trial.monitor.drain_request is not none { continue }
    expect trial.monitor.cells == twin.monitor.cells
    expect trial.rig.transfers == twin.rig.transfers
    expect trial.rig.battery.draining() == twin.rig.battery.draining()
  }
}

test "the last of 12,000 cells can be requested" {
  var trial = Trial(Battery(List<protocol.CellCount>.filled(1000, 12), 3380.0))
  trial.rig.battery.cells[0].millivolts = 3250.0
  trial.monitor.request_drain(cell: 11_999, target: 3300)
  expect trial.next_drains() == [11_999]
}
