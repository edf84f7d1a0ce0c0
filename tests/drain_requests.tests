// Asks for one cell to be drained down to a target, as an agent does after fitting a new one.

import cellchain { DrainRequest, NotInLayout, TargetOutsideLimits }
import cellchain/simulator { Battery }
import ./trials { Trial }

const with_new_cell: List<Int> = [3250, 3250, 3380, 3250]
const standing: DrainRequest = DrainRequest { cell: 2, target: 3300 }

fn starting_at(voltages: [Int]) -> Trial {
  var battery = Battery([voltages.size], 0.0)
  for at, millivolts in voltages { battery.cells[at].millivolts = F64(millivolts) }
  Trial(battery)
}

fn with_request() -> Trial {
  var trial = starting_at(with_new_cell)
  trial.monitor.request_drain(cell: 2, target: 3300)
  trial
}

test "a request can be read, replaced and canceled, and no bytes move" {
  var trial = with_request()
  expect trial.monitor.drain_request == standing
  target = each(2500, 3650)
  trial.monitor.request_drain(3, target)
  expect trial.monitor.drain_request == DrainRequest { cell: 3, target }
  for _ in 0..2 {
    trial.monitor.cancel_drain_request()
    expect trial.monitor.drain_request is none
  }

  expect trial.rig.battery.bytes_moved == 0
}

test "a cell is refused before its target is, and a refusal changes nothing" {
  var trial = with_request()
  target = each(Int.min_value(), -1, 2499, 3651, 5001, Int.max_value())
  expect trial.monitor.request_drain(each(-1, 4), target) fails NotInLayout {}
  expect trial.monitor.request_drain(0, target) fails TargetOutsideLimits {}
  expect trial.monitor.drain_request == standing
}

fn stands_after(voltages: [Int]) -> Bool {
  var trial = with_request()
  trial.scan_at(voltages)
  trial.monitor.drain_request == standing
}

test stands_after {
  [3250, 3250, 3301, 3250] => true
  [3250, 3250, 3300, 3250] => false
  [3350, 3350, 3301, 3350] => true
  [2400, 3250, 3301, 3250] => true
  [2400, 3250, 3300, 3250] => false
  [3250, 3250, 0, 3250]    => false
}

test "a request ends even if another cell has no reading" {
  var trial = with_request()
  trial.rig.battery.chips[0].wires[0] = :broken
  trial.scan_at([3250, 3250, 3300, 3250])
  expect trial.monitor.drain_request is none
}

test "it doesn't while its own cell has none" {
  var trial = starting_at([3250, 3250, 3290, 3250])
  _ = trial.scan()
  trial.monitor.request_drain(cell: 2, target: 3300)
  match each(0..3) {
    0 => trial.rig.battery.chips[0].wires[3] = :broken
    1 => trial.rig.battery.cut_after = 0
    else => trial.rig.battery.cells[2].is_resistor_stuck = true
  }

  for _ in 0..3 { _ = trial.scan() }
  expect trial.monitor.drain_request == standing
}
