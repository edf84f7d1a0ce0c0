// Charges batteries and runs them down, to see which cells the service record calls worn.

import cellchain { Diagnosis, Limits, NotInLayout, ServiceRecord }
import cellchain/protocol
import cellchain/simulator { Battery }
import ./trials { Flicker, Ripple, Trial, after_scans, with_worn_cell }

// At 10 A, this moves a cell of 50 Ah by 300 mV. It returns whether charging is then allowed.
fn Trial.run_for_90_minutes(edit self, amps: F64) -> Bool {
  @rig.battery.charging_amps = amps
  end = @rig.battery.time + 90m
  while @rig.battery.time < end - 1s { _ = @scan() }
  @scan()
}

fn Trial.is_near(self, voltages: [Int]) -> Bool {
  every at, cell in @rig.battery.cells { (cell.millivolts - F64(voltages[at])).abs() < 2.0 }
}

test "a cell with 60% of its capacity is found worn, and stays so when it's charged again" {
  var battery = Battery([4], 3500.0)
  battery.cells[2].amp_hours = 30.0
  var trial = Trial(battery, Ripple { millivolts: each(0.0, 50.0) })
  _ = trial.run_for_90_minutes(amps: -10.0)
  expect trial.is_near([3200, 3200, 3000, 3200])
  expect trial.worn() is [(2, 198..=202)]
  expect trial.monitor.diagnose() == [:good, :good, :worn, :good]
  expect trial.run_for_90_minutes(amps: 10.0)
  expect trial.is_near([3500, 3500, 3500, 3500])
  expect trial.worn() is [(2, 198..=202)]
  expect trial.monitor.diagnose() == [:good, :good, :worn, :good]
}

test "a cell that only started lower isn't found worn" {
  var battery = Battery([4], 3500.0)
  battery.cells[2].millivolts = 3300.0
  var trial = Trial(battery, Ripple { millivolts: each(0.0, 50.0) })
  _ = trial.run_for_90_minutes(amps: -10.0)
  expect trial.is_near([3200, 3200, 3000, 3200])
  expect trial.monitor.service_record() == ServiceRecord {}
  expect trial.monitor.diagnose() == [:good, :good, :weak, :good]
}

fn worn_after(charged: List<Int>, run_down: List<Int>) -> List<(Int, Int)> {
  after_scans([charged, run_down]).worn()
}

test worn_after {
  [3500, 3500, 3485, 3500], [3400, 3400, 3249, 3400] => [(2, 151)]
  [3401, 3401, 3401, 3401], [3400, 3400, 3249, 3400] => [(2, 151)]
  [3500, 3500, 3484, 3500], [3400, 3400, 3249, 3400] => []
  [3400, 3400, 3400, 3400], [3400, 3400, 3249, 3400] => []
  [3500, 3500, 3485, 3500], [3401, 3401, 3249, 3401] => []
  [3500, 3500, 3485, 3500], [3400, 3400, 3250, 3400] => []
  [3500, 3500, 3600, 3500], [3300, 3300, 3100, 3300] => [(2, 200)]
  [3500, 3500, 3500, 3500], [3100, 3300, 3300, 500]  => [(0, 200), (3, 2800)]
  [3500, 3500, 3500, 3500], [3100, 3300, 3300, 499]  => []
  [3500, 3500, 3500, 499], [3100, 3300, 3300, 3300]  => []
  [3500], [2600]                                     => []
}

fn cell_2_after(charged: List<Int>, run_down: List<Int>) -> Diagnosis {
  after_scans([charged, run_down]).monitor.diagnose()[2]
}

test cell_2_after {
  [3500, 3500, 3485, 3500], [3400, 3400, 3249, 3400] => :worn
  [3401, 3401, 3401, 3401], [3400, 3400, 3249, 3400] => :worn
  [3500, 3500, 3484, 3500], [3400, 3400, 3249, 3400] => :weak
  [3400, 3400, 3400, 3400], [3400, 3400, 3249, 3400] => :weak
  [3500, 3500, 3485, 3500], [3401, 3401, 3249, 3401] => :weak
  [3500, 3500, 3485, 3500], [3400, 3400, 3250, 3400] => :good
}

fn worn_cell_at(millivolts: Int) -> Diagnosis {
  var trial = with_worn_cell()
  trial.scan_at([3500, 3500, millivolts, 3500])
  expect trial.worn() == [(2, 151)]
  trial.monitor.diagnose()[2]
}

test worn_cell_at {
  3660 => :overcharged
  400  => :dead
  3500 => :worn
}

test "the record keeps a cell's largest gap" {
  var trial = with_worn_cell()
  for millivolts in [3100, 3200] {
    trial.scan_at([3400, 3400, millivolts, 3400])
    expect trial.worn() == [(2, 300)]
  }

  expect "{trial.monitor.service_record().worn_cells[0]}"
    == "cell 2 is worn: it ran down to 300 mV below the median cell"
}

test "a cell that was drained while it was below the others isn't worn" {
  var trial = after_scans([[3600, 3600, 3600, 3600, 3600], [3600, 3600, 3600, 3420, 3500]])
  expect trial.rig.battery.draining() == [0, 2, 4]
  trial.scan_at([3300, 3300, 3300, 3100, 3100])
  expect trial.worn() == [(3, 200)] and trial.monitor.diagnose()[3..] == [:worn, :weak]
}

test "a cell whose resistor was stuck isn't found worn" {
  var trial = after_scans([[3500, 3500, 3500, 3500]])
  trial.rig.battery.cells[1].is_resistor_stuck = true
  _ = trial.scan()
  expect trial.monitor.diagnose()[1] == :unmeasured(:stuck_resistor)
  trial.rig.battery.cells[1].is_resistor_stuck = false
  trial.scan_at([3300, 3100, 3300, 3300])
  expect trial.worn() == [] and trial.monitor.diagnose()[1] == :weak
}

test "a cell that a request took down isn't found worn" {
  var trial = after_scans([[3500, 3500, 3500, 3300, 3500]])
  trial.monitor.request_drain(cell: 1, target: 3130)
  trial.rig.battery.cells[1].amp_hours = 0.01
  trial.scan_at([3300, 3300, 3300, 3100, 3300])
  for _ in 0..100 { _ = trial.scan() }
  expect trial.monitor.drain_request is none
  expect trial.worn() == [] and trial.monitor.diagnose()[1] == :weak
}

test "no cell is found worn while a wire is broken, but the marks are kept" {
  var trial = after_scans([[3500, 3500, 3500, 3500]])
  trial.rig.battery.chips[0].wires[0] = :broken
  trial.scan_at([3300, 3300, 3300, 3100])
  expect trial.worn() == [] and trial.monitor.diagnose()[3] == :weak
  trial.rig.battery.chips[0].wires[0] = :sound
  _ = trial.scan()
  expect trial.worn() == [(3, 200)] and trial.monitor.diagnose()[3] == :worn
}

test "a wire that's open for one conversion doesn't get a cell called worn" {
  var trial = after_scans([[3500, 3500, 3500, 3500]])
  trial.rig.battery.chips[0].wires[4] = :loose(400.0)
  trial.rig.battery.chips[0].wires[0] = :broken
  trial.scan_at([3300, 3300, 3300, 3170])
  trial.rig.battery.chips[0].wires[0] = :sound
  _ = trial.scan(Flicker { wire: 4, conversion: 0 })
  expect trial.monitor.cells[3].reading == :valid(3130)
  expect trial.worn() == [] and trial.monitor.diagnose()[3] == :weak
  _ = trial.scan(Flicker { wire: 4, conversion: 3 })
  expect trial.worn() == [] and trial.monitor.diagnose()[3] == :good
}

test "a cell that's reported as replaced leaves the record, and every mark goes with it" {
  var trial = with_worn_cell()
  for millivolts in [3660, 400, 3500] { trial.scan_at([3500, 3500, millivolts, 3500]) }
  expect trial.monitor.report_cell_replaced(4) fails NotInLayout {}
  expect trial.worn() == [(2, 151)]
  trial.monitor.report_cell_replaced(2)
  expect trial.monitor.service_record() == ServiceRecord {}
  trial.scan_at([3300, 3100, 3100, 3300])
  expect trial.monitor.diagnose() == [:good, :weak, :weak, :good]
}

test "a report that's refused takes no mark, and one that's accepted takes no other entry" {
  var trial = with_worn_cell()
  expect trial.monitor.report_cell_replaced(each(-1, 4)) fails NotInLayout {}
  trial.scan_at([3300, 3100, 3300, 3300])
  trial.monitor.report_cell_replaced(2)
  expect trial.worn() == [(1, 200)]
}

test "swapping two worn cells doesn't get the other two called worn" {
  var trial = after_scans([[3500, 3500, 3500, 3500], [3200, 3000, 3000, 3200]])
  expect trial.worn() == [(1, 200), (2, 200)]
  trial.scan_at([3200, 3380, 3380, 3200])
  expect trial.worn() == [(1, 200), (2, 200)]
  for cell in [1, 2] { trial.monitor.report_cell_replaced(cell) }
  expect trial.monitor.service_record() == ServiceRecord {}
  _ = trial.scan()
  expect trial.monitor.diagnose() == [:weak, :good, :good, :weak]
}

test "swapping two cells that had no readings in the scan before gets no other called worn" {
  var trial = after_scans([[3500, 3500, 3500, 3500], [3200, 3200, 3200, 3200]])
  trial.rig.battery.chips[0].wires[2] = :broken
  _ = trial.scan()
  trial.rig.battery.chips[0].wires[2] = :sound
  trial.scan_at([3200, 3380, 3380, 3200])
  expect trial.monitor.diagnose() == [:weak, :good, :good, :weak] and trial.worn() == []
}

test "a rise of over 150 mV takes every mark, and one of 150 doesn't" {
  var trial = after_scans([[3500, 3500, 3500, 3500], [3200, 3200, 3200, 3200]])
  if each(true, false) {
    trial.scan_at([3351, 3350, 3190, 3350])
    expect trial.monitor.diagnose()[2] == :weak and trial.worn() == []
  } else {
    trial.scan_at([3350, 3350, 3190, 3350])
    expect trial.monitor.diagnose()[2] == :worn and trial.worn() == [(2, 160)]
  }
}

test "the scan that finds a rise can mark cells afresh" {
  var trial = after_scans([[3200, 3200, 3200, 3200], [3500, 3500, 3500, 3500]])
  trial.scan_at([3300, 3300, 3100, 3300])
  expect trial.monitor.diagnose()[2] == :worn and trial.worn() == [(2, 200)]
}

fn after_rise_to(voltages: [Int], tolerance: protocol.Millivolts) -> Trial {
  var trial = Trial(Battery([4], 3500.0), limits: Limits { ..cellchain.lifepo4, tolerance })
  _ = trial.scan()
  trial.scan_at([3200, 3200, 3200, 3200])
  trial.scan_at(voltages)
  trial
}

test "the rise that takes every mark doesn't follow the tolerance" {
  narrow = after_rise_to([3340, 3340, 3230, 3340], tolerance: 100)
  expect narrow.monitor.diagnose()[2] == :worn and narrow.worn() == [(2, 110)]
  wide = after_rise_to([3351, 3351, 3140, 3351], tolerance: 200)
  expect wide.monitor.diagnose()[2] == :weak and wide.monitor.service_record() == ServiceRecord {}
}

test "a cell keeps its mark while its chip is silent" {
  var trial = Trial(Battery([4, 4], 3500.0))
  _ = trial.scan()
  trial.rig.battery.cut_after = 1
  for _ in 0..5 { _ = trial.scan() }
  trial.rig.battery.cut_after = none
  trial.scan_at([3300, 3300, 3300, 3300, 3300, 3300, 3100, 3300])
  expect trial.worn() == [(6, 200)] and trial.bad_wires() == []
}

test "a cell is found worn even while unlisted cells stop the charger" {
  var trial = Trial(Battery([4, 4], 3500.0), listed: [4])
  _ = trial.scan()
  trial.scan_at([3300, 3300, 3100, 3300])
  expect trial.monitor.diagnose()[2] == :worn and trial.worn() == [(2, 200)]
  expect trial.refusal() == "the chain has more cells than were listed"
}
