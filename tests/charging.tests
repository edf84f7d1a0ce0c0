// What an agent is told about charging, and what's drained meanwhile.

import cellchain { Diagnosis }
import cellchain/simulator { Battery }
import ./batteries { one_chip }
import ./trials { Trial }

test "a refusal names the first cell that's outside its limits, and then old readings" {
  var trial = Trial(one_chip([3300, 2499, 3651, 3300]))
  _ = trial.scan()
  expect trial.refusal() == "cell 1 is under its lower limit" and trial.rig.battery.draining() == []
  trial.scan_at([3651, 2499, 3300, 3300])
  expect trial.refusal() == "cell 0 is over its upper limit" and trial.rig.battery.draining() == []
  trial.scan_at([3650, 2500, 3300, 3300])
  expect trial.refusal() is none and trial.rig.battery.draining() == [0]
  trial.rig.battery.pass_time(2s)
  expect trial.refusal() == "the readings are too old"
}

test "a layout in the wrong order reads as dead cells, and stops the charger" {
  var trial = Trial(Battery([8, 4], 3300.0), listed: [4, 8])
  _ = trial.scan()
  expect trial.monitor.diagnose() == List.filled(8, Diagnosis.good) + List.filled(4, Diagnosis.dead)
  expect trial.refusal() == "cell 8 is under its lower limit" and trial.rig.battery.draining() == []
}

test "a hot board drains nothing, but doesn't stop the charger" {
  var battery = one_chip([3450, 3450, 3550, 3450])
  battery.air_celsius = 85.0
  battery.chips[0].celsius = 85.0
  var trial = Trial(battery)
  expect trial.scan() and trial.rig.battery.draining() == []
  expect trial.monitor.diagnose() == [:good, :good, :good, :good]
}
