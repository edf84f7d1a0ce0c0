// Runs the longest chain that README.md allows under ripple, on a bus of up to 100 us a byte.

import random
import cellchain/protocol { CellCount }
import cellchain/simulator { Battery }
import ./trials { Ripple, Trial }

fn long_chain(hertz: F64, time_per_byte: Duration, seed: Int = 0) -> Trial {
  var trial =
    Trial(Battery(List<CellCount>.filled(16, 12), 3300.0), Ripple { millivolts: 50.0, hertz }, seed)
  trial.rig.extra_per_byte = time_per_byte - 8us
  trial
}

test "on the slowest bus, a sound battery is charged, and just its bad wires are recorded" {
  set_time_limit(300s)
  var trial = long_chain(hertz: each(99.0, 101.0), time_per_byte: 100us)
  for _ in 0..1000 { expect trial.scan() }
  trial.rig.battery.chips[0].wires[3] = :broken
  trial.rig.battery.chips[1].wires[5] = :loose(3000.0)
  for _ in 0..1000 {
    expect not trial.scan()
    expect trial.monitor.diagnose().count(it => it is :good) == 188
  }

  expect trial.bad_wires() == [(0, 3, 1, :broken), (1, 5, 1, :loose)]
}

// Wires of a kilohm give the faulty chip a blind spot, so it's measured again up to 250 ms later.
test "at up to 100 us a byte, the ripple changes no verdict, even beside a fault" (seed: Int) {
  var rng = random.new(seed)
  micros = 100 - rng.below(1 + rng.below(93))
  var trial =
    long_chain(hertz: [99.0, 101.0][rng.below(2)], time_per_byte: 1us * micros, seed: seed)
  trial.rig.lateness = if micros <= 50 { 300us } else { 50us }
  for edit chip in trial.rig.battery.chips {
    for edit wire in chip.wires { wire = :loose(F64(500 * rng.below(3))) }
  }

  expect trial.scan()
  match rng.below(3) {
    0 => trial.rig.battery.chips[0].wires[5] = :broken
    1 => trial.rig.battery.chips[0].wires[5] = :loose(3000.0)
    else => trial.rig.battery.cells[5].millivolts = 100.0
  }

  var quiet = Trial(trial.rig.battery)
  for _ in 0..2 {
    expect trial.scan() == quiet.scan()
    expect trial.monitor.diagnose() == quiet.monitor.diagnose()
  }
}
