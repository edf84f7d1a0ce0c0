// Runs a battery under any limits that are accepted, to see that none of them does harm.

import cellchain { Limits }
import cellchain/protocol { Bus }
import cellchain/simulator { Battery }
import ./trials { Trial }

test "a dead cell isn't charged, and the others aren't drained toward it" (limits: Limits) {
  var trial = Trial(Battery([4], 0.0), limits: limits)
  others = each(3500, limits.highest)
  trial.scan_at([others, others, each(0, 300, 499), others])
  expect trial.monitor.diagnose()[2] == :dead and trial.rig.battery.draining() == []
  with Bus = edit trial.rig { expect trial.monitor.charging() is :refused(_) }
}

test "a cell that's always the same distance behind isn't worn" (limits: Limits) {
  lag = each(limits.margin, limits.margin + 1, limits.tolerance, limits.tolerance + 1)
  var trial = Trial(Battery([4], 0.0), limits: limits)

  // Past the chips' full scale, the cell wouldn't read the same distance behind.
  charged = min(limits.drain_above + lag + 1, protocol.full_scale)
  for level in [charged, limits.drain_above] { trial.scan_at([level, level, level - lag, level]) }

  expect trial.worn() == []
}
