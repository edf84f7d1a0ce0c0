// The numbers that differ from one installation to the next.

import ../protocol { Millivolts }

// What the cells' chemistry allows. There's no default, since the wrong one could start a fire.
pub data Limits {
  // A cell is within its limits from `lowest` to `highest`, including both.
  lowest: Millivolts,
  highest: Millivolts,

  // A cell that's further than this from the typical one is reported as weak or high.
  tolerance: Millivolts = 150,
} where 0 < lowest < highest < protocol.full_scale

pub data Timing {
  // How long the sense wires need to recover once the resistors are off.
  settle: Duration = 50ms,

  // How long a reading stays fresh.
  max_age: Duration = 2s,
} where settle >= 0s, max_age > 0s
