// The numbers that differ from one installation to the next.

import ../protocol { Millivolts }
import ./cells { dead_below }

// What the cells' chemistry allows. There's no default, since the wrong one could start a fire.
pub data Limits {
  // A cell is within its limits from `lowest` to `highest`, including both. A dead cell never is.
  lowest: Millivolts,
  highest: Millivolts,

  // Only a cell above this is drained. Lower down, voltage says little about charge, and the energy
  // is needed.
  drain_above: Millivolts,

  // A cell is only drained if it's more than this above the lowest. Keep it above the chips' error.
  margin: Millivolts = 15,

  // A cell that's further than this from the median one is reported as weak or high. It has to be
  // above the margin, or the same lag could count as level when charged and as worn when run down.
  tolerance: Millivolts = 150,
}
  where dead_below <= lowest < highest < protocol.full_scale,
    drain_above <= highest,
    margin < tolerance

// What each chip's board can take. The allowance falls evenly from `warm_celsius`, and is nothing
// at `hot_celsius`.
pub data Heat {
  resistor_ohms: u16,
  board_milliwatts: u16,
  warm_celsius: i8 = 50,
  hot_celsius: i8 = 70,
} where resistor_ohms > 0, warm_celsius < hot_celsius

pub data Timing {
  // How long the sense wires need to recover once the resistors are off.
  settle: Duration = 50ms,

  // How long a reading stays fresh.
  max_age: Duration = 2s,
} where settle >= 0s, max_age > 0s
