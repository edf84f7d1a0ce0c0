// The numbers that differ from one installation to the next.

pub data Timing {
  // How long the sense wires need to recover once the resistors are off.
  settle: Duration = 50ms,
} where settle >= 0s
