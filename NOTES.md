# Notes

## Open questions about the spec
- **Should a cell under its lower limit stop charging?** SPEC.md says that every cell has to be
  within its limits, so it does. A battery that has been run down that far won't recover from the
  panels, and needs an agent. Set the inverter to cut off well above that limit.
- **Do a cell's limits include temperature?** Here they're voltages. The only sensor is beside each
  chip's resistors, and says little about the cells.
- **Which chip?** SPEC.md says only that the chips are simulated. The protocol is this package's
  own, in the style of daisy-chained monitors, and matches no real part's registers.

## Rules that must always hold
1. The lowest cell is never drained.
2. Neighboring resistors are never on together, even where one chip's cells meet the next one's.
3. No board's resistors give off more heat than it's allowed, and a hot board drains nothing.
4. A voltage that was taken during draining never guides a decision.
5. Charging is allowed only while every cell has a fresh, valid reading within its limits.
6. A bad wire isn't blamed on a cell, and a bad cell isn't blamed on a wire.
7. Bus traffic stays small: one command serves the whole chain, and retries are limited.
