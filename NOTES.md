# Notes

## Open questions about the spec
- Does the limit of 100 µs a byte have to cover a noisy bus too? With 16 chips at that speed, under the
  worst ripple, a retry can stop charging for a scan, and retries in both wire tests can get a 1 kΩ wire
  blamed. For now the limit is taken to mean a clean bus, and README.md says so.

## Rules that must always hold
1. The lowest cell is never drained.
2. Neighboring resistors are never on together, even where one chip's cells meet the next one's.
3. No board's resistors give off more heat than it's allowed, and a hot board drains nothing.
4. A voltage that was taken during draining never guides a decision.
5. Charging is allowed only while every cell has a fresh, valid reading within its limits.
6. A bad wire isn't blamed on a cell, within README.md's limits, and a bad cell isn't blamed on a wire.
7. Bus traffic stays small: one command serves the whole chain, and retries are limited.
8. An ordinary inverter never gets a sound wire blamed, on a bus of up to 100 µs a byte.
9. The lowest cell is never drained, and a cell outside its limits is never charged, on the word of
   one conversion with an open wire.
10. A cell within its limits is never called weak or high unless most of the cells were measured.
11. A cell is never called worn for charge that balancing took from it, or on the word of one
    conversion with an open wire.
12. Only a reported repair or loading a saved record takes an entry out of the service record, or
    lowers its numbers.
13. A saved record loads back the same, and never makes a reading valid.
14. The record changes no reading, no choice of what to drain, no answer about charging, and nothing
    on the bus. Its memory doesn't grow with time.
15. A request never causes a cell to be drained when it reads at or below the target.
16. With no request standing, a scan does just what it would if none had ever been made.
17. One stray reply never stops charging for more than a scan, unless it passes for a voltage on an
    unused channel.
18. No settings let a cell that's called dead be charged.

## Other rules
- A cell's limits are voltages. One under its lower limit stops charging, so a battery that has been
  run down that far needs an agent.
- Nothing is drained while any cell is under its lower limit or reads at the chips' full scale, while
  the chain has unlisted cells, or from readings that are no longer fresh.
- Ordinary balancing only drains a cell above `drain_above`. A tie goes to the cell nearer the
  negative end.
- A request lifts `drain_above` for its cell, and no other limit. So the cell has to be more than
  `margin` above the lowest in both conversions, which is what keeps rules 1 and 9.
- A target is compared with the cell's reading, and not with each conversion. A valid reading ends a
  request even in a scan that can drain nothing, and even if the cell is dead.
- An overcharged cell is still drained, though charging is refused.
- Charging has no hysteresis: it's allowed again at the first scan that finds every cell within limits.
- A board that reads under -40 °C has a broken thermometer. It drains nothing, and charging goes on.
- Each pause and each conversion is tried three times. A chip that still hasn't answered has no
  readings in that scan, and its earlier ones are dropped.
- If a chip doesn't confirm in three tries that its resistors are still off after the measuring, the
  scan drops its readings, and that of the nearest cell on each side. So the last cell before a cut
  cable isn't judged until the cable is mended.
- If a chip doesn't answer, the others are read only once 2 seconds have passed since the last
  draining began, or since the Monitor was made.
- A stuck resistor stops all measuring, and so all charging, until it's mended.
- A wire is blamed only if it fails two tests in a row. After just one, its cells are `unsteady`.
- A chip's cells are also `unsteady` if one reads over 25 mV below the middle of its two readings
  under the test currents, or over 300 mV above both. So a load that switches just then stops
  charging for one scan.
- A chip is in doubt if a cell whose wires passed reads 0 or full scale under a test current. So is one
  with a bad wire, if such a cell reads over 25 mV above that middle. Its cells are `unsteady` if one
  moves by over 25 mV between the plain conversions, beyond what all the chain's living cells move
  together. So a strong ripple can do that to the only living cell that was measured.
- A reading is the first plain conversion's. But if every cell has one, and just one of a cell's two
  is outside the limits, the reading is that one, or the cell is `unsteady` if they're over 25 mV apart.
- A cell that looks dead on a chip with a bad wire is `obscured`, as are its neighbors on that chip,
  until the wire is mended.
- A status that names a resistor which no chip has is ignored, as one with a bad CRC is.
- Once an unused channel has read over 500 mV, charging is refused until a new Monitor is made.
- A scan marks no cell, and finds none worn, if either plain conversion has a cell under 500 mV.
  Unlisted cells, and readings that are too old to charge on, don't stop it.
- A cell keeps its mark while its chip is silent, unless another cell's rise takes every mark.
- A rise counts in any scan that gives that cell a valid reading, even if it was dead before or other
  cells are unmeasured. The 150 mV is fixed, and doesn't follow `tolerance`.
- Reporting a repair that has no entry is accepted. For a cell, it still removes every mark.
- The wires at the top of one chip and the bottom of the next have an entry each, and each names only
  the terminal of its own chip's cell.
- Loading a record leaves the monitor's own readings as they are. It only has to match the layout, so
  one that was saved under other limits loads.
