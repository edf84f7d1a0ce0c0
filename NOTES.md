# Notes

## Rules that must always hold
1. The lowest cell is never drained, even if a wire is open for one conversion.
2. Neighboring resistors are never on together, even where one chip's cells meet the next one's.
3. No board's resistors give off more heat than it's allowed, and a hot board drains nothing.
4. A voltage that was taken during draining never guides a decision.
5. Charging is allowed only while every cell has a fresh, valid reading within its limits. A wire
   that's open for one conversion never gets a cell outside them charged, and no settings let a cell
   that's called dead be charged.
6. Within README.md's limits, a bad wire isn't blamed on a cell, and neither a bad cell nor an ordinary
   inverter gets a sound wire blamed.
7. Bus traffic stays small: one command serves the whole chain, and retries are limited.
8. A cell within its limits is never called weak or high unless most of the cells were measured.
9. A cell is never called worn for charge that balancing took from it, or on the word of one
   conversion with an open wire.
10. Only a reported repair or loading a saved record takes an entry out of the service record, or
    lowers its numbers. The record's memory doesn't grow with time.
11. A saved record loads back the same, and never makes a reading valid.
12. A request never causes a cell to be drained when it reads at or below the target.
13. One stray reply never stops charging for more than a scan, unless it passes for a voltage on an
    unused channel.

## Other rules
**Draining and charging**
- Nothing at all is drained while any cell is under its lower limit or reads at the chips' full scale.
- An overcharged cell is still drained, though charging is refused.
- Of two equally full cells, the one nearer the negative end is chosen first.
- A target is compared with the cell's reading, and not with each conversion. A valid reading ends a
  request even in a scan that can drain nothing, and even if the cell is dead.
- An unused channel counts as an unlisted cell once it has read over 500 mV.

**Silent chips and stuck resistors**
- Each pause and each conversion is tried three times. A chip that still hasn't answered has no
  readings in that scan, and its earlier ones are dropped.
- If a chip doesn't confirm in three tries that its resistors are still off after the measuring, the
  scan drops its readings, and that of the nearest cell on each side. So the last cell before a cut
  cable isn't judged until the cable is mended.
- If a chip doesn't answer, the others are read only once 2 seconds have passed since the last
  draining began, or since the Monitor was made.
- A stuck resistor stops all measuring, and so all charging, until it's mended.
- A status that names a resistor which no chip has is ignored, as one with a bad CRC is.

**Readings**
- A wire is blamed only if it fails two tests in a row. After just one, its cells are `unsteady`.
- A chip's cells are also `unsteady` if one reads over 25 mV below the middle of its two readings
  under the test currents, or over 300 mV above both. So a load that switches just then stops
  charging for one scan.
- The wire test has a blind spot on a chip if a cell whose wires passed reads 0 or full scale under a
  test current. It also has one on a chip with a bad wire, if such a cell reads over 25 mV above that
  middle. That chip's cells are `unsteady` if one moves by over 25 mV between the plain conversions,
  beyond what all the chain's living cells move together. So a strong ripple can do that to the only
  living cell that was measured.
- If every cell has a reading, and just one of a cell's two plain conversions is outside the limits,
  the cell is `unsteady` if they're over 25 mV apart.
- A cell that looks dead on a chip with a bad wire is `obscured`, as are its neighbors on that chip,
  until the wire is mended.

**The service record**
- A scan marks no cell, and finds none worn, if either plain conversion has a cell under 500 mV.
  Unlisted cells, and readings that are too old to charge on, don't stop it.
- A rise counts in any scan that gives that cell a valid reading, even if it was dead before or other
  cells are unmeasured. The 150 mV is fixed, and doesn't follow `tolerance`.
- Reporting a repair that has no entry is accepted. For a cell, it still removes every mark.
- The wires at the top of one chip and the bottom of the next have an entry each, and each names only
  the terminal of its own chip's cell.
- A saved record only has to match the layout, so one that was saved under other limits loads.
