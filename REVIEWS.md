# Reviews

## 2027-01-08, at fa057f9
Two bugs were found. Neither drains the lowest cell or allows charging that should be refused.
Unless they say otherwise, the cases use `lifepo4`, 33 Ω, 1300 mW and one chip of four cells. Scans
are about a second apart, and voltages are in mV.

### Bugs
**1. Beside a bad wire, a flickering wire moves a valid reading four times as far as README.md allows.**
- **Input:** The cells are at 3300, 3100, 3300, 3300. Wire 0 is broken throughout, and wire 1 has 1 kΩ,
  which passes. Scan once. Scan again, with wire 1 open for just the first conversion.
- **Right answer:** Cell 1 is unmeasured, or reads within 25 mV of 3100 and is still `weak`. That's
  the limit in "What can mislead a scan" for one flickering wire that isn't at the end of a chip.
- **What it did:** Cell 1 had a valid reading of 3200, and was `good`.
- **The other way round:** With all four at 3600, wire 1 broken, and wire 2 at 1 kΩ and flickering in the
  same way, cell 2 read 3700 and was `overcharged`. That blames a cell for a wire (NOTES.md, rule 6).
  A steady 3 kΩ in place of the broken wire also gave an error of 100 mV.

**2. On a slow bus, an ordinary inverter stops the charger and gets sound wires blamed.**
- **Input:** A sound battery at 3300 has ±50 mV at 99 Hz on every cell. Its `Bus` is the simulator's,
  with more time for each byte, as a serial link would take. `wait` and `now` are exact.
- **Right answer:** Every scan allows charging, and no wire is named. README.md promises that for this
  ripple on up to 16 chips, and sets no least speed for the bus. See also NOTES.md, rule 8.
- **What it did,** in 1000 scans:

  | Chain | Time for a byte | Scans that refused charging | Sound wires in the record |
  |-|-|-|-|
  | 2 chips of 8 | 1042 µs (9600 baud) | 194 | 0 |
  | 16 chips of 12 | 174 µs (57,600 baud) | 281 | 0 |
  | 16 chips of 12 | 521 µs (19,200 baud) | 811 | 48 |

  Each of these charged with no ripple, or at 99.8 Hz. No scan refused at 100 µs a byte or less.

### For the owner to decide
These follow the rules as written, or are limits that README.md names. Each was seen, and could hurt.

**Charging and draining**
- **A resistor that's on for a scan's conversions, and off at both checks.** With cell 2's doing that at
  3600, 3600, 3700, 3600, every cell was `good` and charging was allowed. At 3460, 3450, 3480, 3460,
  the lowest cell was drained.
- **A ripple that's larger on one cell,** as a worn cell's would be. At 3450, 3450, 3445, 3450, with
  ±50 mV on cell 2 and ±20 mV on the rest, the lowest cell was drained in 278 of 1000 scans. README.md
  rules that ripple out, but only warns of a stopped charger or a blamed wire. Neither happened.
- **A cell over its limit can be charged.** One at 3690 was, in 200 of 1000 scans with ±50 mV of ripple.
  So was one at 3680 whose 400 Ω end wire was open for both plain conversions, and one at 3900 on an
  unlisted chip behind a cut cable. An unlisted dead cell was charged too.
- **A board at 120 °C** left every cell `good`, and charging allowed.
- **A resistor that sticks just after a scan** was on beside its draining neighbor until the next.

**Requests**
- **A request keeps an overcharged neighbor from draining.** At 3450, 3700, 3580, 3450, with cell 2
  requested down to 3500, charging stayed refused for 64 hours. With no request, it took 24.
- **A night's load ends a request with next to nothing done.** In the ticket's own example (3250, 3250,
  3380, 3250, target 3300), a load of 2.5 A ended it in 92 minutes, with the cell still 127 mV ahead.
  At rest, ±50 mV of ripple ended it at 3350.
- **A request can stand with no sign of why.** With 400 mW a board, which is too little for one resistor,
  it's accepted and nothing is ever drained.

**Diagnoses and the record**
- **A good cell can be called worn, with advice to replace it.** One scan that found it sagging by 160 mV
  was enough. So was its resistor being stuck for 80 hours behind a cut cable, and so were limits with
  `margin` 60 and `tolerance` 50, which are accepted.
- **A worn cell is missed** if a record is loaded between the charge and the run-down, as after a restart.
- **One dip of 100 mV for 20 ms** put six sound wires in the record of two chips of eight.
- **A dead cell that's alone on its chip is reported as a cable or power fault.** With `nmc` on chips of
  12 and 1, and the last cell at 300, that cell had `no_answer`. README.md doesn't mention this.
- **One measured cell can be "run flat, with the rest of the battery".** That was said of cell 0 at 2400,
  3300, 3300, 3300, with wires 2 and 3 broken. It advises a recharge.
- **Bad wires can be missed.** None was named with all five at 2.2 kΩ. Nor was a broken end wire beside
  a dead cell.

### What else was tried, with nothing found
- README.md's three examples, from a separate program that adds the package, and the demo.
- 300,000 scans against a separate model of draining, requests, charging and worn cells. They had many
  ties, voltages, temperatures and milliwatts at their thresholds, and cancels, repairs and loads between.
- 1.2 million scans with a flickering wire, a request and up to two other bad wires. None drained the
  lowest cell, charged one outside its limits or blamed a sound wire.
- 200,000 scans with ripple and up to three bad wires. No sound wire was blamed. In 59 the ripple changed
  which were named, always on a chip with two bad wires side by side, where README.md allows a miss.
- Chains of up to 1.2 million cells, with equal, rising and peaked voltages. The time grew in proportion,
  to under a second for a scan, a diagnosis, a save and a load.

### What's called proved
Two slips were made in a scratch copy, and every claim was still proved. The tests caught both, and
README.md now says that these parts are only tested.
- The scan dropped the planner's choice whenever a request stood, so a requested cell was never drained.
- The wire test was given its two conversions the wrong way round, so it blamed the wrong wires.
