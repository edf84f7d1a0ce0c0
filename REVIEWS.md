# Reviews

## 2027-01-08, at fa057f9
Two bugs were found. Neither drains the lowest cell or allows charging that should be refused.
Unless they say otherwise, the cases use `lifepo4`, 33 Ω, 1300 mW and one chip of four cells. Scans
are about a second apart, and voltages are in mV.

### Bugs
**1. Beside a bad wire, a flickering wire moves a valid reading four times as far as README.md allows.**
- **Input:** The cells are at 3300, 3100, 3300, 3300. Wire 0 is broken throughout, and wire 1 has 1 kΩ,
  which passes. Scan once. Scan again, with wire 1 open for just the first conversion.
- **Right answer:** Cell 1 is unmeasured, or reads within 25 mV of 3100 and is still `weak`. That's
  the limit in "What can mislead a scan" for one flickering wire that isn't at the end of a chip.
- **What it did:** Cell 1 had a valid reading of 3200, and was `good`.
- **The other way round:** With all four at 3600, wire 1 broken, and wire 2 at 1 kΩ and flickering in the
  same way, cell 2 read 3700 and was `overcharged`. That blames a cell for a wire (NOTES.md, rule 6).
  A steady 3 kΩ in place of the broken wire also gave an error of 100 mV.

**2. On a slow bus, an ordinary inverter stops the charger and gets sound wires blamed.**
- **Input:** A sound battery at 3300 has ±50 mV at 99 Hz on every cell. Its `Bus` is the simulator's,
  with more time for each byte, as a serial link would take. `wait` and `now` are exact.
- **Right answer:** Every scan allows charging, and no wire is named. README.md promises that for this
  ripple on up to 16 chips, and sets no least speed for the bus. See also NOTES.md, rule 8.
- **What it did,** in 1000 scans:

  | Chain | Time for a byte | Scans that refused charging | Sound wires in the record |
  |-|-|-|-|
  | 2 chips of 8 | 1042 µs (9600 baud) | 194 | 0 |
  | 16 chips of 12 | 174 µs (57,600 baud) | 281 | 0 |
  | 16 chips of 12 | 521 µs (19,200 baud) | 811 | 48 |

  Each of these charged with no ripple, or at 99.8 Hz. No scan refused at 100 µs a byte or less.

### For the owner to decide
These follow the rules as written, or are limits that README.md names. Each was seen, and could hurt.

**Charging and draining**
- **A resistor that's on for a scan's conversions, and off at both checks.** With cell 2's doing that at
  3600, 3600, 3700, 3600, every cell was `good` and charging was allowed. At 3460, 3450, 3480, 3460,
  the lowest cell was drained.
- **A ripple that's larger on one cell,** as a worn cell's would be. At 3450, 3450, 3445, 3450, with
  ±50 mV on cell 2 and ±20 mV on the rest, the lowest cell was drained in 278 of 1000 scans. README.md
  rules that ripple out, but only warns of a stopped charger or a blamed wire. Neither happened.
- **A cell over its limit can be charged.** One at 3690 was, in 200 of 1000 scans with ±50 mV of ripple.
  So was one at 3680 whose 400 Ω end wire was open for both plain conversions, and one at 3900 on an
  unlisted chip behind a cut cable. An unlisted dead cell was charged too.
- **A board at 120 °C** left every cell `good`, and charging allowed.
- **A resistor that sticks just after a scan** was on beside its draining neighbor until the next.

**Requests**
- **A request keeps an overcharged neighbor from draining.** At 3450, 3700, 3580, 3450, with cell 2
  requested down to 3500, charging stayed refused for 64 hours. With no request, it took 24.
- **A night's load ends a request with next to nothing done.** In the ticket's own example (3250, 3250,
  3380, 3250, target 3300), a load of 2.5 A ended it in 92 minutes, with the cell still 127 mV ahead.
  At rest, ±50 mV of ripple ended it at 3350.
- **A request can stand with no sign of why.** With 400 mW a board, which is too little for one resistor,
  it's accepted and nothing is ever drained.

**Diagnoses and the record**
- **A good cell can be called worn, with advice to replace it.** One scan that found it sagging by 160 mV
  was enough. So was its resistor being stuck for 80 hours behind a cut cable, and so were limits with
  `margin` 60 and `tolerance` 50, which are accepted.
- **A worn cell is missed** if a record is loaded between the charge and the run-down, as after a restart.
- **One dip of 100 mV for 20 ms** put six sound wires in the record of two chips of eight.
- **A dead cell that's alone on its chip is reported as a cable or power fault.** With `nmc` on chips of
  12 and 1, and the last cell at 300, that cell had `no_answer`. README.md doesn't mention this.
- **One measured cell can be "run flat, with the rest of the battery".** That was said of cell 0 at 2400,
  3300, 3300, 3300, with wires 2 and 3 broken. It advises a recharge.
- **Bad wires can be missed.** None was named with all five at 2.2 kΩ. Nor was a broken end wire beside
  a dead cell.

### What else was tried, with nothing found
- README.md's three examples, from a separate program that adds the package, and the demo.
- 300,000 scans against a separate model of draining, requests, charging and worn cells. They had many
  ties, voltages, temperatures and milliwatts at their thresholds, and cancels, repairs and loads between.
- 1.2 million scans with a flickering wire, a request and up to two other bad wires. None drained the
  lowest cell, charged one outside its limits or blamed a sound wire.
- 200,000 scans with ripple and up to three bad wires. No sound wire was blamed. In 59 the ripple changed
  which were named, always on a chip with two bad wires side by side, where README.md allows a miss.
- Chains of up to 1.2 million cells, with equal, rising and peaked voltages. The time grew in proportion,
  to under a second for a scan, a diagnosis, a save and a load.

### What's called proved
Two slips were made in a scratch copy, and every claim was still proved. The tests caught both, and
README.md now says that these parts are only tested.
- The scan dropped the planner's choice whenever a request stood, so a requested cell was never drained.
- The wire test was given its two conversions the wrong way round, so it blamed the wrong wires.

## 2027-01-08, a second review, at 4814e26
This looked where the first review didn't, with the same settings. It found one small bug, which
changes a diagnosis but not what's drained or charged. The first review's two bugs are still open.
The first three items for the owner could matter more on a site than this bug does.

### Bug
**3. Beside a dead cell, a flickering wire moves a valid reading by 100 mV, with every other wire sound.**
This has the same effect as bug 1, but needs no second bad wire.
- **Input:** The cells are at 3300, 100, 3100, 3300, and wire 2 has 1 kΩ, which passes. Scan with that
  wire open for just the last conversion. Scan again, with it open for just the first.
- **Right answer:** Cell 2 is unmeasured, or reads within 25 mV of 3100 and is still `weak`. That's
  the limit in "What can mislead a scan", which makes no exception for a dead cell.
- **What it did:** Cell 2 had a valid reading of 3200, and was `good`. With cell 1 at 101 in place of
  100, the cells were `unsteady`, as they should be.

### For the owner to decide
Each of these was seen. They follow the rules as written, or need hardware that strays from
protocol.stet.

**Likeliest to matter**
- **Swapping two cells can get the good ones called worn, though both swaps are reported.** Start at
  3500, with 30 Ah in cells 1 and 2 and 50 Ah in the others. Draw 10 A until cells 0 and 3 are at 3200.
  Swap cells 1 and 2 for new ones at 3380, let one scan run, and report both. Cells 0 and 3, which
  nobody touched, were `worn` by 180 mV, with advice to replace them, and stayed so once charged.
  Reporting before that scan left the record empty. But reporting early can fail too: a cell that was
  reported at 3500, scanned, and then swapped for one at 3300 left the new cell `worn` once it ran down.
  README.md doesn't say that no scan may come between a swap and its report.
- **One worn cell can hide another.** Cells of 50, 50, 30 and 25 Ah start at 3100, 3100, 2834, 2700.
  Each day has six hours of 10 A, switched by `charging()`, and then a load of 2.5 A until cell 0 is at
  3100. In 40 days only cell 3 was found worn, though cell 2 ended 331 mV below the median. With cell 3
  at 50 Ah, cell 2 was found on the first night. So an agent who goes by the record brings one cell too few.
- **Noise after the last chip's reply can stop the charger until a new Monitor is made.** With random
  bytes where no chip is sending, a sound battery was refused for unlisted cells after 11 to 77 hours,
  in eight runs of eight. Every cell was still `good`, and it stayed refused once the noise had gone.
  A single reply that ended `ff ff 00 00 00`, as when a line drops low, did the same. protocol.stet says
  that an idle line reads `ff`, but a comment in driver/link.stet expects an open one to read noise.
  The simulator's noise never touches those bytes.

**Charging and draining**
- **A broken thermometer can keep the charger off, and nothing names it.** At 3450, 3450, 3700, 3450,
  nothing was drained in 72 hours at rest. The only advice was to check that the charger has stopped.
- **A resistor that never comes on isn't noticed.** With a chip that missed every drain command for a
  day, a cell 150 mV ahead lost nothing, and was still shown as draining and `good`.
- **The charger is switched very often near full,** since there's no hysteresis. From 3500, 3500, 3640,
  3500 at 5 A, the answer changed 121 times in an hour, or 1546 with ±50 mV of ripple. That would wear a relay.
- **One cell at 2499 stops the charger,** as NOTES.md says. With the others at 2700, its advice was to
  wait for balancing, which drains nothing then. Only `flat` mentions a supervised recharge.
- **A long chain bears little noise.** With the simulator's `noise` at 0.01, 202 of 1000 scans refused on
  16 chips, and 2 on two chips. At 0.03, it was 917 and 21. Also, a chip that misses one `measure` and two
  `read_cells` gets `no_answer`, though it answers the third try.

**Readings and settings**
- **A steady end wire widens the error of a flickering wire next to it.** At 3300, 3100, 3300, 3300,
  wire 0 has 900 Ω, and wire 1 has 700 Ω and flickers as in bug 3. Cells 0 and 1 read 3230 and 3170, the
  weak cell was `good`, and a request ended 70 mV early. README.md's 50 mV for each kΩ covers this only if
  it's meant for an end wire that never opens. The tests allow it just for one that does.
- **Any `settle` is accepted.** At 0 to 19 ms, half the scans of a draining battery refused charging. At
  10 ms, its cells were `unsteady`, with advice to check sound wires. README.md gives no least time.
- **A `lowest` under 500 is accepted.** With it at 250, a cell at 300 was `dead`, yet charged.
- **A layout in the wrong order reads as dead cells.** Chips of 8 and 4, listed as 4 and 8, gave "dead
  cell: replace it" four times. The refusal named a low cell, and not the unlisted ones.
- **A clock that wraps can hide a stuck resistor.** With `now` as 32 bits of microseconds, one that stuck
  as the clock wrapped was never named in 100 hours. Charging was refused, but its cell lost 200 mV.

### What else was tried, with nothing found
- 2 million scans with noise, chip resets and cable cuts between transfers, waits up to 3 s late, and
  program restarts. The voltages changed before each. No valid reading was stale or wrong, no wire or
  resistor was blamed, the lowest cell and neighbors were spared, and no cell over its limit was charged.
- Over a million chips with steady sound, loose and broken wires, and cells from -1 V to 5.6 V. No cell
  of 1 V or more was misread or judged beside a broken wire, and no broken wire allowed charging. Wires
  of up to 1 kΩ were only blamed on a chip with a reversed cell, as README.md warns.
- A `now` that ticks in whole milliseconds, with ±50 mV at 100 Hz on two chips, and the benchmark.

As the issue asked, what README.md calls proved wasn't checked again.
