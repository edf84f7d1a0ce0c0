// Finds bad sense wires with the chips' test currents.
//
// A cell holds a sound wire's input still. An input whose wire is loose or broken rises when a
// current pulls it up and falls when one pulls it down, and the distance between the two is its
// swing. Only swings count, so a dead cell, which reads nothing either way, isn't taken for a wire.

must only panic explicitly

import ../protocol { Bus, CellCount, Millivolts, channels_per_chip, full_scale }
import ./cells { Channel, Fault, Wire }
import ./link { Link, Sample }
import ./replies
import ./switches

// How much a cell's own voltage may differ between two conversions. An inverter's ripple may be
// larger, since Link times them to meet it at the same phase.
pub const most_drift = 25

// With a test current of 100 uA, a wire swings by 200 mV for each kilohm.
const loose_swing = 200
const broken_swing = 1500

// No load moves a cell this far between two conversions.
const beyond_any_load = 1500

// Wires that are too good to blame can lower a cell's reading by this much under both currents.
const most_squeeze = 300

const wires_per_chip = channels_per_chip + 1

// Wire n is below a chip's cell n, and above its cell n - 1.
type Wires = [Wire; wires_per_chip]
type Swings = [Int; wires_per_chip]
type Voltages = [Millivolts; channels_per_chip]

// Each list has an item for each chip.
pub type WireTester {
  pub readonly pulled_up: List<Sample?>,
  pub readonly pulled_down: List<Sample?>,

  // How each of the two tests graded the wires. If there was only one, these are the same.
  first_test: List<Wires?>,
  second_test: List<Wires?>,

  // Whether a wire may have been open for the plain conversion without the test showing it.
  // flicker.stet looks into those chips.
  pub readonly blind_spots: List<Bool>,
  pub readonly chip_count: Size,
}
  where pulled_up.size == chip_count,
    pulled_down.size == chip_count,
    first_test.size == chip_count,
    second_test.size == chip_count,
    blind_spots.size == chip_count

pub fn WireTester.new(chip_count: Size) -> WireTester {
  WireTester {
    pulled_up: List.filled(chip_count, none),
    pulled_down: List.filled(chip_count, none),
    first_test: List.filled(chip_count, none),
    second_test: List.filled(chip_count, none),
    blind_spots: List.filled(chip_count, false),
    chip_count,
  }
}

// Tests every wire, just after the plain conversion that gave `measured`. A load that switches on
// between the two conversions looks like a swing, so a test that finds one is repeated.
pub fn WireTester.run(edit self, edit link: Link, measured: [Sample?]) {
  require link.chips.size == @chip_count, measured.size == @chip_count
  claim switches.sent_no_drain() and replies.asked_no_status()
  claim Bus.transfer.calls.size <= 24
  claim @has_tested(measured, link.cells_per_chip)

  @pull_both_ways(edit link)
  for at in 0..@chip_count {
    invariant every chip in 0..at {
      passes_only_steady(
        @first_test[chip],
        measured[chip],
        @pulled_up[chip],
        @pulled_down[chip],
        link.cells_per_chip[chip],
      )
    }

    @first_test[at] = @grade_and_compare(at, measured[at], link.cells_per_chip[at])
    @blind_spots[at] = @has_blind_spot(at, measured[at], link.cells_per_chip[at])
  }

  if @first_test.any(found => found is some(wires) and wires.any(wire => wire is not :sound)) {
    @pull_both_ways(edit link)
    for at in 0..@chip_count {
      @second_test[at] = @grade_chip(at, measured[at], link.cells_per_chip[at])
    }
  } else {
    @second_test[..].copy_from(@first_test)
  }
}

// Returns what the latest run found wrong with a cell's two wires. A wire is only blamed if both
// tests found it bad, and a cell is only believed if neither did.
pub fn WireTester.fault(self, chip: Size, channel: Channel) -> Fault? {
  require chip < @chip_count
  claim (result is none) == (@has_passed(chip, channel) and @has_passed(chip, channel + 1))

  earlier = @first_test[chip] else return :no_answer
  later = @second_test[chip] else return :no_answer
  negative = milder(earlier[channel], later[channel])
  positive = milder(earlier[channel + 1], later[channel + 1])
  if negative.is_bad() or positive.is_bad() { return :bad_wire(negative, positive) }
  if negative is :unknown or positive is :unknown { return :obscured }
  is_steady = earlier[channel] == later[channel] and earlier[channel + 1] == later[channel + 1]
  if is_steady { none } else { :unsteady }
}

// Whether the latest run found a wire sound each time that it tested it.
pub spec fn WireTester.has_passed(self, chip: Int, wire: Int) -> Bool {
  @first_test.get(chip) is some(some(earlier))
    and @second_test.get(chip) is some(some(later))
    and 0 <= wire < wires_per_chip
    and earlier[wire] is :sound
    and later[wire] is :sound
}

// Both test currents were applied during this call, and what they showed bears out each pass.
pub spec fn WireTester.has_tested(self, measured: [Sample?], cells_per_chip: [CellCount]) -> Bool {
  any Link.convert(_, one, up) returned _ {
    one is :pull_up
      and any Link.convert(_, other, down) returned _ {
        other is :pull_down and are_borne_out(@first_test, measured, up, down, cells_per_chip)
      }
  }
}

fn milder(a: Wire, b: Wire) -> Wire {
  if Int(a) < Int(b) { a } else { b }
}

fn WireTester.pull_both_ways(edit self, edit link: Link) {
  require link.chips.size == @chip_count

  link.convert(:pull_up, edit @pulled_up[..])
  link.convert(:pull_down, edit @pulled_down[..])
}

fn WireTester.grade_chip(self, chip: Size, measured: Sample?, cell_count: CellCount) -> Wires? {
  require chip < @chip_count

  grade(
    (try measured).millivolts,
    (try @pulled_up[chip]).millivolts,
    (try @pulled_down[chip]).millivolts,
    cell_count,
  )
}

// A wire may have been open for the plain conversion, and have made contact since. It passes, but
// the voltage that it held disagrees with the test's. So does one from before a change of load.
fn WireTester.grade_and_compare(
  self,
  chip: Size,
  measured: Sample?,
  cell_count: CellCount,
) -> Wires? {
  require chip < @chip_count
  claim passes_only_steady(result, measured, @pulled_up[chip], @pulled_down[chip], cell_count)

  var wires = try @grade_chip(chip, measured, cell_count)
  plain = (try measured).millivolts
  up = (try @pulled_up[chip]).millivolts
  down = (try @pulled_down[chip]).millivolts
  spec graded = wires
  for cell in 0..cell_count {
    invariant only_withholds(wires, graded)

    // A cell whose wires still pass has been compared.
    invariant every done in 0..cell {
      if wires[done] is :sound and wires[done + 1] is :sound {
        agrees(plain[done], up[done], down[done])
      }
    }

    has_passed = wires[cell] is :sound and wires[cell + 1] is :sound
    if has_passed and not agrees(plain[cell], up[cell], down[cell]) {
      withhold(edit wires[..cell_count + 1])
    }
  }

  wires
}

// What one current adds to a cell's reading, the other takes away, and an input that can't move
// both ways only takes away. So the cell has at least the middle of the two, unless one was cut off
// at 0.
fn agrees(plain: Millivolts, up: Millivolts, down: Millivolts) -> Bool {
  least = if min(up, down) == 0 { 0 } else { (up + down) / 2 }
  least - most_drift <= plain <= max(up, down) + most_squeeze
}

// An open input makes one of its cells read high and the other low, and `agrees` only notices the
// low one. That fails if it's beside a bad wire, or if a reading is cut off, as a dead cell's is.
fn WireTester.has_blind_spot(self, chip: Size, measured: Sample?, cell_count: CellCount) -> Bool {
  require chip < @chip_count

  wires = @first_test[chip] else return false
  (some(plain), some(pulled_up), some(pulled_down)) =
    (measured, @pulled_up[chip], @pulled_down[chip]) else return false
  has_bad_wire = wires.any(wire => wire is not :sound)
  for cell in 0..cell_count {
    if wires[cell] is not :sound or wires[cell + 1] is not :sound { continue }
    (up, down) = (pulled_up.millivolts[cell], pulled_down.millivolts[cell])
    if min(up, down) == 0 or max(up, down) == full_scale { return true }
    if has_bad_wire and plain.millivolts[cell] > (up + down) / 2 + most_drift { return true }
  }

  false
}

fn grade(plain: Voltages, up: Voltages, down: Voltages, cell_count: CellCount) -> Wires {
  claim are_unused_sound(result, cell_count)
  claim every cell in 0..cell_count {
    if result[cell] is :sound and result[cell + 1] is :sound {
      (up[cell] - down[cell]).abs() < loose_swing + most_drift
    }
  }

  // A wire is only blamed if its input must have swung, or the chip's cells all read next to
  // nothing.
  claim every actual: Swings {
    if explains(actual, up, down, cell_count)
        and up[..cell_count].sum() + down[..cell_count].sum() >= 700 {
      every at, wire in result { not wire.is_bad() or actual[at] >= 200 }
    }
  }

  // With the whole plug out, the inputs move together and every cell reads little or nothing. If
  // even one wire were sound, the two conversions would between them show the whole of the chip's
  // supply.
  shown = up[..cell_count].sum() + down[..cell_count].sum()
  is_unplugged = shown < protocol.least_supply - channels_per_chip * most_drift
  swings = least_swings(up, down, cell_count)
  var wires = [Wire.sound; wires_per_chip]
  for at in 0..=cell_count {
    if is_unplugged or swings[at] >= broken_swing {
      wires[at] = :broken
    } else if swings[at] >= loose_swing {
      wires[at] = :loose
    }
  }

  withhold_masked(edit wires, plain, up, down, cell_count)
  wires
}

// When many wires are bad, neighboring inputs can swing together unseen. This takes back the passes
// that may be due to that, so that nobody replaces a cell on their evidence.
fn withhold_masked(
  edit wires: Wires,
  plain: Voltages,
  up: Voltages,
  down: Voltages,
  cell_count: CellCount,
) {
  claim only_withholds(wires, old wires)
  claim if are_unused_sound(old wires, cell_count) { are_unused_sound(wires, cell_count) }

  // Only a bad wire can make a reading jump. If its wires passed anyway, no pass can be trusted.
  for cell in 0..cell_count {
    has_jumped = (plain[cell] - up[cell]).abs() >= beyond_any_load
    if has_jumped and wires[cell] is :sound and wires[cell + 1] is :sound {
      withhold(edit wires[..cell_count + 1])
    }
  }

  // A cell between two such inputs looks dead.
  if wires.all(wire => wire is :sound) { return }
  for cell in 0..cell_count {
    if max(up[cell], down[cell]) < cells.dead_below { withhold(edit wires[cell..cell + 2]) }
  }
}

fn withhold(edit wires: [Wire]) {
  claim every at, wire in old wires {
    wires[at] == if wire is :sound { :unknown } else { wire }
  }

  for edit wire in wires {
    if wire is :sound { wire = :unknown }
  }
}

// Returns how far each input must have swung. A cell's two readings differ by the swing of the wire
// above it, less that of the wire below. So a swing is carried from wire to wire, once in each
// direction, which finds the middle of a row of broken wires too. Nothing is carried past a reading
// at full scale, if the true voltage could have canceled it.
fn least_swings(up: Voltages, down: Voltages, cell_count: CellCount) -> Swings {
  // No swing is overstated, so a sound wire shows none.
  claim every actual: Swings {
    if explains(actual, up, down, cell_count) { is_within(result, actual) }
  }

  // No swing is overlooked: a cell's two readings only differ if one of its wires shows one.
  claim every cell in 0..cell_count {
    up[cell] - down[cell] - most_drift <= result[cell + 1]
      and down[cell] - up[cell] - most_drift <= result[cell]
  }

  var swings = [0; wires_per_chip], carried = 0
  for cell in 0..cell_count {
    // What's carried to a wire is never more than that wire really swung.
    invariant every actual: Swings {
      if explains(actual, up, down, cell_count) {
        carried <= actual[cell] and is_within(swings, actual)
      }
    }

    carried = carry(carried, up[cell], down[cell])
    swings[cell + 1] = carried
  }

  carried = 0
  for cell in reverse 0..cell_count {
    invariant every actual: Swings {
      if explains(actual, up, down, cell_count) {
        carried <= actual[cell] and is_within(swings, actual)
      }
    }

    carried = carry(carried, down[cell], up[cell])
    swings[cell] = max(swings[cell], carried)
  }

  swings
}

fn carry(swing: Size, gain: Millivolts, loss: Millivolts) -> Int {
  if loss == full_scale { 0 } else { max(0, swing + gain - loss - most_drift) }
}

// Whether inputs that really swung this far could have given these readings.
spec fn explains(actual: Swings, up: Voltages, down: Voltages, cell_count: CellCount) -> Bool {
  (every at in 0..wires_per_chip { actual[at] >= 0 }) and every cell in 0..cell_count {
    error = (up[cell] - down[cell]) - (actual[cell + 1] - actual[cell])
    (error <= most_drift or down[cell] == full_scale)
      and (error >= -most_drift or up[cell] == full_scale)
  }
}

spec fn is_within(swings: Swings, limits: Swings) -> Bool {
  every at in 0..wires_per_chip { swings[at] <= limits[at] }
}

spec fn are_unused_sound(wires: Wires, cell_count: CellCount) -> Bool {
  every at in cell_count + 1..wires_per_chip { wires[at] is :sound }
}

spec fn only_withholds(wires: Wires, earlier: Wires) -> Bool {
  every at, wire in earlier {
    wires[at] == wire or (wire is :sound and wires[at] is :unknown)
  }
}

spec fn are_borne_out(
  found: [Wires?],
  plain: [Sample?],
  up: [Sample?],
  down: [Sample?],
  cells_per_chip: [CellCount],
) -> Bool {
  count = cells_per_chip.size
  found.size == count
    and plain.size == count
    and up.size == count
    and down.size == count
    and every chip in 0..count {
      passes_only_steady(found[chip], plain[chip], up[chip], down[chip], cells_per_chip[chip])
    }
}

spec fn passes_only_steady(
  found: Wires?,
  measured: Sample?,
  pulled_up: Sample?,
  pulled_down: Sample?,
  cell_count: CellCount,
) -> Bool {
  wires = found else return true
  (some(plain), some(up), some(down)) = (measured, pulled_up, pulled_down) else return false
  are_unused_sound(wires, cell_count) and every cell in 0..cell_count {
    if wires[cell] is :sound and wires[cell + 1] is :sound {
      held_steady(plain.millivolts[cell], up.millivolts[cell], down.millivolts[cell])
    }
  }
}

// These are README.md's numbers, so that the claims don't loosen along with the constants.
spec fn held_steady(plain: Int, up: Int, down: Int) -> Bool {
  -225 < up - down < 225
    and plain <= max(up, down) + 300
    and (plain >= (up + down) / 2 - 25 or up == 0 or down == 0)
}
