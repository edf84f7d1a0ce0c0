// Compares a scan's two plain conversions, to catch a flicker: a wire that was open for just one.
//
// A flicker can move a reading by less than the wire test notices, and still by enough to turn a
// decision. The cells' readings come here from the first conversion.

must only panic explicitly

import ../protocol { CellCount, Millivolts, full_scale }
import ./cells { Cell, Fault, Reading, dead_below }
import ./link { Sample }
import ./settings { Limits }
import ./wires { WireTester, most_drift }

// Where the wire test had a blind spot, a chip only keeps its readings if the second conversion
// bears them out.
pub fn check_blind_spots(
  edit all_cells: [Cell],
  second_samples: [Sample?],
  tester: WireTester,
  cells_per_chip: [CellCount],
) {
  require second_samples.size == cells_per_chip.size == tester.chip_count
  proved require cells.is_in_chain_order(all_cells, cells_per_chip)
  claim only_drops(old all_cells, all_cells)

  if not tester.blind_spots.has(true) { return }
  shared = shared_move(all_cells, second_samples)
  var end = 0
  for chip, cell_count in cells_per_chip {
    invariant end == cells_per_chip[..chip].sum() and only_drops(old all_cells, all_cells)

    end += cell_count
    if not tester.blind_spots[chip] { continue }
    edit chip_cells = all_cells[end - cell_count..end]
    if (second_samples[chip], tester.pulled_down[chip]) is (some(second), some(pulled_down)) {
      if has_moved(chip_cells, second, pulled_down, shared) { drop(edit chip_cells, :unsteady) }
    } else {
      drop(edit chip_cells, :no_answer)
    }
  }
}

// Leaves a reading within the limits only if both conversions found it so.
pub fn reconcile_readings(edit all_cells: [Cell], second_samples: [Sample?], limits: Limits) {
  require every cell in all_cells { cell.chip < second_samples.size }

  for edit cell in all_cells {
    :valid(first) = cell.reading else continue
    cell.reading = match second_samples[cell.chip] {
      none => :invalid(:no_answer)
      some(second) => reconcile(first, second.millivolts[cell.channel], limits)
    }
  }
}

// If only one reading is within the limits, a cell that's right at a limit gets the other. A wider
// gap is the doing of a wire or a load, and mustn't be blamed on the cell.
fn reconcile(first: Millivolts, second: Millivolts, limits: Limits) -> Reading {
  is_first_within = limits.lowest <= first <= limits.highest
  is_second_within = limits.lowest <= second <= limits.highest
  if is_first_within == is_second_within { return :valid(first) }
  if (first - second).abs() > most_drift { return :invalid(:unsteady) }
  :valid(if is_first_within { second } else { first })
}

// How far all the living cells moved together. That's the doing of a load, or of a ripple that
// has slipped in phase, since a wire can't move two cells the same way.
fn shared_move(all_cells: [Cell], second_samples: [Sample?]) -> Int {
  proved require every cell in all_cells { cell.chip < second_samples.size }

  var least = full_scale, most = -full_scale, compared = 0
  for cell in all_cells {
    :valid(first) = cell.reading else continue
    second = (second_samples[cell.chip] else continue).millivolts[cell.channel]
    is_living = dead_below <= first < full_scale and second < full_scale
    if not is_living { continue }
    least = min(least, second - first)
    most = max(most, second - first)
    compared += 1
  }

  if compared < 2 { 0 } else if least > 0 { least } else { min(most, 0) }
}

// Whether any of a chip's measured cells moved by more than it shares with the others.
fn has_moved(chip_cells: [Cell], second: Sample, pulled_down: Sample, shared: Int) -> Bool {
  require -full_scale <= shared <= full_scale

  // The wire test can miss a wire that stays broken among dead cells, and it leaves that input
  // pulled down. From there up, a dead cell's second reading is spoiled, but its first is good.
  spoiled_from =
    chip_cells.find_where(cell => was_left_down(cell, second, pulled_down)) else chip_cells.size
  for at, cell in chip_cells {
    :valid(first) = cell.reading else continue
    if at >= spoiled_from and first < dead_below { continue }
    move = second.millivolts[cell.channel] - first
    if move < min(shared, 0) - most_drift or move > max(shared, 0) + most_drift { return true }
  }

  false
}

// Whether the input above a cell seems to have stayed where the test pulled it. The cell then reads
// something at first, nothing under that current, and next to nothing afterward.
fn was_left_down(cell: Cell, second: Sample, pulled_down: Sample) -> Bool {
  :valid(first) = cell.reading else return false
  has_collapsed = first > most_drift
    and pulled_down.millivolts[cell.channel] == 0
    and second.millivolts[cell.channel] <= most_drift

  // A flicker in the wire below the cell can give the same three readings. The cell under that wire
  // then moves and gives it away, unless it's off the scale.
  could_hide_flicker = cell.channel > 0 and second.millivolts[cell.channel - 1] == full_scale
  has_collapsed and not could_hide_flicker
}

fn drop(edit chip_cells: [Cell], fault: Fault) {
  claim only_drops(old chip_cells, chip_cells)

  for edit cell in chip_cells {
    if cell.reading is :valid(_) { cell.reading = :invalid(fault) }
  }
}

// Each cell is as it was, or has lost a valid reading.
pub spec fn only_drops(earlier: [Cell], later: [Cell]) -> Bool {
  earlier.size == later.size and every at, cell in earlier {
    later[at] == cell
      or (cell.reading is :valid(_)
        and later[at].reading is :invalid(_)
        and later[at] == Cell { ..cell, reading: later[at].reading })
  }
}
