// Finds worn cells: those that were level with the others when charged, and then ran down early.

must only panic explicitly

import ../protocol { Millivolts, full_scale }
import ./cells { Cell, dead_below }
import ./link { Sample }
import ./median
import ./settings { Limits }

// A cell whose reading rises by more than this may have been swapped for a fuller one.
const most_rise = 150

// How many millivolts a worn cell was below the median.
pub type Gap = Int where 1 <= it <= full_scale

// Each list has an item for each cell.
pub type WearTracker {
  // A cell is marked if it was level when charged, and no resistor has taken it lower since.
  pub readonly marks: List<Bool>,

  // The largest gap that a cell has shown, or none if it isn't worn.
  pub readonly gaps: List<Gap?>,

  // Each cell's last valid reading, however old.
  last_readings: List<Millivolts?>,

  // Working space for a scan's two plain conversions.
  first: List<Millivolts>,
  second: List<Millivolts>,
}
  where marks.size >= 1,
    gaps.size == marks.size,
    last_readings.size == marks.size,
    first.size == marks.size,
    second.size == marks.size

// It starts with no marks, since nothing is known of what the cells have been through.
pub fn WearTracker.new(take gaps: List<Gap?>) -> WearTracker {
  require gaps.size >= 1

  cell_count = gaps.size
  WearTracker {
    marks: List.filled(cell_count, false),
    gaps,
    last_readings: List.filled(cell_count, none),
    first: List.filled(cell_count, 0),
    second: List.filled(cell_count, 0),
  }
}

// Either conversion may have had an open wire, so only what both of them show counts.
pub fn WearTracker.note_scan(
  edit self,
  all_cells: [Cell],
  samples: [Sample?],
  second_samples: [Sample?],
  limits: Limits,
) {
  require all_cells.size == @marks.size, samples.size == second_samples.size
  require every cell in all_cells { cell.chip < samples.size }
  claim follows_rules(old self, self, all_cells, samples, second_samples, limits)
  claim is_borne_out(old self, self, all_cells, samples, limits)
  claim is_borne_out(old self, self, all_cells, second_samples, limits)
  claim never allocates

  may_be_swapped = note_readings(edit @last_readings[..], all_cells)
  if may_be_swapped { @marks.fill(false) }

  // A draining cell gets its mark back below, if it's still level.
  for at, cell in all_cells {
    invariant every i, other in all_cells {
      @marks[i]
        == ((old @marks)[i] and not may_be_swapped and not (i < at and is_losing_charge(other)))
    }

    if cell.is_draining or cell.reading is :invalid(:stuck_resistor) { @marks[at] = false }
  }

  if all_cells.any(cell => cell.reading is :invalid(_)) { return }
  for at, cell in all_cells {
    @first[at] = link.voltage_in(samples, cell)
    @second[at] = link.voltage_in(second_samples, cell)
    if min(@first[at], @second[at]) < dead_below { return }
  }

  prove @first == voltages_in(samples, all_cells)
    and @second == voltages_in(second_samples, all_cells)
  @compare_with_medians(limits)
}

// A new cell moves the median, so no earlier mark can be trusted.
pub fn WearTracker.replace_cell(edit self, cell: Size) {
  require cell < @gaps.size

  @gaps[cell] = none
  @marks.fill(false)
}

// Returns whether any cell has risen too far.
fn note_readings(edit last_readings: [Millivolts?], all_cells: [Cell]) -> Bool {
  require last_readings.size == all_cells.size
  claim result == has_rise(old last_readings, all_cells)
  claim keeps_last_readings(old last_readings, last_readings, all_cells)

  var has_risen = false
  for at, cell in all_cells {
    :valid(millivolts) = cell.reading else continue
    if last_readings[at] is some(last) and millivolts - last > most_rise { has_risen = true }
    last_readings[at] = millivolts
  }

  has_risen
}

fn WearTracker.compare_with_medians(edit self, limits: Limits) {
  claim every at in 0..@marks.size { has_compared(old self, self, at, limits) }

  first_median = median.find(@first)
  second_median = median.find(@second)
  has_run_down = max(first_median, second_median) <= limits.drain_above
  for at in 0..@marks.size {
    first_lag = first_median - @first[at]
    second_lag = second_median - @second[at]
    is_charged = min(@first[at], @second[at]) > limits.drain_above
    gap = min(first_lag, second_lag)
    if is_charged and max(first_lag, second_lag) <= limits.margin {
      @marks[at] = true
    } else if @marks[at] and has_run_down and gap > limits.tolerance {
      @gaps[at] = max(gap, @gaps[at] else 0)
    }
  }
}

// What a scan does to each cell's mark and gap.
pub spec fn follows_rules(
  earlier: WearTracker,
  later: WearTracker,
  all_cells: [Cell],
  first: [Sample?],
  second: [Sample?],
  limits: Limits,
) -> Bool {
  earlier.marks.size == all_cells.size
    and later.marks.size == all_cells.size
    and keeps_last_readings(earlier.last_readings, later.last_readings, all_cells)
    and every at, cell in all_cells {
      is_kept = not is_losing_charge(cell) and not has_rise(earlier.last_readings, all_cells)
      is_level =
        shows_level(first, at, all_cells, limits) and shows_level(second, at, all_cells, limits)
      gap = min(shown_gap(first, at, all_cells, limits), shown_gap(second, at, all_cells, limits))
      later.marks[at] == (is_level or (earlier.marks[at] and is_kept))
        and (later.gaps[at] else 0)
          == max(earlier.gaps[at] else 0, if later.marks[at] { gap } else { 0 })
    }
}

// This conversion alone bears out each new mark and each new gap. It also found a cell level, if
// that keeps its mark while a resistor takes charge from it.
pub spec fn is_borne_out(
  earlier: WearTracker,
  later: WearTracker,
  all_cells: [Cell],
  samples: [Sample?],
  limits: Limits,
) -> Bool {
  earlier.marks.size == all_cells.size
    and later.marks.size == all_cells.size
    and every at, cell in all_cells {
      (if later.marks[at] and (not earlier.marks[at] or is_losing_charge(cell)) {
        shows_level(samples, at, all_cells, limits)
      })
        and if later.gaps[at] != earlier.gaps[at] {
          earlier.marks[at]
            and later.gaps[at] is some(gap)
            and gap <= shown_gap(samples, at, all_cells, limits)
        }
    }
}

// The scan that may be the first to see a new cell finds no cell worn.
pub spec fn spares_cells_after_swap(
  earlier: WearTracker,
  later: WearTracker,
  all_cells: [Cell],
) -> Bool {
  if has_rise(earlier.last_readings, all_cells) {
    every at in 0..all_cells.size { later.gaps.get(at) == earlier.gaps.get(at) }
  }
}

pub spec fn forgets_nothing(earlier: [Gap?], later: [Gap?]) -> Bool {
  earlier.size == later.size and every at in 0..later.size {
    if earlier[at] is some(was) { later[at] is some(gap) and gap >= was }
  }
}

spec fn has_rise(last_readings: [Millivolts?], all_cells: [Cell]) -> Bool {
  any at, cell in all_cells {
    cell.reading is :valid(it) and last_readings.get(at) is some(some(last)) and it > last + 150
  }
}

spec fn keeps_last_readings(
  earlier: [Millivolts?],
  later: [Millivolts?],
  all_cells: [Cell],
) -> Bool {
  earlier.size == all_cells.size and later.size == all_cells.size and every at, cell in all_cells {
    if cell.reading is :valid(it) { later[at] == it } else { later[at] == earlier[at] }
  }
}

spec fn is_losing_charge(cell: Cell) -> Bool {
  cell.is_draining or cell.reading == :invalid(:stuck_resistor)
}

spec fn shows_level(samples: [Sample?], at: Int, all_cells: [Cell], limits: Limits) -> Bool {
  is_complete(samples, all_cells) and is_level_in(voltages_in(samples, all_cells), at, limits)
}

spec fn shown_gap(samples: [Sample?], at: Int, all_cells: [Cell], limits: Limits) -> Int {
  if is_complete(samples, all_cells) {
    gap_in(voltages_in(samples, all_cells), at, limits)
  } else {
    0
  }
}

spec fn is_level_in(voltages: [Millivolts], at: Int, limits: Limits) -> Bool {
  voltages.get(at) is some(millivolts)
    and millivolts > limits.drain_above
    and millivolts >= median.by_sorting(voltages) - limits.margin
}

// It's 0 unless the cell has run down early.
spec fn gap_in(voltages: [Millivolts], at: Int, limits: Limits) -> Int {
  middle = median.by_sorting(voltages)
  millivolts = voltages.get(at) else return 0
  is_early = middle <= limits.drain_above and millivolts < middle - limits.tolerance
  if is_early { middle - millivolts } else { 0 }
}

spec fn has_compared(earlier: WearTracker, later: WearTracker, at: Int, limits: Limits) -> Bool {
  is_level = is_level_in(earlier.first, at, limits) and is_level_in(earlier.second, at, limits)
  gap = min(gap_in(earlier.first, at, limits), gap_in(earlier.second, at, limits))
  0 <= at < min(earlier.marks.size, later.marks.size)
    and later.marks[at] == (is_level or earlier.marks[at])
    and (later.gaps[at] else 0)
      == max(earlier.gaps[at] else 0, if later.marks[at] { gap } else { 0 })
}

spec fn is_complete(samples: [Sample?], all_cells: [Cell]) -> Bool {
  every cell in all_cells {
    cell.reading is :valid(_) and link.voltage_of(cell, samples) is some(it) and it >= 500
  }
}

spec fn voltages_in(samples: [Sample?], all_cells: [Cell]) -> [Millivolts] {
  all_cells.map(cell => link.voltage_of(cell, samples) else 0)
}
