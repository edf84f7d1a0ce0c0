// Finds worn cells: those that were level with the others when charged, and then ran down early.

must only panic explicitly

import ../protocol { Millivolts, full_scale }
import ./cells { Cell, dead_below }
import ./link { Sample }
import ./median
import ./settings { Limits }

// How many millivolts a worn cell was below the median.
pub type Gap = Int where 1 <= it <= full_scale

// Each list has an item for each cell.
pub type WearTracker {
  // A cell is marked if it was level when charged, and no resistor has taken it lower since.
  pub readonly marks: List<Bool>,

  // The largest gap that a cell has shown, or none if it isn't worn.
  pub readonly gaps: List<Gap?>,

  // Working space for a scan's two plain conversions.
  first: List<Millivolts>,
  second: List<Millivolts>,
}
  where marks.size >= 1,
    gaps.size == marks.size,
    first.size == marks.size,
    second.size == marks.size

// It starts with no marks, since nothing is known of what the cells have been through.
pub fn WearTracker.new(take gaps: List<Gap?>) -> WearTracker {
  require gaps.size >= 1

  cell_count = gaps.size
  WearTracker {
    marks: List.filled(cell_count, false),
    gaps,
    first: List.filled(cell_count, 0),
    second: List.filled(cell_count, 0),
  }
}

// Either conversion may have had an open wire, so only what both of them show counts.
pub fn WearTracker.note_scan(
  edit self,
  all_cells: [Cell],
  samples: [Sample?],
  second_samples: [Sample?],
  limits: Limits,
) {
  require all_cells.size == @marks.size, samples.size == second_samples.size
  require every cell in all_cells { cell.chip < samples.size }
  claim never allocates

  // A draining cell gets its mark back below, if it's still level.
  for at, cell in all_cells {
    if cell.is_draining or cell.reading is :invalid(:stuck_resistor) { @marks[at] = false }
  }

  if all_cells.any(cell => cell.reading is :invalid(_)) { return }
  for at, cell in all_cells {
    @first[at] = link.voltage_in(samples, cell)
    @second[at] = link.voltage_in(second_samples, cell)
    if min(@first[at], @second[at]) < dead_below { return }
  }

  @compare_with_medians(limits)
}

// A new cell moves the median, so no earlier mark can be trusted.
pub fn WearTracker.replace_cell(edit self, cell: Size) {
  require cell < @gaps.size

  @gaps[cell] = none
  @marks.fill(false)
}

fn WearTracker.compare_with_medians(edit self, limits: Limits) {
  first_median = median.find(@first)
  second_median = median.find(@second)
  has_run_down = max(first_median, second_median) <= limits.drain_above
  for at in 0..@marks.size {
    first_lag = first_median - @first[at]
    second_lag = second_median - @second[at]
    is_charged = min(@first[at], @second[at]) > limits.drain_above
    gap = min(first_lag, second_lag)
    if is_charged and max(first_lag, second_lag) <= limits.margin {
      @marks[at] = true
    } else if @marks[at] and has_run_down and gap > limits.tolerance {
      @gaps[at] = max(gap, @gaps[at] else 0)
    }
  }
}
