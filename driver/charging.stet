// Decides whether the battery may be charged.

must only panic explicitly

import ./cells { Cell }
import ./link { Sample }
import ./settings { Limits }

// A time is on the clock of `Bus.now`.
pub type Charging = allowed_until(Duration) | refused(Refusal)

// A number is the first cell that has the problem.
pub type Refusal =
  | no_reading(Size)
  | too_low(Size)
  | too_high(Size)
  | unlisted_cells  // The chain has cells that the Monitor wasn't told of, and so doesn't watch.
  | stale

Refusal is Shown {
  fn text(self) -> Text {
    match self {
      :no_reading(cell) => "cell {cell} has no valid reading"
      :too_low(cell) => "cell {cell} is under its lower limit"
      :too_high(cell) => "cell {cell} is over its upper limit"
      :unlisted_cells => "the chain has more cells than were listed"
      :stale => "the readings are too old"
    }
  }
}

// Returns what the first cell that forbids charging has wrong with it.
pub fn first_objection(all_cells: [Cell], limits: Limits) -> Refusal? {
  claim (result is none) == all_cells.all(cell => is_within_limits(cell, limits))
  claim if result is some(refusal) { is_true_of(refusal, all_cells, limits) }

  for at, cell in all_cells {
    :valid(millivolts) = cell.reading else return :no_reading(at)
    if millivolts < limits.lowest { return :too_low(at) }
    if millivolts > limits.highest { return :too_high(at) }
  }

  none
}

pub spec fn is_within_limits(cell: Cell, limits: Limits) -> Bool {
  cell.reading is :valid(millivolts) and limits.lowest <= millivolts <= limits.highest
}

// If the readings allow charging, this conversion found every cell within its limits too.
pub spec fn is_borne_out(all_cells: [Cell], samples: [Sample?], limits: Limits) -> Bool {
  if all_cells.all(cell => is_within_limits(cell, limits)) {
    every cell in all_cells {
      link.voltage_of(cell, samples) is some(it) and limits.lowest <= it <= limits.highest
    }
  }
}

// A refusal that names a cell is right about it.
pub spec fn is_true_of(refusal: Refusal, all_cells: [Cell], limits: Limits) -> Bool {
  match refusal {
    :no_reading(at) => all_cells.get(at)?.reading is some(:invalid(_))
    :too_low(at) => all_cells.get(at)?.reading is some(:valid(it)) and it < limits.lowest
    :too_high(at) => all_cells.get(at)?.reading is some(:valid(it)) and it > limits.highest
    :unlisted_cells | :stale => true
  }
}
