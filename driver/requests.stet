// A program's request that one cell be drained down to a target voltage.

must only panic explicitly

import ../protocol { Millivolts }
import ./cells { Cell }

pub data DrainRequest { cell: Size, target: Millivolts }

// Returns the request, unless its cell has a valid reading at or below the target.
pub fn unless_met(request: DrainRequest?, all_cells: [Cell]) -> DrainRequest? {
  require if request is some(asked) { asked.cell < all_cells.size }

  asked = try request
  is_met = all_cells[asked.cell].reading is :valid(millivolts) and millivolts <= asked.target
  if is_met { none } else { asked }
}
