// A program's request that one cell be drained down to a target voltage.

must only panic explicitly

import ../protocol { Millivolts }
import ./cells { Cell }
import ./settings { Limits }

pub data DrainRequest { cell: Size, target: Millivolts }

// Returns the request, unless its cell has a valid reading at or below the target.
pub fn unless_met(request: DrainRequest?, all_cells: [Cell]) -> DrainRequest? {
  require if request is some(asked) { asked.cell < all_cells.size }

  asked = try request
  is_met = all_cells[asked.cell].reading is :valid(millivolts) and millivolts <= asked.target
  if is_met { none } else { asked }
}

// A scan ends a request if its cell reads at or below the target, and otherwise leaves it alone.
pub spec fn follows_rules(earlier: DrainRequest?, later: DrainRequest?, all_cells: [Cell]) -> Bool {
  has_ended = earlier is some(request)
    and all_cells.get(request.cell)?.reading is some(:valid(millivolts))
    and millivolts <= request.target
  if has_ended { later is none } else { later == earlier }
}

// A cell that's too low for ordinary balancing is only drained on request, and above the target.
pub spec fn drains_no_further(request: DrainRequest?, all_cells: [Cell], limits: Limits) -> Bool {
  every at, cell in all_cells {
    if cell.is_draining
        and cell.reading is :valid(millivolts)
        and millivolts <= limits.drain_above {
      request is some(asked) and asked.cell == at and millivolts > asked.target
    }
  }
}
