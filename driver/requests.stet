// A program's request that one cell be drained down to a target voltage.

must only panic explicitly

import ../protocol { Millivolts }
import ./cells { Cell }

pub data DrainRequest { cell: Size, target: Millivolts }

pub fn DrainRequest.is_met(self, all_cells: [Cell]) -> Bool {
  require @cell < all_cells.size

  all_cells[@cell].reading is :valid(millivolts) and millivolts <= @target
}
