// The service record, as a program or a field agent reads it.

must only panic explicitly

import ./wear { Gap }

// The worn cells are in order, starting at the battery's negative end.
pub data ServiceRecord { worn_cells: List<WornCell> = [] }

// The gap is the most that the cell has been found below the median, in millivolts.
pub data WornCell { cell: Size, gap: Gap }

WornCell is Shown {
  fn text(self) -> Text {
    "cell {@cell} is worn: it ran down to {@gap} mV below the median cell"
  }
}

pub fn list_worn_cells(gaps: [Gap?]) -> List<WornCell> {
  var worn_cells = List<WornCell>()
  for cell, found in gaps {
    if found is some(gap) { worn_cells.push(WornCell { cell, gap }) }
  }

  worn_cells
}
