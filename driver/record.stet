// The service record, as a program or a field agent reads it.

must only panic explicitly

import ../protocol { CellCount }
import ./cells { Cell, Wire }
import ./spells { SpellCount, Spells }
import ./wear { Gap }

// Both lists are in order, starting at the battery's negative end.
pub data ServiceRecord { worn_cells: List<WornCell> = [], wires: List<BadWire> = [] }

ServiceRecord is Shown {
  fn text(self) -> Text {
    lines = @worn_cells.map(it => "{it}") + @wires.map(it => "{it}")
    if lines.is_empty() { "no worn cells or bad wires on record" } else { lines.join("\n") }
  }
}

// The gap is the most that the cell has been found below the median, in millivolts.
pub data WornCell { cell: Size, gap: Gap }

WornCell is Shown {
  fn text(self) -> Text {
    "cell {@cell} is worn: it ran down to {@gap} mV below the median cell"
  }
}

// A wire that has been loose or broken, though it may be sound now. Wire n of a chip is at the
// negative terminal of that chip's cell n.
pub data BadWire { chip: Size, wire: Size, spells: SpellCount, worst: Wire, terminals: Terminals }

// Where a wire meets the cells of its own chip. They're numbered as the battery's cells are.
pub type Terminals = negative_of(Size) | between(Size, Size) | positive_of(Size)

BadWire is Shown {
  fn text(self) -> Text {
    history = "{@spells.with_noun("spell", "spells")}, {@worst.name} at its worst"
    "chip {@chip}'s wire {@wire}, at {@terminals}: {history}"
  }
}

Terminals is Shown {
  fn text(self) -> Text {
    match self {
      :negative_of(cell) => "cell {cell}'s negative terminal"
      :between(below, above) => "cell {below}'s positive terminal and cell {above}'s negative"
      :positive_of(cell) => "cell {cell}'s positive terminal"
    }
  }
}

pub fn list_worn_cells(gaps: [Gap?]) -> List<WornCell> {
  claim lists_worn_cells(result, gaps)

  var worn_cells = List<WornCell>()
  for cell, found in gaps {
    if found is some(gap) { worn_cells.push(WornCell { cell, gap }) }
  }

  worn_cells
}

pub fn list_wires(
  wires: [Spells?],
  all_cells: [Cell],
  cells_per_chip: [CellCount],
) -> List<BadWire> {
  require wires.size == all_cells.size + cells_per_chip.size
  require every cell in all_cells { cell.chip < cells_per_chip.size }
  proved require cells.is_in_chain_order(all_cells, cells_per_chip)

  var bad_wires = List<BadWire>()
  for at, cell in all_cells {
    if wires[spells.place_of(cell.chip, cells_below: at)] is some(found) {
      terminals: Terminals = if cell.channel == 0 { :negative_of(at) } else { :between(at - 1, at) }
      bad_wires.push(entry_for(found, cell.chip, cell.channel, terminals))
    }

    is_chips_last = cell.channel + 1 == cells_per_chip[cell.chip]
    if is_chips_last and wires[spells.place_of(cell.chip, cells_below: at + 1)] is some(found) {
      bad_wires.push(entry_for(found, cell.chip, cell.channel + 1, :positive_of(at)))
    }
  }

  bad_wires
}

fn entry_for(found: Spells, chip: Size, wire: Size, terminals: Terminals) -> BadWire {
  BadWire { chip, wire, spells: found.count, worst: found.worst, terminals }
}

// The list has just the cells that have a gap, in order.
pub spec fn lists_worn_cells(listed: [WornCell], gaps: [Gap?]) -> Bool {
  (every i in 1..listed.size { listed[i - 1].cell < listed[i].cell })
    and listed.all(entry => entry.cell < gaps.size and gaps[entry.cell] == entry.gap)
    and every cell, gap in gaps { gap is none or listed.any(entry => entry.cell == cell) }
}
