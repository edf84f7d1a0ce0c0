// What a scan found out about each cell.

must only panic explicitly

import ../protocol { CellCount, Millivolts }

// No lithium cell that still works reads as little as this.
pub const dead_below = 500

// These go from best to worst. A wire is unknown if it showed no fault, but its pass can't be
// trusted. That's so if a cell on its chip read differently with no test current than with one, or
// if its own cell looks dead on a chip with a bad wire.
pub type Wire = sound | unknown | loose | broken

pub fn Wire.is_bad(self) -> Bool { self is :loose | :broken }

// Why a cell has no reading that can be believed.
pub type Fault =
  | not_scanned
  | no_answer             // Its chip sent nothing that could be used.
  | not_paused            // A resistor that could disturb its reading may have been on.
  | stuck_resistor        // Its own resistor won't turn off.
  | bad_wire(Wire, Wire)  // These are the wires to its negative and positive terminals.
  | obscured              // Bad wires on its chip may be hiding a fault in its own.

  // A load switched, or a wire makes and breaks, so the scan's conversions disagree. Either its
  // wires failed just one of two tests, or its chip's first plain conversion didn't fit the test's,
  // or the two plain conversions were too far apart.
  | unsteady

pub type Reading = valid(Millivolts) | invalid(Fault)

pub type Channel = Int where 0 <= it < protocol.channels_per_chip

// Chips and channels are counted from 0, starting at the battery's negative end.
pub data Cell {
  chip: Size,
  channel: Channel,
  reading: Reading = :invalid(:not_scanned),

  // Whether the latest scan chose to drain it.
  is_draining: Bool = false,
}

// How many cells lie between a chip's first cell and the battery's negative end.
pub spec fn cells_below(chip: Int, cells_per_chip: [CellCount]) -> Int {
  if 0 <= chip <= cells_per_chip.size { cells_per_chip[..chip].sum() } else { 0 }
}

// The list has each of the battery's cells once, in the order that they're wired.
pub spec fn is_in_chain_order(all_cells: [Cell], cells_per_chip: [CellCount]) -> Bool {
  all_cells.size == cells_per_chip.sum() and are_in_place(all_cells, cells_per_chip)
}

pub spec fn are_in_place(all_cells: [Cell], cells_per_chip: [CellCount]) -> Bool {
  every at, cell in all_cells {
    cell.chip < cells_per_chip.size
      and cell.channel < cells_per_chip[cell.chip]
      and at == cells_below(cell.chip, cells_per_chip) + cell.channel
  }
}

pub proof fn lists_each_cell(
  all_cells: [Cell],
  cells_per_chip: [CellCount],
  chip: Int,
  channel: Int,
) {
  require is_in_chain_order(all_cells, cells_per_chip)
  require 0 <= chip < cells_per_chip.size, 0 <= channel < cells_per_chip[chip]
  claim any cell in all_cells { cell.chip == chip and cell.channel == channel }

  at = cells_below(chip, cells_per_chip) + channel
  prove all_cells[at].chip == chip
}
