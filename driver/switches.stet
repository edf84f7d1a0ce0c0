// What a request does to the resistors, as the chips read it. Only claims use this.

import ../protocol { Bus, CellCount, Command, command_size, switch_block_size }
import ./balance
import ./cells { Cell }
import ./settings { Limits }

pub spec fn is_drain(request: [u8]) -> Bool { request.first() == Command.drain.code }

pub spec fn sent_no_drain() -> Bool {
  every Bus.transfer(request, _) returned _ { not is_drain(request) }
}

pub spec fn sent_just(all_cells: [Cell], chip_count: Int) -> Bool {
  every Bus.transfer(request, _) returned _ {
    if is_drain(request) { turns_on_just(request, all_cells, chip_count) }
  }
}

pub spec fn switches_of(request: [u8], chip: Int) -> u16 {
  start = command_size + chip * switch_block_size
  if chip >= 0 and start + 2 <= request.size { request.load_be16(start) } else { 0 }
}

pub spec fn has_switch(switches: u16, channel: Int) -> Bool {
  0 <= channel < 16 and ((switches >> channel) & 1) == 1
}

pub spec fn turns_on(request: [u8], chip: Int, channel: Int) -> Bool {
  has_switch(switches_of(request, chip), channel)
}

pub spec fn is_chosen(all_cells: [Cell], chip: Int, channel: Int) -> Bool {
  any cell in all_cells {
    cell.is_draining and cell.chip == chip and cell.channel == channel
  }
}

// There's a block for each chip, with a bit set for each of its chosen cells and no other.
pub spec fn turns_on_just(request: [u8], all_cells: [Cell], chip_count: Int) -> Bool {
  request.size == command_size + chip_count * switch_block_size and every chip in 0..chip_count {
    every channel in 0..16 {
      turns_on(request, chip, channel) == is_chosen(all_cells, chip, channel)
    }
  }
}

// No chip will ignore the command or its block, unless they're damaged on the way.
pub spec fn is_sealed(request: [u8], chip_count: Int) -> Bool {
  chip_count >= 0
    and request.size >= command_size + chip_count * switch_block_size
    and protocol.is_intact(request[..command_size])
    and every chip in 0..chip_count {
      start = command_size + chip * switch_block_size
      protocol.is_intact(request[start..start + switch_block_size])
    }
}

// This goes by the wiring alone, and not by the driver's list of cells.
pub spec fn spares_neighbors(request: [u8], cells_per_chip: [CellCount]) -> Bool {
  every chip, cell_count in cells_per_chip {
    every channel in 0..16 {
      if turns_on(request, chip, channel) {
        channel < cell_count
          and not turns_on(request, chip, channel + 1)
          and not (channel == cell_count - 1 and turns_on(request, chip + 1, 0))
      }
    }
  }
}

// No cell's resistor is turned on unless another cell reads lower.
pub spec fn spares_lowest(request: [u8], all_cells: [Cell]) -> Bool {
  every cell in all_cells {
    if turns_on(request, cell.chip, cell.channel) {
      cell.reading is :valid(millivolts)
        and any other in all_cells { other.reading is :valid(lower) and lower < millivolts }
    }
  }
}

proof fn neighbors_carry_over(
  request: [u8],
  all_cells: [Cell],
  cells_per_chip: [CellCount],
  chip_count: Int,
) {
  about turns_on_just(request, all_cells, chip_count), spares_neighbors(request, cells_per_chip)

  require cells.is_in_chain_order(all_cells, cells_per_chip), chip_count == cells_per_chip.size
  require turns_on_just(request, all_cells, chip_count), balance.keeps_neighbors_apart(all_cells)

  claim spares_neighbors(request, cells_per_chip)
}

proof fn lowest_carries_over(
  request: [u8],
  all_cells: [Cell],
  cells_per_chip: [CellCount],
  limits: Limits,
) {
  about spares_lowest(request, all_cells),
    balance.spares_lowest(all_cells, limits),
    cells.is_in_chain_order(all_cells, cells_per_chip)

  require cells.is_in_chain_order(all_cells, cells_per_chip)
  require turns_on_just(request, all_cells, cells_per_chip.size),
    balance.spares_lowest(all_cells, limits)

  claim spares_lowest(request, all_cells)
}
