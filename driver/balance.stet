// Chooses which cells to drain.

must only panic explicitly

import sorted
import ../protocol { Millivolts, full_scale }
import ./cells { Cell }
import ./link { Sample }
import ./settings { Heat, Limits }

// A board that reads colder than this has a broken thermometer.
const coldest_celsius = -40

// A cell's rank has its place in the low bits, so that sorting plain numbers orders the cells.
const place_bits = 48

// Working space, so that choosing doesn't allocate. It has an item for each cell and for each chip.
pub type Planner { pub readonly ranks: List<Int>, pub readonly heat_left: List<Int> }

pub fn Planner.new(cell_count: Size, chip_count: Size) -> Planner {
  claim result.ranks.size == cell_count and result.heat_left.size == chip_count

  Planner { ranks: List.filled(cell_count, 0), heat_left: List.filled(chip_count, 0) }
}

// Goes through the cells from the fullest down, and marks each one for draining unless a neighbor
// is marked or its board has no heat to spare. A tie goes to the cell nearer the negative end.
// Since either conversion may be wrong, a cell has to be above the lowest by the margin in both.
// The requested cell goes first, and doesn't have to be above `drain_above`.
pub fn Planner.choose(
  edit self,
  edit all_cells: [Cell],
  samples: [Sample?],
  second_samples: [Sample?],
  limits: Limits,
  heat: Heat,
  requested: Size?,
) {
  require @ranks.size == all_cells.size, @heat_left.size == samples.size == second_samples.size
  require every cell in all_cells { cell.chip < samples.size }
  require if requested is some(at) { at < all_cells.size }
  proved require every cell in all_cells { not cell.is_draining }
  claim spares_lowest(all_cells, limits)
  claim is_borne_out(all_cells, samples, limits) and is_borne_out(all_cells, second_samples, limits)
  claim keeps_neighbors_apart(all_cells)
  claim keeps_heat_limits(all_cells, samples, limits, heat)
  claim every at, cell in all_cells {
    if cell.is_draining and at != requested {
      cell.reading is :valid(millivolts) and millivolts > limits.drain_above
    }
  }

  // No other cell takes the requested one's turn, or its heat.
  spec is_due = requested is some(at)
    and could_drain_alone(at, old all_cells, samples, second_samples, limits, heat)

  claim if is_due and requested is some(at) { all_cells[at].is_draining }
  claim every i in 0..all_cells.size {
    all_cells[i] == Cell { ..old all_cells[i], is_draining: all_cells[i].is_draining }
  }

  claim never allocates

  lowest = lowest_voltage(all_cells, limits) else return
  threshold = max(limits.drain_above, lowest + limits.margin)
  first_lowest = lowest_in(samples, all_cells)
  second_lowest = lowest_in(second_samples, all_cells)
  for chip, sample in samples {
    invariant every done in 0..chip { 0 <= @heat_left[done] <= heat_limit(samples[done], heat) }

    @heat_left[chip] = if sample is some(found) { allowance(found.celsius, heat) } else { 0 }
  }

  for at, cell in all_cells {
    invariant every done in 0..at { place_of(@ranks[done]) == done }

    @ranks[at] = ((full_scale - voltage(cell)) << place_bits) + at
  }

  spec allowances = @heat_left

  // The requested cell goes to the front, and is left out of the sort.
  if requested is some(at) { @ranks.swap(0, at) }
  sorted.sort_unstable(edit @ranks[Int(requested is not none)..], (a, b) => a < b)
  for turn, rank in @ranks {
    invariant if turn == 0 {
      all_cells == old all_cells and @heat_left == allowances
    } else {
      if is_due and requested is some(first) { all_cells[first].is_draining }
    }

    invariant every chip in 0..samples.size {
      @heat_left[chip] >= 0
        and board_heat(all_cells, chip, limits) + @heat_left[chip]
          <= heat_limit(samples[chip], heat)
    }

    at = place_of(rank)
    cell = all_cells.get(at) else panic("a rank holds a cell's place")
    if voltage(cell) <= threshold and at != requested { break }
    if voltage(cell) <= lowest + limits.margin { continue }
    if link.voltage_in(samples, cell) <= first_lowest + limits.margin { continue }
    if link.voltage_in(second_samples, cell) <= second_lowest + limits.margin { continue }
    if is_draining(all_cells, at - 1) or is_draining(all_cells, at + 1) { continue }

    // The charger may lift the cell to its limit before the next scan.
    peak = max(voltage(cell), limits.highest)
    if peak * peak > @heat_left[cell.chip] { continue }
    @heat_left[cell.chip] -= peak * peak
    all_cells[at].is_draining = true
  }
}

fn place_of(rank: Int) -> Int { rank & ((1 << place_bits) - 1) }

// Returns none unless every cell's voltage is known, and none is under its limit. Matching the
// others to such a cell would only empty the battery.
fn lowest_voltage(all_cells: [Cell], limits: Limits) -> Millivolts? {
  claim if result is some(lowest) {
    all_cells.all(cell => cell.reading is :valid(it) and it >= lowest)
      and all_cells.any(cell => cell.reading == :valid(lowest))
  }

  claim if result is none {
    all_cells.is_empty()
      or not all_cells.all(cell => cell.reading is :valid(it) and limits.lowest <= it < full_scale)
  }

  var lowest: Millivolts? = none
  for cell in all_cells {
    :valid(millivolts) = cell.reading else return none
    if millivolts < limits.lowest or millivolts == full_scale { return none }
    if millivolts < (lowest else full_scale) { lowest = millivolts }
  }

  lowest
}

fn voltage(cell: Cell) -> Millivolts {
  :valid(millivolts) = cell.reading else panic("every reading was found to be valid")
  millivolts
}

fn lowest_in(samples: [Sample?], all_cells: [Cell]) -> Millivolts {
  require every cell in all_cells { cell.chip < samples.size }
  claim result == full_scale or all_cells.any(cell => link.voltage_of(cell, samples) == result)
  claim all_cells.all(cell => link.voltage_of(cell, samples) is some(it) and it >= result)

  var lowest: Millivolts = full_scale
  for cell in all_cells { lowest = min(lowest, link.voltage_in(samples, cell)) }
  lowest
}

fn is_draining(all_cells: [Cell], at: Int) -> Bool {
  all_cells.get(at) is some(cell) and cell.is_draining
}

// Heat is counted in square millivolts across a resistor, so that nothing has to be rounded. A
// milliwatt is 1000 of those for each ohm.
fn allowance(celsius: i8, heat: Heat) -> Int {
  claim 0 <= result <= heat.board_milliwatts * heat.resistor_ohms * 1000
  claim if celsius < coldest_celsius or celsius >= heat.hot_celsius { result == 0 }

  full: Int = heat.board_milliwatts * heat.resistor_ohms * 1000
  if celsius < coldest_celsius or celsius >= heat.hot_celsius { return 0 }
  if celsius <= heat.warm_celsius { return full }
  full * (Int(heat.hot_celsius) - celsius) / (Int(heat.hot_celsius) - heat.warm_celsius)
}

// A cell is only drained if every cell was read, and another is lower by more than the margin.
pub spec fn spares_lowest(all_cells: [Cell], limits: Limits) -> Bool {
  every cell in all_cells {
    if cell.is_draining {
      (every other in all_cells { other.reading is :valid(_) })
        and cell.reading is :valid(millivolts)
        and any other in all_cells {
          other.reading is :valid(lower) and lower + limits.margin < millivolts
        }
    }
  }
}

// This conversion found another cell lower than each one that's drained, by more than the margin.
pub spec fn is_borne_out(all_cells: [Cell], samples: [Sample?], limits: Limits) -> Bool {
  every cell in all_cells {
    if cell.is_draining { is_above_another(cell, all_cells, samples, limits) }
  }
}

spec fn is_above_another(
  cell: Cell,
  all_cells: [Cell],
  samples: [Sample?],
  limits: Limits,
) -> Bool {
  link.voltage_of(cell, samples) is some(millivolts) and any other in all_cells {
    link.voltage_of(other, samples) is some(lower) and lower + limits.margin < millivolts
  }
}

// Every cell was read, none is under its limit or off the scale, this one is above another by the
// margin however it's measured, and its board has heat for one resistor.
spec fn could_drain_alone(
  at: Int,
  all_cells: [Cell],
  samples: [Sample?],
  second_samples: [Sample?],
  limits: Limits,
  heat: Heat,
) -> Bool {
  cell = all_cells.get(at) else return false
  :valid(millivolts) = cell.reading else return false
  all_cells.all(other => other.reading is :valid(it) and limits.lowest <= it < full_scale)
    and all_cells.any(
      other => other.reading is :valid(lower) and lower + limits.margin < millivolts
    )
    and is_above_another(cell, all_cells, samples, limits)
    and is_above_another(cell, all_cells, second_samples, limits)
    and samples.get(cell.chip) is some(some(sample))
    and peak_heat(cell, limits) <= allowance(sample.celsius, heat)
}

pub spec fn keeps_neighbors_apart(all_cells: [Cell]) -> Bool {
  every i in 1..all_cells.size {
    not (all_cells[i - 1].is_draining and all_cells[i].is_draining)
  }
}

// Each board stays within its milliwatts, and drains nothing unless it's known to be below hot.
pub spec fn keeps_heat_limits(
  all_cells: [Cell],
  samples: [Sample?],
  limits: Limits,
  heat: Heat,
) -> Bool {
  every chip in 0..samples.size {
    board_heat(all_cells, chip, limits) <= heat_limit(samples[chip], heat)
  }
}

spec fn heat_limit(sample: Sample?, heat: Heat) -> Int {
  is_cool = sample is some(found) and coldest_celsius <= found.celsius < heat.hot_celsius
  if is_cool { heat.board_milliwatts * heat.resistor_ohms * 1000 } else { 0 }
}

spec fn board_heat(all_cells: [Cell], chip: Int, limits: Limits) -> Int {
  all_cells.sum(cell => if cell.chip == chip and cell.is_draining {
    peak_heat(cell, limits)
  } else {
    0
  })
}

spec fn peak_heat(cell: Cell, limits: Limits) -> Int {
  peak = if cell.reading is :valid(millivolts) {
    max(millivolts, limits.highest)
  } else {
    full_scale
  }

  peak * peak
}
