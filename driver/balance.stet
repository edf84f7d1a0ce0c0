// Chooses which cells to drain.

must only panic explicitly

import sorted
import ../protocol { Millivolts, full_scale }
import ./cells { Cell }
import ./link { Sample }
import ./settings { Heat, Limits }

// A board that reads colder than this has a broken thermometer.
const coldest_celsius = -40

// A cell's rank has its place in the low bits, so that sorting plain numbers orders the cells.
const place_bits = 48

// Working space, so that choosing doesn't allocate. It has an item for each cell and for each chip.
pub type Planner { pub readonly ranks: List<Int>, pub readonly heat_left: List<Int> }

pub fn Planner.new(cell_count: Size, chip_count: Size) -> Planner {
  claim result.ranks.size == cell_count and result.heat_left.size == chip_count

  Planner { ranks: List.filled(cell_count, 0), heat_left: List.filled(chip_count, 0) }
}

// Marks the cells to drain. The requested one goes first, and doesn't have to be above
// `drain_above`. The others follow from the fullest down.
pub fn Planner.choose(
  edit self,
  edit all_cells: [Cell],
  samples: [Sample?],
  second_samples: [Sample?],
  limits: Limits,
  heat: Heat,
  requested: Size?,
) {
  require @ranks.size == all_cells.size, @heat_left.size == samples.size == second_samples.size
  require every cell in all_cells { cell.chip < samples.size }
  require if requested is some(at) { at < all_cells.size }
  proved require every cell in all_cells { not cell.is_draining }
  claim spares_lowest(all_cells, limits)
  claim is_borne_out(all_cells, samples, limits) and is_borne_out(all_cells, second_samples, limits)
  claim keeps_neighbors_apart(all_cells)
  claim keeps_heat_limits(all_cells, samples, limits, heat)
  claim every at, cell in all_cells {
    if cell.is_draining and at != requested {
      cell.reading is :valid(millivolts) and millivolts > limits.drain_above
    }
  }

  // No other cell takes the requested one's turn, or its heat.
  spec is_due = requested is some(at)
    and could_drain_alone(at, old all_cells, samples, second_samples, limits, heat)

  claim if is_due and requested is some(at) { all_cells[at].is_draining }
  claim every i in 0..all_cells.size {
    all_cells[i] == Cell { ..old all_cells[i], is_draining: all_cells[i].is_draining }
  }

  claim never allocates

  floors = find_floors(all_cells, samples, second_samples, limits) else return
  budget_heat(edit @heat_left[..], samples, heat)
  if requested is some(at) and floors.are_below(all_cells[at], samples, second_samples) {
    pick(at, edit all_cells, edit @heat_left[..], limits)
  }

  count = rank_candidates(edit @ranks[..], all_cells, samples, second_samples, floors, limits)
  for rank in @ranks[..count] {
    invariant if is_due and requested is some(first) { all_cells[first].is_draining }
    invariant every chip in 0..samples.size {
      @heat_left[chip] >= 0
        and board_heat(all_cells, chip, limits) + @heat_left[chip]
          <= heat_limit(samples[chip], heat)
    }

    pick(place_of(rank), edit all_cells, edit @heat_left[..], limits)
  }
}

// The lowest cell's voltage plus the margin, by the readings and by each plain conversion.
data Floors { reading: Int, first: Int, second: Int }

// Returns none if no cell may be drained.
fn find_floors(
  all_cells: [Cell],
  samples: [Sample?],
  second_samples: [Sample?],
  limits: Limits,
) -> Floors? {
  require samples.size == second_samples.size, every cell in all_cells { cell.chip < samples.size }

  Floors {
    reading: (try lowest_voltage(all_cells, limits)) + limits.margin,
    first: lowest_in(samples, all_cells) + limits.margin,
    second: lowest_in(second_samples, all_cells) + limits.margin,
  }
}

// Since either conversion may be wrong, a cell has to clear the margin in both.
fn Floors.are_below(self, cell: Cell, samples: [Sample?], second_samples: [Sample?]) -> Bool {
  require cell.chip < samples.size == second_samples.size

  @reading < voltage(cell)
    and @first < link.voltage_in(samples, cell)
    and @second < link.voltage_in(second_samples, cell)
}

fn budget_heat(edit heat_left: [Int], samples: [Sample?], heat: Heat) {
  require heat_left.size == samples.size
  claim every chip, sample in samples {
    heat_left[chip] == if sample is some(found) { allowance(found.celsius, heat) } else { 0 }
  }

  for chip, sample in samples {
    heat_left[chip] = if sample is some(found) { allowance(found.celsius, heat) } else { 0 }
  }
}

// Puts the cells that ordinary balancing may drain at the front of `ranks`, and returns how many
// there are. The fullest is first, and a tie goes to the cell nearer the negative end.
fn rank_candidates(
  edit ranks: [Int],
  all_cells: [Cell],
  samples: [Sample?],
  second_samples: [Sample?],
  floors: Floors,
  limits: Limits,
) -> Size {
  require ranks.size == all_cells.size, samples.size == second_samples.size
  require every cell in all_cells { cell.chip < samples.size }
  claim result <= ranks.size and every rank in ranks[..result] {
    all_cells.get(place_of(rank)) is some(cell)
      and is_candidate(cell, samples, second_samples, floors, limits)
  }

  var count = 0
  for at, cell in all_cells {
    if voltage(cell) > limits.drain_above and floors.are_below(cell, samples, second_samples) {
      ranks[count] = ((full_scale - voltage(cell)) << place_bits) + at
      count += 1
    }
  }

  sorted.sort_unstable(edit ranks[..count], (a, b) => a < b)
  count
}

// Marks a cell for draining, unless it or a neighbor is marked, or its board has no heat to spare.
fn pick(at: Size, edit all_cells: [Cell], edit heat_left: [Int], limits: Limits) {
  require at < all_cells.size, all_cells[at].chip < heat_left.size

  cell = all_cells[at]
  if cell.is_draining or is_draining(all_cells, at - 1) or is_draining(all_cells, at + 1) { return }

  // The charger may lift the cell to its limit before the next scan.
  peak = max(voltage(cell), limits.highest)
  if peak * peak > heat_left[cell.chip] { return }
  heat_left[cell.chip] -= peak * peak
  all_cells[at].is_draining = true
}

fn place_of(rank: Int) -> Int { rank & ((1 << place_bits) - 1) }

// Returns none unless every cell's voltage is known, and none is under its limit. Matching the
// others to such a cell would only empty the battery.
fn lowest_voltage(all_cells: [Cell], limits: Limits) -> Millivolts? {
  claim if result is some(lowest) {
    all_cells.all(cell => cell.reading is :valid(it) and it >= lowest)
      and all_cells.any(cell => cell.reading == :valid(lowest))
  }

  claim if result is none {
    all_cells.is_empty()
      or not all_cells.all(cell => cell.reading is :valid(it) and limits.lowest <= it < full_scale)
  }

  var lowest: Millivolts? = none
  for cell in all_cells {
    :valid(millivolts) = cell.reading else return none
    if millivolts < limits.lowest or millivolts == full_scale { return none }
    if millivolts < (lowest else full_scale) { lowest = millivolts }
  }

  lowest
}

fn voltage(cell: Cell) -> Millivolts {
  :valid(millivolts) = cell.reading else panic("every reading was found to be valid")
  millivolts
}

fn lowest_in(samples: [Sample?], all_cells: [Cell]) -> Millivolts {
  require every cell in all_cells { cell.chip < samples.size }
  claim result == full_scale or all_cells.any(cell => link.voltage_of(cell, samples) == result)
  claim all_cells.all(cell => link.voltage_of(cell, samples) is some(it) and it >= result)

  var lowest: Millivolts = full_scale
  for cell in all_cells { lowest = min(lowest, link.voltage_in(samples, cell)) }
  lowest
}

fn is_draining(all_cells: [Cell], at: Int) -> Bool {
  all_cells.get(at) is some(cell) and cell.is_draining
}

// Heat is counted in square millivolts across a resistor, so that nothing has to be rounded. A
// milliwatt is 1000 of those for each ohm.
fn allowance(celsius: i8, heat: Heat) -> Int {
  claim 0 <= result <= heat.board_milliwatts * heat.resistor_ohms * 1000
  claim if celsius < coldest_celsius or celsius >= heat.hot_celsius { result == 0 }

  full: Int = heat.board_milliwatts * heat.resistor_ohms * 1000
  if celsius < coldest_celsius or celsius >= heat.hot_celsius { return 0 }
  if celsius <= heat.warm_celsius { return full }
  full * (Int(heat.hot_celsius) - celsius) / (Int(heat.hot_celsius) - heat.warm_celsius)
}

// A cell is only drained if every cell was read, and another is lower by more than the margin.
pub spec fn spares_lowest(all_cells: [Cell], limits: Limits) -> Bool {
  every cell in all_cells {
    if cell.is_draining {
      (every other in all_cells { other.reading is :valid(_) })
        and cell.reading is :valid(millivolts)
        and any other in all_cells {
          other.reading is :valid(lower) and lower + limits.margin < millivolts
        }
    }
  }
}

// This conversion found another cell lower than each one that's drained, by more than the margin.
pub spec fn is_borne_out(all_cells: [Cell], samples: [Sample?], limits: Limits) -> Bool {
  every cell in all_cells {
    if cell.is_draining { is_above_another(cell, all_cells, samples, limits) }
  }
}

spec fn is_candidate(
  cell: Cell,
  samples: [Sample?],
  second_samples: [Sample?],
  floors: Floors,
  limits: Limits,
) -> Bool {
  cell.reading is :valid(millivolts)
    and millivolts > max(limits.drain_above, floors.reading)
    and (link.voltage_of(cell, samples) is some(first) and first > floors.first)
    and (link.voltage_of(cell, second_samples) is some(second) and second > floors.second)
}

spec fn is_above_another(
  cell: Cell,
  all_cells: [Cell],
  samples: [Sample?],
  limits: Limits,
) -> Bool {
  link.voltage_of(cell, samples) is some(millivolts) and any other in all_cells {
    link.voltage_of(other, samples) is some(lower) and lower + limits.margin < millivolts
  }
}

// Every cell was read, none is under its limit or off the scale, this one is above another by the
// margin however it's measured, and its board has heat for one resistor.
spec fn could_drain_alone(
  at: Int,
  all_cells: [Cell],
  samples: [Sample?],
  second_samples: [Sample?],
  limits: Limits,
  heat: Heat,
) -> Bool {
  cell = all_cells.get(at) else return false
  :valid(millivolts) = cell.reading else return false
  all_cells.all(other => other.reading is :valid(it) and limits.lowest <= it < full_scale)
    and all_cells.any(
      other => other.reading is :valid(lower) and lower + limits.margin < millivolts
    )
    and is_above_another(cell, all_cells, samples, limits)
    and is_above_another(cell, all_cells, second_samples, limits)
    and samples.get(cell.chip) is some(some(sample))
    and peak_heat(cell, limits) <= allowance(sample.celsius, heat)
}

pub spec fn keeps_neighbors_apart(all_cells: [Cell]) -> Bool {
  every i in 1..all_cells.size {
    not (all_cells[i - 1].is_draining and all_cells[i].is_draining)
  }
}

// Each board stays within its milliwatts, and drains nothing unless it's known to be below hot.
pub spec fn keeps_heat_limits(
  all_cells: [Cell],
  samples: [Sample?],
  limits: Limits,
  heat: Heat,
) -> Bool {
  every chip in 0..samples.size {
    board_heat(all_cells, chip, limits) <= heat_limit(samples[chip], heat)
  }
}

spec fn heat_limit(sample: Sample?, heat: Heat) -> Int {
  is_cool = sample is some(found) and coldest_celsius <= found.celsius < heat.hot_celsius
  if is_cool { heat.board_milliwatts * heat.resistor_ohms * 1000 } else { 0 }
}

spec fn board_heat(all_cells: [Cell], chip: Int, limits: Limits) -> Int {
  all_cells.sum(cell => if cell.chip == chip and cell.is_draining {
    peak_heat(cell, limits)
  } else {
    0
  })
}

spec fn peak_heat(cell: Cell, limits: Limits) -> Int {
  peak = if cell.reading is :valid(millivolts) {
    max(millivolts, limits.highest)
  } else {
    full_scale
  }

  peak * peak
}
