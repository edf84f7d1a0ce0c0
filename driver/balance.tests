import random
import ./cells { Reading }

const lifepo4: Limits = Limits { lowest: 2500, highest: 3650, drain_above: 3400 }

// A resistor gives off 404 mW at the cells' limit, so this allows three at once.
const three_resistors: Heat = Heat { resistor_ohms: 33, board_milliwatts: 1300 }

data Board { celsius: i8 = 25, readings: List<Reading> }

fn board(voltages: [Millivolts], celsius: i8 = 25) -> Board {
  Board { celsius, readings: voltages.map(it => Reading.valid(it)) }
}

fn Board.sample(self) -> Sample {
  var sample = Sample { celsius: @celsius, millivolts: [0; 12] }
  for channel, reading in @readings {
    if reading is :valid(millivolts) { sample.millivolts[channel] = millivolts }
  }

  sample
}

fn chosen(
  boards: [Board],
  heat: Heat = three_resistors,
  limits: Limits = lifepo4,
  requested: Size? = none,
) -> List<Int> {
  samples = boards.map<Sample?>(it => it.sample())
  chosen_from(boards, samples, samples, heat, limits, requested)
}

fn chosen_from(
  boards: [Board],
  first: [Sample?],
  second: [Sample?],
  heat: Heat,
  limits: Limits,
  requested: Size? = none,
) -> List<Int> {
  var all_cells = List<Cell>()
  for chip, each_board in boards {
    for channel, reading in each_board.readings { all_cells.push(Cell { chip, channel, reading }) }
  }

  var planner = Planner(all_cells.size, boards.size)
  planner.choose(edit all_cells[..], first, second, limits, heat, requested)
  List.filled_by(all_cells.size, i => i).filter(i => all_cells[i].is_draining)
}

fn on_one_board(voltages: [Millivolts]) -> List<Int> { chosen([board(voltages)]) }

test on_one_board {
  [3600]                                     => []
  [3600, 3600, 3600]                         => []
  [3500, 3515]                               => []
  [3500, 3516]                               => [1]
  [3300, 3400]                               => []
  [3300, 3401]                               => [1]
  [3450, 3500, 3600, 3500]                   => [2]
  [3450, 3500, 3500, 3500]                   => [1, 3]
  [3500, 3450, 3510, 3450, 3520, 3450, 3530] => [2, 4, 6]
  [3450, 3900]                               => [1]
  [2500, 3600]                               => [1]
  [2499, 3600]                               => []
  [3450, 3600, 3450, 5000]                   => []
}

// One conversion agrees with the readings, and it makes no difference which.
fn despite(other: [Millivolts]) -> List<Int> {
  readings = board([3450, 3550, 3500])
  agreeing: List<Sample?> = [readings.sample()]
  differing: List<Sample?> = [board(other).sample()]
  found = chosen_from([readings], agreeing, differing, three_resistors, lifepo4)
  expect found == chosen_from([readings], differing, agreeing, three_resistors, lifepo4)
  found
}

test despite {
  [3410, 3510, 3460] => [1]
  [3450, 3466, 3500] => [1]
  [3450, 3465, 3500] => [2]
  [3550, 3450, 3500] => [2]
  [3500, 3500, 3500] => []
}

test "the fuller of two neighbors on different boards wins" {
  expect chosen([board([3450, 3550]), board([3600, 3450])]) == [2]
  expect chosen([board([3450, 3600]), board([3550, 3450])]) == [1]
}

test "nothing is drained while any cell's voltage is unknown" {
  expect chosen([board([3450, 3600]), Board { readings: [:invalid(:no_answer)] }]) == []
}

fn resistors_at(celsius: i8) -> Int {
  chosen([board([3600, 3450, 3600, 3450, 3600, 3450, 3600], celsius)]).size
}

test resistors_at {
  -128 => 0
  -41  => 0
  -40  => 3
  50   => 3
  55   => 2
  60   => 1
  69   => 0
  70   => 0
  127  => 0
}

// Follows the rules as they're worded, one choice at a time, in volts and watts.
fn plain_choice(boards: [Board], heat: Heat, limits: Limits, requested: Size? = none) -> List<Int> {
  var voltages = List<Int>(), owners = List<Int>()
  for owner, each_board in boards {
    for reading in each_board.readings {
      :valid(millivolts) = reading else return []
      voltages.push(millivolts)
      owners.push(owner)
    }
  }

  lowest = voltages.min() else return []
  if lowest < limits.lowest or voltages.has(5000) { return [] }
  watts =
    voltages.map(it => (F64(max(it, limits.highest)) / 1000.0).powi(2) / F64(heat.resistor_ohms))
  var picked = List<Int>()
  loop {
    candidates = List.filled_by(voltages.size, i => i).filter(i => {
      celsius = boards[owners[i]].celsius
      (warm, hot) = (F64(heat.warm_celsius), F64(heat.hot_celsius))
      coolness = ((hot - F64(celsius)) / (hot - warm)).clamp(0.0, 1.0)
      share = if celsius < -40 { 0.0 } else { coolness }
      used = picked.filter(other => owners[other] == owners[i]).sum(other => watts[other])
      (voltages[i] > limits.drain_above or i == requested)
        and voltages[i] > lowest + limits.margin
        and picked.all(other => (other - i).abs() > 1)
        and used + watts[i] <= share * F64(heat.board_milliwatts) / 1000.0
    })

    best = candidates.min_by(i => (i != requested, -voltages[i], i)) else return picked.sorted()
    picked.push(best)
  }
}

type Level = Int where 0 <= it <= 40
type Levels = List<Level> where 1 <= it.size <= 12

test "the choice agrees with a plain version" (drawn: List<(i8, Levels)>, milliwatts: u16) {
  heat = Heat { resistor_ohms: 33, board_milliwatts: milliwatts % 3000 }
  boards = drawn.map(((celsius, levels)) => board(levels.map(level => 3380 + level * 8), celsius))
  expect chosen(boards, heat) == plain_choice(boards, heat, lifepo4)
}

test "the choice agrees with a plain version for any chemistry, resistor and heat" (seed: Int) {
  var rng = random.new(seed)
  lowest = 1500 + rng.below(1400)
  highest = lowest + 1000 + rng.below(500)
  limits = Limits { lowest, highest, drain_above: highest - rng.below(300), margin: rng.below(60) }
  warm = 30 + rng.below(30)
  heat = Heat {
    resistor_ohms: u16(10 + rng.below(100)),
    board_milliwatts: u16(rng.below(3000)),
    warm_celsius: i8(warm),
    hot_celsius: i8(warm + 1 + rng.below(40)),
  }

  boards = List.filled_by(1 + rng.below(4), _ => {
    voltages = List<Millivolts>.filled_by(1 + rng.below(12), _ => highest + 50 - rng.below(300))
    board(voltages, i8(rng.below(90)))
  })

  expect chosen(boards, heat, limits) == plain_choice(boards, heat, limits)
}

test "the choice agrees with a plain version whichever cell is requested" (seed: Int) {
  var rng = random.new(seed)
  heat = Heat { resistor_ohms: 33, board_milliwatts: u16(rng.below(2000)) }
  boards = List.filled_by(1 + rng.below(3), _ => {
    voltages = List<Millivolts>.filled_by(1 + rng.below(12), _ => 3360 + 5 * rng.below(16))
    board(voltages, i8(rng.below(80)))
  })

  for cell in 0..boards.sum(it => it.readings.size) {
    expect chosen(boards, heat, lifepo4, cell) == plain_choice(boards, heat, lifepo4, cell)
  }
}

test "whatever the limits are, an overcharged cell is drained" (drawn: Limits) {
  limits = Limits { ..drawn, margin: 0 }
  over = limits.highest + 1
  if over == full_scale { return }
  expect chosen([board([limits.lowest, over])], limits: limits) == [1]
}
