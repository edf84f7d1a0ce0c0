// A battery and its chain of monitor chips, which can stand in for the hardware behind `Bus`.
// Change its public fields to give it faults. Its time passes only by `wait` and by traffic on the
// bus.

pub module

import random
import ./protocol { Bus, CellCount, Command }

// A cell's voltage is in proportion to its charge, and changes by this much from empty to full.
const millivolts_when_filled = 1000.0

// A resistor's current flows through its cell's sense wires. So until they've recovered, that cell
// reads too low, and each of its neighbors reads too high by half as much.
const sag_millivolts = 80.0
const recovery_time = 20ms

const test_milliamps = 0.1

const resistor_ohms = 33.0
const board_celsius_per_watt = 20.0
const board_time_constant = 60s
const time_per_byte = 8us

pub data Cell { millivolts: F64, amp_hours: F64 = 50.0, is_resistor_stuck: Bool = false }

pub type Wire = sound | loose(F64) | broken  // A loose wire has this many ohms.

pub type Chip {
  // Wire n goes to the negative terminal of the chip's cell n, and the positive one of cell n - 1.
  pub wires: List<Wire>,
  pub celsius: F64 = 25.0,
  pub has_broken_thermometer: Bool = false,

  // The chip doesn't hear the next command of each of these kinds. List a kind again to miss more.
  pub commands_to_miss: List<Command> = [],
  first_cell: Size,
  cell_count: CellCount,
  switches: u16 = 0,
  switches_expire: Duration = 0s,
  conversions: u8 = 0,
  celsius_register: i8 = 0,
  cell_registers: [u16; protocol.channels_per_chip] = [0xffff; protocol.channels_per_chip],
  converting: Conversion? = none,

  // How far the last test current moved each input. Only one with a broken wire stays there.
  displacements: List<F64>,
}

type Conversion { ends: Duration, millivolts: [u16; protocol.channels_per_chip] }

pub type Battery {
  pub cells: List<Cell>,
  pub chips: List<Chip>,
  pub charging_amps: F64 = 0.0,
  pub air_celsius: F64 = 25.0,

  // If the data cable is cut, this is the number of chips before the cut.
  pub cut_after: Size? = none,

  // The chance that a chip misses a command, and that a bit is flipped in each block.
  pub noise: F64 = 0.0,
  pub readonly time: Duration = 0s,
  pub readonly bytes_moved: Int = 0,

  // A driver that keeps to its rules leaves both of these at 0.
  pub readonly spoiled_conversions: Int = 0,
  pub readonly neighbor_clashes: Int = 0,
  recovered_at: List<Duration>,
  rng: random.Rng,
}

// Makes a battery whose cells all have the same voltage. The seed decides where noise strikes.
pub fn Battery.new(cells_per_chip: [CellCount], millivolts: F64, seed: Int = 0) -> Battery {
  var chips = List<Chip>(), cells = List<Cell>()
  for cell_count in cells_per_chip {
    wires = List.filled(cell_count + 1, Wire.sound)
    displacements = List.filled(cell_count + 1, 0.0)
    chips.push(Chip { wires, first_cell: cells.size, cell_count, displacements })
    cells.grow_by(cell_count, Cell { millivolts })
  }

  Battery { recovered_at: List.filled(cells.size, 0s), cells, chips, rng: random.new(seed) }
}

// The cells whose resistors are carrying current.
pub fn Battery.draining(self) -> List<Int> {
  var found = List<Int>()
  for chip in @chips {
    for channel in 0..chip.cell_count {
      if @is_conducting(chip, channel) { found.push(chip.first_cell + channel) }
    }
  }

  found
}

// The chip forgets all that it was told, as it does when its supply dips.
pub fn Chip.reset(edit self) {
  @switches = 0
  @conversions = 0
  @cell_registers.fill(0xffff)
  @converting = none
}

pub fn Battery.pass_time(edit self, time: Duration) {
  require time >= 0s

  end = @time + time
  while @time < end {
    var until = end
    for chip in @chips {
      if chip.switches != 0 { until = min(until, chip.switches_expire) }
    }

    for at in 0..@chips.size { @run_chip(at, until) }
    @time = until
  }
}

pub Battery is Bus {
  fn transfer(edit self, request: [u8], edit reply: [u8]) {
    reply.fill(protocol.idle_byte)
    @move_bytes(request.size)
    if parse_command(request) is some(command) {
      for at in 0..min(@chips.size, @cut_after else @chips.size) {
        if @terminals(@chips[at])[@chips[at].cell_count] < F64(protocol.least_supply) { break }
        if @hears(at, command) {
          @obey(at, command, request[protocol.command_size..], edit reply)
        }
      }

      if command is :drain { @count_clashes() }
    }

    @move_bytes(reply.size)
  }

  fn wait(edit self, time: Duration) { @pass_time(time) }
  fn now(self) -> Duration { @time }
}

fn parse_command(request: [u8]) -> Command? {
  if not protocol.is_intact(try request.slice(0, protocol.command_size)) { return none }
  try Command.all.first_where(command => command.code == request[0])
}

fn Battery.move_bytes(edit self, count: Size) {
  @bytes_moved += count
  @pass_time(time_per_byte * count)
}

fn Battery.hears(edit self, at: Size, command: Command) -> Bool {
  if @chips[at].commands_to_miss.find(command) is some(place) {
    @chips[at].commands_to_miss.remove(place)
    return false
  }

  not @rng.chance(@noise)
}

fn Battery.obey(edit self, at: Size, command: Command, blocks: [u8], edit reply: [u8]) {
  match command {
    :pause => @chips[at].switches = 0
    :drain => @set_switches(at, blocks)
    :measure | :pull_up | :pull_down => @start_conversion(at, command)
    :read_status => @answer(at, @status_fields(@chips[at]), edit reply)
    :read_cells => @answer(at, @chips[at].cell_fields(), edit reply)
  }
}

fn Battery.set_switches(edit self, at: Size, blocks: [u8]) {
  size = protocol.switch_block_size
  var block = copy (blocks.slice(at * size, (at + 1) * size) else return)
  @disturb(edit block)
  if not protocol.is_intact(block) { return }
  @chips[at].switches = block.load_be16(0)
  @chips[at].switches_expire = @time + protocol.drain_timeout
}

fn Battery.count_clashes(edit self) {
  draining = @draining()
  for i in 1..draining.size {
    if draining[i] == draining[i - 1] + 1 { @neighbor_clashes += 1 }
  }
}

fn Battery.start_conversion(edit self, at: Size, command: Command) {
  terminals = @terminals(@chips[at])
  inputs = @chips[at].drive_inputs(terminals, command)
  first = @chips[at].first_cell
  var millivolts = [u16(0); protocol.channels_per_chip]
  for channel in 0..@chips[at].cell_count {
    cell = first + channel
    if @is_sagging(cell - 1) or @is_sagging(cell) or @is_sagging(cell + 1) {
      @spoiled_conversions += 1
    }

    input = inputs[channel + 1] - inputs[channel] + @error_from_draining(cell)
    millivolts[channel] = u16(input.round().to_int_clamped(0, protocol.full_scale))
  }

  @chips[at].converting = Conversion { ends: @time + protocol.conversion_time, millivolts }
}

// The voltage at the cell's end of each of a chip's wires, above that at its lowest.
fn Battery.terminals(self, chip: Chip) -> List<F64> {
  var voltages: List<F64> = [0.0]
  for channel in 0..chip.cell_count {
    voltages.push(voltages[channel] + @cells[chip.first_cell + channel].millivolts)
  }

  voltages
}

// Returns the voltage at the chip's end of each wire. Protection diodes keep an input from
// passing the next one, or the chip's supply.
fn Chip.drive_inputs(edit self, terminals: [F64], command: Command) -> List<F64> {
  var inputs = copy terminals
  top = @cell_count
  if command is :pull_up {
    for at in reverse 0..top {
      inputs[at] += @wires[at].travel(room: inputs[at + 1] - inputs[at])
    }
  } else if command is :pull_down {
    for at in 1..=top {
      inputs[at] -= @wires[at].travel(room: inputs[at] - inputs[at - 1])
    }
  } else {
    for at in 0..=top {
      if @wires[at] is :broken {
        inputs[at] = (inputs[at] + @displacements[at]).clamp(0.0, terminals[top])
      }
    }

    for at in 1..=top {
      if @wires[at] is :broken { inputs[at] = max(inputs[at], inputs[at - 1]) }
    }

    for at in reverse 0..top {
      if @wires[at] is :broken { inputs[at] = min(inputs[at], inputs[at + 1]) }
    }
  }

  for at in 0..=top { @displacements[at] = inputs[at] - terminals[at] }
  inputs
}

// How far the test current moves a wire's input toward the next one. The room is negative across a
// reversed cell, but only an input with no wire to hold it is dragged backward.
fn Wire.travel(self, room: F64) -> F64 {
  match self {
    :sound => 0.0
    :loose(ohms) => min(ohms * test_milliamps, max(room, 0.0))
    :broken => room
  }
}

fn Battery.is_sagging(self, cell: Int) -> Bool {
  @recovered_at.get(cell) is some(recovered) and @time < recovered
}

fn Battery.error_from_draining(self, cell: Size) -> F64 {
  neighbors = Int(@is_sagging(cell - 1)) + Int(@is_sagging(cell + 1))
  sag_millivolts * (F64(neighbors) / 2.0 - F64(Int(@is_sagging(cell))))
}

fn Battery.status_fields(self, chip: Chip) -> List<u8> {
  var conducting: u16 = 0
  for channel in 0..chip.cell_count {
    if @is_conducting(chip, channel) { conducting |= u16(1 << channel) }
  }

  var fields: List<u8> = [chip.conversions]
  fields.put_be16(conducting)
  fields
}

fn Chip.cell_fields(self) -> List<u8> {
  var fields: List<u8> = [@conversions, u8.wrap(@celsius_register)]
  for register in @cell_registers { fields.put_be16(register) }
  fields
}

// Puts a chip's block in its place in the reply, if the driver reads that far.
fn Battery.answer(edit self, at: Size, take fields: List<u8>, edit reply: [u8]) {
  var block = fields
  block.grow_by(protocol.crc_size, 0)
  protocol.seal(edit block)
  @disturb(edit block)
  start = at * block.size
  if start + block.size <= reply.size { reply[start..start + block.size].copy_from(block) }
}

fn Battery.disturb(edit self, edit block: [u8]) {
  if not @rng.chance(@noise) { return }
  bit = @rng.below(8 * block.size)
  block[bit / 8] ^= u8(1 << (bit % 8))
}

fn Battery.is_conducting(self, chip: Chip, channel: Size) -> Bool {
  ((chip.switches >> channel) & 1) == 1 or @cells[chip.first_cell + channel].is_resistor_stuck
}

// Brings a chip and its cells forward to a later time. No switch changes before then.
fn Battery.run_chip(edit self, at: Size, until: Duration) {
  seconds = (until - @time).float_seconds()
  var watts = 0.0
  for channel in 0..@chips[at].cell_count {
    place = @chips[at].first_cell + channel
    is_draining = @is_conducting(@chips[at], channel)
    edit cell = @cells[place]
    millivolts_per_amp = millivolts_when_filled * seconds / 3600.0 / cell.amp_hours
    if is_draining {
      // The voltage decays toward the one at which the resistor takes all of the charging current.
      level = 1000.0 * @charging_amps * resistor_ohms
      decay = (-millivolts_per_amp / 1000.0 / resistor_ohms).exp()
      cell.millivolts = level + (cell.millivolts - level) * decay
      watts += (cell.millivolts / 1000.0).powi(2) / resistor_ohms
      @recovered_at[place] = until + recovery_time
    } else {
      cell.millivolts += @charging_amps * millivolts_per_amp
    }
  }

  edit chip = @chips[at]
  steady = @air_celsius + watts * board_celsius_per_watt
  chip.celsius =
    steady + (chip.celsius - steady) * (-seconds / board_time_constant.float_seconds()).exp()
  if until >= chip.switches_expire { chip.switches = 0 }
  if chip.converting is some(conversion) and until >= conversion.ends {
    chip.cell_registers = conversion.millivolts
    chip.finish_conversion()
  }
}

fn Chip.finish_conversion(edit self) {
  // A thermistor that has come off reads as extreme cold.
  @celsius_register = if @has_broken_thermometer {
    -128
  } else {
    i8(@celsius.round().to_int_clamped(-128, 127))
  }

  @conversions = @conversions +% 1
  @converting = none
}
