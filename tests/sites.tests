// The installations that the tests draw, and what can happen to them.

import cellchain { Heat, Limits, Monitor }
import cellchain/protocol { CellCount, Command }
import cellchain/simulator { Battery, Wire }

// The last one is lithium titanate, whose low voltage leaves a broken wire little room to swing.
pub table Chemistry | limits: Limits {
  lifepo4           | cellchain.lifepo4
  nmc               | cellchain.nmc
  lto               | Limits { lowest: 1500, highest: 2800, drain_above: 2500, margin: 30, tolerance: 100 }
}

pub type Layout = List<CellCount> where 1 <= it.size <= 4
pub type Milliwatts = u16 where 200 <= it <= 3000
pub data Site { layout: Layout, chemistry: Chemistry, board_milliwatts: Milliwatts }

pub const small_site: Site = Site { layout: [4, 3, 1], chemistry: :lifepo4, board_milliwatts: 850 }

pub fn Site.new_monitor(self) -> Monitor {
  heat = Heat { resistor_ohms: 33, board_milliwatts: @board_milliwatts }
  Monitor(@layout, @chemistry.limits, heat)
}

// Three cells in every four need draining.
pub fn Site.unbalanced_battery(self, seed: Int) -> Battery {
  low = F64(@chemistry.limits.drain_above + 50)
  var battery = Battery(@layout, low, seed)
  for at, edit cell in battery.cells {
    if at % 4 != 1 { cell.millivolts = low + 100.0 + F64(at) }
  }

  battery
}

// This picks a cell, a chip or a wire, counting round again after the last one.
pub type Place = Int where 0 <= it < 48
pub type Level = Int where 0 <= it <= 30

pub type Event =
  | drift(Place, Level)
  | set_cell(Place, protocol.Millivolts)
  | switch_load(Level)  // Every cell moves by the same amount, up to 300 mV either way.
  | loosen_wire(Place, Place, u16)
  | break_wire(Place, Place)
  | mend_wire(Place, Place)
  | miss(Place, Command, Level)
  | reset_chip(Place)
  | heat_board(Place, u8)
  | break_thermometer(Place)
  | stick_resistor(Place)
  | cut_cable(Place)
  | mend_cable
  | add_noise(Level)
  | restart_program
  | repair

pub fn Event.moves_voltages(self) -> Bool {
  self is :drift(_, _) | :set_cell(_, _) | :switch_load(_) | :stick_resistor(_) | :repair
}

pub fn is_stuck(battery: Battery, at: Int) -> Bool {
  battery.cells.get(at)?.is_resistor_stuck else false
}

// A cell's true voltage, as far as a chip's scale goes.
pub fn expected_reading(battery: Battery, at: Size) -> F64 {
  battery.cells[at].millivolts.clamp(0.0, 5000.0)
}

fn Battery.cell(self, place: Place) -> edit simulator.Cell { @cells[place % @cells.size] }
fn Battery.chip(self, place: Place) -> edit simulator.Chip { @chips[place % @chips.size] }

fn Battery.set_wire(edit self, chip: Place, number: Place, wire: Wire) {
  edit wires = @chip(chip).wires
  wires[number % wires.size] = wire
}

pub fn Site.inflict(self, event: Event, edit battery: Battery) {
  match event {
    :drift(cell, level) =>
      battery.cell(cell).millivolts = F64(@chemistry.limits.highest - 270 + 10 * level)
    :set_cell(cell, millivolts) => battery.cell(cell).millivolts = F64(millivolts)
    :switch_load(level) => for edit cell in battery.cells {
      cell.millivolts = (cell.millivolts + F64(20 * level - 300)).clamp(0.0, 5000.0)
    }
    :loosen_wire(chip, number, ohms) => battery.set_wire(chip, number, :loose(F64(ohms)))
    :break_wire(chip, number) => battery.set_wire(chip, number, :broken)
    :mend_wire(chip, number) => battery.set_wire(chip, number, :sound)
    :miss(chip, command, level) => battery.chip(chip).commands_to_miss.grow_by(level % 5, command)
    :reset_chip(chip) => battery.chip(chip).reset()
    :heat_board(chip, celsius) => battery.chip(chip).celsius = F64(celsius)
    :break_thermometer(chip) => battery.chip(chip).has_broken_thermometer = true
    :stick_resistor(cell) => battery.cell(cell).is_resistor_stuck = true
    :cut_cable(chip) => battery.cut_after = chip % battery.chips.size
    :mend_cable => battery.cut_after = none
    :add_noise(level) => battery.noise = F64(level) / 100.0
    :restart_program => {}
    :repair => @repair(edit battery)
  }
}

// A broken thermometer is left as it is, since it doesn't stop the charger.
fn Site.repair(self, edit battery: Battery) {
  battery.cut_after = none
  battery.noise = 0.0
  for edit chip in battery.chips {
    chip.wires.fill(:sound)
    chip.commands_to_miss.clear()
  }

  highest = F64(@chemistry.limits.highest)
  for edit cell in battery.cells {
    cell.millivolts = cell.millivolts.clamp(highest - 270.0, highest - 10.0)
    cell.is_resistor_stuck = false
  }
}
