// A field agent's visit to a simulated 48 V battery, which has 16 cells on two chips.

import cellchain { Heat, Monitor }
import cellchain/protocol { Bus, CellCount }
import cellchain/simulator { Battery, Cell }

const cells_per_chip: List<CellCount> = [8, 8]
const heat: Heat = Heat { resistor_ohms: 33, board_milliwatts: 1300 }

// Only `Bus` knows that the battery is simulated, so this is also the loop for real hardware.
fn run(edit monitor: Monitor, time: Duration) {
  end = Bus.now() + time
  while Bus.now() < end {
    Bus.wait(1s)
    monitor.scan()
  }
}

fn print_report(title: Str, monitor: Monitor) {
  Console.print(title)
  for i, diagnosis in monitor.diagnose() {
    cell = monitor.cells[i]
    voltage = if cell.reading is :valid(millivolts) { "{millivolts} mV" } else { "      ?" }
    draining = if cell.is_draining { ", draining" } else { "" }
    Console.print("  cell {"{i}".pad_start(2)}  {voltage.pad_start(7)}  {diagnosis}{draining}")
  }

  Console.print(match monitor.charging() {
    :allowed_until(_) => "  Charging is allowed."
    :refused(reason) => "  Charging is refused: {reason}."
  })

  if monitor.drain_request is some(request) {
    Console.print("  Cell {request.cell} is to be drained down to {request.target} mV.")
  }

  Console.print("  Service record:")
  for line in "{monitor.service_record()}".lines() { Console.print("    {line}") }
  Console.print("")
}

fn visit(title: Str, time: Duration, edit monitor: Monitor, edit battery: Battery) {
  with Bus = edit battery {
    run(edit monitor, time)
    print_report(title, monitor)
  }
}

// The house draws 15 Ah, and a wire fails for one hour in every two.
fn pass_a_night(edit monitor: Monitor, edit battery: Battery) {
  battery.charging_amps = -2.5
  for hour in 0..6 {
    battery.chips[0].wires[7] = if hour % 2 == 0 { :broken } else { :sound }
    with Bus = edit battery { run(edit monitor, 1h) }
  }
}

fn main() {
  var battery = Battery(cells_per_chip, 3450.0)
  for cell in [1, 7, 8, 14] { battery.cells[cell].millivolts = 3500.0 + 2.0 * F64(cell) }
  battery.cells[5].millivolts = 3050.0
  battery.cells[10].amp_hours = 30.0
  battery.chips[0].wires[3] = :broken
  battery.chips[1].wires[4] = :loose(3000.0)
  var monitor = with Bus = edit battery { Monitor(cells_per_chip, cellchain.lifepo4, heat) }
  visit("On arrival", 1s, edit monitor, edit battery)

  for edit chip in battery.chips { chip.wires.fill(:sound) }
  battery.cells[5] = Cell { millivolts: 3455.0 }
  monitor.report_wire_mended(chip: 0, wire: 3)
  monitor.report_wire_mended(chip: 1, wire: 4)
  monitor.report_cell_replaced(5)
  visit("With two wires mended and cell 5 replaced", 1s, edit monitor, edit battery)
  visit("After three days of balancing", 72h, edit monitor, edit battery)

  pass_a_night(edit monitor, edit battery)
  stored = monitor.save_record()
  monitor = with Bus = edit battery { Monitor(cells_per_chip, cellchain.lifepo4, heat) }
  monitor.load_record(stored)
  battery.charging_amps = 2.5
  visit("At midday, after a night's load and a restart", 6h, edit monitor, edit battery)

  // By evening the others are near 3250 mV. The new cell is fuller, but too low to be balanced.
  battery.charging_amps = -2.5
  with Bus = edit battery { run(edit monitor, 4h) }
  battery.charging_amps = 0.0
  battery.cells[10] = Cell { millivolts: 3380.0 }
  monitor.report_cell_replaced(10)
  monitor.request_drain(cell: 10, target: 3300)
  visit("With cell 10 replaced by a fuller one", 1s, edit monitor, edit battery)
  visit("After two days at rest, when the request has ended", 48h, edit monitor, edit battery)
}
