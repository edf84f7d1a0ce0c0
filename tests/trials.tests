// A monitor on a battery that can feed an inverter, or have a wire that opens for an instant.

import cellchain { Heat, Limits, Monitor }
import math { tau }
import random
import cellchain/protocol { Bus, CellCount, Command }
import cellchain/simulator { Battery }
import ./batteries { one_chip, set_voltages }

// A sine wave on every cell, which reaches this many millivolts either way.
pub data Ripple { millivolts: F64 = 0.0, hertz: F64 = 100.0 }

// A wire is open for just one of a scan's conversions, which are counted from 0, retries included.
// For a scan with no flicker, pass none.
pub data Flicker { chip: Size = 0, wire: Size, conversion: Size }

// A scan with no retries makes four conversions, or up to this many if it repeats the wire test.
pub const most_conversions = 6

// The battery holds each cell's mean voltage. The ripple is added while the chips hear a request.
pub data Rig {
  battery: Battery,
  ripple: Ripple,
  flicker: Flicker? = none,
  conversions: Int = 0,

  // Each command's code in the latest scan, with its reply.
  transfers: List<(u8, List<u8>)> = [],

  // Each wait may end this much too late.
  lateness: Duration = 0s,

  // Each byte takes this long, on top of the simulator's 8 us.
  extra_per_byte: Duration = 0s,
  rng: random.Rng,
}

pub Rig is Bus {
  fn transfer(edit self, request: [u8], edit reply: [u8]) {
    @delay(request.size)
    lift = @ripple.millivolts * (tau * @ripple.hertz * @battery.time.float_seconds()).sin()
    for edit cell in @battery.cells { cell.millivolts += lift }
    converts = [Command.measure, :pull_up, :pull_down].any(command => command.code == request[0])
    if converts and @flicker is some(flicker) and flicker.conversion == @conversions {
      wire = replace(edit @battery.chips[flicker.chip].wires[flicker.wire], :broken)
      with Bus = edit @battery { Bus.transfer(request, edit reply) }
      @battery.chips[flicker.chip].wires[flicker.wire] = wire
    } else {
      with Bus = edit @battery { Bus.transfer(request, edit reply) }
    }

    @transfers.push((request[0], copy reply))
    @conversions += Int(converts)
    for edit cell in @battery.cells { cell.millivolts -= lift }
    @delay(reply.size)
  }

  fn wait(edit self, time: Duration) { @battery.pass_time(time + @lateness * @rng.below(2)) }
  fn now(self) -> Duration { @battery.time }
}

fn Rig.delay(edit self, bytes: Size) { @battery.pass_time(@extra_per_byte * bytes) }

pub data Trial { rig: Rig, monitor: Monitor }

// The monitor is told the battery's true layout, unless another is `listed`.
pub fn Trial.new(
  take battery: Battery,
  ripple: Ripple = Ripple {},
  seed: Int = 0,
  limits: Limits = cellchain.lifepo4,
  board_milliwatts: u16 = 1300,
  listed: List<CellCount>? = none,
) -> Trial {
  layout = listed else battery.chips.map(chip => CellCount(chip.wires.size - 1))
  heat = Heat { resistor_ohms: 33, board_milliwatts }
  var rig = Rig { battery, ripple, rng: random.new(seed) }
  monitor = with Bus = edit rig { Monitor(layout, limits, heat) }
  Trial { rig, monitor }
}

// Scans after about a second, at any phase, and returns whether charging is allowed.
pub fn Trial.scan(edit self, flicker: Flicker? = none) -> Bool {
  @rig.flicker = flicker
  @rig.conversions = 0
  @rig.transfers.clear()
  @rig.battery.pass_time(1s + 1us * @rig.rng.below(20_000))
  with Bus = edit @rig { @monitor.scan() }
  @refusal() is none
}

// Why charging is refused just now, in the words that an agent reads.
pub fn Trial.refusal(edit self) -> Text? {
  charging = with Bus = edit @rig { @monitor.charging() }
  if charging is :refused(reason) { "{reason}" } else { none }
}

pub fn Trial.scan_at(edit self, voltages: [Int], flicker: Flicker? = none) {
  set_voltages(edit @rig.battery.cells, voltages)
  _ = @scan(flicker)
}

// Makes a battery of one chip, and scans it at each list of voltages in turn.
pub fn after_scans(scans: [List<Int>]) -> Trial {
  var trial = Trial(one_chip(scans[0]))
  for voltages in scans { trial.scan_at(voltages) }
  trial
}

// Cell 2 is worn, with a gap of 151 mV.
pub fn with_worn_cell() -> Trial {
  after_scans([[3500, 3500, 3485, 3500], [3400, 3400, 3249, 3400]])
}

// Each worn cell, with its gap.
pub fn Trial.worn(self) -> List<(Int, Int)> {
  @monitor.service_record().worn_cells.map(it => (it.cell, it.gap))
}

// Each listed wire's chip and number, with its count of spells and the worst that it has been.
pub fn Trial.bad_wires(self) -> List<(Int, Int, Int, cellchain.Wire)> {
  @monitor.service_record().wires.map(it => (it.chip, it.wire, it.spells, it.worst))
}
