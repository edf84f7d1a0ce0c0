// Times the driver's own work in a scan, on chains of several lengths.

import cellchain { Heat, Monitor }
import random
import cellchain/protocol { Bus, CellCount, Command }
import cellchain/simulator { Battery }

const heat: Heat = Heat { resistor_ohms: 33, board_milliwatts: 1300 }

// Passes one scan to the simulator, and then plays its replies back, so that the simulator isn't
// timed.
type Playback { battery: Battery, replies: List<List<u8>> = [], next: Size = 0 }

Playback is Bus {
  fn transfer(edit self, request: [u8], edit reply: [u8]) {
    if request[0] == Command.pause.code { @next = 0 }
    if @next == @replies.size {
      with Bus = edit @battery { Bus.transfer(request, edit reply) }
      @battery.pass_time(protocol.conversion_time)
      @replies.push(copy reply)
    }

    reply.copy_from(@replies[@next])
    @next += 1
  }

  fn wait(self, _time: Duration) {}
  fn now(self) -> Duration { 0s }
}

fn time_chain(chip_count: Size) {
  cells_per_chip = List<CellCount>.filled(chip_count, 12)
  var battery = Battery(cells_per_chip, 0.0), rng = random.new(1)
  for edit cell in battery.cells { cell.millivolts = 3400.0 + 200.0 * rng.float() }
  with Bus = (Playback { battery }) {
    var monitor = Monitor(cells_per_chip, cellchain.lifepo4, heat)
    monitor.scan()
    rounds = 200_000 / chip_count
    start = Clock.monotonic()
    for _ in 0..rounds { monitor.scan() }
    micros = F64((Clock.monotonic() - start).micros()) / F64(rounds)
    draining = monitor.cells.count(cell => cell.is_draining)
    Console.print("{monitor.cells.size} cells, {draining} draining: {micros.to_fixed(1)} us a scan")
  }
}

fn main() {
  for chip_count in [1, 2, 16, 1000] { time_chain(chip_count) }
}
