import ../protocol { Bus }
import ../simulator { Battery }

// Returns what's found for each cell of a battery with one chip.
fn faults(take battery: Battery) -> List<Fault?> {
  cell_count = battery.cells.size
  with Bus = take battery {
    var link = Link([cell_count]), tester = WireTester(1)
    _ = link.pause()
    tester.run(edit link)
    List.filled_by(cell_count, channel => tester.fault(0, channel))
  }
}

fn expected_faults(wires: [Wire]) -> List<Fault?> {
  List<Fault?>.filled_by(wires.size - 1, i => {
    if wires[i] is :sound and wires[i + 1] is :sound {
      none
    } else {
      :bad_wire(wires[i], wires[i + 1])
    }
  })
}

test "every pattern of broken wires on a full chip is named exactly" {
  set_time_limit(120s)
  for pattern in 0..(1 << 13) {
    var battery = Battery([12], if pattern % 3 == 0 { 4200.0 } else { 2500.0 })
    var wires = List.filled(13, Wire.sound)
    for at in 0..13 {
      if ((pattern >> at) & 1) == 1 {
        battery.chips[0].wires[at] = :broken
        wires[at] = :broken
      }
    }

    expect faults(battery) == expected_faults(wires)
  }
}

test "every pattern of loose wires on a small chip is named exactly" {
  pattern = each(0..32)
  var battery = Battery([4], 3300.0), wires = List.filled(5, Wire.sound)
  for at in 0..5 {
    if ((pattern >> at) & 1) == 1 {
      battery.chips[0].wires[at] = :loose(3500.0)
      wires[at] = :loose
    }
  }

  // Only differences can be measured, so if all the wires are loose, the two at the ends set the
  // mark.
  if pattern == 31 { wires = [:sound, :loose, :loose, :loose, :sound] }
  expect faults(battery) == expected_faults(wires)
}

test "a dead cell isn't taken for a broken wire, even at the end of a chip" {
  var battery = Battery([4], 3300.0)
  battery.cells[each(0..4)].millivolts = 0.0
  expect faults(battery) == [none, none, none, none]
}

type WireState = sound | loose(u16) | broken
type CellState = dead | at(Millivolts)

test "a sound wire is never blamed" (states: [WireState; 7], cells: [CellState; 5]) {
  // The last cell keeps the chip powered.
  var battery = Battery([6], 3300.0)
  for i, cell in cells {
    battery.cells[i].millivolts = if cell is :at(it) { F64(it) } else { 0.0 }
  }

  for at, state in states {
    battery.chips[0].wires[at] = match state {
      :sound => :sound
      :loose(ohms) => :loose(F64(ohms))
      :broken => :broken
    }
  }

  for i, fault in faults(battery) {
    if fault is some(:bad_wire(negative, positive)) {
      expect negative is :sound or states[i] is not :sound
      expect positive is :sound or states[i + 1] is not :sound
    }
  }
}

test "ripple on every cell doesn't add up to a loose wire" {
  steady: Voltages = [3300; 12]
  moved: Voltages = [each(3300 - ripple, 3300 + ripple); 12]
  expect grade(steady, moved, 12) == [Wire.sound; 13]
}

test "a load that switches on during the test isn't blamed on a wire" with Bus = LoadStep {} {
  var link = Link([2]), tester = WireTester(1)
  _ = link.pause()
  tester.run(edit link)
  expect tester.fault(0, 0) == :unsteady and tester.fault(0, 1) == :unsteady
}

// Every cell sags just before the first current that pulls down.
type LoadStep { battery: Battery = Battery([2], 3300.0) }

LoadStep is Bus {
  fn transfer(edit self, request: [u8], edit reply: [u8]) {
    if request[0] == protocol.Command.pull_down.code {
      for edit cell in @battery.cells { cell.millivolts = 3000.0 }
    }

    with Bus = edit @battery { Bus.transfer(request, edit reply) }
  }

  fn wait(edit self, time: Duration) { @battery.pass_time(time) }
  fn now(self) -> Duration { @battery.time }
}
