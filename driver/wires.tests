import ../protocol { Bus }
import ../simulator { Battery }

fn tested_chip(cell_count: CellCount) -> WireTester {
  var link = Link([cell_count]), tester = WireTester(1), measured: List<Sample?> = [none]
  _ = link.pause()
  link.convert(:measure, edit measured)
  tester.run(edit link, measured)
  tester
}

// Returns what's found for each cell of a battery with one chip.
fn faults(take battery: Battery) -> List<Fault?> {
  cell_count = battery.cells.size
  with Bus = take battery {
    tester = tested_chip(cell_count)
    List.filled_by(cell_count, channel => tester.fault(0, channel))
  }
}

fn expected_faults(wires: [Wire]) -> List<Fault?> {
  List<Fault?>.filled_by(wires.size - 1, i => {
    if wires[i] is :sound and wires[i + 1] is :sound {
      none
    } else {
      :bad_wire(wires[i], wires[i + 1])
    }
  })
}

test "every pattern of broken wires on a full chip is named exactly" {
  set_time_limit(120s)
  for pattern in 0..(1 << 13) {
    var battery = Battery([12], if pattern % 3 == 0 { 4200.0 } else { 2500.0 })
    var wires = List.filled(13, Wire.sound)
    for at in 0..13 {
      if ((pattern >> at) & 1) == 1 {
        battery.chips[0].wires[at] = :broken
        wires[at] = :broken
      }
    }

    expect faults(battery) == expected_faults(wires)
  }
}

test "every pattern of loose wires on a small chip is named exactly" {
  pattern = each(0..32)
  var battery = Battery([4], 3300.0), wires = List.filled(5, Wire.sound)
  for at in 0..5 {
    if ((pattern >> at) & 1) == 1 {
      battery.chips[0].wires[at] = :loose(3500.0)
      wires[at] = :loose
    }
  }

  // Only differences can be measured, so if all the wires are loose, the two at the ends set the
  // mark.
  if pattern == 31 { wires = [:sound, :loose, :loose, :loose, :sound] }
  expect faults(battery) == expected_faults(wires)
}

test "a dead cell isn't taken for a broken wire, even at the end of a chip" {
  var battery = Battery([4], 3300.0)
  battery.cells[each(0..4)].millivolts = 0.0
  expect faults(battery) == [none, none, none, none]
}

type WireState = sound | loose(u16) | broken
type CellState = dead | at(Millivolts)

test "a sound wire is never blamed" (states: [WireState; 7], cells: [CellState; 5]) {
  // The last cell keeps the chip powered.
  var battery = Battery([6], 3300.0)
  for i, cell in cells {
    battery.cells[i].millivolts = if cell is :at(it) { F64(it) } else { 0.0 }
  }

  for at, state in states {
    battery.chips[0].wires[at] = match state {
      :sound => :sound
      :loose(ohms) => :loose(F64(ohms))
      :broken => :broken
    }
  }

  for i, fault in faults(battery) {
    if fault is some(:bad_wire(negative, positive)) {
      expect not negative.is_bad() or states[i] is not :sound
      expect not positive.is_bad() or states[i + 1] is not :sound
    }
  }
}

test "a drift in every cell doesn't add up to a loose wire" {
  steady: Voltages = [3300; 12]
  moved: Voltages = [each(3300 - most_drift, 3300 + most_drift); 12]
  expect grade(steady, steady, moved, 12) == [Wire.sound; 13]
}

test "a load that switches on during the test isn't blamed on a wire" with Bus = LoadStep {} {
  tester = tested_chip(2)
  expect tester.fault(0, 0) == :unsteady and tester.fault(0, 1) == :unsteady
}

// Every cell sags just before the first current that pulls down.
type LoadStep { battery: Battery = Battery([2], 3300.0) }

LoadStep is Bus {
  fn transfer(edit self, request: [u8], edit reply: [u8]) {
    if request[0] == protocol.Command.pull_down.code {
      for edit cell in @battery.cells { cell.millivolts = 3000.0 }
    }

    with Bus = edit @battery { Bus.transfer(request, edit reply) }
  }

  fn wait(edit self, time: Duration) { @battery.pass_time(time) }
  fn now(self) -> Duration { @battery.time }
}

test "a plug that's nearly out isn't believed, though its inputs swing together" {
  var battery = Battery([1], 3557.0)
  battery.chips[0].wires = [:loose(33_326.0), :loose(33_326.0)]
  battery.chips[0].wires[each(0, 1)] = :broken
  expect faults(battery) == [:bad_wire(:broken, :broken)]
}

test "a good cell that bad wires make look dead isn't believed" {
  var battery = Battery([4], 3553.0)
  battery.chips[0].wires = [:sound, :broken, :broken, :loose(33_400.0), :broken]
  expect faults(battery)[3] == :obscured
}

test "bad wires are noticed even if every input swings just as far" {
  var battery = Battery([3], 3524.0)
  battery.chips[0].wires = [:broken, :loose(35_250.0), :loose(35_335.0), :broken]
  expect faults(battery) == [:obscured, :obscured, :obscured]
}

test "bad wires are still noticed once the test currents have left the inputs adrift" {
  var battery = Battery([5], 2587.0)
  battery.chips[0].wires = [
    :loose(287_734.0),
    :broken,
    :loose(64_838.0),
    :loose(62_890.0),
    :broken,
    :broken,
  ]
  with Bus = edit battery { _ = tested_chip(5) }
  expect faults(battery).all(fault => fault == :obscured)
}

test agrees {
  3325, 3300, 3400 => true
  3324, 3300, 3400 => false
  3324, 3400, 3300 => false
  0, 0, 100        => true
  3700, 3400, 3300 => true
  3701, 3400, 3300 => false
}

type FairOhms = Int where 0 <= it <= 1000
type FairWires = List<FairOhms> where 2 <= it.size <= 13

test "wires of up to a kilohm all pass" (ohms: FairWires) {
  var battery = Battery([ohms.size - 1], 3300.0)
  battery.chips[0].wires = ohms.map(it => simulator.Wire.loose(F64(it)))
  expect faults(battery).all(fault => fault is none)
}
