// Holds the driver to what README.md says about which bad wires it names, on drawn mixtures of
// sound, loose and broken ones.

import cellchain { Diagnosis }
import random
import cellchain/protocol { Bus }
import cellchain/simulator { Battery, Wire }
import ./sites { Site, small_site }

// Each battery here has one chip. A second scan meets the inputs that the first left adrift.
fn diagnose(edit battery: Battery, scans: Size = 1) -> List<Diagnosis> {
  site = Site { ..small_site, layout: [battery.cells.size] }
  with Bus = edit battery {
    var monitor = site.new_monitor()
    for _ in 0..scans { monitor.scan() }
    monitor.diagnose()
  }
}

// Returns what the agent is told about each wire.
fn verdicts(diagnoses: [Diagnosis]) -> List<cellchain.Wire> {
  var found = List.filled(diagnoses.size + 1, cellchain.Wire.sound)
  for at, diagnosis in diagnoses {
    if diagnosis is :unmeasured(:bad_wire(negative, positive)) {
      // Two cells that share a wire tell the same story.
      if at > 0 { expect found[at].is_bad() == negative.is_bad() }
      found[at] = negative
      found[at + 1] = positive
    } else {
      expect not found[at].is_bad()
    }
  }

  found
}

fn draw_battery(least_ohms: F64, has_ruined_cells: Bool, edit rng: random.Rng) -> Battery {
  var battery = Battery([rng.below(12) + 1], F64(1500 + rng.below(2701)))
  is_even = rng.chance(0.5)

  // One cell is left as it is, to keep the chip powered.
  spared = rng.below(battery.cells.size)
  for at, edit cell in battery.cells {
    if at == spared { continue }
    if has_ruined_cells and rng.chance(0.4) {
      cell.millivolts = F64(rng.below(if rng.chance(0.5) { 600 } else { 5001 }))
    } else if not is_even {
      cell.millivolts = F64(1500 + rng.below(2701))
    }
  }

  sound_share = rng.float()
  for edit wire in battery.chips[0].wires {
    if rng.chance(sound_share) { continue }
    ohms = least_ohms * (300_000.0 / least_ohms).pow(rng.float())
    wire = if rng.chance(0.4) { :broken } else { :loose(ohms) }
  }

  battery
}

fn Battery.is_alive(self, cell: Int) -> Bool {
  @cells.get(cell) is some(found) and 500.0 <= found.millivolts <= 4800.0
}

// Whether the next wire down (-1) or up (1) is sound, with a living cell between. A broken wire may
// look past other broken ones.
fn Battery.has_anchor(self, wire: Size, direction: Int) -> Bool {
  wires = @chips[0].wires
  var at: Int = wire
  while @is_alive(min(at, at + direction)) {
    at += direction
    if wires[at] is :sound { return true }
    if wires[at] is not :broken or wires[wire] is not :broken { return false }
  }

  false
}

fn Battery.must_name(self, wire: Size) -> Bool {
  has_room_both_ways = @is_alive(wire - 1) and @is_alive(wire)
  is_bad_enough = match @chips[0].wires[wire] {
    :sound => false
    :loose(ohms) => ohms >= (if has_room_both_ways { 1200.0 } else { 2300.0 })
    :broken => true
  }

  is_bad_enough and (@has_anchor(wire, -1) or @has_anchor(wire, 1))
}

test "a bad wire is only missed where README.md says that it can be" (seed: Int) {
  var rng = random.new(seed)
  for _ in 0..100 {
    var battery = draw_battery(300.0, has_ruined_cells: rng.chance(0.5), rng: edit rng)
    diagnoses = diagnose(edit battery, scans: 1 + rng.below(2))
    wires = battery.chips[0].wires
    for at, verdict in verdicts(diagnoses) {
      if battery.must_name(at) { expect verdict.is_bad() }
      if wires[at] is :sound { expect not verdict.is_bad() }
    }

    // Even a broken wire that isn't named keeps its cells from being judged, unless they're ruined.
    for at, diagnosis in diagnoses {
      if not wires[at..at + 2].has(:broken) { continue }
      is_ruined = battery.cells[at].millivolts < (if wires.has(:sound) { 500.0 } else { 1000.0 })
      expect diagnosis is :unmeasured(_) or (is_ruined and diagnosis is :dead | :weak | :flat)
    }
  }
}

test "given one sound wire, an agent who mends what's named finds every bad one" (seed: Int) {
  var rng = random.new(seed)
  for _ in 0..30 {
    var battery = draw_battery(2300.0, has_ruined_cells: false, rng: edit rng)
    battery.chips[0].wires[rng.below(battery.cells.size + 1)] = :sound
    for _ in 0..battery.cells.size {
      for at, verdict in verdicts(diagnose(edit battery)) {
        if verdict.is_bad() { battery.chips[0].wires[at] = :sound }
      }
    }

    expect battery.chips[0].wires.all(wire => wire is :sound)
  }
}

fn verdicts_on(wires: [Wire]) -> List<cellchain.Wire> {
  var battery = Battery([wires.size - 1], 3300.0)
  battery.chips[0].wires = copy wires
  verdicts(diagnose(edit battery))
}

test verdicts_on {
  [:sound, :loose(1100.0), :sound]         => [:sound, :sound, :sound]
  [:sound, :loose(1200.0), :sound]         => [:sound, :loose, :sound]
  [:sound, :loose(7500.0), :sound]         => [:sound, :loose, :sound]
  [:sound, :loose(7700.0), :sound]         => [:sound, :broken, :sound]
  [:loose(2200.0), :sound, :loose(2300.0)] => [:sound, :sound, :loose]
  [:loose(2300.0), :sound, :loose(2200.0)] => [:loose, :sound, :sound]
}

test "a loose wire can hide behind a broken one" {
  expect verdicts_on([:loose(5000.0), :broken, :sound]) == [:sound, :broken, :sound]
}

test "one dead cell can hide a broken wire at the end of a chip" {
  var battery = Battery([2], 3300.0)
  battery.cells[1].millivolts = 170.0
  battery.chips[0].wires[2] = :broken
  expect diagnose(edit battery) == [:good, :dead]
}

test "a loose wire is named between cells that are near the chips' full scale" {
  var battery = Battery([2], 4800.0)
  battery.chips[0].wires[1] = :loose(1200.0)
  expect verdicts(diagnose(edit battery)) == [:sound, :loose, :sound]
}
