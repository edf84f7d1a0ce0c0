// Changes the battery between the transfers of a single scan.

import cellchain { Monitor }
import random
import cellchain/protocol { Bus, Command }
import cellchain/simulator { Battery }
import ./sites { Chemistry, Event, Level, Place, Site, small_site }

// How many transfers of a scan come before a change. A scan with no faults makes about twelve.
type Turn = Int where 0 <= it < 16
type Changes = List<(Turn, Event)> where it.size <= 4

// The battery as it was when a request was sent.
data Snapshot { code: u8, battery: Battery }

// Makes each change when its turn comes, and keeps a snapshot for each of the scan's transfers.
type ChangingBus {
  site: Site,
  battery: Battery,
  changes: Changes = [],
  history: List<Snapshot> = [],
}

ChangingBus is Bus {
  fn transfer(edit self, request: [u8], edit reply: [u8]) {
    for (turn, event) in copy @changes {
      if turn == @history.size { @inflict(event) }
    }

    @history.push(Snapshot { code: request[0], battery: @battery })
    with Bus = edit @battery { Bus.transfer(request, edit reply) }
  }

  fn wait(edit self, time: Duration) { @battery.pass_time(time) }
  fn now(self) -> Duration { @battery.time }
}

// A resistor only comes unstuck between scans. No chip could report one that came on and went off
// again between two requests for its status.
fn ChangingBus.inflict(edit self, event: Event) {
  earlier = copy @battery.cells
  @site.inflict(event, edit @battery)
  if @history.is_empty() { return }
  for at, cell in earlier {
    if cell.is_resistor_stuck { @battery.cells[at].is_resistor_stuck = true }
  }
}

fn Battery.has_stuck_resistor(self) -> Bool { @cells.any(cell => cell.is_resistor_stuck) }

// A monitor whose every scan is checked against the snapshots.
type Audit { bus: ChangingBus, monitor: Monitor }

fn Audit.new(site: Site, seed: Int = 0) -> Audit {
  var bus = ChangingBus { site, battery: site.unbalanced_battery(seed) }
  monitor = with Bus = edit bus { site.new_monitor() }
  Audit { bus, monitor }
}

// Scans at once, holds the findings to what really happened, and returns whether charging is
// allowed.
fn Audit.judge_scan(edit self, changes: Changes) -> Bool {
  @bus.changes = changes
  @bus.history.clear()
  may_charge = with Bus = edit @bus {
    @monitor.scan()
    @monitor.charging() is :allowed_until(_)
  }

  for at, cell in @monitor.cells {
    match cell.reading {
      :valid(millivolts) => @expect_true_reading(at, F64(millivolts))
      :invalid(:bad_wire(negative, positive)) => {
        if negative.is_bad() { @expect_fair_blame(cell.chip, cell.channel) }
        if positive.is_bad() { @expect_fair_blame(cell.chip, cell.channel + 1) }
      }
      :invalid(_) => {}
    }

    if cell.is_draining { @expect_safe_to_drain(at) }
  }

  if may_charge { @expect_safe_to_charge() }
  if may_charge or @monitor.cells.any(cell => cell.is_draining) { @expect_all_were_off() }
  if not @bus.battery.has_stuck_resistor() {
    expect @bus.battery.spoiled_conversions == @bus.history[0].battery.spoiled_conversions
    expect @bus.battery.neighbor_clashes == @bus.history[0].battery.neighbor_clashes
  }

  may_charge
}

// Only a resistor that sticks just as the scan ends can go unseen.
fn Audit.expect_all_were_off(self) {
  expect @bus.battery.spoiled_conversions == @bus.history[0].battery.spoiled_conversions
  expect @bus.history.all(
    it => it.code == Command.drain.code or not it.battery.has_stuck_resistor()
  )
}

// The battery as it was at each plain conversion, leaving out those that had to be tried again.
fn Audit.measured(self) -> List<Battery> {
  test_start = @bus.history.find_where(it => it.code == Command.pull_up.code) else return []
  [@bus.history[..test_start], @bus.history[test_start..]].filter_map(
    part => part.last_where(it => it.code == Command.measure.code).map(it => it.battery)
  )
}

fn Battery.is_wired_to(self, cell: cellchain.Cell) -> Bool {
  not @chips[cell.chip].wires[cell.channel..cell.channel + 2].has(:broken)
}

fn Audit.expect_true_reading(self, at: Size, millivolts: F64) {
  cell = @monitor.cells[at]
  measured = @measured()
  expect @monitor.measured_at <= measured[0].time
  if measured[0].is_wired_to(cell) {
    error = (millivolts - sites.expected_reading(measured[0], at)).abs()
    if error < 1.0 { return }

    // The second conversion is only preferred where it finds the cell just across a limit.
    limits = @bus.site.chemistry.limits
    expect error < 26.0 and not (F64(limits.lowest) <= millivolts <= F64(limits.highest))
    if measured[1].is_wired_to(cell) {
      expect (millivolts - sites.expected_reading(measured[1], at)).abs() < 1.0
    }
  } else if millivolts >= 500.0 {
    // The wire made contact again before it was tested, or its cell left it no room to swing. What
    // it held has to be close to a voltage that the cell had, if it doesn't read as dead.
    expect @bus.history.any(it => millivolts > it.battery.cells[at].millivolts - 250.0)
    expect @bus.history.any(it => millivolts < it.battery.cells[at].millivolts + 550.0)
  }
}

// A decision is exactly right for each plain conversion that had all its wires. If neither did,
// it's only as good as the readings, which `expect_true_reading` limits.
fn Audit.fully_wired(self) -> List<Battery> {
  measured = @measured()
  expect measured.size == 2
  measured.filter(battery => battery.chips.all(chip => not chip.wires.has(:broken)))
}

fn Audit.expect_safe_to_charge(self) {
  for at, chip in @bus.battery.chips {
    for wire in 0..chip.wires.size {
      expect @bus.history.any(it => it.battery.chips[at].wires[wire] is not :broken)
    }
  }

  limits = @bus.site.chemistry.limits
  for measured in @fully_wired() {
    for cell in measured.cells {
      expect F64(limits.lowest - 1) < cell.millivolts < F64(limits.highest + 1)
    }
  }
}

fn Audit.expect_safe_to_drain(self, at: Size) {
  for measured in @fully_wired() {
    expect measured.cells.any(other => other.millivolts < measured.cells[at].millivolts)
  }
}

// A load that switches during each of two tests looks just like a loose wire.
fn Audit.expect_fair_blame(self, chip: Size, wire: Size) {
  was_bad = @bus.history.any(it => it.battery.chips[chip].wires[wire] is not :sound)
  steps = @bus.changes.count(((_, event)) => event.moves_voltages())
  expect was_bad or steps >= 2
}

type Steps = List<(Changes, Level)> where it.size <= 8

test "nothing that changes during a scan does harm, and the driver recovers" (
  site: Site,
  steps: Steps,
  seed: Int,
) {
  var audit = Audit(site, seed)
  for (changes, delay) in steps {
    _ = audit.judge_scan(changes)
    audit.bus.battery.pass_time(100ms * delay)
  }

  expect audit.judge_scan([(0, :repair)])
}

// Generated faults tend to pile up, and then little is decided. These soon go away, and keep
// striking the same few wires.
test "faults that come and go during scans do no harm" (site: Site, seed: Int) {
  var audit = Audit(site, seed), rng = random.new(seed)
  for _ in 0..15 {
    (chip, wire) = (rng.below(48), rng.below(47))
    for _ in 0..3 {
      var changes: Changes = []
      for _ in 0..=rng.below(4) {
        changes.push((rng.below(14), draw_event(chip, wire, edit rng)))
      }

      _ = audit.judge_scan(changes)
      audit.bus.battery.pass_time(100ms * rng.below(25))
    }

    expect audit.judge_scan([(0, :repair)])
  }
}

fn draw_event(chip: Place, first_wire: Place, edit rng: random.Rng) -> Event {
  wire = first_wire + rng.below(2)
  match rng.below(14) {
    0 | 1 => :break_wire(chip, wire)
    2 | 3 => :loosen_wire(chip, wire, u16(rng.below(64) << rng.below(11)))
    4..=6 => :mend_wire(chip, wire)
    7 => :switch_load(rng.below(31))
    8 => :set_cell(rng.below(48), rng.below(5001))
    9 => :cut_cable(chip)
    10 | 11 => :mend_cable
    12 => :reset_chip(chip)
    else => :miss(chip, Command.all[rng.below(Command.all.size)], rng.below(4))
  }
}

// Leaves the inputs low, as a scan does that ends with a wire test. One stays there if its wire
// then opens.
fn Audit.scan_and_pull_down(edit self, changes: Changes) {
  _ = @judge_scan(changes)
  var request = [Command.pull_down.code, 0, 0], no_reply = [u8(0); 0]
  protocol.seal(edit request)
  with Bus = edit @bus.battery {
    Bus.transfer(request, edit no_reply)
    Bus.wait(protocol.conversion_time)
  }
}

test "a wire that makes and breaks, at any two moments, never misleads the driver" {
  chemistry = each(Chemistry.all)
  wire = each(0..=3)
  ohms = each(u16(300), 1000, 5000)
  for breaks in 0..12 {
    for makes in breaks..12 {
      var audit = Audit(Site { layout: [3], chemistry, board_milliwatts: 3000 })
      audit.scan_and_pull_down([(0, :loosen_wire(0, wire, ohms))])
      _ = audit.judge_scan([(breaks, :break_wire(0, wire)), (makes, :mend_wire(0, wire))])
      expect not audit.bus.battery.draining().has(1)
      for at, cell in audit.monitor.cells {
        :valid(millivolts) = cell.reading else continue
        expect (F64(millivolts) - audit.bus.battery.cells[at].millivolts).abs() < 1.0
      }
    }
  }
}

// The limits are README.md's. Only the wire at the end of a chip can widen them.
test "whatever resistance a flickering wire has, it moves no reading by over 25 mV" (seed: Int) {
  var rng = random.new(seed)
  for _ in 0..20 {
    top = 1 + rng.below(12)
    wire = rng.below(top + 1)
    (before, after) = (u16(rng.below(3000)), u16(rng.below(2400)))
    var audit = Audit(Site { ..small_site, layout: [top] })
    audit.scan_and_pull_down([(0, :loosen_wire(0, wire, before))])
    _ = audit.judge_scan([(rng.below(3), :break_wire(0, wire)), (3, :loosen_wire(0, wire, after))])
    limit = 25 + (if wire == top { after / 20 } else { 0 })
    for at, cell in audit.monitor.cells {
      :valid(millivolts) = cell.reading else continue
      expect (F64(millivolts) - audit.bus.battery.cells[at].millivolts).abs() < F64(limit) + 1.5
    }
  }
}

test "a wire that's open just while it's measured doesn't hide an overcharged cell" {
  var audit = Audit(small_site)
  audit.scan_and_pull_down([(0, :set_cell(0, 3700)), (0, :loosen_wire(0, 1, 1500))])
  expect not audit.judge_scan([(0, :break_wire(0, 1)), (3, :mend_wire(0, 1))])
  expect audit.bus.battery.draining() == []
  expect audit.monitor.diagnose()
    == List.filled(4, cellchain.Diagnosis.unmeasured(:unsteady)) + [:good, :good, :good, :good]
}

test "an open wire that comes back with a blameless kilohm doesn't hide an overcharged cell" {
  var audit = Audit(small_site)
  audit.scan_and_pull_down([(0, :set_cell(0, 3740)), (0, :loosen_wire(0, 1, 1000))])
  expect not audit.judge_scan([(0, :break_wire(0, 1)), (3, :loosen_wire(0, 1, 1000))])
}

test "an open wire that comes back with a kilohm doesn't get the lowest cell drained" {
  var audit = Audit(small_site)
  audit.scan_and_pull_down([(0, :set_cell(2, 3500)), (0, :loosen_wire(0, 1, 1000))])
  _ = audit.judge_scan([(0, :break_wire(0, 1)), (3, :loosen_wire(0, 1, 1000))])
  expect not audit.bus.battery.draining().has(1)
}

test "a resistor that sticks after the pause doesn't get its neighbor, the lowest cell, drained" {
  var audit = Audit(small_site)
  audit.bus.battery.cells[2].millivolts = 3500.0
  turn = each(2..=10)
  expect not audit.judge_scan([(turn, :stick_resistor(2))])
  expect audit.bus.battery.draining() == [2]

  // If it sticks between two conversions, their disagreement may be what's noticed first.
  if turn is 3..=7 {
    audit.bus.battery.pass_time(protocol.drain_timeout)
    expect not audit.judge_scan([])
  }

  expect audit.monitor.diagnose()[1..3] == [:unmeasured(:not_paused), :unmeasured(:stuck_resistor)]
}

test "a resistor that sticks doesn't get its cell blamed, even if a wire is broken elsewhere" {
  var audit = Audit(small_site)
  audit.bus.battery.pass_time(protocol.drain_timeout)
  _ = audit.judge_scan([(0, :break_wire(1, 2)), (2, :stick_resistor(1))])
  expect audit.monitor.diagnose()[1] == :unmeasured(:stuck_resistor)
}

test "a resistor that sticks doesn't end a request by making its cell read below the target" {
  var audit = Audit(small_site)
  audit.monitor.request_drain(cell: 2, target: 3500)
  _ = audit.judge_scan([(each(2..=10), :stick_resistor(2))])
  expect audit.monitor.drain_request is not none
}

test "a chip that falls silent after the measuring loses its readings, and the one on each side" {
  var audit = Audit(small_site)
  expect not audit.judge_scan([(10, :miss(1, :read_status, 3))])
  expect audit.monitor.diagnose()[2..] == [
    :good,
    :unmeasured(:not_paused),
    :unmeasured(:no_answer),
    :unmeasured(:no_answer),
    :unmeasured(:no_answer),
    :unmeasured(:not_paused),
  ]
}

test "a chip with a blind spot loses its readings if it isn't measured again, and no other does" {
  var audit = Audit(small_site)
  _ = audit.judge_scan([
    (0, :break_wire(0, 0)),
    (0, :loosen_wire(0, 4, 1000)),
    (12, :miss(0, :measure, 3)),
    (12, :miss(1, :measure, 3)),
  ])

  expect audit.monitor.diagnose()[1..]
    == List.filled(3, cellchain.Diagnosis.unmeasured(:no_answer)) + [:good, :good, :good, :good]
}

test "a chip that misses the second plain conversion loses its readings" {
  var audit = Audit(small_site)
  expect not audit.judge_scan([(8, :miss(1, each(Command.measure, :read_cells), 3))])
  expect audit.bus.battery.draining() == []
  expect audit.monitor.diagnose()[3..]
    == [:good, :unmeasured(:no_answer), :unmeasured(:no_answer), :unmeasured(:no_answer), :good]
}
