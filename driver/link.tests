import ../simulator { Battery }

with Bus = Battery([12, 4], 3300.0)

// Returns the first cell's voltage on each chip.
fn Link.first_cells(edit self) -> List<Int?> {
  var samples = List<Sample?>.filled(@chips.size, none)
  @convert(:measure, edit samples)
  samples.map(sample => sample.map(found => Int(found.millivolts[0])))
}

fn paused_link() -> Link {
  var link = Link([12, 4])
  expect link.pause() == :all_off
  link
}

test "one command converts every chip's cells" {
  Bus.cells[12].millivolts = 3456.0
  var link = paused_link()
  expect link.first_cells() == [3300, 3456]
  expect Bus.transfer.calls.size == 4
}

test "a chip that misses a conversion is asked again, and its old results aren't used" {
  var link = paused_link()
  _ = link.first_cells()
  Bus.cells[12].millivolts = 3700.0
  misses = each(1..=3)
  Bus.chips[1].commands_to_miss = List.filled(misses, each(Command.measure, :read_cells))
  expect link.first_cells() == [3300, if misses < 3 { 3700 } else { none }]
}

test "the count of conversions may wrap" {
  var link = paused_link()
  for _ in 0..300 { expect link.first_cells() == [3300, 3300] }
  expect Bus.transfer.calls.size == 602
}

test "a chip that resets just as its count wraps gives no sample" {
  var link = paused_link()
  for _ in 0..255 { _ = link.first_cells() }
  Bus.chips[1].reset()
  Bus.chips[1].commands_to_miss = [:measure, :measure, :measure]
  expect link.first_cells() == [3300, none]
}

test "chips beyond a cut aren't confirmed, or waited for again" {
  Bus.cut_after = 1
  var link = Link([12, 4])
  expect link.pause() == :unconfirmed and link.extra_chip == :unheard
  expect link.first_cells() == [3300, none]
  expect Bus.transfer.calls.size == 2 * max_attempts + 2
}

test "a resistor that stays on is found, even if its chip misses some requests" {
  Bus.cells[14].is_resistor_stuck = true
  var link = Link([12, 4])
  Bus.chips[1].commands_to_miss = List.filled(each(0..max_attempts), :read_status)
  expect link.pause() == :some_on
  expect link.chips.map(chip => chip.conducting) == [0, 0b100]
}

test "a chain that's longer than the driver was told is noticed, and listened to again" {
  var link = Link([12])
  expect link.pause() == :all_off and link.extra_chip == :heard_once
  expect link.confirm_pause() and link.extra_chip == :heard_twice
  Bus.chips[1].commands_to_miss = [:read_status]
  expect link.pause() == :all_off and link.extra_chip == :unheard
}

test "a pause isn't confirmed by a chip's earlier answer" {
  var link = paused_link()
  misses = each(0..=3)
  Bus.chips[each(0, 1)].commands_to_miss = List.filled(misses, :read_status)
  expect link.confirm_pause() == (misses < 3)
}

test "an extra chip is heard even from beyond a silent one" {
  var link = Link([12])
  Bus.chips[0].commands_to_miss = List.filled(max_attempts, :read_status)
  expect link.pause() == :unconfirmed and link.extra_chip == :heard_twice
}

// A resistor is on for just the first request.
type BrieflyStuckResistor { battery: Battery = Battery([2], 3300.0) }

BrieflyStuckResistor is Bus {
  fn transfer(edit self, request: [u8], edit reply: [u8]) {
    @battery.cells[0].is_resistor_stuck = @battery.bytes_moved == 0
    with Bus = edit @battery { Bus.transfer(request, edit reply) }
  }

  fn wait(edit self, time: Duration) { @battery.pass_time(time) }
  fn now(self) -> Duration { @battery.time }
}

test "once a resistor is seen on, asking again can't confirm the pause"
    with Bus = BrieflyStuckResistor {} {
  var link = Link([2])
  expect not link.confirm_pause()
}
