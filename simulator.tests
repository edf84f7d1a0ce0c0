// The frames are written out, with CRCs from another implementation, so that they pin the protocol.
import codec

const pause = "01f1d1"
const drain = "02c1b2"
const measure = "03d193"
const pull_up = "04a174"
const pull_down = "05b155"
const read_status = "068136"
const read_cells = "079117"
const first_channel = "00010d2e"
const second_channel = "00023d4d"

fn exchange(request: Str, reply_size: Size = 0) -> Text {
  var reply = List.filled(reply_size, u8(0))
  Bus.transfer(codec.from_hex(request) else panic("not hex"), edit reply)
  codec.hex(reply)
}

test "a conversion's results appear once it has had its time" with Bus = Battery([2], 3300.0) {
  Bus.cells[1].millivolts = 3400.0
  _ = exchange(measure)
  expect exchange(read_cells, 28).starts_with("0000ffffffff")
  Bus.wait(protocol.conversion_time)
  expect exchange(read_cells, 28) == "01190ce40d48{"0000".repeat(10)}4d1a"
}

test "each chip takes its own block, and answers in its place" with Bus = Battery([2, 2], 3300.0) {
  _ = exchange("{drain}{first_channel}{second_channel}")
  expect Bus.draining() == [0, 3]
  expect exchange(read_status, 15) == "000001dcbd" + "000002ecde" + "ffffffffff"
  _ = exchange(pause)
  expect Bus.draining() == []
}

test "a damaged command or block is ignored" with Bus = Battery([2, 2], 3300.0) {
  _ = exchange("02c1b3{first_channel}{second_channel}")
  expect Bus.draining() == []
  _ = exchange("{drain}00010d2f{second_channel}")
  expect Bus.draining() == [3]
}

test "chips beyond a cut are silent" with Bus = Battery([2, 2], 3300.0) {
  Bus.cut_after = 1
  expect exchange(read_status, 10) == "000000cc9c" + "ffffffffff"
}

test "a resistor drains and heats until the timeout" with Bus = Battery([2], 3300.0) {
  Bus.cells[0].amp_hours = 0.001
  _ = exchange("{drain}{first_channel}")
  Bus.wait(10s)
  expect Bus.draining() == []

  // That's 2 s out of 1 mAh, at a current that falls from 100 mA to 98.
  expect Bus.cells[0].millivolts.round() == 3245.0 and Bus.cells[1].millivolts == 3300.0
  expect Bus.chips[0].celsius > 25.1
}

test "a stuck resistor can empty its cell, but not reverse it" {
  var battery = Battery([2], 3300.0)
  battery.cells[0].is_resistor_stuck = true
  battery.pass_time(24h * 100)
  expect battery.cells[0].millivolts.round() == 771.0
}

test "a wait does the same to a cell however it's split" (first: u8, second: u8, milliamps: i8) {
  var whole = Battery([1], 3300.0)
  whole.cells[0].is_resistor_stuck = true
  whole.charging_amps = F64(milliamps) / 1000.0
  var split = copy whole
  whole.pass_time(24h * first + 24h * second)
  split.pass_time(24h * first)
  split.pass_time(24h * second)
  expect (whole.cells[0].millivolts - split.cells[0].millivolts).abs() < 0.001
}

test "voltages are wrong during draining, and just after" with Bus = Battery([3], 3300.0) {
  _ = exchange("{drain}{first_channel}")
  if each(false, true) { _ = exchange(pause) }
  _ = exchange(measure)
  Bus.wait(protocol.conversion_time)
  expect exchange(read_cells, 28)[4..16] == "{3220.hex(4)}{3340.hex(4)}{3300.hex(4)}"
  expect Bus.spoiled_conversions == 2
}

test "neighbors on different chips are counted as a clash" with Bus = Battery([2, 2], 3300.0) {
  _ = exchange("{drain}{second_channel}{first_channel}")
  expect Bus.neighbor_clashes == 1
}

fn convert(command: Str) -> List<Int> {
  _ = exchange(command)
  Bus.wait(protocol.conversion_time)
  block = codec.from_hex(exchange(read_cells, 28)) else panic("not hex")
  List.filled_by(3, channel => Int(block.load_be16(2 + 2 * channel)))
}

test "a broken wire reads as normal until a current moves it" with Bus = Battery([3], 3300.0) {
  Bus.chips[0].wires[1] = :broken
  expect convert(measure) == [3300, 3300, 3300]
  expect convert(pull_up) == [5000, 0, 3300]
  expect convert(pull_down) == [0, 5000, 3300]
  expect convert(measure) == [0, 5000, 3300]
}

test "a loose wire only shows while a test current flows" with Bus = Battery([3], 3300.0) {
  Bus.chips[0].wires[2] = :loose(2000.0)
  expect convert(pull_up) == [3300, 3500, 3100]
  expect convert(pull_down) == [3300, 3100, 3500]
  expect convert(measure) == [3300, 3300, 3300]
}

type AnyMillivolts = Int where -3000 <= it <= 6000

test "no test current moves a sound wire, whatever its cells hold" (held: [AnyMillivolts; 3]) {
  // The last cell keeps the chip powered.
  var battery = Battery([4], 10_000.0)
  for at, millivolts in held { battery.cells[at].millivolts = F64(millivolts) }
  with Bus = edit battery {
    for command in [measure, pull_up, pull_down] {
      expect convert(command) == held.map(it => Int(it).clamp(0, protocol.full_scale))
    }
  }
}

test "a chip whose cells are all dead cuts the chain" with Bus = Battery([1, 2], 3300.0) {
  Bus.cells[0].millivolts = 0.0
  expect exchange(read_status, 10) == "ff".repeat(10)
}

test "a floating input stays between its neighbors when a cell dies"
    with Bus = Battery([3], 3300.0) {
  Bus.chips[0].wires[2] = :broken
  expect convert(pull_down) == [3300, 0, 5000]
  for cell in 1..3 { Bus.cells[cell].millivolts = 0.0 }
  expect convert(measure) == [3300, 0, 0]
}
