// Puts stray bytes in the chain's replies, and tells them from a chip that wasn't listed.

import cellchain { Charging, Monitor }
import random
import cellchain/protocol { Bus, CellCount, Command, status_block_size }
import cellchain/simulator { Battery }
import ./batteries { one_chip }
import ./sites { Layout, Site, small_site }

// What the line reads in place of a chip's status.
type Stray = dropped_low | copy_of_previous | noise

// A bus that alters the chain's replies on their way back.
type StrayLine {
  battery: Battery,
  rng: random.Rng,

  // The stray bytes take this chip's place, in this many more of the replies that reach it.
  stray: Stray = :noise,
  place: Size,
  strays_left: Int = 0,

  // One of the latest scan's replies, counted from 0, is made up from start to end.
  forged: Int? = none,
  replies: Int = 0,

  // Whether any of that scan's replies had a block with a good CRC at `place`.
  was_block_sent: Bool = false,
}

StrayLine is Bus {
  fn transfer(edit self, request: [u8], edit reply: [u8]) {
    with Bus = edit @battery { Bus.transfer(request, edit reply) }
    is_status = request[0] == Command.read_status.code
    if not reply.is_empty() {
      if @forged == @replies { @forge(edit reply, is_status) }
      @replies += 1
    }

    start = @place * status_block_size
    if not is_status or reply.size <= start { return }
    if protocol.is_intact(reply[start..start + status_block_size]) { @was_block_sent = true }
    if @strays_left == 0 { return }
    @strays_left -= 1
    bytes: List<u8> = match @stray {
      :dropped_low => [0xff, 0xff, 0x00, 0x00, 0x00]
      :copy_of_previous => copy reply[start - status_block_size..start]
      :noise => @rng.bytes(status_block_size)
    }

    reply[start..start + status_block_size].copy_from(bytes)
  }

  fn wait(edit self, time: Duration) { @battery.pass_time(time) }
  fn now(self) -> Duration { @battery.time }
}

// Every block gets a good CRC, and often a believable count. Unused channels are left at 0, since a
// voltage on one is meant to count for good.
fn StrayLine.forge(edit self, edit reply: [u8], is_status: Bool) {
  size = if is_status { status_block_size } else { protocol.cell_block_size }
  for chip in 0..reply.size / size {
    edit block = reply[chip * size..chip * size + size]
    if @rng.chance(0.3) { block[0] = u8(@rng.below(256)) }
    if is_status {
      block.store_be16(1, u16(@rng.below(1 << @rng.below(17))))
    } else {
      block[1..].fill(0)
      for channel in 0..@battery.chips[chip].wires.size - 1 {
        block.store_be16(2 + 2 * channel, u16(@rng.below(5001)))
      }
    }

    protocol.seal(edit block)
  }
}

// A monitor at the near end of such a line.
type Listener { line: StrayLine, monitor: Monitor }

// Stray bytes come after the last listed chip's status.
fn Listener.new(take battery: Battery, listed: [CellCount], seed: Int = 1) -> Listener {
  var line = StrayLine { battery, place: listed.size, rng: random.new(seed) }
  monitor = with Bus = edit line { Site { ..small_site, layout: listed }.new_monitor() }
  Listener { line, monitor }
}

// Scans after a second, and returns the answer about charging.
fn Listener.next_charging(edit self) -> Charging {
  @line.replies = 0
  @line.was_block_sent = false
  @line.battery.pass_time(1s)
  with Bus = edit @line {
    @monitor.scan()
    @monitor.charging()
  }
}

const every_reply = 1_000_000_000

fn with_strays(stray: Stray, replies: Int) -> Listener {
  var listener = Listener(Battery([4], 3300.0), [4])
  listener.line.stray = stray
  listener.line.strays_left = replies
  listener
}

test "a line that drops low after the last chip never stops the charger" {
  var listener = with_strays(:dropped_low, replies: each(1, every_reply))
  for _ in 0..100 { expect listener.next_charging() is :allowed_until(_) }
}

test "a line that drops low after the last chip doesn't stop the draining" {
  var listener = with_strays(:dropped_low, replies: every_reply)
  listener.line.battery.cells[2].millivolts = 3500.0
  expect listener.next_charging() is :allowed_until(_) and listener.line.battery.draining() == [2]
}

test "a line that drops low in a listed chip's place isn't taken for stuck resistors" {
  var listener = Listener(Battery([4, 12], 3300.0), [4, 12])
  listener.line.battery.cut_after = 1
  listener.line.battery.pass_time(protocol.drain_timeout)
  listener.line.stray = :dropped_low
  listener.line.place = 1
  listener.line.strays_left = every_reply
  expect listener.next_charging() == :refused(:no_reading(3))
  expect listener.monitor.diagnose()[4..].all(it => it == :unmeasured(:no_answer))
}

test "one copy of the last chip's status stops the charger for just that scan" {
  var listener = with_strays(:copy_of_previous, replies: 1)
  expect listener.next_charging() == :refused(:unlisted_cells)
  expect listener.next_charging() is :allowed_until(_)
}

fn Listener.expect_held_up(edit self) {
  expect @next_charging() is :refused(reason)
    and "{reason}" == "the chain has more cells than were listed"
  expect @line.battery.draining() == []
}

test "one stray status in each of three scans doesn't add up to an unlisted chip" {
  var listener = Listener(one_chip([3450, 3450, 3550, 3450]), [4])
  listener.line.stray = :copy_of_previous
  for _ in 0..3 {
    listener.line.strays_left = 1
    listener.expect_held_up()
  }

  expect listener.next_charging() is :allowed_until(_) and listener.line.battery.draining() == [2]
}

test "a stray status in every reply of one scan stops the charger until there's a new monitor" {
  var listener = Listener(one_chip([3450, 3450, 3550, 3450]), [4])
  listener.line.stray = :copy_of_previous
  listener.line.strays_left = every_reply
  listener.expect_held_up()
  listener.line.strays_left = 0
  for _ in 0..100 { listener.expect_held_up() }
  var restarted = Listener(listener.line.battery, [4])
  expect restarted.next_charging() is :allowed_until(_)
}

test "days of noise after the last chip seldom stop the charger, and never for good" {
  set_time_limit(300s)
  var listener = with_strays(:noise, replies: every_reply), refusals = 0
  for _ in 0..400_000 { refusals += Int(listener.next_charging() is :refused(_)) }
  expect refusals <= 40
  listener.line.strays_left = 0
  expect listener.next_charging() is :allowed_until(_)
}

test "an unlisted chip stops the charger at once, and still does once its cable is cut" {
  var listener = Listener(Battery([4, 4], 3300.0), [4])
  expect listener.next_charging() == :refused(:unlisted_cells)
    and listener.monitor.has_unlisted_cells
  listener.line.battery.cut_after = 1
  for _ in 0..100 { expect listener.next_charging() == :refused(:unlisted_cells) }
}

// These have a scan ask for the status more often, or end early.
fn Battery.hinder_scan(edit self, listed: [CellCount], edit rng: random.Rng) {
  for edit chip in @chips[..listed.size] {
    if rng.chance(0.4) { chip.commands_to_miss.grow_by(rng.below(7), :read_status) }
  }

  @cells[rng.below(listed.sum())].is_resistor_stuck = rng.chance(0.3)
}

test "whatever one reply says, the next scan charges and drains as if it had never come" (
  layout: Layout,
  seed: Int,
) {
  var rng = random.new(seed)
  site = Site { ..small_site, layout }
  var listener = Listener(site.unbalanced_battery(seed), layout, seed)
  _ = listener.next_charging()
  draining = listener.line.battery.draining()
  for _ in 0..20 {
    if rng.chance(0.5) { listener.line.battery.hinder_scan(layout, edit rng) }
    listener.line.forged = rng.below(7)
    _ = listener.next_charging()
    listener.line.forged = none
    site.inflict(:repair, edit listener.line.battery)
    expect listener.next_charging() is :allowed_until(_)
      and listener.line.battery.draining() == draining
  }
}

test "an unlisted chip stops any scan that hears it, and every scan after one that it never missed" (
  listed: Layout,
  seed: Int,
) {
  var rng = random.new(seed)
  site = Site { ..small_site, layout: listed }
  for _ in 0..20 {
    var battery = Battery(listed + [2], 3450.0)
    battery.cells[0].millivolts = 3550.0
    battery.hinder_scan(listed, edit rng)
    misses = if rng.chance(0.5) { 0 } else { rng.below(4) }
    battery.chips[listed.size].commands_to_miss = List.filled(misses, :read_status)
    battery.cells[listed.sum()].is_resistor_stuck = rng.chance(0.3)
    var listener = Listener(battery, listed)
    charging = listener.next_charging()
    if listener.line.was_block_sent {
      expect charging is :refused(_) and listener.monitor.cells.all(cell => not cell.is_draining)
    }

    if misses > 0 { continue }
    site.inflict(:repair, edit listener.line.battery)
    listener.line.battery.cut_after = listed.size
    expect listener.next_charging() == :refused(:unlisted_cells)
      and listener.line.battery.draining() == []
  }
}
