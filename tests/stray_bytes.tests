// Puts stray bytes in the chain's replies, and tells them from a chip that wasn't listed.

import cellchain { Charging, Monitor }
import random
import cellchain/protocol { Bus, CellCount, Command, status_block_size }
import cellchain/simulator { Battery }
import ./sites { Site, small_site }

// What the line reads in place of a chip's status.
type Stray = dropped_low | copy_of_previous | noise

type Rig {
  battery: Battery,
  rng: random.Rng,

  // The stray bytes take this chip's place, in this many more of the replies that reach it.
  stray: Stray = :noise,
  place: Size,
  strays_left: Int = 0,
}

Rig is Bus {
  fn transfer(edit self, request: [u8], edit reply: [u8]) {
    with Bus = edit @battery { Bus.transfer(request, edit reply) }
    start = @place * status_block_size
    if request[0] != Command.read_status.code or reply.size <= start or @strays_left == 0 { return }
    @strays_left -= 1
    bytes: List<u8> = match @stray {
      :dropped_low => [0xff, 0xff, 0x00, 0x00, 0x00]
      :copy_of_previous => copy reply[start - status_block_size..start]
      :noise => @rng.bytes(status_block_size)
    }

    reply[start..start + status_block_size].copy_from(bytes)
  }

  fn wait(edit self, time: Duration) { @battery.pass_time(time) }
  fn now(self) -> Duration { @battery.time }
}

type Trial { rig: Rig, monitor: Monitor }

// Stray bytes come after the last listed chip's status.
fn Trial.new(take battery: Battery, listed: [CellCount]) -> Trial {
  var rig = Rig { battery, place: listed.size, rng: random.new(1) }
  monitor = with Bus = edit rig { Site { ..small_site, layout: listed }.new_monitor() }
  Trial { rig, monitor }
}

fn Trial.scan(edit self) -> Charging {
  @rig.battery.pass_time(1s)
  with Bus = edit @rig {
    @monitor.scan()
    @monitor.charging()
  }
}

const every_reply = 1_000_000_000

fn with_strays(stray: Stray, replies: Int) -> Trial {
  var trial = Trial(Battery([4], 3300.0), [4])
  trial.rig.stray = stray
  trial.rig.strays_left = replies
  trial
}

test "a line that drops low after the last chip never stops the charger" {
  var trial = with_strays(:dropped_low, replies: each(1, every_reply))
  for _ in 0..100 { expect trial.scan() is :allowed_until(_) }
}

test "nor does it stop the draining" {
  var trial = with_strays(:dropped_low, replies: every_reply)
  trial.rig.battery.cells[2].millivolts = 3500.0
  expect trial.scan() is :allowed_until(_) and trial.rig.battery.draining() == [2]
}

test "nor is it taken for stuck resistors, where a listed chip's status should be" {
  var trial = Trial(Battery([4, 12], 3300.0), [4, 12])
  trial.rig.battery.cut_after = 1
  trial.rig.battery.pass_time(protocol.drain_timeout)
  trial.rig.stray = :dropped_low
  trial.rig.place = 1
  trial.rig.strays_left = every_reply
  expect trial.scan() == :refused(:no_reading(3))
  expect trial.monitor.diagnose()[4..].all(it => it == :unmeasured(:no_answer))
}

test "one copy of the last chip's status stops the charger for just that scan" {
  var trial = with_strays(:copy_of_previous, replies: 1)
  expect trial.scan() == :refused(:unlisted_cells)
  expect trial.scan() is :allowed_until(_)
}

test "days of noise after the last chip seldom stop the charger, and never for good" {
  set_time_limit(300s)
  var trial = with_strays(:noise, replies: every_reply), refusals = 0
  for _ in 0..400_000 { refusals += Int(trial.scan() is :refused(_)) }
  expect refusals <= 40
  trial.rig.strays_left = 0
  expect trial.scan() is :allowed_until(_)
}

test "an unlisted chip stops the charger at once, and still does once its cable is cut" {
  var trial = Trial(Battery([4, 4], 3300.0), [4])
  expect trial.scan() == :refused(:unlisted_cells) and trial.monitor.has_unlisted_cells
  trial.rig.battery.cut_after = 1
  for _ in 0..100 { expect trial.scan() == :refused(:unlisted_cells) }
}
