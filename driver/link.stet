// Carries commands to the chain, and makes sure that what comes back can be believed.

must only panic explicitly

import ../protocol { Bus, CellCount, Command, Millivolts }
import ./cells { Cell, Channel }
import ./replies
import ./switches

// How often a step is tried before the chips that haven't done it are given up on for this scan.
const max_attempts = 3

// A 50 Hz inverter draws its current in pulses this far apart, and every cell's voltage follows.
const ripple_period = 10ms

// One chip's results from one conversion.
pub data Sample { celsius: i8, millivolts: [Millivolts; protocol.channels_per_chip] }

// What one conversion of the whole chain found for a cell. Only claims use this.
pub spec fn voltage_of(cell: Cell, samples: [Sample?]) -> Millivolts? {
  if samples.get(cell.chip) is some(some(sample)) { sample.millivolts[cell.channel] } else { none }
}

// What a plain conversion found for a cell, once every cell has a valid reading.
pub fn voltage_in(samples: [Sample?], cell: Cell) -> Millivolts {
  require cell.chip < samples.size

  sample = samples[cell.chip] else panic("a valid reading's chip answered both conversions")
  sample.millivolts[cell.channel]
}

// What the latest pause found out about the resistors.
pub type Pause = all_off | some_on | unconfirmed

// How many replies have had a status from beyond the last chip. Two are more than one stray reply
// can explain, so no more are counted.
pub type ExtraChip = unheard | heard_once | heard_twice

table after_answer(earlier: ExtraChip) -> ExtraChip {
  :unheard                    => :heard_once
  :heard_once or :heard_twice => :heard_twice
}

pub data Chip {
  // A bit for each resistor that was on after the latest pause, or none if the chip didn't say.
  conducting: u16? = none,

  // What the chip's count will be if it has missed no command since it last answered.
  conversions: u8 = 0,
}

pub type Link {
  pub readonly cells_per_chip: List<CellCount>,
  pub readonly chips: List<Chip>,

  // This counts from when the latest pause began.
  pub readonly extra_chip: ExtraChip = :unheard,

  // When the first conversion since the latest pause began.
  first_conversion_at: Duration? = none,
  buffer: List<u8>,
}
  where chips.size >= 1,
    chips.size == cells_per_chip.size,
    buffer.size == chips.size * protocol.cell_block_size

pub fn Link.new(cells_per_chip: [CellCount]) -> Link {
  require cells_per_chip.size >= 1

  Link {
    cells_per_chip,
    chips: List.filled(cells_per_chip.size, Chip {}),
    buffer: List.filled(cells_per_chip.size * protocol.cell_block_size, u8(0)),
  }
}

// Turns every resistor off, and asks each chip whether it has.
pub fn Link.pause(edit self) -> Pause {
  claim switches.sent_no_drain()
  claim Bus.transfer.calls.size <= 2 * max_attempts
  claim if result is :all_off {
    every chip in @chips { chip.conducting == 0 }
  }

  claim @is_status_as_reported()
  claim before Link.read_status { last send(command) returned _ and command is :pause }
  claim (@extra_chip is not :unheard) == replies.has_heard(@chips.size)
  claim (result is :some_on) == @chips.any(chip => chip.conducting is some(bits) and bits != 0)

  @first_conversion_at = none
  @extra_chip = :unheard
  for edit chip in @chips { chip.conducting = none }
  for attempt in 0..max_attempts {
    invariant @is_status_as_reported() and Bus.transfer.calls.size == 2 * attempt

    send(:pause)
    @read_status(listens_beyond: true)
    if @chips.all(chip => chip.conducting == 0) { return :all_off }
  }

  if @is_any_on() { :some_on } else { :unconfirmed }
}

// Asks again, without another pause, and returns whether every chip says that its resistors are
// off. If the pause heard an extra chip, this listens for it again.
pub fn Link.confirm_pause(edit self) -> Bool {
  claim Bus.transfer.calls.size <= max_attempts
  claim switches.sent_no_drain()
  claim @is_status_as_reported()
  claim result == @chips.all(chip => chip.conducting == 0)
  claim (@extra_chip is not :unheard)
    == (old @extra_chip is not :unheard or replies.has_heard(@chips.size))

  for edit chip in @chips { chip.conducting = none }
  for _ in 0..max_attempts {
    @read_status(listens_beyond: @extra_chip is not :unheard)
    if @chips.all(chip => chip.conducting == 0) { return true }
    if @is_any_on() { return false }
  }

  false
}

pub fn Link.is_any_on(self) -> Bool {
  @chips.any(chip => chip.conducting is some(bits) and bits != 0)
}

// Listening beyond the last chip takes one more block, and shows whether the chain ends there.
fn Link.read_status(edit self, listens_beyond: Bool) {
  claim Bus.transfer.calls.size == 1
  claim last Bus.transfer(request, reply) returned _
    and replies.is_request(request, :read_status)
    and every at, chip in @chips { takes_status(chip, (old @chips)[at], reply, at) }
  claim if replies.has_heard(@chips.size) {
    @extra_chip == if old @extra_chip is :unheard { ExtraChip.heard_once } else { :heard_twice }
  } else {
    @extra_chip == old @extra_chip
  }

  size = protocol.status_block_size
  end = @chips.size * size
  Bus.transfer(frame(:read_status), edit @buffer[..if listens_beyond { end + size } else { end }])
  for at in 0..@chips.size {
    block = @buffer[at * size..at * size + size]
    if is_status(block) {
      @chips[at].conversions = block[0]
      @chips[at].conducting = block.load_be16(1)
    }
  }

  if listens_beyond and is_status(@buffer[end..end + size]) {
    @extra_chip = after_answer(@extra_chip)
  }
}

// An idle line that drops low can read ff ff 00 00 00. That has a good CRC, but it tells of
// resistors that no chip has.
fn is_status(block: [u8]) -> Bool {
  require block.size == protocol.status_block_size

  protocol.is_intact(block) and block.load_be16(1) < (1 << protocol.channels_per_chip)
}

// Has all the chips convert at the same moment. A chip's sample is none unless it's known to come
// from that conversion. It's never a mix of attempts, since the load may change between them.
pub fn Link.convert(edit self, command: Command, edit samples: [Sample?]) {
  require command is :measure | :pull_up | :pull_down
  require samples.size == @chips.size
  claim Bus.transfer.calls.size <= 2 * max_attempts
  claim switches.sent_no_drain()
  claim replies.asked_no_status()

  // Each request for results follows a new command of the right kind, and time to carry it out.
  claim before Link.read_cells {
    send.calls.size == Link.read_cells.calls.size + 1 and after send(sent) returned _ {
      sent == command and Bus.wait(protocol.conversion_time) called
    }
  }

  // Each sample is from its own chip's block in the latest reply.
  claim last Bus.transfer(request, reply) returned _
    and replies.is_request(request, :read_cells)
    and every at, found in samples {
      if found is some(sample) { replies.has_sample(reply, at, sample) }
    }

  for attempt in 0..max_attempts {
    // Each attempt is a command, and a request for its results.
    invariant Bus.transfer.calls.size == 2 * attempt

    @wait_for_same_phase()
    send(command)
    Bus.wait(protocol.conversion_time)
    if @read_cells(edit samples) { return }
  }
}

// A scan's conversions begin a whole number of the ripple's periods apart. So it adds nearly the
// same to each, and drops out when they're compared.
fn Link.wait_for_same_phase(edit self) {
  now = Bus.now()
  if @first_conversion_at is some(first) {
    elapsed = now - first
    Bus.wait(elapsed.round_up(ripple_period) - elapsed)
  } else {
    @first_conversion_at = now
  }
}

// Returns whether there's a sample from each chip that answered the pause.
fn Link.read_cells(edit self, edit samples: [Sample?]) -> Bool {
  require samples.size == @chips.size
  claim Bus.transfer.calls.size == 1
  claim last Bus.transfer(request, reply) returned _
    and replies.is_request(request, :read_cells)
    and every at, found in samples { is_new_sample(found, (old @chips)[at], reply, at) }

  size = protocol.cell_block_size
  Bus.transfer(frame(:read_cells), edit @buffer[..])
  var is_complete = true
  for at in 0..samples.size {
    samples[at] = @chips[at].accept(@buffer[at * size..at * size + size])
    if samples[at] is none and @chips[at].conducting is not none { is_complete = false }
  }

  is_complete
}

// A chip that missed the command still has an older conversion's results, and they come with a good
// CRC. Only its count tells them apart.
fn Chip.accept(edit self, block: [u8]) -> Sample? {
  require block.size == protocol.cell_block_size
  claim if result is not none {
    old @conducting == 0 and protocol.is_intact(block) and block[0] == old @conversions +% 1
  }

  claim if result is some(sample) { replies.spells_sample(block, sample) }

  // A command counts even if its reply is lost, so its results can't pass for the next one's.
  claim @conversions
    == if old @conducting == 0 and protocol.is_intact(block) {
      block[0]
    } else {
      old @conversions +% 1
    }

  expected = @conversions +% 1
  @conversions = expected
  if @conducting != 0 or not protocol.is_intact(block) { return none }
  @conversions = block[0]
  if block[0] != expected { return none }
  var millivolts: [Millivolts; protocol.channels_per_chip] = [0; protocol.channels_per_chip]
  for channel in 0..protocol.channels_per_chip {
    millivolts[channel] = try Millivolts.of(block.load_be16(2 + 2 * channel))
  }

  Sample { celsius: i8.wrap(block[1]), millivolts }
}

// Turns on the resistors of the cells that are marked. It follows a pause, so a chip that misses
// its block leaves its resistors off, and can't mix an earlier choice with this one.
pub fn Link.drain(edit self, all_cells: [Cell]) {
  require every cell in all_cells { cell.chip < @chips.size }
  claim every Bus.transfer(request, _) returned _ {
    switches.is_drain(request) and switches.is_sealed(request, @chips.size)
  }

  claim switches.sent_just(all_cells, @chips.size)
  claim Bus.transfer.calls.size == 1

  end = protocol.command_size + @chips.size * protocol.switch_block_size
  write_drain(edit @buffer[..end], all_cells, @chips.size)
  var no_reply = [u8(0); 0]
  Bus.transfer(@buffer[..end], edit no_reply)
}

fn write_drain(edit request: [u8], all_cells: [Cell], chip_count: Size) {
  require request.size == protocol.command_size + chip_count * protocol.switch_block_size
  require every cell in all_cells { cell.chip < chip_count }
  claim switches.is_drain(request) and switches.turns_on_just(request, all_cells, chip_count)
  claim switches.is_sealed(request, chip_count)

  size = protocol.switch_block_size
  start = protocol.command_size
  request[..start].copy_from(frame(:drain))
  request[start..].fill(0)
  for done, cell in all_cells {
    invariant switches.turns_on_just(request, all_cells[..done], chip_count)

    if not cell.is_draining { continue }
    at = start + cell.chip * size
    request.store_be16(at, with_switch(request.load_be16(at), cell.channel))
  }

  for chip in 0..chip_count {
    invariant switches.is_sealed(request, chip)

    at = start + chip * size
    protocol.seal(edit request[at..at + size])
  }
}

fn with_switch(bits: u16, channel: Channel) -> u16 {
  claim every other in 0..16 {
    switches.has_switch(result, other) == (switches.has_switch(bits, other) or other == channel)
  }

  bits | (u16(1) << channel)
}

fn frame(command: Command) -> [u8; protocol.command_size] {
  var bytes = [command.code, 0, 0]
  protocol.seal(edit bytes)
  bytes
}

fn send(command: Command) {
  claim Bus.transfer.calls.size == 1
  claim last Bus.transfer(request, _) returned _ and replies.is_request(request, command)

  var no_reply = [u8(0); 0]
  Bus.transfer(frame(command), edit no_reply)
}

// What's noted of each chip's resistors is what that chip has said during this call.
spec fn Link.is_status_as_reported(self) -> Bool {
  every at, chip in @chips {
    if chip.conducting is some(bits) {
      any Bus.transfer(request, reply) returned _ {
        replies.is_request(request, :read_status)
          and replies.has_status(reply, at, chip.conversions, bits)
      }
    }
  }
}

spec fn takes_status(chip: Chip, earlier: Chip, reply: [u8], at: Int) -> Bool {
  if replies.has_any_status(reply, at) {
    chip.conducting is some(bits) and replies.has_status(reply, at, chip.conversions, bits)
  } else {
    chip == earlier
  }
}

// A sample is only taken from a chip that confirmed the pause, and whose count has gone up by one.
spec fn is_new_sample(found: Sample?, earlier: Chip, reply: [u8], at: Int) -> Bool {
  if found is some(sample) {
    replies.has_sample(reply, at, sample)
      and reply[at * protocol.cell_block_size] == earlier.conversions +% 1
      and earlier.conducting == 0
  }
}
