// What a reply says, going by protocol.stet. Only claims use this.

import ../protocol { Bus, Command, cell_block_size, status_block_size }
import ./link { Sample }

pub spec fn is_request(request: [u8], command: Command) -> Bool {
  request.size == protocol.command_size
    and request[0] == command.code
    and protocol.is_intact(request)
}

spec fn has_block(reply: [u8], chip: Int, size: Int) -> Bool {
  chip >= 0
    and protocol.crc_size <= size <= cell_block_size
    and chip * size + size <= reply.size
    and protocol.is_intact(reply[chip * size..chip * size + size])
}

// A chip has twelve resistors, so a block that names any other didn't come from one.
pub spec fn has_any_status(reply: [u8], chip: Int) -> Bool {
  has_block(reply, chip, status_block_size)
    and reply.load_be16(chip * status_block_size + 1) <= 0xfff
}

// Some reply during this call had a status in that chip's place.
pub spec fn has_heard(chip: Int) -> Bool {
  any Bus.transfer(request, reply) returned _ {
    is_request(request, :read_status) and has_any_status(reply, chip)
  }
}

pub spec fn asked_no_status() -> Bool {
  every Bus.transfer(request, _) returned _ { not is_request(request, :read_status) }
}

pub spec fn has_status(reply: [u8], chip: Int, conversions: u8, conducting: u16) -> Bool {
  start = chip * status_block_size
  has_any_status(reply, chip)
    and reply[start] == conversions
    and reply.load_be16(start + 1) == conducting
}

pub spec fn has_sample(reply: [u8], chip: Int, sample: Sample) -> Bool {
  start = chip * cell_block_size
  has_block(reply, chip, cell_block_size)
    and spells_sample(reply[start..start + cell_block_size], sample)
}

pub spec fn spells_sample(block: [u8], sample: Sample) -> Bool {
  block.size == cell_block_size
    and sample.celsius == i8.wrap(block[1])
    and every channel in 0..protocol.channels_per_chip {
      sample.millivolts[channel] == block.load_be16(2 + 2 * channel)
    }
}
