// What the driver and the monitor chips say to each other.
//
// The chips form a daisy chain, and every command goes to all of them. A chip is addressed by its
// place: the first block of a write or a reply belongs to the chip that's nearest the driver, which
// watches the cells at the battery's negative end. A command and a block each end with a CRC, and a
// chip ignores one whose CRC is wrong. Numbers are big-endian.

pub module

must only panic explicitly

// The hardware that the driver runs on. The importing program provides it.
pub port Bus {
  // Sends the request, and then fills the reply with what the chain sends back. If that takes over
  // 100 us a byte, an inverter's ripple can stop the charger and get sound wires blamed.
  transfer(request: [u8], edit reply: [u8])

  // Returns once at least this much time has passed.
  wait(time: Duration)

  // The time since any fixed moment, such as power-up. It has to keep counting during sleep.
  now() -> Duration
}

pub table Command | code: u8 {
  pause           | 0x01  // Turns every resistor off.
  drain           | 0x02  // Is followed by a switch block for each chip.
  measure         | 0x03  // Converts every cell's voltage, and each board's temperature.
  pull_up         | 0x04  // Does the same, while a test current flows into each sense input.
  pull_down       | 0x05  // Does the same, while a test current flows out of each sense input.
  read_status     | 0x06  // Is answered by a status block from each chip.
  read_cells      | 0x07  // Is answered by a cell block from each chip.
}

pub const channels_per_chip = 12

pub type CellCount = Int where 1 <= it <= channels_per_chip

// A chip reads anything higher than this as this.
pub const full_scale = 5000

pub type Millivolts = Int where 0 <= it <= full_scale

// A chip runs from its own cells, through wires that are separate from the sense wires. It's
// silent, and passes nothing along, unless they add up to this many millivolts.
pub const least_supply = 1000

pub const conversion_time = 4ms

// A chip turns its resistors off by itself, no later than this after the command that set them.
pub const drain_timeout = 2s

// What the bus reads when no chip is sending.
pub const idle_byte: u8 = 0xff

pub const crc_size = 2

// A command has its code (u8).
pub const command_size = 1 + crc_size

// A switch block has a bit for each resistor (u16), with the lowest channel in bit 0.
pub const switch_block_size = 2 + crc_size

// A status block has the count of conversions that the chip has finished (u8, wrapping), and a bit
// for each resistor that's carrying current (u16, whose top four bits are 0).
pub const status_block_size = 3 + crc_size

// A cell block has the count of conversions (u8), the board's temperature in Celsius (i8), and each
// channel's millivolts (u16). Those are all 0xffff until the chip's first conversion.
pub const cell_block_size = 2 + 2 * channels_per_chip + crc_size

// Fills in the CRC at the end of a command or a block.
pub fn seal(edit block: [u8]) {
  require block.size >= crc_size
  claim is_intact(block)
  claim block[..block.size - crc_size] == (old block)[..block.size - crc_size]

  end = block.size - crc_size
  block.store_be16(end, crc(block[..end]))
}

pub fn is_intact(block: [u8]) -> Bool {
  require block.size >= crc_size

  end = block.size - crc_size
  block.load_be16(end) == crc(block[..end])
}

// CRC-16/CCITT-FALSE. It starts from all ones, so that a bus that's stuck low isn't taken for data.
fn crc(bytes: [u8]) -> u16 {
  var remainder: u16 = 0xffff
  for byte in bytes {
    remainder = (remainder <<% 8) ^ crc_table[(remainder >> 8) ^ u16(byte)]
  }

  remainder
}

const crc_table: [u16; 256] = make_crc_table()

fn make_crc_table() -> [u16; 256] {
  var entries = [u16(0); 256]
  for byte in 0..256 {
    var entry = u16(byte * 256)
    for _ in 0..8 {
      entry = (entry <<% 1) ^ (if entry >= 0x8000 { 0x1021 } else { 0 })
    }

    entries[byte] = entry
  }

  entries
}
