// The service record as bytes, for a program to keep across a restart. Numbers are big-endian.
//
// They hold the format's version (u8), the number of chips (u64), each chip's number of cells (u8),
// each cell's gap (u16), each wire's count of spells (u16) and flags (u8), and a CRC-32 of all
// that. A cell or a wire with no entry has zeros.

must only panic explicitly

import crc
import ../protocol { CellCount }
import ./spells { SpellCount, Spells }
import ./wear { Gap }

const version: u8 = 1
const header_size = 9
const gap_size = 2
const wire_size = 3
const crc_size = 4

const broken_flag: u8 = 1
const ongoing_flag: u8 = 2

pub type LoadError = damaged | other_layout

LoadError is Shown {
  fn text(self) -> Text {
    match self {
      :damaged => "the saved record is damaged"
      :other_layout => "the saved record is for another layout of chips and cells"
    }
  }
}

pub data Contents { gaps: List<Gap?>, wires: List<Spells?> }

pub fn encode(cells_per_chip: [CellCount], gaps: [Gap?], wires: [Spells?]) -> List<u8> {
  var bytes: List<u8> = [version]
  bytes.put_be64(u64(cells_per_chip.size))
  for cell_count in cells_per_chip { bytes.push(u8(cell_count)) }
  for gap in gaps { bytes.put_be16(u16(gap else 0)) }
  for wire in wires {
    bytes.put_be16(u16(wire?.count else 0))
    bytes.push(flags_of(wire))
  }

  bytes.put_be32(crc.crc32(0, bytes))
  bytes
}

fn flags_of(wire: Spells?) -> u8 {
  found = wire else return 0
  (if found.worst is :broken { broken_flag } else { 0 })
    + (if found.is_ongoing { ongoing_flag } else { 0 })
}

// Damage is looked for first, so that it's never taken for another layout.
pub fn decode(bytes: [u8], cells_per_chip: [CellCount]) -> Contents fails LoadError {
  layout = intact_layout(bytes) else fail :damaged
  if layout != cells_per_chip.map(it => u8(it)) { fail :other_layout }
  gaps_start = header_size + layout.size
  wires_start = gaps_start + gap_size * cells_per_chip.sum()
  Contents {
    gaps: decode_gaps(bytes[gaps_start..wires_start]),
    wires: decode_wires(bytes[wires_start..bytes.size - crc_size]),
  }
}

// Returns none unless the bytes have a good CRC, and are as long as their own layout calls for.
fn intact_layout(bytes: [u8]) -> [u8]? {
  end = bytes.size - crc_size
  if end < header_size or bytes[0] != version { return none }
  if bytes.load_be32(end) != crc.crc32(0, bytes[..end]) { return none }
  chip_count = try Size.of(bytes.load_be64(1))
  layout = try bytes.slice(header_size, header_size + chip_count)
  cell_count = layout.sum(it => Int(it))
  size = header_size + chip_count + gap_size * cell_count + wire_size * (cell_count + chip_count)
  if end == size { layout } else { none }
}

fn decode_gaps(bytes: [u8]) -> List<Gap?> fails LoadError {
  var gaps = List<Gap?>()
  for cell in 0..bytes.size / gap_size {
    millivolts = bytes.load_be16(gap_size * cell)
    if millivolts > protocol.full_scale { fail :damaged }
    gaps.push(Gap.of(millivolts))
  }

  gaps
}

fn decode_wires(bytes: [u8]) -> List<Spells?> fails LoadError {
  var wires = List<Spells?>()
  for at in 0..bytes.size / wire_size {
    flags = bytes[wire_size * at + 2]
    wire = SpellCount.of(bytes.load_be16(wire_size * at)).map(count => Spells {
      count,
      worst: if (flags & broken_flag) != 0 { :broken } else { :loose },
      is_ongoing: (flags & ongoing_flag) != 0,
    })

    if flags != flags_of(wire) { fail :damaged }
    wires.push(wire)
  }

  wires
}
