// The service record as bytes, for a program to keep across a restart. Numbers are big-endian.
//
// They hold the format's version (u8), the number of chips (u64), each chip's number of cells (u8),
// each cell's gap (u16), each wire's count of spells (u16) and flags (u8), and a CRC-32 of all
// that. A cell or a wire with no entry has zeros.

must only panic explicitly

import crc
import ../protocol { CellCount }
import ./spells { SpellCount, Spells }
import ./wear { Gap }

const version: u8 = 1
const header_size = 9
const gap_size = 2
const wire_size = 3
const crc_size = 4

const broken_flag: u8 = 1
const ongoing_flag: u8 = 2

pub type LoadError = damaged | other_layout

LoadError is Shown {
  fn text(self) -> Text {
    match self {
      :damaged => "the saved record is damaged"
      :other_layout => "the saved record is for another layout of chips and cells"
    }
  }
}

pub data Contents { gaps: List<Gap?>, wires: List<Spells?> }

pub fn encode(cells_per_chip: [CellCount], gaps: [Gap?], wires: [Spells?]) -> List<u8> {
  proved require gaps.size == cells_per_chip.sum(), wires.size == gaps.size + cells_per_chip.size
  claim holds(result, cells_per_chip, gaps, wires)

  var bytes = encode_header(cells_per_chip) + encode_gaps(gaps) + encode_wires(wires)
  bytes.put_be32(crc.crc32(0, bytes))
  bytes
}

fn encode_header(cells_per_chip: [CellCount]) -> List<u8> {
  claim has_header(result, cells_per_chip)

  var bytes: List<u8> = [version]
  bytes.put_be64(u64(cells_per_chip.size))
  bytes + cells_per_chip.map(it => u8(it))
}

fn encode_gaps(gaps: [Gap?]) -> List<u8> {
  claim has_gaps(result, gaps)

  var bytes = List<u8>()
  for gap in gaps { bytes.put_be16(u16(gap else 0)) }
  bytes
}

fn encode_wires(wires: [Spells?]) -> List<u8> {
  claim has_wires(result, wires)

  var bytes = List<u8>()
  for wire in wires {
    bytes.put_be16(u16(wire?.count else 0))
    bytes.push(flags_of(wire))
  }

  bytes
}

fn flags_of(wire: Spells?) -> u8 {
  found = wire else return 0
  (if found.worst is :broken { broken_flag } else { 0 })
    + (if found.is_ongoing { ongoing_flag } else { 0 })
}

// Damage is looked for first, so that it's never taken for another layout.
pub fn decode(bytes: [u8], cells_per_chip: [CellCount]) -> Contents fails LoadError {
  claim if succeeds { holds(bytes, cells_per_chip, result.gaps, result.wires) }
  claim every kept: Contents {
    if holds(bytes, cells_per_chip, kept.gaps, kept.wires) { succeeds and result == kept }
  }

  layout = intact_layout(bytes) else fail :damaged
  if layout != cells_per_chip.map(it => u8(it)) { fail :other_layout }
  gaps_start = header_size + layout.size
  wires_start = gaps_start + gap_size * cells_per_chip.sum()
  Contents {
    gaps: decode_gaps(bytes[gaps_start..wires_start]),
    wires: decode_wires(bytes[wires_start..bytes.size - crc_size]),
  }
}

// Returns none unless the bytes have a good CRC, and are as long as their own layout calls for.
fn intact_layout(bytes: [u8]) -> [u8]? {
  end = bytes.size - crc_size
  if end < header_size or bytes[0] != version { return none }
  if bytes.load_be32(end) != crc.crc32(0, bytes[..end]) { return none }
  chip_count = try Size.of(bytes.load_be64(1))
  layout = try bytes.slice(header_size, header_size + chip_count)
  cell_count = layout.sum(it => Int(it))
  size = header_size + chip_count + gap_size * cell_count + wire_size * (cell_count + chip_count)
  if end == size { layout } else { none }
}

fn decode_gaps(bytes: [u8]) -> List<Gap?> fails LoadError {
  claim if succeeds and bytes.size % gap_size == 0 { has_gaps(bytes, result) }
  claim every kept: List<Gap?> {
    if has_gaps(bytes, kept) { succeeds and result == kept }
  }

  var gaps = List<Gap?>()
  for cell in 0..bytes.size / gap_size {
    millivolts = bytes.load_be16(gap_size * cell)
    if millivolts > protocol.full_scale { fail :damaged }
    gaps.push(Gap.of(millivolts))
  }

  gaps
}

fn decode_wires(bytes: [u8]) -> List<Spells?> fails LoadError {
  claim if succeeds and bytes.size % wire_size == 0 { has_wires(bytes, result) }
  claim every kept: List<Spells?> {
    if has_wires(bytes, kept) { succeeds and result == kept }
  }

  var wires = List<Spells?>()
  for at in 0..bytes.size / wire_size {
    flags = bytes[wire_size * at + 2]
    wire = SpellCount.of(bytes.load_be16(wire_size * at)).map(count => Spells {
      count,
      worst: if (flags & broken_flag) != 0 { :broken } else { :loose },
      is_ongoing: (flags & ongoing_flag) != 0,
    })

    if flags != flags_of(wire) { fail :damaged }
    wires.push(wire)
  }

  wires
}

// The bytes are an intact record of this layout, with these entries.
pub spec fn holds(
  bytes: [u8],
  cells_per_chip: [CellCount],
  gaps: [Gap?],
  wires: [Spells?],
) -> Bool {
  gaps_start = header_size + cells_per_chip.size
  wires_start = gaps_start + gap_size * gaps.size
  end = wires_start + wire_size * wires.size
  gaps.size == cells_per_chip.sum()
    and wires.size == gaps.size + cells_per_chip.size
    and bytes.size == end + crc_size
    and has_header(bytes[..gaps_start], cells_per_chip)
    and has_gaps(bytes[gaps_start..wires_start], gaps)
    and has_wires(bytes[wires_start..end], wires)
    and bytes.load_be32(end) == crc.crc32_of(0, bytes[..end])
}

spec fn has_header(bytes: [u8], cells_per_chip: [CellCount]) -> Bool {
  bytes.size == header_size + cells_per_chip.size
    and bytes[0] == version
    and bytes.load_be64(1) == cells_per_chip.size
    and every chip, cell_count in cells_per_chip { bytes[header_size + chip] == cell_count }
}

spec fn has_gaps(bytes: [u8], gaps: [Gap?]) -> Bool {
  bytes.size == gap_size * gaps.size
    and every at, gap in gaps { bytes.load_be16(gap_size * at) == (gap else 0) }
}

spec fn has_wires(bytes: [u8], wires: [Spells?]) -> Bool {
  bytes.size == wire_size * wires.size and every at, wire in wires {
    bytes.load_be16(wire_size * at) == (wire?.count else 0)
      and bytes[wire_size * at + 2] == flags_of(wire)
  }
}
