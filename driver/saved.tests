import codec

const layout: List<CellCount> = [2]

const sample: Contents = Contents {
  gaps: [none, 151],
  wires: [
    Spells { count: 1, worst: :loose, is_ongoing: true },
    none,
    Spells { count: 65_535, worst: :broken, is_ongoing: false },
  ],
}

// Records in the field have this form, so it has to go on loading.
fn sample_bytes() -> List<u8> {
  codec.from_hex("0100000000000000010200000097000102000000ffff0193bfaafb") else panic("not hex")
}

test "the format stays as it is" {
  expect encode(layout, sample.gaps, sample.wires) == sample_bytes()
  expect decode(sample_bytes(), layout) == sample
}

test "what no monitor would write is refused, even with a good CRC" {
  // These are the version, the count of chips, a count of cells, a gap, and two wires' flags.
  (at, byte) = each((0, 2), (1, 0xff), (8, 0), (8, 99), (9, 3), (12, 0x14), (16, 4), (19, 1))
  var bytes = sample_bytes()
  bytes[at] = u8(byte)
  end = bytes.size - crc_size
  bytes.store_be32(end, crc.crc32(0, bytes[..end]))
  expect decode(bytes, layout) fails :damaged
}
