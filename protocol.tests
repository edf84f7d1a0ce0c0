// This is the published check value of CRC-16/CCITT-FALSE.
expect crc("123456789") == 0x29b1

// Divides one bit at a time, as a chip's shift register does.
fn plain_crc(bytes: [u8]) -> u16 {
  var register = 0xffff
  for byte in bytes {
    for bit in reverse 0..8 {
      feedback = (register >> 15) ^ ((Int(byte) >> bit) & 1)
      register = ((register * 2) & 0xffff) ^ (feedback * 0x1021)
    }
  }

  u16(register)
}

test "the CRC agrees with a shift register" (bytes: List<u8>) {
  expect crc(bytes) == plain_crc(bytes)
}

test "a sealed block is intact" (block: [u8; cell_block_size]) {
  var sealed = block
  seal(edit sealed)
  expect is_intact(sealed)
}

fn flip(edit block: [u8], bit: Int) { block[bit / 8] ^= u8(1 << (bit % 8)) }

test "any one or two flipped bits are noticed" {
  var block = [u8(0x5a); cell_block_size]
  seal(edit block)
  for first in 0..8 * block.size {
    flip(edit block, first)
    expect not is_intact(block)
    for second in 0..first {
      flip(edit block, second)
      expect not is_intact(block)
      flip(edit block, second)
    }

    flip(edit block, first)
  }
}

test "a bus that's stuck high or low never looks like a block" {
  size = each(command_size, switch_block_size, status_block_size, cell_block_size)
  expect not is_intact(List.filled(size, each(u8(0), idle_byte)))
}
