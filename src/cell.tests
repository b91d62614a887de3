import codec

fn Cell.bytes(self) -> [u8; size] {
  var bytes = [u8(0); size]
  @store(edit bytes, 0)
  bytes
}

test "a reading reads back" (reading: Reading, address: Address) {
  expect load(encode(reading, address).bytes(), 0).decode(address) == :intact(reading)
}

test "a true zero, a hole and a tombstone are told apart" (address: Address) {
  expect encode(Reading { rain: 0, revision: 0 }, address).decode(address) is :intact(_)
  expect load([u8(0); size], 0).decode(address) == :blank
  expect tombstone.decode(address) == :broken
}

test "the layout on disk doesn't change" {
  cell = encode(Reading { rain: 25.8, revision: 3, is_fallback: true }, 7)
  expect codec.hex(cell.bytes()) == "020103000000015292a9ab29ad59bd1a"
}

test "any flipped bit is noticed" (reading: Reading, address: Address) {
  for bit in 0..8 * size {
    var bytes = encode(reading, address).bytes()
    bytes[bit / 8] ^= u8(1) << (bit % 8)
    expect load(bytes, 0).decode(address) == :broken
  }
}

test "a cell in the wrong place is broken" (reading: Reading, home: Address, elsewhere: Address) {
  expect home == elsewhere or encode(reading, home).decode(elsewhere) == :broken
}

test "a write that's torn at any byte makes no third reading" (before: Reading?, after: Reading?) {
  earlier = before.map(reading => encode(reading, 7)) else zeros
  later = after.map(reading => encode(reading, 7)) else zeros
  for cut in 0..=size {
    torn = load(concat([later.bytes()[..cut], earlier.bytes()[cut..]]), 0)
    expect torn == earlier or torn == later or torn.decode(7) == :broken
  }
}
