import codec

fn Cell.bytes(self) -> [u8; size] {
  var bytes = [u8(0); size]
  @store(edit bytes, 0)
  bytes
}

test "a reading reads back" (reading: Reading, address: Address) {
  expect load(encode(reading, address).bytes(), 0).decode(address) == :intact(reading)
}

test "a true zero, a hole and a tombstone are told apart" (address: Address) {
  expect encode(Reading { amount: :mm(0), revision: 0 }, address).decode(address) is :intact(_)
  expect load([u8(0); size], 0).decode(address) == :blank
  expect tombstone.decode(address) == :broken
}

test "the layout on disk doesn't change" {
  cell = encode(Reading { amount: :mm(25.8), revision: 3, is_fallback: true }, 7)
  expect codec.hex(cell.bytes()) == "020103000000015292a9ab29ad59bd1a"
}

test "a trace is a zero with a flag" {
  (is_fallback, body) = each((false, "0000030000000252"), (true, "0000030000000352"))
  cell = encode(Reading { amount: :trace, revision: 3, is_fallback }, 7)
  expect codec.hex(cell.bytes()[..8]) == body
}

test "a trace with rain in it, or an unknown flag, is broken even if its checksum is right" {
  body: u64 = each(0x5202_0000_0003_0001, 0x5204_0000_0003_0000)
  expect Cell { body, checksum: checksum_of(body, 7) }.decode(7) == :broken
}

test "any flipped bit is noticed" (reading: Reading, address: Address) {
  for bit in 0..8 * size {
    var bytes = encode(reading, address).bytes()
    bytes[bit / 8] ^= u8(1) << (bit % 8)
    expect load(bytes, 0).decode(address) == :broken
  }
}

test "a cell in the wrong place is broken" (reading: Reading, home: Address, elsewhere: Address) {
  expect home == elsewhere or encode(reading, home).decode(elsewhere) == :broken
}

test "a write that's torn at any byte makes no third reading" (before: Reading?, after: Reading?) {
  earlier = before.map(reading => encode(reading, 7)) else zeros
  later = after.map(reading => encode(reading, 7)) else zeros
  for cut in 0..=size {
    torn = load(concat([later.bytes()[..cut], earlier.bytes()[cut..]]), 0)
    expect torn == earlier or torn == later or torn.decode(7) == :broken
  }
}
