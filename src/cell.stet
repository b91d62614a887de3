// A cell is 16 bytes that hold one copy of a reading, and can tell whether they still do.
//
//   bytes 0-1    rainfall, in tenths of a millimeter, which is 0 for a trace
//   bytes 2-5    revision
//   byte  6      flags: 1 if the reading is a fallback, plus 2 if it's a trace
//   byte  7      'R', so that a reading of 0.0 mm is never all zeros
//   bytes 8-15   CRC-64 of bytes 0-7, seeded with the cell's address
//
// Numbers are little-endian.
import crc
import ./rainfall { Amount, Millimeters }

pub const size = 16
const marker: u64 = 0x52
const fallback_flag: u8 = 1
const trace_flag: u8 = 2

// Identifies a station and a day. A cell that ends up at another address fails its check.
pub type Address = distinct u64

pub data Reading {
  amount: Amount,
  revision: u32,              // A later recording has a higher one.
  is_fallback: Bool = false,  // A later correction may have been lost.
}

pub type Contents = blank | intact(Reading) | broken

// The raw bytes, as two words. They may hold anything.
pub data Cell { body: u64, checksum: u64 }

// What a hole in a file reads as.
pub const zeros = Cell { body: 0, checksum: 0 }

// Stands in for a cell that was found damaged, so that the damage isn't forgotten.
pub const tombstone = Cell { body: u64.max_value(), checksum: u64.max_value() }

fn checksum_of(body: u64, address: Address) -> u64 { crc.crc64(u64(address), body.le_bytes()) }

fn pack(reading: Reading) -> u64 {
  var flags: u64 = 0
  if reading.is_fallback { flags |= fallback_flag }
  if reading.amount is :trace { flags |= trace_flag }
  u64(reading.amount.rain().units) | (u64(reading.revision) << 16) | (flags << 48) | (marker << 56)
}

fn unpack(body: u64) -> Reading? {
  (tenths, flags) = (u16.wrap(body), u8.wrap(body >> 48))
  if (body >> 56) != marker or flags > (fallback_flag | trace_flag) { return none }
  is_trace = (flags & trace_flag) != 0
  if is_trace and tenths != 0 { return none }

  Reading {
    amount: if is_trace { :trace } else { :mm(Millimeters.units(tenths)) },
    revision: u32.wrap(body >> 16),
    is_fallback: (flags & fallback_flag) != 0,
  }
}

pub fn encode(reading: Reading, address: Address) -> Cell {
  claim result.decode(address) == :intact(reading)

  body = pack(reading)
  Cell { body, checksum: checksum_of(body, address) }
}

pub fn Cell.decode(self, address: Address) -> Contents {
  claim never panics
  claim (result is :blank) == (@body == 0 and @checksum == 0)

  if self == zeros { return :blank }
  reading = unpack(@body) else return :broken
  if @checksum == checksum_of(@body, address) { :intact(reading) } else { :broken }
}

// Only the exact bytes that `encode` writes are taken for a reading.
pub proof fn nothing_else_is_a_reading(cell: Cell, address: Address) {
  claim if cell.decode(address) is :intact(reading) { cell == encode(reading, address) }
}

// Reads the cell with this index from a run of cells.
pub fn load(cells: [u8], index: Size) -> Cell {
  require (index + 1) * size <= cells.size

  Cell { body: cells.load_le64(index * size), checksum: cells.load_le64(index * size + 8) }
}

pub fn Cell.store(self, edit cells: [u8], index: Size) {
  require (index + 1) * size <= cells.size
  claim load(cells, index) == self
  claim every other in 0..cells.size / size {
    other == index or load(cells, other) == load(old cells, other)
  }

  cells.store_le64(index * size, @body)
  cells.store_le64(index * size + 8, @checksum)
}
