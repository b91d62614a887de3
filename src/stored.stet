// What a year's files mean, for claims. It spells the layout out again on purpose, so that a slip
// in the code's arithmetic isn't in its claims too.
import time { Date, Year }
import ./cell { Cell }
import ./layout { StationNumber }
import ./pair { Day, Pair }
import ./stations { Station }

// The bytes of a year's two files.
pub data Stored { first: List<u8>, second: List<u8> }

// What lies past the end of a file is a hole.
pub spec fn byte_at(bytes: [u8], at: Int) -> u8 {
  if 0 <= at < bytes.size { bytes[at] } else { 0 }
}

spec fn word_at(bytes: [u8], at: Int) -> u64 {
  range_list(0, 8).map(offset => byte_at(bytes, at + offset)).load_le64(0)
}

pub spec fn cell_at(bytes: [u8], index: Int) -> Cell {
  opaque
  Cell { body: word_at(bytes, 16 * index), checksum: word_at(bytes, 16 * index + 8) }
}

pub spec fn Stored.pair_at(self, index: Int) -> Pair {
  Pair { first: cell_at(@first, index), second: cell_at(@second, index) }
}

// The pair with this index reads as this day.
pub spec fn Stored.has(self, year: Year, index: Int, day: Day) -> Bool {
  0 <= index < 1 << 48 and day == @pair_at(index).classify(layout.address_of(year, index))
}

// What each of these stations' cells read as on this date.
pub spec fn Stored.days_on(self, date: Date, members: [(StationNumber, Station)]) -> [Day] {
  members.map(((number, _)) => @day_of(number, date))
}

pub spec fn Stored.day_of(self, station: StationNumber, date: Date) -> Day {
  index = place_of(station, date)
  @pair_at(index).classify(layout.address_of(date.year, index))
}

// Neither file has a byte beyond this many blocks.
pub spec fn Stored.fits_in_blocks(self, count: Int) -> Bool {
  @first.size <= 4096 * count and @second.size <= 4096 * count
}

pub spec fn Stored.is_block_at_rest(self, year: Year, number: Int) -> Bool {
  every index in 256 * number..256 * (number + 1) { @is_at_rest(year, index) }
}

// The proof about a torn correction starts from such a pair.
spec fn Stored.is_at_rest(self, year: Year, index: Int) -> Bool {
  if not (0 <= index < 1 << 48) { return false }
  (cells, address) = (@pair_at(index), layout.address_of(year, index))
  settled = cells.classify(address).to_cell(address)
  cells.first == settled and cells.second == settled
}

pub spec fn place_of(station: StationNumber, date: Date) -> Int {
  366 * Int(station) + date.day_of_year() - 1
}

// `cells` is a copy of the file's bytes, from the cell `start` on.
pub spec fn is_excerpt(cells: [u8], bytes: [u8], start: Int) -> Bool {
  every at, byte in cells { byte == byte_at(bytes, 16 * start + at) }
}

pub proof fn excerpt_has_the_same_cells(cells: [u8], bytes: [u8], start: Int, count: Size) {
  require is_excerpt(cells, bytes, start), cells.size == 16 * count, cells.size <= 1 << 48

  claim every at in 0..count { cell.load(cells, at) == cell_at(bytes, start + at) }
}
