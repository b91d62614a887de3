// Where each day's cells are. A year has two files with the same layout, one for each cell of a
// pair. In each, a station has 366 cells in a row, from January 1 on.
import time { Date, Year }
import ./cell { Address }

// Stations are numbered in the order they were registered.
pub type StationNumber = distinct u32

// A cell's position in its year's file, counted in cells.
pub type CellIndex = Int where 0 <= it < 1 << 48

pub const cells_per_station = 366

// A disk writes whole blocks, so a crash can spoil any cell of a block that's being written.
pub const block_size = 4096
pub const cells_per_block = block_size / cell.size

pub fn index_of(station: StationNumber, date: Date) -> CellIndex {
  Int(station) * cells_per_station + date.day_of_year() - 1
}

pub fn address_of(year: Year, index: CellIndex) -> Address { Address(year * (1 << 48) + index) }

pub proof fn no_two_days_share_a_cell(a: StationNumber, on_a: Date, b: StationNumber, on_b: Date) {
  require a != b or on_a != on_b

  claim on_a.year != on_b.year or index_of(a, on_a) != index_of(b, on_b)
  claim address_of(on_a.year, index_of(a, on_a)) != address_of(on_b.year, index_of(b, on_b))
}

expect index_of(0, Date { year: 2026, month: 1, day: 1 }) == 0
expect index_of(1, Date { year: 2024, month: 12, day: 31 }) == 731
