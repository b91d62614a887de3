// Builds the blocks that are written. Nothing here changes a file. year_files.stet says why claims
// have bare numbers.
part of year_files

data Block { number: Size, bytes: List<u8> } where bytes.size == block_size

fn encode_block(year: Year, number: Size, days: [Day]) -> Block {
  require days.size == cells_per_block
  claim result.number == number
  claim every at, day in days {
    cell.load(result.bytes, at) == day.to_cell(address_of(year, 256 * number + at))
  }

  var bytes = List.filled(block_size, u8(0))
  for at, day in days {
    day.to_cell(address_of(year, number * cells_per_block + at)).store(edit bytes, at)
  }

  Block { number, bytes }
}

// An amount to record, and the cell that it goes in.
type Entry = MapEntry<CellIndex, Amount>

// How many entries filled a gap, replaced a different reading, and repeated the one on record.
pub data Receipt { new: Int = 0, corrected: Int = 0, confirmed: Int = 0 }

fn Receipt.count(edit self, day: Day, amount: Amount) {
  match day.amount() {
    none => @new += 1
    some(earlier) if earlier != amount => @corrected += 1
    some(_) => @confirmed += 1
  }
}

fn Reader.changed_blocks(
  self,
  by_block: Map<Int, List<Entry>>,
  revision: u32,
  edit receipt: Receipt,
) -> List<Block> {
  claim if succeeds {
    every block in result { by_block.has(block.number) }
  }

  claim if succeeds {
    every number, entries in by_block {
      if are_for_block(entries, number) {
        any block in result {
          every entry in entries { block.has(entry, @year, revision) }
        }
      }
    }
  }

  // A day with no entry reads the same in the new block as it does in the files.
  claim every contents: Stored {
    if succeeds and @sees(contents) {
      every block in result {
        by_block.get(block.number) is some(entries) and every at in 0..256 {
          block.keeps(at, contents, @year) or any entry in entries { entry.key % 256 == at }
        }
      }
    }
  }

  var changed = List<Block>()
  for number, entries in by_block {
    days = with_entries(@block_days(number), entries, revision, edit receipt)
    changed.push(encode_block(@year, number, days))
  }

  changed
}

// Returns a block's days after these entries, which are all for that block.
fn with_entries(
  take days: List<Day>,
  entries: [Entry],
  revision: u32,
  edit receipt: Receipt,
) -> List<Day> {
  require days.size == cells_per_block
  claim if succeeds { result.size == 256 }

  // Each entry lands on its own day, and the days around it are left alone.
  claim if succeeds and entries.all_distinct(entry => entry.key % 256) {
    every entry in entries { is_from(result[entry.key % 256], entry, revision) }
  }

  claim if succeeds {
    every at in 0..256 {
      result[at] == (old days)[at] or any entry in entries { entry.key % 256 == at }
    }
  }

  claim before Day.after_recording(_, _, used) { used == revision }

  for entry in entries {
    edit day = days[entry.key % cells_per_block]
    receipt.count(day, entry.value)
    day = day.after_recording(entry.value, revision)
  }

  days
}

// The entry's own cell is in this block, and has its amount at this revision or a later one.
spec fn Block.has(self, entry: Entry, year: Year, revision: u32) -> Bool {
  @number == entry.key / 256
    and cell.load(@bytes, entry.key % 256).decode(address_of(year, entry.key)) is :intact(reading)
    and is_from(:recorded(reading), entry, revision)
}

spec fn Block.keeps(self, at: Int, contents: Stored, year: Year) -> Bool {
  index = 256 * @number + at
  if not (0 <= at < 256 and index < 1 << 48) { return false }
  address = address_of(year, index)
  cell.load(@bytes, at) == contents.pair_at(index).classify(address).to_cell(address)
}

spec fn is_from(day: Day, entry: Entry, revision: u32) -> Bool {
  day is :recorded(reading)
    and reading.amount == entry.value
    and reading.revision >= revision
    and not reading.is_fallback
}

spec fn are_for_block(entries: [Entry], number: Int) -> Bool {
  entries.all_distinct(entry => entry.key) and every entry in entries { entry.key / 256 == number }
}
