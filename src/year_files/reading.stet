// Reads days from a year's two files. year_files.stet says why claims have bare numbers.
part of year_files

// A file that's missing reads as one long hole.
pub type Reader { year: Year, first: io.File?, second: io.File? }

pub fn YearFiles.reader(self) -> Reader {
  claim if succeeds {
    result.year == @year
      and @was_opened(result.first, @twin_name(:first))
      and @was_opened(result.second, @twin_name(:second))
  }

  Reader {
    year: @year,
    first: @open_if_present(@twin_name(:first)),
    second: @open_if_present(@twin_name(:second)),
  }
}

fn YearFiles.open_if_present(self, name: Str) -> io.File? {
  @folder.files.open(name) catch io.Error { reason: :missing, .. } { return none }
}

// Only a file that's missing goes unread.
spec fn YearFiles.was_opened(self, file: io.File?, name: Str) -> Bool {
  if file is some(present) {
    present.name == @folder.files.name_of(name)
  } else {
    any io.Folder.open(_, tried) failed e { tried == name and e.reason is :missing }
  }
}

// Every read of this year's files has agreed with these contents.
pub spec fn YearFiles.hold(self, contents: Stored) -> Bool {
  every YearFiles.reader(opened) returned reader { opened != self or reader.sees(contents) }
}

spec fn Reader.sees(self, contents: Stored) -> Bool {
  reads_as(@first, contents.first) and reads_as(@second, contents.second)
}

spec fn reads_as(file: io.File?, bytes: [u8]) -> Bool {
  if file is some(present) { io.holds(present.name, bytes) } else { bytes.is_empty() }
}

// What lies past the end of the file is a hole too.
fn read_cells(file: io.File?, start: CellIndex, count: Size) -> List<u8> {
  claim if succeeds { result.size == 16 * count }
  claim every contents: List<u8> {
    if succeeds and reads_as(file, contents) { stored.is_excerpt(result, contents, start) }
  }

  var bytes = List.filled(count * cell.size, u8(0))
  present = file else return bytes
  size_read = present.read_at(start * cell.size, edit bytes)
  bytes[size_read..].fill(0)  // A short read doesn't promise to leave the rest alone.
  bytes
}

fn Reader.pairs(self, start: CellIndex, count: Size) -> List<Pair> {
  claim if succeeds { result.size == count }
  claim every contents: Stored {
    if succeeds and @sees(contents) {
      every at, cells in result { cells == contents.pair_at(start + at) }
    }
  }

  first = read_cells(@first, start, count)
  second = read_cells(@second, start, count)
  prove every contents: Stored {
    if @sees(contents) {
      every at in 0..count {
        Pair { first: cell.load(first, at), second: cell.load(second, at) }
          == contents.pair_at(start + at)
      }
    }
  } by {
    stored.excerpt_has_the_same_cells(first, contents.first, start, count)
    stored.excerpt_has_the_same_cells(second, contents.second, start, count)
  }

  List.filled_by(count, at => Pair { first: cell.load(first, at), second: cell.load(second, at) })
}

pub fn Reader.days(self, start: CellIndex, count: Size) -> List<Day> {
  claim if succeeds { result.size == count }
  claim every contents: Stored {
    if succeeds and @sees(contents) {
      every at, day in result { contents.has(@year, start + at, day) }
    }
  }

  pairs = @pairs(start, count)
  List.filled_by(count, at => pairs[at].classify(address_of(@year, start + at)))
}

fn Reader.block_days(self, number: Size) -> List<Day> {
  @days(number * cells_per_block, cells_per_block)
}

fn Reader.block_count(self) -> Size {
  claim every contents: Stored {
    if succeeds and @sees(contents) { contents.fits_in_blocks(result) }
  }

  max(@first?.size() else 0, @second?.size() else 0).ceil_div(block_size)
}

pub fn Reader.has_reading_from(self, start: CellIndex) -> Bool {
  for at in start..@block_count() * cells_per_block by cells_per_block {
    if @days(at, cells_per_block).any(day => day is :recorded(_)) { return true }
  }

  false
}

fn Reader.is_block_at_rest(self, number: Size) -> Bool {
  claim every contents: Stored {
    if succeeds and result and @sees(contents) { contents.is_block_at_rest(@year, number) }
  }

  start = number * cells_per_block
  for at, cells in @pairs(start, cells_per_block) {
    if not cells.is_at_rest(address_of(@year, start + at)) { return false }
  }

  true
}
