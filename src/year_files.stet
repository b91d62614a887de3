// Reads and writes one year's two sparse files.
import io
import time { Year }
import ./cell
import ./folders { Locked }
import ./layout { CellIndex, address_of, block_size, cells_per_block }
import ./pair { Day, Pair }
import ./rainfall { Amount }
import ./stored { Stored }

pub data YearFiles { folder: read Locked, year: Year }

// One of the year's two files.
type Twin = first | second

const mark_extension = "unfinished"
const draft_extension = "draft"

// This follows no link. To reach a file, use one of the three names below.
fn YearFiles.plain_name(self, extension: Str) -> Text { "{@year.zero_pad(4)}.{extension}" }

// A user may have made a twin a link, so it's read, written and replaced where that leads.
fn YearFiles.twin_name(self, twin: Twin) -> Text { @folder.resolve(@plain_name(twin.name)) }

// The mark is an empty file that's there from before a change begins until all of it is on the
// disk. The draft is a twin's replacement while that's being written. The program makes and removes
// both, so they follow no link, which could have it remove some other file.
fn YearFiles.mark_name(self) -> Text { @plain_name(mark_extension) }
fn YearFiles.draft_name(self) -> Text { @plain_name(draft_extension) }

// Returns the years that have a file in the folder, in order.
pub fn years_in(folder: Locked) -> List<Year> {
  var years = folder.files.list_names().filter_map(name => year_named_by(name))
  years.dedup()
  years
}

fn year_named_by(name: Str) -> Year? {
  (digits, some(extension)) = name.cut('.') else return none
  is_ours = Twin.from_name(extension) is not none or extension == mark_extension
  if is_ours and digits.size == 4 { Year.of(try digits.parse_digits(10)) } else { none }
}

// A file that's missing reads as one long hole.
pub type Reader { year: Year, first: io.File?, second: io.File? }

pub fn YearFiles.reader(self) -> Reader {
  claim if succeeds {
    result.year == @year
      and @was_opened(result.first, @twin_name(:first))
      and @was_opened(result.second, @twin_name(:second))
  }

  Reader {
    year: @year,
    first: @open_if_present(@twin_name(:first)),
    second: @open_if_present(@twin_name(:second)),
  }
}

fn YearFiles.open_if_present(self, name: Str) -> io.File? {
  @folder.files.open(name) catch io.Error { reason: :missing, .. } { return none }
}

// Only a file that's missing goes unread.
spec fn YearFiles.was_opened(self, file: io.File?, name: Str) -> Bool {
  if file is some(present) {
    present.name == @folder.files.name_of(name)
  } else {
    any io.Folder.open(_, tried) failed e { tried == name and e.reason is :missing }
  }
}

// Every read of this year's files has agreed with these contents.
pub spec fn YearFiles.hold(self, contents: Stored) -> Bool {
  every YearFiles.reader(opened) returned reader { opened != self or reader.sees(contents) }
}

spec fn Reader.sees(self, contents: Stored) -> Bool {
  reads_as(@first, contents.first) and reads_as(@second, contents.second)
}

spec fn reads_as(file: io.File?, bytes: [u8]) -> Bool {
  if file is some(present) { io.holds(present.name, bytes) } else { bytes.is_empty() }
}

// What lies past the end of the file is a hole too.
fn read_cells(file: io.File?, start: CellIndex, count: Size) -> List<u8> {
  claim if succeeds { result.size == 16 * count }
  claim every contents: List<u8> {
    if succeeds and reads_as(file, contents) { stored.is_excerpt(result, contents, start) }
  }

  var bytes = List.filled(count * cell.size, u8(0))
  present = file else return bytes
  size_read = present.read_at(start * cell.size, edit bytes)
  bytes[size_read..].fill(0)  // A short read doesn't promise to leave the rest alone.
  bytes
}

fn Reader.pairs(self, start: CellIndex, count: Size) -> List<Pair> {
  claim if succeeds { result.size == count }
  claim every contents: Stored {
    if succeeds and @sees(contents) {
      every at, cells in result { cells == contents.pair_at(start + at) }
    }
  }

  first = read_cells(@first, start, count)
  second = read_cells(@second, start, count)
  prove every contents: Stored {
    if @sees(contents) {
      every at in 0..count {
        Pair { first: cell.load(first, at), second: cell.load(second, at) }
          == contents.pair_at(start + at)
      }
    }
  } by {
    stored.excerpt_has_the_same_cells(first, contents.first, start, count)
    stored.excerpt_has_the_same_cells(second, contents.second, start, count)
  }

  List.filled_by(count, at => Pair { first: cell.load(first, at), second: cell.load(second, at) })
}

pub fn Reader.days(self, start: CellIndex, count: Size) -> List<Day> {
  claim if succeeds { result.size == count }
  claim every contents: Stored {
    if succeeds and @sees(contents) {
      every at, day in result { contents.has(@year, start + at, day) }
    }
  }

  pairs = @pairs(start, count)
  List.filled_by(count, at => pairs[at].classify(address_of(@year, start + at)))
}

fn Reader.block_days(self, number: Size) -> List<Day> {
  @days(number * cells_per_block, cells_per_block)
}

fn Reader.block_count(self) -> Size {
  claim every contents: Stored {
    if succeeds and @sees(contents) { contents.fits_in_blocks(result) }
  }

  max(@first?.size() else 0, @second?.size() else 0).ceil_div(block_size)
}

pub fn Reader.has_reading_from(self, start: CellIndex) -> Bool {
  for at in start..@block_count() * cells_per_block by cells_per_block {
    if @days(at, cells_per_block).any(day => day is :recorded(_)) { return true }
  }

  false
}

fn Reader.is_block_at_rest(self, number: Size) -> Bool {
  claim every contents: Stored {
    if succeeds and result and @sees(contents) { contents.is_block_at_rest(@year, number) }
  }

  start = number * cells_per_block
  for at, cells in @pairs(start, cells_per_block) {
    if not cells.is_at_rest(address_of(@year, start + at)) { return false }
  }

  true
}

// How many entries filled a gap, replaced a different reading, and repeated the one on record.
pub data Receipt { new: Int = 0, corrected: Int = 0, confirmed: Int = 0 }

fn Receipt.count(edit self, day: Day, amount: Amount) {
  match day.amount() {
    none => @new += 1
    some(earlier) if earlier != amount => @corrected += 1
    some(_) => @confirmed += 1
  }
}

data Block { number: Size, bytes: List<u8> } where bytes.size == block_size

fn encode_block(year: Year, number: Size, days: [Day]) -> Block {
  require days.size == cells_per_block
  claim result.number == number
  claim every at, day in days {
    cell.load(result.bytes, at) == day.to_cell(address_of(year, 256 * number + at))
  }

  var bytes = List.filled(block_size, u8(0))
  for at, day in days {
    day.to_cell(address_of(year, number * cells_per_block + at)).store(edit bytes, at)
  }

  Block { number, bytes }
}

// Stores the entries in place. When this returns, both copies of each are on the disk.
pub fn YearFiles.record(
  self,
  entries: Map<CellIndex, Amount>,
  revision: u32,
  edit receipt: Receipt,
) {
  claim never uses files except [
    files.read,
    YearFiles.begin_change,
    YearFiles.rebuild,
    YearFiles.write_both,
    YearFiles.end_change,
  ]

  // It only writes in place after a rebuild, or over blocks that it found at rest.
  claim before YearFiles.write_both(files, blocks) {
    files == self
      and (YearFiles.rebuild(self) returned _
        or any YearFiles.is_unsafe_to_write(checked, numbers) returned false {
          checked == self and every block in blocks { numbers.has(block.number) }
        })
  }

  // The mark is there for the whole change, and stays while that or an earlier one is unfinished.
  claim before YearFiles.rebuild(_) { @is_marked() }
  claim before YearFiles.write_both(_, _) { @is_marked() }
  claim before YearFiles.end_change(_) {
    YearFiles.write_both never failed
      and (YearFiles.rebuild(self) returned _ or YearFiles.is_unsafe_to_write(self) returned false)
  }

  // Each entry is in a block that reached both files.
  claim if succeeds {
    any YearFiles.write_both(_, blocks) returned _ {
      every entry in entries.entry_list() {
        any block in blocks { block.has(entry, @year, revision) }
      }
    }
  }

  by_block = entries.entry_list().group_by(entry => entry.key / cells_per_block)
  prove every number, group in by_block { are_for_block(group, number) }

  // Grouping leaves no entry out.
  prove every entry in entries.entry_list() {
    by_block.get(entry.key / 256) is some(group) and group.has(entry)
  }

  // Writing a block puts all of its cells at risk, so each needs a good copy in the other file.
  must_rebuild = @is_unsafe_to_write(by_block.keys())
  @begin_change()
  if must_rebuild { @rebuild() }

  @write_both(@reader().changed_blocks(by_block, revision, edit receipt))
  @end_change()
}

// An amount to record, and the cell that it goes in.
type Entry = MapEntry<CellIndex, Amount>

// The entry's own cell is in this block, and has its amount at this revision or a later one.
spec fn Block.has(self, entry: Entry, year: Year, revision: u32) -> Bool {
  @number == entry.key / 256
    and cell.load(@bytes, entry.key % 256).decode(address_of(year, entry.key)) is :intact(reading)
    and is_from(:recorded(reading), entry, revision)
}

spec fn Block.keeps(self, at: Int, contents: Stored, year: Year) -> Bool {
  index = 256 * @number + at
  if not (0 <= at < 256 and index < 1 << 48) { return false }
  address = address_of(year, index)
  cell.load(@bytes, at) == contents.pair_at(index).classify(address).to_cell(address)
}

spec fn is_from(day: Day, entry: Entry, revision: u32) -> Bool {
  day is :recorded(reading)
    and reading.amount == entry.value
    and reading.revision >= revision
    and not reading.is_fallback
}

spec fn are_for_block(entries: [Entry], number: Int) -> Bool {
  entries.all_distinct(entry => entry.key) and every entry in entries { entry.key / 256 == number }
}

fn Reader.changed_blocks(
  self,
  by_block: Map<Int, List<Entry>>,
  revision: u32,
  edit receipt: Receipt,
) -> List<Block> {
  claim if succeeds {
    every block in result { by_block.has(block.number) }
  }

  claim if succeeds {
    every number, entries in by_block {
      if are_for_block(entries, number) {
        any block in result {
          every entry in entries { block.has(entry, @year, revision) }
        }
      }
    }
  }

  // A day with no entry reads the same in the new block as it does in the files.
  claim every contents: Stored {
    if succeeds and @sees(contents) {
      every block in result {
        by_block.get(block.number) is some(entries) and every at in 0..256 {
          block.keeps(at, contents, @year) or any entry in entries { entry.key % 256 == at }
        }
      }
    }
  }

  var changed = List<Block>()
  for number, entries in by_block {
    days = with_entries(@block_days(number), entries, revision, edit receipt)
    changed.push(encode_block(@year, number, days))
  }

  changed
}

// Returns a block's days after these entries, which are all for that block.
fn with_entries(
  take days: List<Day>,
  entries: [Entry],
  revision: u32,
  edit receipt: Receipt,
) -> List<Day> {
  require days.size == cells_per_block
  claim if succeeds { result.size == 256 }

  // Each entry lands on its own day, and the days around it are left alone.
  claim if succeeds and entries.all_distinct(entry => entry.key % 256) {
    every entry in entries { is_from(result[entry.key % 256], entry, revision) }
  }

  claim if succeeds {
    every at in 0..256 {
      result[at] == (old days)[at] or any entry in entries { entry.key % 256 == at }
    }
  }

  claim before Day.after_recording(_, _, used) { used == revision }

  for entry in entries {
    edit day = days[entry.key % cells_per_block]
    receipt.count(day, entry.value)
    day = day.after_recording(entry.value, revision)
  }

  days
}

fn YearFiles.begin_change(self) {
  claim if succeeds {
    io.Folder.open_to_write(path: @mark_name(), create: true, durable: true) returned _
  }

  _ = @folder.files.open_to_write(@mark_name())
}

fn YearFiles.end_change(self) { @folder.files.remove(@mark_name()) }

spec fn YearFiles.is_marked(self) -> Bool {
  YearFiles.begin_change(self) returned _ and YearFiles.end_change never called
}

spec fn is_synced(full_name: Str) -> Bool {
  io.File.write_at never failed
    and io.File.sync never failed
    and any io.File.sync(file) returned _ { file.name == full_name }
}

// After a kill or a failed sync, bytes that never reached the disk can still read back from the
// page cache, and syncing again may not save them. Only the mark shows that.
fn YearFiles.is_unsafe_to_write(self, block_numbers: [Int]) -> Bool {
  claim never uses files except [files.read]
  claim if succeeds and not result { io.Folder.exists(path: @mark_name()) returned false }

  claim every contents: Stored {
    if succeeds and not result and @hold(contents) {
      every number in block_numbers { contents.is_block_at_rest(@year, number) }
    }
  }

  if @folder.files.exists(@mark_name()) { return true }
  reader = @reader()
  block_numbers.any(number => not reader.is_block_at_rest(number))
}

fn YearFiles.write_both(self, blocks: [Block]) {
  // The earlier copies are left alone until the new ones are on the disk.
  claim before YearFiles.write_twin(_, twin, _) {
    twin is :first or YearFiles.write_twin(twin: :first) returned _
  }

  claim if succeeds { YearFiles.write_twin(twin: :second) returned _ }
  claim before YearFiles.write_twin(files, _, written) { files == self and written == blocks }
  claim never uses files except [YearFiles.write_twin]

  @write_twin(:first, blocks)
  @write_twin(:second, blocks)
}

fn YearFiles.write_twin(self, twin: Twin, blocks: [Block]) {
  claim before io.File.write_at(_, _, _) { io.File.sync never called }
  claim if succeeds { is_synced(@folder.files.name_of(@twin_name(twin))) }
  claim before io.Folder.open_to_write(_, _, create, _, durable) { create and durable }

  // It writes each of these blocks in its place, and nothing else.
  claim never uses files except [io.Folder.open_to_write, io.File.write_at, io.File.sync]
  claim before io.File.write_at(file, at, bytes) {
    file.name == @folder.files.name_of(@twin_name(twin))
      and any block in blocks { at == 4096 * block.number and bytes == block.bytes }
  }

  claim if succeeds {
    every block in blocks {
      io.File.write_at(at: 4096 * block.number, data: block.bytes) returned _
    }
  }

  file = @folder.files.open_to_write(@twin_name(twin))
  for block in blocks { file.write_at(block.number * block_size, block.bytes) }
  file.sync()
}

pub fn YearFiles.needs_repair(self) -> Bool {
  // A year is only passed over if it's at rest up to the last byte of each file.
  claim never uses files except [files.read]
  claim every contents: Stored {
    if succeeds and not result and @hold(contents) {
      last Reader.block_count returned count
        and contents.fits_in_blocks(count)
        and every number in 0..count { contents.is_block_at_rest(@year, number) }
    }
  }

  @is_unsafe_to_write(List.filled_by(@reader().block_count(), number => number))
}

// Gives every day two equal copies again. No day reads differently afterward.
pub fn YearFiles.repair(self) {
  claim never uses files except [YearFiles.begin_change, YearFiles.rebuild, YearFiles.end_change]
  claim before YearFiles.rebuild(_) { @is_marked() }
  claim before YearFiles.end_change(_) { YearFiles.rebuild(self) returned _ }

  @begin_change()
  @rebuild()
  @end_change()
}

// Either file may have the only good copy of some day, so neither is written in place. Each is
// replaced by a new file, in which blocks that were never reported are left as holes.
fn YearFiles.rebuild(self) {
  claim never uses files except [YearFiles.replace]
  claim before YearFiles.replace(_, twin) {
    twin is :first or YearFiles.replace(self, :first) returned _
  }

  claim if succeeds { YearFiles.replace(self, :second) returned _ }

  @replace(:first)
  @replace(:second)
}

fn YearFiles.replace(self, twin: Twin) {
  // Only the draft is removed or written.
  claim never uses files except [
    files.read,
    io.Folder.remove,
    io.Folder.create_new,
    io.File.write_at,
    io.File.sync,
    io.Folder.rename,
  ]
  claim before io.Folder.remove(_, removed, _) { removed == @draft_name() }
  claim before io.File.write_at(file, _, _) {
    file.name == @folder.files.name_of(@draft_name()) and io.File.sync never called
  }

  // All of it is on the disk before it replaces the old file.
  claim before io.Folder.rename(_, from, to, _, _) {
    from == @draft_name() and to == @twin_name(twin) and is_synced(@folder.files.name_of(from))
  }

  claim if succeeds { io.Folder.rename(durable: true) returned _ }

  // A draft may have taken all the room on the disk, so it isn't left behind after a failure.
  claim after io.Folder.create_new(_, created, _, _, _) returned _ {
    io.Folder.rename(from: created) returned _ or io.Folder.remove(path: created) called
  }

  draft_name = @draft_name()
  @folder.files.remove(draft_name)
  draft = @folder.files.create_new(draft_name, replacing: @twin_name(twin))
  {
    @copy_days_to(take draft)
    @folder.files.rename(draft_name, @twin_name(twin))
  } catch e {
    @folder.files.remove(draft_name) catch _ {}  // The first failure is the one to report.
    fail e
  }
}

// This closes the draft too, since a file that's removed keeps its room while it's open.
fn YearFiles.copy_days_to(self, take draft: io.File) {
  // Every block is read, and is written in its place unless none of its days was ever reported.
  claim if succeeds {
    last Reader.block_count returned count
      and every number in 0..count { was_copied(@year, number) }
  }

  // Those blocks reach the last byte of each file.
  claim every contents: Stored {
    if succeeds and @hold(contents) {
      last Reader.block_count returned count and contents.fits_in_blocks(count)
    }
  }

  reader = @reader()
  for number in 0..reader.block_count() {
    invariant every earlier in 0..number { was_copied(@year, earlier) }

    days = reader.block_days(number)
    if days.all(day => day is :never_reported) { continue }
    draft.write_at(number * block_size, encode_block(@year, number, days).bytes)
  }

  draft.sync()
}

spec fn was_copied(year: Year, number: Int) -> Bool {
  any Reader.block_days(_, asked) returned days {
    asked == number and (days.all(day => day is :never_reported) or was_written(year, number, days))
  }
}

spec fn was_written(year: Year, number: Int, days: [Day]) -> Bool {
  any encode_block(of_year, _, encoded) returned block {
    of_year == year
      and block.number == number
      and encoded == days
      and io.File.write_at(at: 4096 * number, data: block.bytes) returned _
  }
}
