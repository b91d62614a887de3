// One year's two sparse files. This file names them, and its parts read and write them.
//
// The claims in the parts have bare numbers on purpose: 16 bytes to a cell, and 256 cells or 4096
// bytes to a block. If they used the code's constants, a slip in one of those would be in both.
import io
import time { Year }
import ./cell
import ./folders { Locked }
import ./layout { CellIndex, address_of, block_size, cells_per_block }
import ./pair { Day, Pair }
import ./rainfall { Amount }
import ./stored { Stored }

part year_files/reading, year_files/blocks

pub data YearFiles { folder: read Locked, year: Year }

// One of the year's two files.
type Twin = first | second

const mark_extension = "unfinished"
const draft_extension = "draft"

// This follows no link. To reach a file, use one of the three names below.
fn YearFiles.plain_name(self, extension: Str) -> Text { "{@year.zero_pad(4)}.{extension}" }

// A user may have made a twin a link, so it's read, written and replaced where that leads.
fn YearFiles.twin_name(self, twin: Twin) -> Text { @folder.resolve(@plain_name(twin.name)) }

// The mark is an empty file that's there from before a change begins until all of it is on the
// disk. The draft is a twin's replacement while that's being written. The program makes and removes
// both, so they follow no link, which could have it remove some other file.
fn YearFiles.mark_name(self) -> Text { @plain_name(mark_extension) }
fn YearFiles.draft_name(self) -> Text { @plain_name(draft_extension) }

// Returns the years that have a file in the folder, in order.
pub fn years_in(folder: Locked) -> List<Year> {
  var years = folder.files.list_names().filter_map(name => year_named_by(name))
  years.dedup()
  years
}

fn year_named_by(name: Str) -> Year? {
  (digits, some(extension)) = name.cut('.') else return none
  is_ours = Twin.from_name(extension) is not none or extension == mark_extension
  if is_ours and digits.size == 4 { Year.of(try digits.parse_digits(10)) } else { none }
}

// Stores the entries in place. When this returns, both copies of each are on the disk.
pub fn YearFiles.record(
  self,
  entries: Map<CellIndex, Amount>,
  revision: u32,
  edit receipt: Receipt,
) {
  claim never uses files except [
    files.read,
    YearFiles.begin_change,
    YearFiles.rebuild,
    YearFiles.write_both,
    YearFiles.end_change,
  ]

  // It only writes in place after a rebuild, or over blocks that it found at rest.
  claim before YearFiles.write_both(files, blocks) {
    files == self
      and (YearFiles.rebuild(self) returned _
        or any YearFiles.is_unsafe_to_write(checked, numbers) returned false {
          checked == self and every block in blocks { numbers.has(block.number) }
        })
  }

  // The mark is there for the whole change, and stays while that or an earlier one is unfinished.
  claim before YearFiles.rebuild(_) { @is_marked() }
  claim before YearFiles.write_both(_, _) { @is_marked() }
  claim before YearFiles.end_change(_) {
    YearFiles.write_both never failed
      and (YearFiles.rebuild(self) returned _ or YearFiles.is_unsafe_to_write(self) returned false)
  }

  // Each entry is in a block that reached both files.
  claim if succeeds {
    any YearFiles.write_both(_, blocks) returned _ {
      every entry in entries.entry_list() {
        any block in blocks { block.has(entry, @year, revision) }
      }
    }
  }

  by_block = entries.entry_list().group_by(entry => entry.key / cells_per_block)
  prove every number, group in by_block { are_for_block(group, number) }

  // Grouping leaves no entry out.
  prove every entry in entries.entry_list() {
    by_block.get(entry.key / 256) is some(group) and group.has(entry)
  }

  // Writing a block puts all of its cells at risk, so each needs a good copy in the other file.
  must_rebuild = @is_unsafe_to_write(by_block.keys())
  @begin_change()
  if must_rebuild { @rebuild() }

  @write_both(@reader().changed_blocks(by_block, revision, edit receipt))
  @end_change()
}

fn YearFiles.begin_change(self) {
  claim if succeeds {
    io.Folder.open_to_write(path: @mark_name(), create: true, durable: true) returned _
  }

  _ = @folder.files.open_to_write(@mark_name())
}

fn YearFiles.end_change(self) { @folder.files.remove(@mark_name()) }

spec fn YearFiles.is_marked(self) -> Bool {
  YearFiles.begin_change(self) returned _ and YearFiles.end_change never called
}

spec fn is_synced(full_name: Str) -> Bool {
  io.File.write_at never failed
    and io.File.sync never failed
    and any io.File.sync(file) returned _ { file.name == full_name }
}

// After a kill or a failed sync, bytes that never reached the disk can still read back from the
// page cache, and syncing again may not save them. Only the mark shows that.
fn YearFiles.is_unsafe_to_write(self, block_numbers: [Int]) -> Bool {
  claim never uses files except [files.read]
  claim if succeeds and not result { io.Folder.exists(path: @mark_name()) returned false }

  claim every contents: Stored {
    if succeeds and not result and @hold(contents) {
      every number in block_numbers { contents.is_block_at_rest(@year, number) }
    }
  }

  if @folder.files.exists(@mark_name()) { return true }
  reader = @reader()
  block_numbers.any(number => not reader.is_block_at_rest(number))
}

fn YearFiles.write_both(self, blocks: [Block]) {
  // The earlier copies are left alone until the new ones are on the disk.
  claim before YearFiles.write_twin(_, twin, _) {
    twin is :first or YearFiles.write_twin(twin: :first) returned _
  }

  claim if succeeds { YearFiles.write_twin(twin: :second) returned _ }
  claim before YearFiles.write_twin(files, _, written) { files == self and written == blocks }
  claim never uses files except [YearFiles.write_twin]

  @write_twin(:first, blocks)
  @write_twin(:second, blocks)
}

fn YearFiles.write_twin(self, twin: Twin, blocks: [Block]) {
  claim before io.File.write_at(_, _, _) { io.File.sync never called }
  claim if succeeds { is_synced(@folder.files.name_of(@twin_name(twin))) }
  claim before io.Folder.open_to_write(_, _, create, _, durable) { create and durable }

  // It writes each of these blocks in its place, and nothing else.
  claim never uses files except [io.Folder.open_to_write, io.File.write_at, io.File.sync]
  claim before io.File.write_at(file, at, bytes) {
    file.name == @folder.files.name_of(@twin_name(twin))
      and any block in blocks { at == 4096 * block.number and bytes == block.bytes }
  }

  claim if succeeds {
    every block in blocks {
      io.File.write_at(at: 4096 * block.number, data: block.bytes) returned _
    }
  }

  file = @folder.files.open_to_write(@twin_name(twin))
  for block in blocks { file.write_at(block.number * block_size, block.bytes) }
  file.sync()
}

pub fn YearFiles.needs_repair(self) -> Bool {
  // A year is only passed over if it's at rest up to the last byte of each file.
  claim never uses files except [files.read]
  claim every contents: Stored {
    if succeeds and not result and @hold(contents) {
      last Reader.block_count returned count
        and contents.fits_in_blocks(count)
        and every number in 0..count { contents.is_block_at_rest(@year, number) }
    }
  }

  @is_unsafe_to_write(List.filled_by(@reader().block_count(), number => number))
}

// Gives every day two equal copies again. No day reads differently afterward.
pub fn YearFiles.repair(self) {
  claim never uses files except [YearFiles.begin_change, YearFiles.rebuild, YearFiles.end_change]
  claim before YearFiles.rebuild(_) { @is_marked() }
  claim before YearFiles.end_change(_) { YearFiles.rebuild(self) returned _ }

  @begin_change()
  @rebuild()
  @end_change()
}

// Either file may have the only good copy of some day, so neither is written in place. Each is
// replaced by a new file, in which blocks that were never reported are left as holes.
fn YearFiles.rebuild(self) {
  claim never uses files except [YearFiles.replace]
  claim before YearFiles.replace(_, twin) {
    twin is :first or YearFiles.replace(self, :first) returned _
  }

  claim if succeeds { YearFiles.replace(self, :second) returned _ }

  @replace(:first)
  @replace(:second)
}

fn YearFiles.replace(self, twin: Twin) {
  // Only the draft is removed or written.
  claim never uses files except [
    files.read,
    io.Folder.remove,
    io.Folder.create_new,
    io.File.write_at,
    io.File.sync,
    io.Folder.rename,
  ]
  claim before io.Folder.remove(_, removed, _) { removed == @draft_name() }
  claim before io.File.write_at(file, _, _) {
    file.name == @folder.files.name_of(@draft_name()) and io.File.sync never called
  }

  // All of it is on the disk before it replaces the old file.
  claim before io.Folder.rename(_, from, to, _, _) {
    from == @draft_name() and to == @twin_name(twin) and is_synced(@folder.files.name_of(from))
  }

  claim if succeeds { io.Folder.rename(durable: true) returned _ }

  // A draft may have taken all the room on the disk, so it isn't left behind after a failure.
  claim after io.Folder.create_new(_, created, _, _, _) returned _ {
    io.Folder.rename(from: created) returned _ or io.Folder.remove(path: created) called
  }

  draft_name = @draft_name()
  @folder.files.remove(draft_name)
  draft = @folder.files.create_new(draft_name, replacing: @twin_name(twin))
  {
    @copy_days_to(take draft)
    @folder.files.rename(draft_name, @twin_name(twin))
  } catch e {
    @folder.files.remove(draft_name) catch _ {}  // The first failure is the one to report.
    fail e
  }
}

// This closes the draft too, since a file that's removed keeps its room while it's open.
fn YearFiles.copy_days_to(self, take draft: io.File) {
  // Every block is read, and is written in its place unless none of its days was ever reported.
  claim if succeeds {
    last Reader.block_count returned count
      and every number in 0..count { was_copied(@year, number) }
  }

  // Those blocks reach the last byte of each file.
  claim every contents: Stored {
    if succeeds and @hold(contents) {
      last Reader.block_count returned count and contents.fits_in_blocks(count)
    }
  }

  reader = @reader()
  for number in 0..reader.block_count() {
    invariant every earlier in 0..number { was_copied(@year, earlier) }

    days = reader.block_days(number)
    if days.all(day => day is :never_reported) { continue }
    draft.write_at(number * block_size, encode_block(@year, number, days).bytes)
  }

  draft.sync()
}

spec fn was_copied(year: Year, number: Int) -> Bool {
  any Reader.block_days(_, asked) returned days {
    asked == number and (days.all(day => day is :never_reported) or was_written(year, number, days))
  }
}

spec fn was_written(year: Year, number: Int, days: [Day]) -> Bool {
  any encode_block(of_year, _, encoded) returned block {
    of_year == year
      and block.number == number
      and encoded == days
      and io.File.write_at(at: 4096 * number, data: block.bytes) returned _
  }
}
