// Repairs a year by copying its days to new files. year_files.stet says why claims have bare
// numbers.
part of year_files

pub fn YearFiles.needs_repair(self) -> Bool {
  // A year is only passed over if it's at rest up to the last byte of each file.
  claim never uses files except [files.read]
  claim every contents: Stored {
    if succeeds and not result and @hold(contents) {
      last Reader.block_count returned count
        and contents.fits_in_blocks(count)
        and every number in 0..count { contents.is_block_at_rest(@year, number) }
    }
  }

  @is_unsafe_to_write(List.filled_by(@reader().block_count(), number => number))
}

// Gives every day two equal copies again. No day reads differently afterward.
pub fn YearFiles.repair(self) {
  claim never uses files except [YearFiles.begin_change, YearFiles.rebuild, YearFiles.end_change]
  claim before YearFiles.rebuild(_) { @is_marked() }
  claim before YearFiles.end_change(_) { YearFiles.rebuild(self) returned _ }

  @begin_change()
  @rebuild()
  @end_change()
}

// Either file may have the only good copy of some day, so neither is written in place. Each is
// replaced by a new file, in which blocks that were never reported are left as holes.
fn YearFiles.rebuild(self) {
  claim never uses files except [YearFiles.replace]
  claim before YearFiles.replace(_, twin) {
    twin is :first or YearFiles.replace(self, :first) returned _
  }

  claim if succeeds { YearFiles.replace(self, :second) returned _ }

  @replace(:first)
  @replace(:second)
}

fn YearFiles.replace(self, twin: Twin) {
  // Only the draft is removed or written.
  claim never uses files except [
    files.read,
    io.Folder.remove,
    io.Folder.create_new,
    io.File.write_at,
    io.File.sync,
    io.Folder.rename,
  ]
  claim before io.Folder.remove(_, removed, _) { removed == @draft_name() }
  claim before io.File.write_at(file, _, _) {
    file.name == @folder.files.name_of(@draft_name()) and io.File.sync never called
  }

  // All of it is on the disk before it replaces the old file.
  claim before io.Folder.rename(_, from, to, _, _) {
    from == @draft_name() and to == @twin_name(twin) and is_synced(@folder.files.name_of(from))
  }

  claim if succeeds { io.Folder.rename(durable: true) returned _ }

  // A draft may have taken all the room on the disk, so it isn't left behind after a failure.
  claim after io.Folder.create_new(_, created, _, _, _) returned _ {
    io.Folder.rename(from: created) returned _ or io.Folder.remove(path: created) called
  }

  draft_name = @draft_name()
  @folder.files.remove(draft_name)
  draft = @folder.files.create_new(draft_name, replacing: @twin_name(twin))
  {
    @copy_days_to(take draft)
    @folder.files.rename(draft_name, @twin_name(twin))
  } catch e {
    @folder.files.remove(draft_name) catch _ {}  // The first failure is the one to report.
    fail e
  }
}

// This closes the draft too, since a file that's removed keeps its room while it's open.
fn YearFiles.copy_days_to(self, take draft: io.File) {
  // Every block is read, and is written in its place unless none of its days was ever reported.
  claim if succeeds {
    last Reader.block_count returned count
      and every number in 0..count { was_copied(@year, number) }
  }

  // Those blocks reach the last byte of each file.
  claim every contents: Stored {
    if succeeds and @hold(contents) {
      last Reader.block_count returned count and contents.fits_in_blocks(count)
    }
  }

  reader = @reader()
  for number in 0..reader.block_count() {
    invariant every earlier in 0..number { was_copied(@year, earlier) }

    days = reader.block_days(number)
    if days.all(day => day is :never_reported) { continue }
    draft.write_at(number * block_size, encode_block(@year, number, days).bytes)
  }

  draft.sync()
}

spec fn was_copied(year: Year, number: Int) -> Bool {
  any Reader.block_days(_, asked) returned days {
    asked == number and (days.all(day => day is :never_reported) or was_written(year, number, days))
  }
}

spec fn was_written(year: Year, number: Int, days: [Day]) -> Bool {
  any encode_block(of_year, _, encoded) returned block {
    of_year == year
      and block.number == number
      and encoded == days
      and io.File.write_at(at: 4096 * number, data: block.bytes) returned _
  }
}
