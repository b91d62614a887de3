// What writing in place and rebuilding share: the unfinished mark, and finding what a change left.
part of year_files

fn YearFiles.begin_change(self) {
  claim if succeeds {
    io.Folder.open_to_write(path: @mark_name(), create: true, durable: true) returned _
  }

  _ = @folder.files.open_to_write(@mark_name())
}

fn YearFiles.end_change(self) { @folder.files.remove(@mark_name()) }

// After a kill or a failed sync, bytes that never reached the disk can still read back from the
// page cache, and syncing again may not save them. Only the mark shows that.
fn YearFiles.is_unsafe_to_write(self, block_numbers: [Int]) -> Bool {
  claim never uses files except [files.read]
  claim if succeeds and not result { io.Folder.exists(path: @mark_name()) returned false }

  claim every contents: Stored {
    if succeeds and not result and @hold(contents) {
      every number in block_numbers { contents.is_block_at_rest(@year, number) }
    }
  }

  if @folder.files.exists(@mark_name()) { return true }
  reader = @reader()
  block_numbers.any(number => not reader.is_block_at_rest(number))
}

spec fn YearFiles.is_marked(self) -> Bool {
  YearFiles.begin_change(self) returned _ and YearFiles.end_change never called
}

spec fn is_synced(full_name: Str) -> Bool {
  io.File.write_at never failed
    and io.File.sync never failed
    and any io.File.sync(file) returned _ { file.name == full_name }
}
