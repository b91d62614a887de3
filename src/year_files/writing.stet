// Writes new readings in place. year_files.stet says why claims have bare numbers.
part of year_files

// Stores the entries in place. When this returns, both copies of each are on the disk.
pub fn YearFiles.record(
  self,
  entries: Map<CellIndex, Amount>,
  revision: u32,
  edit receipt: Receipt,
) {
  claim never uses files except [
    files.read,
    YearFiles.begin_change,
    YearFiles.rebuild,
    YearFiles.write_both,
    YearFiles.end_change,
  ]

  // It only writes in place after a rebuild, or over blocks that it found at rest.
  claim before YearFiles.write_both(files, blocks) {
    files == self
      and (YearFiles.rebuild(self) returned _
        or any YearFiles.is_unsafe_to_write(checked, numbers) returned false {
          checked == self and every block in blocks { numbers.has(block.number) }
        })
  }

  // The mark is there for the whole change, and stays while that or an earlier one is unfinished.
  claim before YearFiles.rebuild(_) { @is_marked() }
  claim before YearFiles.write_both(_, _) { @is_marked() }
  claim before YearFiles.end_change(_) {
    YearFiles.write_both never failed
      and (YearFiles.rebuild(self) returned _ or YearFiles.is_unsafe_to_write(self) returned false)
  }

  // Each entry is in a block that reached both files.
  claim if succeeds {
    any YearFiles.write_both(_, blocks) returned _ {
      every entry in entries.entry_list() {
        any block in blocks { block.has(entry, @year, revision) }
      }
    }
  }

  by_block = entries.entry_list().group_by(entry => entry.key / cells_per_block)
  prove every number, group in by_block { are_for_block(group, number) }

  // Grouping leaves no entry out.
  prove every entry in entries.entry_list() {
    by_block.get(entry.key / 256) is some(group) and group.has(entry)
  }

  // Writing a block puts all of its cells at risk, so each needs a good copy in the other file.
  must_rebuild = @is_unsafe_to_write(by_block.keys())
  @begin_change()
  if must_rebuild { @rebuild() }

  @write_both(@reader().changed_blocks(by_block, revision, edit receipt))
  @end_change()
}

fn YearFiles.write_both(self, blocks: [Block]) {
  // The earlier copies are left alone until the new ones are on the disk.
  claim before YearFiles.write_twin(_, twin, _) {
    twin is :first or YearFiles.write_twin(twin: :first) returned _
  }

  claim if succeeds { YearFiles.write_twin(twin: :second) returned _ }
  claim before YearFiles.write_twin(files, _, written) { files == self and written == blocks }
  claim never uses files except [YearFiles.write_twin]

  @write_twin(:first, blocks)
  @write_twin(:second, blocks)
}

fn YearFiles.write_twin(self, twin: Twin, blocks: [Block]) {
  claim before io.File.write_at(_, _, _) { io.File.sync never called }
  claim if succeeds { is_synced(@folder.files.name_of(@twin_name(twin))) }
  claim before io.Folder.open_to_write(_, _, create, _, durable) { create and durable }

  // It writes each of these blocks in its place, and nothing else.
  claim never uses files except [io.Folder.open_to_write, io.File.write_at, io.File.sync]
  claim before io.File.write_at(file, at, bytes) {
    file.name == @folder.files.name_of(@twin_name(twin))
      and any block in blocks { at == 4096 * block.number and bytes == block.bytes }
  }

  claim if succeeds {
    every block in blocks {
      io.File.write_at(at: 4096 * block.number, data: block.bytes) returned _
    }
  }

  file = @folder.files.open_to_write(@twin_name(twin))
  for block in blocks { file.write_at(block.number * block_size, block.bytes) }
  file.sync()
}
