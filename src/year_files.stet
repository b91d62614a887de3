// One year's two sparse files. This file names them, and its parts read and write them.
//
// The claims in the parts have bare numbers on purpose: 16 bytes to a cell, and 256 cells or 4096
// bytes to a block. If they used the code's constants, a slip in one of those would be in both.
import io
import time { Year }
import ./cell
import ./folders { Locked }
import ./layout { CellIndex, address_of, block_size, cells_per_block }
import ./pair { Day, Pair }
import ./period
import ./rainfall { Amount }
import ./stored { Stored }

part year_files/reading, year_files/blocks, year_files/changes
part year_files/writing, year_files/rebuilding

pub data YearFiles { folder: read Locked, year: Year }

// One of the year's two files.
type Twin = first | second

const mark_extension = "unfinished"
const draft_extension = "draft"

// This follows no link. To reach a file, use one of the three names below.
fn YearFiles.plain_name(self, extension: Str) -> Text { "{@year.zero_pad(4)}.{extension}" }

// A user may have made a twin a link, so it's read, written and replaced where that leads.
fn YearFiles.twin_name(self, twin: Twin) -> Text { @folder.resolve(@plain_name(twin.name)) }

// The mark is an empty file that's there from before a change begins until all of it is on the
// disk. The draft is a twin's replacement while that's being written. The program makes and removes
// both, so they follow no link, which could have it remove some other file.
fn YearFiles.mark_name(self) -> Text { @plain_name(mark_extension) }
fn YearFiles.draft_name(self) -> Text { @plain_name(draft_extension) }

// Returns the years that have a file in the folder, in order.
pub fn years_in(folder: Locked) -> List<Year> {
  var years = folder.files.list_names().filter_map(name => year_named_by(name))
  years.dedup()
  years
}

fn year_named_by(name: Str) -> Year? {
  (digits, some(extension)) = name.cut('.') else return none
  is_ours = Twin.from_name(extension) is not none or extension == mark_extension
  if is_ours { period.read_year(digits) } else { none }
}
