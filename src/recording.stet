// The command `record`.
import ./folders
import ./register_files
import ./revisions
import ./sheet
import ./tables { Line }
import ./year_files { Receipt, YearFiles }

// Stores a sheet's readings. If a line names an unknown station or the wrong district, none is
// stored.
pub fn record(path: Path, lines: [Line<sheet.Row>]) -> Receipt {
  // Nothing is written unless each line's station is in the district that the line gives.
  claim before YearFiles.record(_, _, _, _) { match_the_register(lines) }
  claim before revisions.reserve(_) { match_the_register(lines) }
  claim before register_files.save(_, _) { match_the_register(lines) }

  claim before YearFiles.record(_, _, used, _) { revisions.reserve(_) returned used }
  claim never uses files except [
    files.read,
    folders.lock_to_edit,
    register_files.save,
    revisions.reserve,
    YearFiles.record,
  ]
  claim if succeeds { YearFiles.record never failed }

  // A station gets no cells while only one copy of the register says whose they are.
  claim before YearFiles.record(_, _, _, _) {
    register_files.is_saved_twice returned true or register_files.save returned _
  }

  folder = folders.lock_to_edit(path)
  register = register_files.load(folder)
  by_year = sheet.place(lines, register)
  if not register_files.is_saved_twice(folder) {
    register_files.refuse_lost_stations(folder, register)
    register_files.save(folder, register)
  }

  revision = revisions.reserve(folder)
  var receipt = Receipt {}
  for year, cells in by_year {
    YearFiles { folder, year }.record(cells, revision, edit receipt)
  }

  receipt
}

spec fn match_the_register(lines: [Line<sheet.Row>]) -> Bool {
  any register_files.load(_) returned register { sheet.has_true_districts(lines, register) }
}
