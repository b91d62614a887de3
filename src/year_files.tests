import system { FakeDisk }

with Fs, Disk, FileInfo, FileControl = FakeDisk.new()

fn year() -> YearFiles { YearFiles { folder: ".", year: 2026 } }

fn record(reports: [(CellIndex, Rainfall)]) -> Receipt {
  var receipt = Receipt {}
  year().record(Map.of_pairs(reports), edit receipt)
  receipt
}

fn day_at(index: CellIndex) -> Day { year().reader().days(index, 1)[0] }

test "a year with no files was never reported" { expect day_at(5) == :never_reported }

test "late and corrected readings go to their own cells, and outlast a power cut" {
  expect record([(900, 0), (256, 4.5)]) == Receipt { new: 2 }
  expect record([(255, 1), (256, 5.4), (900, 0)]) == Receipt { new: 1, corrected: 1, confirmed: 1 }
  Disk.restart(0)

  expect year().reader().days(254, 4).map(day => day.rain()) == [none, 1, 5.4, none]
  expect day_at(900).rain() == 0
  expect day_at(each(0, 600, 901, 5000)) == :never_reported
  expect Fs.files["2026.first"] == Fs.files["2026.second"]
}

test "either file is enough to read from" {
  _ = record([(3, 0), (300, 7)])
  lost = each("2026.first", "2026.second")
  size_left = each(0, 3 * cell.size + 9, block_size)
  Fs.files[lost].truncate(size_left)
  expect day_at(3).rain() == 0 and day_at(300).rain() == 7
}

test "another year's files are damaged, and not readings" {
  _ = record([(3, 0)])
  io.rename("2026.first", "2025.first")
  io.rename("2026.second", "2025.second")
  expect YearFiles { folder: ".", year: 2025 }.reader().days(3, 1) == [:damaged]
}
