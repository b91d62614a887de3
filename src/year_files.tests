import system { FakeDisk }

with Fs, Disk, FileInfo, FileControl = FakeDisk.new()

fn year() -> YearFiles { YearFiles { folder: ".", year: 2026 } }

fn record(reports: [(CellIndex, Rainfall)]) -> Receipt {
  var receipt = Receipt {}
  year().record(Map.of_pairs(reports), 1, edit receipt)
  receipt
}

fn day_at(index: CellIndex) -> Day { year().reader().days(index, 1)[0] }

test "a year with no files was never reported" { expect day_at(5) == :never_reported }

test "late and corrected readings go to their own cells, and outlast a power cut" {
  expect record([(900, 0), (256, 4.5)]) == Receipt { new: 2 }
  expect record([(255, 1), (256, 5.4), (900, 0)]) == Receipt { new: 1, corrected: 1, confirmed: 1 }
  Disk.restart(0)

  expect year().reader().days(254, 4).map(day => day.rain()) == [none, 1, 5.4, none]
  expect day_at(900).rain() == 0
  expect day_at(each(0, 600, 901, 5000)) == :never_reported
  expect Fs.files["2026.first"] == Fs.files["2026.second"]
}

test "either file is enough to read from" {
  _ = record([(3, 0), (300, 7)])
  lost = each("2026.first", "2026.second")
  size_left = each(0, 3 * cell.size + 9, block_size)
  Fs.files[lost].truncate(size_left)
  expect day_at(3).rain() == 0 and day_at(300).rain() == 7
}

test "another year's files are damaged, and not readings" {
  _ = record([(3, 0)])
  io.rename("2026.first", "2025.first")
  io.rename("2026.second", "2025.second")
  expect YearFiles { folder: ".", year: 2025 }.reader().days(3, 1) == [:damaged]
}

fn spoil(name: Str, index: CellIndex) {
  file = io.open_to_write("./{name}")
  file.write_at(index * cell.size, "rot")
  file.sync()
}

test "a repair restores both copies, and remembers what was damaged or fell back" {
  _ = record([(1, 1), (2, 2), (3, 3), (900, 0)])
  expect not year().needs_repair()
  for index in [1, 3] { spoil("2026.first", index) }
  for index in [2, 3] { spoil("2026.second", index) }
  before = year().reader().days(0, 1000)
  expect before[1] is :measured(reading) and reading.is_fallback and before[3] == :damaged
  expect year().needs_repair()

  year().repair()
  expect year().reader().days(0, 1000) == before and not year().needs_repair()
  expect Fs.files["2026.first"] == Fs.files["2026.second"] and Fs.files.size == 2
}

// From an empty file to one of three whole blocks.
type FileSize = Int where 0 <= it <= 3 * block_size

test "wherever the files are cut, a repair keeps each reading that either still has" (
  first_size: FileSize,
  second_size: FileSize,
) {
  count = 3 * cells_per_block
  _ = record(List.filled_by(count, index => (CellIndex(index), Rainfall(7))))
  Fs.files["2026.first"].truncate(first_size)
  Fs.files["2026.second"].truncate(second_size)
  if year().needs_repair() { year().repair() }

  io.remove("./2026.{each("first", "second")}")
  kept = max(first_size, second_size) / cell.size
  expect year().reader().days(0, kept).all(day => day.rain() == 7)
}

test "a repair that runs out of room gives that room back" {
  _ = record([(1, 1), (300, 2), (600, 3)])
  Fs.free_bytes = 2 * block_size
  expect year().repair() fails io.Error { reason: :full, .. }
  expect Fs.free_bytes == 2 * block_size
}

// A torn write only garbles some sectors, so each sector of the first block has two of these.
const neighbors: List<CellIndex> = List.filled_by(16, n => CellIndex(16 * n + 8))

fn record_neighbors() { _ = record(neighbors.map(index => (index, Rainfall(1)))) }
fn are_neighbors_kept() -> Bool { neighbors.all(index => day_at(index).rain() == 1) }

test "a torn write can't take a neighbor's last copy" {
  record_neighbors()
  for n, index in neighbors {
    spoil(if n % 2 == 0 { "2026.first" } else { "2026.second" }, index)
  }

  Disk.garbles_torn_writes = true
  Disk.power_loss_after = each(0..30)
  _ = record([(3, 3)]) catch _ {}
  Disk.restart(each(0..12))
  expect are_neighbors_kept()
}

test "a reading that's sent again after a failed sync reaches the disk" {
  _ = record([(1, 1)])
  failing_change = each(0..16)
  Fs.failing_changes = [failing_change]
  _ = record([(1, 2), (900, 3)]) catch _ {}
  Fs.failing_changes = []
  _ = record([(1, 2), (900, 3)])
  Disk.restart(0)
  expect day_at(1).rain() == 2 and day_at(900).rain() == 3 and not year().needs_repair()
}

type Step = Int where 0 <= it < 30
type Fault = no_fault | power_cut(Step, u8) | disk_error(Step)

// Two of these share a sector, and the third is in another block.
table Place | index: CellIndex {
  near      | 1
  beside    | 2
  far       | 600
}

test "through any run of faults, a day has its last accepted reading or a later one" (
  reports: List<(Place, Rainfall, Fault)>,
) {
  Disk.garbles_torn_writes = true
  record_neighbors()
  var allowed: List<List<Rainfall?>> = [[none], [none], [none]]
  for (place, rain, fault) in reports {
    if fault is :power_cut(step, _) { Disk.power_loss_after = step }
    if fault is :disk_error(step) { Fs.failing_changes = [step] }
    was_accepted = {
      _ = record([(place.index, rain)])
      true
    } catch _ {
      false
    }

    if fault is :power_cut(_, seed) { Disk.restart(seed) }
    Fs.failing_changes = []

    expect was_accepted or fault is not :no_fault
    if was_accepted { allowed[Int(place)].clear() }
    allowed[Int(place)].push(rain)
    expect are_neighbors_kept()
    for other in Place.all { expect allowed[Int(other)].has(day_at(other.index).rain()) }
  }
}
