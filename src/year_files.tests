import system { FakeDisk }

with Fs, Disk, FileInfo, FileControl = FakeDisk.new()

// The folder is opened for each step, since a power cut closes it.
fn in_year<T: Owned, E>(year: Year = 2026, step: fn(YearFiles) -> T fails E) -> T {
  folder = folders.lock_to_edit(".")
  step(YearFiles { folder, year })
}

fn days(start: CellIndex, count: Size) -> List<Day> {
  in_year(files => files.reader().days(start, count))
}

fn needs_repair() -> Bool { in_year(files => files.needs_repair()) }
fn repair() { in_year(files => files.repair()) }

fn record(entries: [(CellIndex, Amount)]) -> Receipt {
  var receipt = Receipt {}
  in_year(files => files.record(Map.of_pairs(entries), 1, edit receipt))
  receipt
}

fn day_at(index: CellIndex) -> Day { days(index, 1)[0] }

test "a year with no files was never reported" { expect day_at(5) == :never_reported }

test "late and corrected readings go to their own cells, and outlast a power cut" {
  expect record([(900, :mm(0)), (256, :mm(4.5))]) == Receipt { new: 2 }
  expect record([(255, :mm(1)), (256, :mm(5.4)), (900, :mm(0))])
    == Receipt { new: 1, corrected: 1, confirmed: 1 }
  Disk.restart(0)

  expect days(254, 4).map(day => day.amount()) == [none, Amount.mm(1), Amount.mm(5.4), none]
  expect day_at(900).amount() == Amount.mm(0)
  expect day_at(each(0, 600, 901, 5000)) == :never_reported
  expect Fs.files["2026.first"] == Fs.files["2026.second"]
}

test "a trace and a zero correct each other" {
  _ = record([(1, :trace), (2, :trace), (3, :mm(0))])
  expect record([(1, :trace), (2, :mm(0)), (3, :trace), (4, :trace)])
    == Receipt { new: 1, corrected: 2, confirmed: 1 }
  expect days(1, 4).filter_map(day => day.amount()) == [:trace, :mm(0), :trace, :trace]
}

test "either file is enough to read from" {
  _ = record([(3, :mm(0)), (300, :mm(7))])
  lost = each("2026.first", "2026.second")
  size_left = each(0, 3 * cell.size + 9, block_size)
  Fs.files[lost].truncate(size_left)
  expect day_at(3).amount() == Amount.mm(0) and day_at(300).amount() == Amount.mm(7)
}

test "another year's files are damaged, and not readings" {
  _ = record([(3, :mm(0))])
  io.rename("2026.first", "2025.first")
  io.rename("2026.second", "2025.second")
  expect in_year(2025, files => files.reader().days(3, 1)) == [:damaged]
}

fn spoil(name: Str, index: CellIndex) {
  file = io.open_to_write("./{name}")
  file.write_at(index * cell.size, "rot")
  file.sync()
}

test "a repair restores both copies, and remembers what was damaged or fell back" {
  _ = record([(1, :mm(1)), (2, :mm(2)), (3, :mm(3)), (900, :mm(0))])
  expect not needs_repair()
  for index in [1, 3] { spoil("2026.first", index) }
  for index in [2, 3] { spoil("2026.second", index) }
  before = days(0, 1000)
  expect before[1] is :recorded(reading) and reading.is_fallback and before[3] == :damaged
  expect needs_repair()

  repair()
  expect days(0, 1000) == before and not needs_repair()
  expect Fs.files["2026.first"] == Fs.files["2026.second"] and Fs.files.size == 2
}

// From an empty file to one of three whole blocks.
type FileSize = Int where 0 <= it <= 3 * block_size

test "wherever the files are cut, a repair keeps each reading that either still has" (
  first_size: FileSize,
  second_size: FileSize,
) {
  count = 3 * cells_per_block
  _ = record(List.filled_by(count, index => (CellIndex(index), Amount.mm(7))))
  Fs.files["2026.first"].truncate(first_size)
  Fs.files["2026.second"].truncate(second_size)
  if needs_repair() { repair() }

  io.remove("./2026.{each("first", "second")}")
  kept = max(first_size, second_size) / cell.size
  expect days(0, kept).all(day => day.amount() == Amount.mm(7))
}

test "a repair clears away the mark and the draft that an interrupted one left" {
  _ = record([(1, :mm(1))])
  for name in ["2026.unfinished", "2026.draft"] { io.save("./{name}", "") }
  expect needs_repair()

  repair()
  expect Fs.files.keys().sorted() == ["2026.first", "2026.second"]
}

test "a repair that runs out of room gives that room back" {
  _ = record([(1, :mm(1)), (300, :mm(2)), (600, :mm(3))])
  Fs.free_bytes = 2 * block_size
  expect repair() fails io.Error { reason: :full, .. }
  expect Fs.free_bytes == 2 * block_size
}

// A torn write only garbles some sectors, so each sector of the first block has two of these.
const neighbors: List<CellIndex> = List.filled_by(16, n => CellIndex(16 * n + 8))

fn record_neighbors() { _ = record(neighbors.map(index => (index, Amount.mm(1)))) }

fn are_neighbors_kept() -> Bool {
  neighbors.all(index => day_at(index).amount() == Amount.mm(1))
}

test "a torn write can't take a neighbor's last copy" {
  record_neighbors()
  for n, index in neighbors {
    spoil(if n % 2 == 0 { "2026.first" } else { "2026.second" }, index)
  }

  Disk.garbles_torn_writes = true
  Disk.power_loss_after = each(0..30)
  _ = record([(3, :mm(3))]) catch _ {}
  Disk.restart(each(0..12))
  expect are_neighbors_kept()
}

test "a reading that's sent again after a failed sync reaches the disk" {
  _ = record([(1, :mm(1))])
  failing_change = each(0..16)
  Fs.failing_changes = [failing_change]
  _ = record([(1, :mm(2)), (900, :mm(3))]) catch _ {}
  Fs.failing_changes = []
  _ = record([(1, :mm(2)), (900, :mm(3))])
  Disk.restart(0)
  expect day_at(1).amount() == Amount.mm(2)
    and day_at(900).amount() == Amount.mm(3)
    and not needs_repair()
}

type Step = Int where 0 <= it < 30
type Fault = no_fault | power_cut(Step, u8) | disk_error(Step)

// Two of these share a sector, and the third is in another block.
table Place | index: CellIndex {
  near      | 1
  beside    | 2
  far       | 600
}

test "through any run of faults, a day has its last accepted reading or a later one" (
  runs: List<(Place, Amount, Fault)>,
) {
  Disk.garbles_torn_writes = true
  record_neighbors()
  var allowed: List<List<Amount?>> = [[none], [none], [none]]
  for (place, amount, fault) in runs {
    if fault is :power_cut(step, _) { Disk.power_loss_after = step }
    if fault is :disk_error(step) { Fs.failing_changes = [step] }
    was_accepted = {
      _ = record([(place.index, amount)])
      true
    } catch _ {
      false
    }

    if fault is :power_cut(_, seed) { Disk.restart(seed) }
    Fs.failing_changes = []

    expect was_accepted or fault is not :no_fault
    if was_accepted { allowed[Int(place)].clear() }
    allowed[Int(place)].push(amount)
    expect are_neighbors_kept()
    for other in Place.all { expect allowed[Int(other)].has(day_at(other.index).amount()) }
  }
}
