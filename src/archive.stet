// An archive is a folder with two copies of the register, and each year's files.
import io
import time { Date, Year }
import ./folders { Locked }
import ./layout { StationNumber }
import ./listing
import ./pair { Day }
import ./period { Period }
import ./register_files
import ./revisions
import ./sheet
import ./stations { Register, Station }
import ./stored { Stored }
import ./tables { Line }
import ./tally { Tally }
import ./year_files { Receipt, YearFiles }

// Creates the archive if it's new.
pub fn register_stations(path: Path, list: [Line<Station>]) -> List<stations.Change> {
  // Every line of the list is true of the register that's saved.
  claim before register_files.save(_, saved) {
    every line in list { saved.districts.get(line.row.name) == line.row.district }
  }

  // Each name that's saved has no odd space, unless the archive had it already.
  claim before register_files.save(_, saved) {
    every name, district in saved.districts {
      (listing.is_plain(name)
          or any register_files.load(_) returned had { had.districts.has(name) })
        and (listing.is_plain(district)
          or any register_files.load(_) returned had { had.districts.values().has(district) })
    }
  }

  // No header becomes a station, whatever its capitals or the order of its two columns.
  claim before register_files.save(_, saved) {
    every name, _ in saved.districts {
      not listing.is_heading(name)
        or any register_files.load(_) returned had { had.districts.has(name) }
    }
  }

  // A list that's refused leaves no new folder behind.
  if not io.exists(path) { listing.refuse_mix_ups(list, Register.new()) }

  io.make_folders(path)
  folder = folders.lock_to_edit(path)
  var register = register_files.load(folder) catch register_files.Problem.no_register {
    Register.new()
  }

  register_files.refuse_lost_stations(folder, register)
  listing.refuse_mix_ups(list, register)

  changes = list.map(line => register.put(line.row))
  register_files.save(folder, register)
  changes
}

// Stores a sheet's readings. If a line names an unknown station or the wrong district, none is
// stored.
pub fn record(path: Path, lines: [Line<sheet.Row>]) -> Receipt {
  // Nothing is written unless each line's station is in the district that the line gives.
  claim before YearFiles.record(_, _, _, _) { match_the_register(lines) }
  claim before revisions.reserve(_) { match_the_register(lines) }
  claim before register_files.save(_, _) { match_the_register(lines) }

  claim before YearFiles.record(_, _, used, _) { revisions.reserve(_) returned used }
  claim never uses files except [
    files.read,
    folders.lock_to_edit,
    register_files.save,
    revisions.reserve,
    YearFiles.record,
  ]
  claim if succeeds { YearFiles.record never failed }

  // A station gets no cells while only one copy of the register says whose they are.
  claim before YearFiles.record(_, _, _, _) {
    register_files.is_saved_twice returned true or register_files.save returned _
  }

  folder = folders.lock_to_edit(path)
  register = register_files.load(folder)
  by_year = sheet.place(lines, register)
  if not register_files.is_saved_twice(folder) {
    register_files.refuse_lost_stations(folder, register)
    register_files.save(folder, register)
  }

  revision = revisions.reserve(folder)
  var receipt = Receipt {}
  for year, cells in by_year {
    YearFiles { folder, year }.record(cells, revision, edit receipt)
  }

  receipt
}

spec fn match_the_register(lines: [Line<sheet.Row>]) -> Bool {
  any register_files.load(_) returned register { sheet.has_true_districts(lines, register) }
}

pub type Part = register | year(Year)

pub Part is Shown {
  fn text(self) -> Text {
    match self {
      :register => "the register"
      :year(year) => "{year}"
    }
  }
}

fn parts_to_repair(folder: Locked) -> List<Part> {
  var parts = List<Part>()
  if not register_files.is_saved_twice(folder) { parts.push(:register) }
  for year in year_files.years_in(folder) {
    if (YearFiles { folder, year }).needs_repair() { parts.push(:year(year)) }
  }

  parts
}

// Gives everything two equal copies again, and returns the parts that needed it.
pub fn repair(path: Path) -> List<Part> {
  claim never uses files except [
    files.read,
    folders.lock_to_edit,
    register_files.save,
    YearFiles.repair,
  ]

  folder = folders.lock_to_edit(path)
  register = register_files.load(folder)
  register_files.refuse_lost_stations(folder, register)

  parts = parts_to_repair(folder)
  for part in parts {
    match part {
      :register => register_files.save(folder, register)
      :year(year) => YearFiles { folder, year }.repair()
    }
  }

  parts
}

// An archive that's open for reading. Nothing in it changes until this is dropped.
pub type Archive { folder: Locked, pub readonly register: Register }

pub fn open(path: Path) -> Archive {
  folder = folders.lock_to_read(path)
  register = register_files.load(folder)
  register_files.refuse_lost_stations(folder, register)
  Archive { folder, register }
}

// This works even if stations have been lost, since those that are left are needed to restore it.
pub fn read_register(path: Path) -> Register { register_files.load(folders.lock_to_read(path)) }

// Returns each day of the period, in order.
pub fn Archive.days(self, station: StationNumber, span: Period) -> List<Day> {
  claim never uses files except [files.read]
  claim if succeeds { result.size == span.offset_of(span.to) + 1 }
  claim every date: Date {
    if succeeds and span.has(date) { @has(station, date, result[span.offset_of(date)]) }
  }

  var days = List<Day>()
  parts = span.by_year()
  for at, part in parts {
    invariant days.size == if at == 0 { 0 } else { span.offset_of(parts[at - 1].to) + 1 }
    invariant every date: Date {
      if 0 <= span.offset_of(date) < days.size { @has(station, date, days[span.offset_of(date)]) }
    }

    days.append(@days_in_one_year(station, part))
  }

  days
}

fn Archive.days_in_one_year(self, station: StationNumber, span: Period) -> List<Day> {
  require span.from.year == span.to.year
  claim if succeeds { result.size == span.offset_of(span.to) + 1 }
  claim every date: Date {
    if succeeds and span.has(date) { @has(station, date, result[span.offset_of(date)]) }
  }

  reader = YearFiles { folder: @folder, year: span.from.year }.reader()
  reader.days(layout.index_of(station, span.from), span.size())
}

// Whatever that year's files hold, this station's cells for this date read as `day`.
pub spec fn Archive.has(self, station: StationNumber, date: Date, day: Day) -> Bool {
  every contents: Stored {
    if (YearFiles { folder: @folder, year: date.year }).hold(contents) {
      contents.has(date.year, stored.place_of(station, date), day)
    }
  }
}

// Returns a tally of these stations' readings for each day of the period, in order.
pub fn Archive.daily_tallies(
  self,
  members: [(StationNumber, Station)],
  span: Period,
) -> List<Tally> {
  claim never uses files except [files.read]
  claim if succeeds { result.size == span.offset_of(span.to) + 1 }
  claim every date: Date {
    if succeeds and span.has(date) { @adds_up(members, date, result[span.offset_of(date)]) }
  }

  var tallies = List<Tally>()
  parts = span.by_year()
  for at, part in parts {
    invariant tallies.size == if at == 0 { 0 } else { span.offset_of(parts[at - 1].to) + 1 }
    invariant every date: Date {
      if 0 <= span.offset_of(date) < tallies.size {
        @adds_up(members, date, tallies[span.offset_of(date)])
      }
    }

    tallies.append(@tallies_in_one_year(members, part))
  }

  tallies
}

// Opening the files costs about as much as a station's season, so it's done once for them all.
fn Archive.tallies_in_one_year(
  self,
  members: [(StationNumber, Station)],
  span: Period,
) -> List<Tally> {
  require span.from.year == span.to.year
  claim if succeeds { result.size == span.offset_of(span.to) + 1 }
  claim every date: Date {
    if succeeds and span.has(date) { @adds_up(members, date, result[span.offset_of(date)]) }
  }

  reader = YearFiles { folder: @folder, year: span.from.year }.reader()
  var tallies = List.filled(span.size(), Tally {})
  for done, (number, _) in members {
    invariant tallies.size == span.offset_of(span.to) + 1
    invariant every date: Date {
      if span.has(date) {
        @adds_up(members[..done], date, tallies[span.offset_of(date)])
      }
    }

    days = reader.days(layout.index_of(number, span.from), span.size())
    tally.add_one_to_each(edit tallies, days)
  }

  tallies
}

// Whatever that year's files hold, `sum` is the tally of these stations' cells for this date.
pub spec fn Archive.adds_up(
  self,
  members: [(StationNumber, Station)],
  date: Date,
  sum: Tally,
) -> Bool {
  every contents: Stored {
    if (YearFiles { folder: @folder, year: date.year }).hold(contents) {
      sum.counts(contents.days_on(date, members))
    }
  }
}

pub fn Archive.years(self) -> List<Year> { year_files.years_in(@folder) }
pub fn Archive.parts_to_repair(self) -> List<Part> { parts_to_repair(@folder) }
