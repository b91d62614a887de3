// An archive is a folder with two copies of the register, and each year's files.
import csv
import io
import time { Date, Year }
import ./folders { Locked }
import ./layout { CellIndex, StationNumber }
import ./listing
import ./pair { Day }
import ./period { Period }
import ./rainfall { Amount }
import ./register_files
import ./revisions
import ./stations { Register, Station }
import ./stored { Stored }
import ./tables { BadInput }
import ./tally { Tally }
import ./year_files { Receipt, YearFiles }

// Creates the archive if it's new.
pub fn register_stations(path: Path, list: [listing.Entry]) -> List<stations.Change> {
  // Every line of the list is true of the register that's saved.
  claim before register_files.save(_, saved) {
    every entry in list {
      saved.districts.get(entry.station.name) == entry.station.district
    }
  }

  // Each name that's saved has no odd space, unless the archive had it already.
  claim before register_files.save(_, saved) {
    every name, district in saved.districts {
      (listing.is_plain(name)
          or any register_files.load(_) returned had { had.districts.has(name) })
        and (listing.is_plain(district)
          or any register_files.load(_) returned had { had.districts.values().has(district) })
    }
  }

  // No header becomes a station, whatever its capitals or the order of its two columns.
  claim before register_files.save(_, saved) {
    every name, _ in saved.districts {
      not listing.is_heading(name)
        or any register_files.load(_) returned had { had.districts.has(name) }
    }
  }

  // A list that's refused leaves no new folder behind.
  if not io.exists(path) { listing.refuse_mix_ups(list, Register.new()) }

  io.make_folders(path)
  folder = folders.lock_to_edit(path)
  var register = register_files.load(folder) catch register_files.Problem.no_register {
    Register.new()
  }

  register_files.refuse_lost_stations(folder, register)
  listing.refuse_mix_ups(list, register)

  changes = list.map(entry => register.put(entry.station))
  register_files.save(folder, register)
  changes
}

pub data GaugeReport { station: stations.Name, district: Text?, date: Date, mm: Amount }

pub GaugeReport is csv.Csv

// Stores the reports, each of which comes with its line's number. The last for any station and day
// counts. If one names an unknown station or the wrong district, none is stored.
pub fn record(path: Path, reports: [(Int, GaugeReport)]) -> Receipt {
  // Nothing is written unless each line's station is in the district that the line gives.
  claim before YearFiles.record(_, _, _, _) { match_the_register(reports) }
  claim before revisions.reserve(_) { match_the_register(reports) }
  claim before register_files.save(_, _) { match_the_register(reports) }

  claim before YearFiles.record(_, _, used, _) { revisions.reserve(_) returned used }
  claim never uses files except [
    files.read,
    folders.lock_to_edit,
    register_files.save,
    revisions.reserve,
    YearFiles.record,
  ]
  claim if succeeds { YearFiles.record never failed }

  // A station gets no cells while only one copy of the register says whose they are.
  claim before YearFiles.record(_, _, _, _) {
    register_files.is_saved_twice returned true or register_files.save returned _
  }

  folder = folders.lock_to_edit(path)
  register = register_files.load(folder)
  numbers = Map.of(register.all(), ((number, station)) => (station.name, number))
  var by_year = Map<Year, Map<CellIndex, Amount>>()
  for (_, report) in reports {
    number = numbers.get(report.station) else fail stations.Unknown.station(report.station)
    by_year.get_or_insert(report.date.year, Map())[layout.index_of(number, report.date)] = report.mm
  }

  refuse_other_districts(reports, register)
  if not register_files.is_saved_twice(folder) {
    register_files.refuse_lost_stations(folder, register)
    register_files.save(folder, register)
  }

  revision = revisions.reserve(folder)
  var receipt = Receipt {}
  for year, cells in by_year {
    YearFiles { folder, year }.record(cells, revision, edit receipt)
  }

  receipt
}

// Such a line is from another gauge with the same name, whose reading would replace this one's.
fn refuse_other_districts(reports: [(Int, GaugeReport)], register: Register) {
  claim succeeds == every (_, report) in reports {
    if report.district is some(given) { register.districts.get(report.station) == given }
  }

  for (line, report) in reports {
    given = report.district else continue
    name = report.station
    present = register.districts.get(name) else fail stations.Unknown.station(name)
    if given != present {
      reason = "the station {name} is registered in {present}, and not in {given}"
      fail BadInput.bad_line(line, reason)
    }
  }
}

spec fn match_the_register(reports: [(Int, GaugeReport)]) -> Bool {
  any register_files.load(_) returned register {
    every (_, report) in reports {
      if report.district is some(given) { register.districts.get(report.station) == given }
    }
  }
}

pub type Part = register | year(Year)

pub Part is Shown {
  fn text(self) -> Text {
    match self {
      :register => "the register"
      :year(year) => "{year}"
    }
  }
}

fn parts_to_repair(folder: Locked) -> List<Part> {
  var parts = List<Part>()
  if not register_files.is_saved_twice(folder) { parts.push(:register) }
  for year in year_files.years_in(folder) {
    if (YearFiles { folder, year }).needs_repair() { parts.push(:year(year)) }
  }

  parts
}

// Gives everything two equal copies again, and returns the parts that needed it.
pub fn repair(path: Path) -> List<Part> {
  claim never uses files except [
    files.read,
    folders.lock_to_edit,
    register_files.save,
    YearFiles.repair,
  ]

  folder = folders.lock_to_edit(path)
  register = register_files.load(folder)
  register_files.refuse_lost_stations(folder, register)

  parts = parts_to_repair(folder)
  for part in parts {
    match part {
      :register => register_files.save(folder, register)
      :year(year) => YearFiles { folder, year }.repair()
    }
  }

  parts
}

// An archive that's open for reading. Nothing in it changes until this is dropped.
pub type Archive { folder: Locked, pub readonly register: Register }

pub fn open(path: Path) -> Archive {
  folder = folders.lock_to_read(path)
  register = register_files.load(folder)
  register_files.refuse_lost_stations(folder, register)
  Archive { folder, register }
}

// This works even if stations have been lost, since those that are left are needed to restore it.
pub fn read_register(path: Path) -> Register { register_files.load(folders.lock_to_read(path)) }

// Returns each day of the period, in order.
pub fn Archive.days(self, station: StationNumber, span: Period) -> List<Day> {
  claim never uses files except [files.read]
  claim if succeeds { result.size == span.offset_of(span.to) + 1 }
  claim every date: Date {
    if succeeds and span.has(date) { @has(station, date, result[span.offset_of(date)]) }
  }

  var days = List<Day>()
  parts = span.by_year()
  for at, part in parts {
    invariant days.size == if at == 0 { 0 } else { span.offset_of(parts[at - 1].to) + 1 }
    invariant every date: Date {
      if 0 <= span.offset_of(date) < days.size { @has(station, date, days[span.offset_of(date)]) }
    }

    days.append(@days_in_one_year(station, part))
  }

  days
}

fn Archive.days_in_one_year(self, station: StationNumber, span: Period) -> List<Day> {
  require span.from.year == span.to.year
  claim if succeeds { result.size == span.offset_of(span.to) + 1 }
  claim every date: Date {
    if succeeds and span.has(date) { @has(station, date, result[span.offset_of(date)]) }
  }

  reader = YearFiles { folder: @folder, year: span.from.year }.reader()
  reader.days(layout.index_of(station, span.from), span.size())
}

// Whatever that year's files hold, this station's cells for this date read as `day`.
pub spec fn Archive.has(self, station: StationNumber, date: Date, day: Day) -> Bool {
  every contents: Stored {
    if (YearFiles { folder: @folder, year: date.year }).hold(contents) {
      contents.has(date.year, stored.place_of(station, date), day)
    }
  }
}

// Returns a tally of these stations' readings for each day of the period, in order.
pub fn Archive.daily_tallies(
  self,
  members: [(StationNumber, Station)],
  span: Period,
) -> List<Tally> {
  claim never uses files except [files.read]
  claim if succeeds { result.size == span.offset_of(span.to) + 1 }
  claim every date: Date {
    if succeeds and span.has(date) { @adds_up(members, date, result[span.offset_of(date)]) }
  }

  var tallies = List<Tally>()
  parts = span.by_year()
  for at, part in parts {
    invariant tallies.size == if at == 0 { 0 } else { span.offset_of(parts[at - 1].to) + 1 }
    invariant every date: Date {
      if 0 <= span.offset_of(date) < tallies.size {
        @adds_up(members, date, tallies[span.offset_of(date)])
      }
    }

    tallies.append(@tallies_in_one_year(members, part))
  }

  tallies
}

// Opening the files costs about as much as a station's season, so it's done once for them all.
fn Archive.tallies_in_one_year(
  self,
  members: [(StationNumber, Station)],
  span: Period,
) -> List<Tally> {
  require span.from.year == span.to.year
  claim if succeeds { result.size == span.offset_of(span.to) + 1 }
  claim every date: Date {
    if succeeds and span.has(date) { @adds_up(members, date, result[span.offset_of(date)]) }
  }

  reader = YearFiles { folder: @folder, year: span.from.year }.reader()
  var tallies = List.filled(span.size(), Tally {})
  for done, (number, _) in members {
    invariant tallies.size == span.offset_of(span.to) + 1
    invariant every date: Date {
      if span.has(date) {
        @adds_up(members[..done], date, tallies[span.offset_of(date)])
      }
    }

    days = reader.days(layout.index_of(number, span.from), span.size())
    tally.add_one_to_each(edit tallies, days)
  }

  tallies
}

// Whatever that year's files hold, `sum` is the tally of these stations' cells for this date.
pub spec fn Archive.adds_up(
  self,
  members: [(StationNumber, Station)],
  date: Date,
  sum: Tally,
) -> Bool {
  every contents: Stored {
    if (YearFiles { folder: @folder, year: date.year }).hold(contents) {
      sum.counts(contents.days_on(date, members))
    }
  }
}

pub fn Archive.years(self) -> List<Year> { year_files.years_in(@folder) }
pub fn Archive.parts_to_repair(self) -> List<Part> { parts_to_repair(@folder) }
