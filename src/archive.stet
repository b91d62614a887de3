// Reads days for the reports. An archive is a folder with two copies of the register, and each
// year's files.
import time { Date, Year }
import ./folders { Locked }
import ./layout { StationNumber }
import ./pair { Day }
import ./period { Period }
import ./register_files
import ./repairs
import ./stations { Register, Station }
import ./stored { Stored }
import ./tally { Tally }
import ./year_files { YearFiles }

// An archive that's open for reading. Nothing in it changes until this is dropped.
pub type Archive { folder: Locked, pub readonly register: Register }

pub fn open(path: Path) -> Archive {
  folder = folders.lock_to_read(path)
  register = register_files.load(folder)
  register_files.refuse_lost_stations(folder, register)
  Archive { folder, register }
}

// This works even if stations have been lost, since those that are left are needed to restore it.
pub fn read_register(path: Path) -> Register { register_files.load(folders.lock_to_read(path)) }

// Returns each day of the period, in order.
pub fn Archive.days(self, station: StationNumber, span: Period) -> List<Day> {
  claim never uses files except [files.read]
  claim if succeeds { result.size == span.offset_of(span.to) + 1 }
  claim every date: Date {
    if succeeds and span.has(date) { @has(station, date, result[span.offset_of(date)]) }
  }

  var days = List<Day>()
  parts = span.by_year()
  for at, part in parts {
    invariant days.size == if at == 0 { 0 } else { span.offset_of(parts[at - 1].to) + 1 }
    invariant every date: Date {
      if 0 <= span.offset_of(date) < days.size { @has(station, date, days[span.offset_of(date)]) }
    }

    days.append(@days_in_one_year(station, part))
  }

  days
}

fn Archive.days_in_one_year(self, station: StationNumber, span: Period) -> List<Day> {
  require span.from.year == span.to.year
  claim if succeeds { result.size == span.offset_of(span.to) + 1 }
  claim every date: Date {
    if succeeds and span.has(date) { @has(station, date, result[span.offset_of(date)]) }
  }

  reader = YearFiles { folder: @folder, year: span.from.year }.reader()
  reader.days(layout.index_of(station, span.from), span.size())
}

// Whatever that year's files hold, this station's cells for this date read as `day`.
pub spec fn Archive.has(self, station: StationNumber, date: Date, day: Day) -> Bool {
  every contents: Stored {
    if (YearFiles { folder: @folder, year: date.year }).hold(contents) {
      contents.has(date.year, stored.place_of(station, date), day)
    }
  }
}

// Returns a tally of these stations' readings for each day of the period, in order.
pub fn Archive.daily_tallies(
  self,
  members: [(StationNumber, Station)],
  span: Period,
) -> List<Tally> {
  claim never uses files except [files.read]
  claim if succeeds { result.size == span.offset_of(span.to) + 1 }
  claim every date: Date {
    if succeeds and span.has(date) { @adds_up(members, date, result[span.offset_of(date)]) }
  }

  var tallies = List<Tally>()
  parts = span.by_year()
  for at, part in parts {
    invariant tallies.size == if at == 0 { 0 } else { span.offset_of(parts[at - 1].to) + 1 }
    invariant every date: Date {
      if 0 <= span.offset_of(date) < tallies.size {
        @adds_up(members, date, tallies[span.offset_of(date)])
      }
    }

    tallies.append(@tallies_in_one_year(members, part))
  }

  tallies
}

// Opening the files costs about as much as a station's season, so it's done once for them all.
fn Archive.tallies_in_one_year(
  self,
  members: [(StationNumber, Station)],
  span: Period,
) -> List<Tally> {
  require span.from.year == span.to.year
  claim if succeeds { result.size == span.offset_of(span.to) + 1 }
  claim every date: Date {
    if succeeds and span.has(date) { @adds_up(members, date, result[span.offset_of(date)]) }
  }

  reader = YearFiles { folder: @folder, year: span.from.year }.reader()
  var tallies = List.filled(span.size(), Tally {})
  for done, (number, _) in members {
    invariant tallies.size == span.offset_of(span.to) + 1
    invariant every date: Date {
      if span.has(date) {
        @adds_up(members[..done], date, tallies[span.offset_of(date)])
      }
    }

    days = reader.days(layout.index_of(number, span.from), span.size())
    tally.add_one_to_each(edit tallies, days)
  }

  tallies
}

// Whatever that year's files hold, `sum` is the tally of these stations' cells for this date.
pub spec fn Archive.adds_up(
  self,
  members: [(StationNumber, Station)],
  date: Date,
  sum: Tally,
) -> Bool {
  every contents: Stored {
    if (YearFiles { folder: @folder, year: date.year }).hold(contents) {
      sum.counts(contents.days_on(date, members))
    }
  }
}

pub fn Archive.years(self) -> List<Year> { year_files.years_in(@folder) }
pub fn Archive.parts_to_repair(self) -> List<repairs.Part> { repairs.parts_to_repair(@folder) }
