import cli
import io
import system
import ./archive { GaugeReport }
import ./period { Period }
import ./reports
import ./spells { Threshold }
import ./stations { Filter, Station }
import ./tables

// Keeps daily rain gauge readings in the folder ARCHIVE, and tells no rain from no record.
data Options { archive: cli.File, command: Command }

type Command =
  | register(file: cli.File?)  // add stations from a CSV of station,district
  | stations  // list the stations
  | record(file: cli.File?)  // store new, late or corrected readings from a CSV of station,date,mm
  | show(Period, Filter)  // list each day's reading, or why there's none
  | totals(Period, Districts)  // add up each district's rain
  | spells(Period, Filter, Dryness)  // list the dry spells, and how long each could be
  | requests(Period, Filter)  // list the readings to ask for again
  | check  // classify every cell, and exit with 1 if a repair is needed
  | repair  // give every reading two good copies again

data Districts {
  names: List<Text>,  // just this district
}

data Dryness {
  dry_below: Threshold = 0.1,  // a day with less rain than this is dry
}

Options is cli.Cli { archive as "ARCHIVE", command as "COMMAND" }
Dryness is cli.Cli { dry_below as "--dry-below MM" }
Districts is cli.Cli { names as "--district NAME" }

// No report is made from a register that has lost stations, and it's neither added to nor saved.
claim before archive.Archive.days(source, _, _) {
  any archive.refuse_lost_stations(_, checked) returned _ { identical(checked, source.register) }
}

claim before stations.Register.put(_, _) { archive.refuse_lost_stations returned _ }
claim before archive.save_register(folder, _) { archive.refuse_lost_stations(folder) returned _ }

// Unlike Console.print, this fails if the line can't be written.
fn print_summary(line: Str) { io.with_stdout(add => add("{line}\n")) }

fn register(folder: Path, file: Path?) {
  changes = archive.register_stations(folder, tables.read<Station>(file))
  counts = stations.Change.all.map(kind => "{changes.count(change => change == kind)} {kind.name}")
  print_summary(counts.join(", "))
}

fn record(folder: Path, file: Path?) {
  receipt = archive.record(folder, tables.read<GaugeReport>(file))
  print_summary("{receipt.new} new, {receipt.corrected} corrected, {receipt.confirmed} confirmed")
}

fn names_of(parts: [archive.Part]) -> Text { parts.map(part => part.text()).join(", ") }

fn check(folder: Path) -> u8 {
  source = archive.open(folder)
  reports.print_years(source)
  parts = source.parts_to_repair()
  if parts.is_empty() { return 0 }
  io.report(1, "rain: repair is needed for {system.unquoted_line(names_of(parts))}")
}

fn repair(folder: Path) {
  parts = archive.repair(folder)
  print_summary(if parts.is_empty() { "nothing to repair" } else { "repaired {names_of(parts)}" })
}

fn run(folder: Path, command: Command) -> u8 {
  // The other commands change no file.
  claim never uses files except [files.read, io.lock, register, record, repair]

  match command {
    :register(file) => register(folder, file?.path())
    :stations => reports.print_stations(archive.read_register(folder))
    :record(file) => record(folder, file?.path())
    :show(span, filter) => reports.print_days(archive.open(folder), filter, span)
    :totals(span, districts) => reports.print_totals(archive.open(folder), districts.names, span)
    :spells(span, filter, dryness) =>
      reports.print_spells(archive.open(folder), filter, span, dryness.dry_below)
    :requests(span, filter) => reports.print_requests(archive.open(folder), filter, span)
    :check => return check(folder)
    :repair => repair(folder)
  }

  0
}

fn main() -> u8 {
  options = cli.read<Options>("rain") catch e { return cli.report(e) }
  run(options.archive.path(), options.command) catch e { io.report(2, "rain: {e}") }
}
