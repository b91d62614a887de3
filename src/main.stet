import cli
import io
import time { Date }
import ./archive { GaugeReport }
import ./period { Period }
import ./reports
import ./spells { Threshold }
import ./stations { Filter, Station }
import ./tables

// Keeps daily rain gauge readings in the folder ARCHIVE, and tells no rain from no record.
data Options { archive: cli.File, command: Command }

type Command =
  | register(file: cli.File?)  // add stations from a CSV of station,district
  | stations  // list the stations
  | record(file: cli.File?)  // store new, late or corrected readings from a CSV of station,date,mm
  | show(Scope)  // list each day's reading, or why there's none
  | spells(Scope, Dryness)  // list the dry spells, with the shortest and longest that each could be

data Scope {
  from: Date,            // the first day, as 2026-06-01
  to: Date,              // the last day
  station: List<Text>,   // just this station
  district: List<Text>,  // just this district's stations
} where from <= to, "--from is after --to"

data Dryness {
  dry_below: Threshold = 0.1,  // a day with less rain than this is dry
}

Options is cli.Cli { archive as "ARCHIVE", command as "COMMAND" }
Dryness is cli.Cli { dry_below as "--dry-below MM" }

Scope is cli.Cli {
  from as "--from DATE",
  to as "--to DATE",
  station as "--station NAME",
  district as "--district NAME"
}

fn Scope.filter(self) -> Filter { Filter { stations: @station, districts: @district } }
fn Scope.period(self) -> Period { Period { from: @from, to: @to } }

fn register(folder: Path, file: Path?) {
  changes = archive.register_stations(folder, tables.read<Station>(file))
  counts = stations.Change.all.map(kind => "{changes.count(change => change == kind)} {kind.name}")
  Console.print(counts.join(", "))
}

fn record(folder: Path, file: Path?) {
  receipt = archive.record(folder, tables.read<GaugeReport>(file))
  Console.print("{receipt.new} new, {receipt.corrected} corrected, {receipt.confirmed} confirmed")
}

fn run(folder: Path, command: Command) {
  match command {
    :register(file) => register(folder, file?.path())
    :stations => reports.print_stations(archive.open(folder))
    :record(file) => record(folder, file?.path())
    :show(scope) => reports.print_days(archive.open(folder), scope.filter(), scope.period())
    :spells(scope, dryness) =>
      reports.print_spells(archive.open(folder), scope.filter(), scope.period(), dryness.dry_below)
  }
}

fn main() -> u8 {
  options = cli.read<Options>("rain") catch e { return cli.report(e) }
  run(options.archive.path(), options.command) catch e { return io.report(2, "rain: {e}") }
  0
}
