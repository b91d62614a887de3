import cli
import io
import system
import ./archive
import ./bulletin
import ./folders
import ./listing
import ./output { Output }
import ./period { Period }
import ./recording
import ./register_files
import ./registration
import ./repairs
import ./reports
import ./sheet
import ./spells { Threshold }
import ./stations { Filter }
import ./tables

// Keeps daily rain gauge readings in the folder ARCHIVE, and tells no rain from no record.
data Options { archive: cli.File, command: Command }

type Command =
  | register(file: cli.File?)  // add stations from a CSV of station,district
  | stations  // list the stations
  | record(file: cli.File?)  // store new, late or corrected readings from a CSV of station,date,mm
  | show(Period, Filter)  // list each day's reading, or why there's none
  | totals(Period, Districts)  // add up each district's rain
  | bulletin(Period, Districts, bulletin.Options)  // give each district's depth against its normal
  | spells(Period, Filter, Dryness)  // list the dry spells, and how long each could be
  | requests(Period, Filter)  // list the readings to ask for again
  | check  // classify every cell, and exit with 1 if a repair is needed
  | repair  // give every reading two good copies again

data Districts {
  names: List<Text>,  // just this district
}

data Dryness {
  dry_below: Threshold = 0.1,  // a day with less rain than this is dry
}

Options is cli.Cli { archive as "ARCHIVE", command as "COMMAND" }
Dryness is cli.Cli { dry_below as "--dry-below MM" }
Districts is cli.Cli { names as "--district NAME" }

// An archive's files are only reached through a folder that's open and locked. Before that,
// `register` may create the folder, and the input is read.
claim never uses files except [
  io.exists,
  io.make_folders,
  tables.each_row,
  folders.lock_to_read,
  folders.lock_to_edit,
  io.Folder.list_names,
  io.Folder.exists,
  io.Folder.read,
  io.Folder.save,
  io.Folder.open,
  io.Folder.open_to_write,
  io.Folder.create_new,
  io.Folder.rename,
  io.Folder.remove,
  io.File.size,
  io.File.read_at,
  io.File.write_at,
  io.File.sync,
]

// No report is made from a register that has lost stations, and it's neither added to nor saved.
claim before archive.Archive.days(source, _, _) {
  any register_files.refuse_lost_stations(_, checked) returned _ {
    identical(checked, source.register)
  }
}

claim before archive.Archive.daily_tallies(source, _, _) {
  any register_files.refuse_lost_stations(_, checked) returned _ {
    identical(checked, source.register)
  }
}

claim before stations.Register.put(_, _) { register_files.refuse_lost_stations returned _ }

claim before register_files.save(folder, _) {
  register_files.refuse_lost_stations(folder) returned _
}

fn register(folder: Path, file: Path?, edit output: Output) {
  changes = registration.register_stations(folder, listing.read(file))
  counts = stations.Change.all.map(kind => "{changes.count(change => change == kind)} {kind.name}")
  output.add("{counts.join(", ")}\n")
}

fn record(folder: Path, file: Path?, edit output: Output) {
  receipt = recording.record(folder, sheet.read(file))
  output.add("{receipt.new} new, {receipt.corrected} corrected, {receipt.confirmed} confirmed\n")
}

fn names_of(parts: [repairs.Part]) -> Text { parts.map(part => part.text()).join(", ") }

// Returns the parts that need a repair.
fn check(source: archive.Archive, edit output: Output) -> List<repairs.Part> {
  reports.print_years(source, edit output)
  source.parts_to_repair()
}

fn repair(folder: Path, edit output: Output) {
  parts = repairs.repair(folder)
  output.add(if parts.is_empty() { "nothing to repair\n" } else { "repaired {names_of(parts)}\n" })
}

fn run(folder: Path, command: Command) -> u8 {
  // The other commands change no file.
  claim never uses files except [files.read, folders.lock_to_read, register, record, repair]
  claim never uses Stdout except [Output.print]

  // No command has a second folder, which could be another archive's.
  claim folders.lock_to_read.calls.size + folders.lock_to_edit.calls.size <= 1

  var output = Output.new(), to_repair = List<repairs.Part>()
  match command {
    :register(file) => register(folder, file?.path(), edit output)
    :stations => reports.print_stations(archive.read_register(folder), edit output)
    :record(file) => record(folder, file?.path(), edit output)
    :show(span, filter) => reports.print_days(archive.open(folder), filter, span, edit output)
    :totals(span, districts) =>
      reports.print_totals(archive.open(folder), districts.names, span, edit output)
    :bulletin(span, districts, options) =>
      reports.print_bulletin(archive.open(folder), districts.names, span, options, edit output)
    :spells(span, filter, dryness) =>
      reports.print_spells(archive.open(folder), filter, span, dryness.dry_below, edit output)
    :requests(span, filter) =>
      reports.print_requests(archive.open(folder), filter, span, edit output)
    :check => to_repair = check(archive.open(folder), edit output)
    :repair => repair(folder, edit output)
  }

  output.print()  // The archive has been unlocked by now.
  if to_repair.is_empty() { return 0 }
  io.report(1, "rain: repair is needed for {system.unquoted_line(names_of(to_repair))}")
}

fn main() -> u8 {
  options = cli.read<Options>("rain") catch e { return cli.report(e) }
  run(options.archive.path(), options.command) catch e { io.report(2, "rain: {e}") }
}
