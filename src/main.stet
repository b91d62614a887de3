import cli
import io
import ./archive
import ./stations { Station }
import ./tables

// Keeps daily rain gauge readings in the folder ARCHIVE, and tells no rain from no record.
data Options { archive: cli.File, command: Command }

type Command =
  | register(file: cli.File?)  // add stations from a CSV of station,district
  | stations                   // list the stations

Options is cli.Cli { archive as "ARCHIVE", command as "COMMAND" }

fn register(folder: Path, file: Path?) {
  var list = List<Station>()
  tables.each_row<Station>(io.reader_or_stdin(file).read_all(), station => list.push(station))
  changes = archive.register_stations(folder, list)
  counts = stations.Change.all.map(kind => "{changes.count(change => change == kind)} {kind.name}")
  Console.print(counts.join(", "))
}

fn list_stations(folder: Path) {
  opened = archive.open(folder)
  tables.print<Station>(add => for (_, station) in opened.register.all() { add(station) })
}

fn run(folder: Path, command: Command) {
  match command {
    :register(file) => register(folder, file?.path())
    :stations => list_stations(folder)
  }
}

fn main() -> u8 {
  options = cli.read<Options>("rain") catch e { return cli.report(e) }
  run(options.archive.path(), options.command) catch e { return io.report(2, "rain: {e}") }
  0
}
