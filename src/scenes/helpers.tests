// The tests in this folder run the real main on a simulated machine, in the folder `archive`. These
// are the steps that they share.
import time { Date }
import server/scenarios { read_file_bytes, run_command, write_file }
import ../main

pub const three_stations = "station,district\nLonavala,Pune\nBaramati,Pune\nKarad,Satara\n"

pub fn with_no_archive(scene: fn()) { scenarios.run(main.main, autostart: false, scene) }

pub fn with_archive(scene: fn()) {
  with_no_archive(() => {
    expect rain("register", three_stations) == "3 added, 0 moved, 0 unchanged\n"
    scene()
  })
}

// Runs a command that has to succeed on the archive, and returns what it printed.
pub fn rain(arguments: Str, input: Str = "") -> Text {
  result = run_command("archive {arguments}", input: input)
  expect result.stderr == "" and result.exit_code == 0
  result.stdout
}

// Runs a command that has to fail and leave every file as it was, and returns its message.
pub fn refusal(arguments: Str, input: [u8] = []) -> Text {
  before = files_in("archive")
  result = run_command("archive {arguments}", input: input)
  expect result.exit_code == 2 and result.stdout == ""
  expect files_in("archive") == before
  result.stderr.trim().trim_prefix("rain: ")
}

// Runs a report, and returns its rows without the header.
pub fn rows_of(arguments: Str) -> List<Text> {
  rain(arguments).lines()[1..].map(line => Text(line))
}

pub fn cells_of(row: Str, first: Size, last: Size) -> Text {
  row.split(',').list()[first..last + 1].join(",")
}

pub fn date_of(text: Str) -> Date { Date.parse(text) else panic("that's a date") }

pub fn readings(rows: [Str]) -> Text { "station,date,mm\n{rows.join("\n")}\n" }

// Records a station's readings from this date on. A `-` skips a day.
pub fn record_series(station: Str, from: Str, amounts: Str) {
  var date = date_of(from), input = "station,date,mm\n"
  for mm in amounts.words() {
    if mm != "-" { input += "{station},{date},{mm}\n" }
    date = date.plus_days(1) else panic("the date is far from the last")
  }

  _ = rain("record", input)
}

pub fn bytes_of(name: Str) -> List<u8> {
  read_file_bytes("archive/{name}") else panic("the archive has that file")
}

pub type Twin = first | second

// Replaces both copies of a year, such as "2026", or of "stations".
pub fn write_twins(stem: Str, bytes: [u8]) {
  for twin in Twin.all { write_file("archive/{stem}.{twin.name}", bytes) }
}

// Returns the name and the bytes of each file in a folder.
pub fn files_in(folder: Str) -> Map<Text, List<u8>> {
  scenarios.main_host().edit_disk(disk => {
    var files = Map<Text, List<u8>>()
    for path, bytes in disk.files {
      if path.strip_prefix("{folder}/") is some(name) { files[name] = bytes }
    }

    files
  })
}

test "a refusal has the archive's files to compare" with scenarios {
  with_archive(() => {
    expect files_in("archive").keys().sorted() == ["stations.first", "stations.second"]
  })
}
