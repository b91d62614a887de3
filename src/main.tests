// These tests run the real main on a simulated machine.
import server/scenarios {
  CommandResult, check_all_or_nothing, check_concurrent, run_command, write_file,
}

const three_stations = "station,district\nLonavala,Pune\nBaramati,Pune\nKarad,Satara\n"

// Runs a command that has to succeed on the archive, and returns what it printed.
fn rain(arguments: Str, input: Str = "") -> Text {
  result = run_command("archive {arguments}", input: input)
  expect result.stderr == "" and result.exit_code == 0
  result.stdout
}

// Runs a command that has to fail, and returns its message.
fn refusal(arguments: Str, input: [u8] = []) -> Text {
  result = run_command("archive {arguments}", input: input)
  expect result.exit_code == 2 and result.stdout == ""
  result.stderr.trim().trim_prefix("rain: ")
}

fn with_archive(scene: fn()) {
  scenarios.run(main, autostart: false, () => {
    expect rain("register", three_stations) == "3 added, 0 moved, 0 unchanged\n"
    scene()
  })
}

test "stations are added and moved, and keep their order" with scenarios {
  with_archive(() => {
    input = "district,station\r\nसातारा, Wai\r\n\"Pune, West\",Lonavala\r\nSatara,Karad\r\n"
    expect rain("register", input) == "1 added, 1 moved, 1 unchanged\n"
    expect rain("stations")
      == "station,district\nLonavala,\"Pune, West\"\nBaramati,Pune\nKarad,Satara\nWai,सातारा\n"
  })
}

test "a bad list of stations changes nothing" with scenarios {
  with_archive(() => {
    expect refusal("register", "station,district\nWai,Satara\n,Pune\n")
      == "line 3: station: can't be blank, have spaces around it or hold a control character"
    expect refusal("register", "Wai,Satara\n") == "line 1: the header has no station column"
    expect refusal("register", [0xff, '\n']) == "the input isn't UTF-8"
    expect rain("stations") == three_stations
  })
}

test "one copy of the register is enough, and with none it isn't started afresh" with scenarios {
  with_archive(() => {
    write_file("archive/stations.first", "rot")
    expect rain("stations") == three_stations
    write_file("archive/stations.second", "")
    expect refusal("register", three_stations) == "no copy of the register of stations is intact"
  })
}

test "whatever fails, the register is the old one or the new one" with scenarios {
  with_archive(() => {
    input = "station,district\nWai,Satara\nKarad,Sangli\n"
    check_all_or_nothing("archive register", input: input, reads: ["archive stations"])
  })
}

test "two registrations at once are both kept" with scenarios {
  with_archive(
    () => check_concurrent(
      "archive register",
      "archive register",
      reads: ["archive stations"],
      first_input: "station,district\nWai,Satara\n",
      second_input: "station,district\nBhor,Pune\n",
    )
  )
}
