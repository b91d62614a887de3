// What happens when a copy of the register is damaged, old or from another history.
import codec
import server/scenarios { run_command, write_file }
import ./helpers {
  bytes_of, rain, readings, record_series, refusal, rows_of, three_stations, with_archive,
  write_twins,
}

test "one copy of the register is enough, and with none it isn't started afresh" with scenarios {
  with_archive(() => {
    write_file("archive/stations.first", "rot")
    expect rain("stations") == three_stations
    write_file("archive/stations.second", "")
    expect refusal("register", three_stations) == "no copy of the register of stations is intact"
  })
}

test "a register from before there were revisions needs no repair" with scenarios {
  saved = codec.from_hex("444a9a0a816a006241414144") else panic("that's hex")
  with_archive(() => {
    write_twins("stations", saved)
    expect rain("repair") == "nothing to repair\n"
    expect rows_of("stations") == ["A,D"]
  })
}

test "an older copy of the register loses no station, even in a repair" with scenarios {
  stale = each("stations.first", "stations.second")
  (command, input) = each(
    ("repair", ""),
    ("register", "station,district\n"),
    ("record", "station,date,mm\nWai,2026-01-02,0\n"),
  )
  with_archive(() => {
    backup = bytes_of(stale)
    _ = rain("register", "station,district\nWai,Satara\n")
    current = bytes_of(stale)
    _ = rain("record", readings(["Karad,2026-01-01,1", "Wai,2026-01-01,50"]))
    write_file("archive/{stale}", backup)
    expect rows_of("totals --district Satara --from 2026-01-01 --to 2026-01-01")
      == ["Satara,2,51.0,exact,2,0,0,0"]
    expect run_command("archive check").stderr == "rain: repair is needed for the register\n"

    _ = rain(command, input)
    expect bytes_of("stations.first") == current and bytes_of("stations.second") == current
  })
}

test "an older copy of the register doesn't move a station back" with scenarios {
  stale = each("stations.first", "stations.second")
  with_archive(() => {
    backup = bytes_of(stale)
    _ = rain("register", "station,district\nKarad,Sangli\n")
    write_file("archive/{stale}", backup)
    expect rain("repair") == "repaired the register\n"
    expect rain("stations") == three_stations.replace("Satara", "Sangli")
  })
}

test "registers that give the same cells to different stations are refused" with scenarios {
  wrong = each("stations.first", "stations.second")
  with_archive(() => {
    original = bytes_of(wrong)
    _ = rain("register", "station,district\nBhor,Pune\n")
    abandoned = bytes_of(wrong)
    write_twins("stations", original)
    _ = rain("register", "station,district\nWai,Satara\n")
    write_file("archive/{wrong}", abandoned)
    for command in ["stations", "check", "repair", "register"] {
      expect refusal(command, three_stations)
        == "stations.first and stations.second disagree, so move the wrong one away and run repair"
    }

    scenarios.remove_file("archive/{wrong}")
    expect rain("repair") == "repaired the register\n"
    expect rain("stations") == "{three_stations}Wai,Satara\n"
  })
}

test "registers that have moved stations differently are refused" with scenarios {
  wrong = each("stations.first", "stations.second")
  abandoned_changes = each("Karad,Sangli", "Lonavala,Raigad\nWai,Satara")
  with_archive(() => {
    original = bytes_of(wrong)
    _ = rain("register", "station,district\n{abandoned_changes}\n")
    abandoned = bytes_of(wrong)
    write_twins("stations", original)
    _ = rain("register", "station,district\nKarad,Pune\n")
    write_file("archive/{wrong}", abandoned)
    expect refusal("repair")
      == "stations.first and stations.second disagree, so move the wrong one away and run repair"
  })
}

test "a new station doesn't inherit the readings of one that an old register lacks" with scenarios {
  with_archive(() => {
    backup = bytes_of("stations.first")
    _ = rain("register", "station,district\nWai,Satara\n")
    record_series("Wai", "2026-12-31", "0")
    write_twins("stations", backup)
    expect refusal("register", "station,district\nBhor,Pune\n")
      == "there are readings from stations that the register has lost, so restore it first"
  })
}

test "a register that lacks a station with readings is neither reported from nor saved"
    with scenarios {
  day = "--from 2026-01-01 --to 2026-01-02"
  command = each(
    "totals {day}",
    "bulletin {day}",
    "requests {day}",
    "spells {day}",
    "show {day}",
    "check",
    "repair",
    "record",
  )
  with_archive(() => {
    backup = bytes_of("stations.first")
    _ = rain("register", "station,district\nWai,Satara\n")
    _ = rain("record", readings(["Karad,2026-01-01,1", "Wai,2026-01-01,50"]))
    write_file("archive/stations.first", backup)
    write_file("archive/stations.second", "rot")
    expect refusal(command, readings(["Karad,2026-01-02,1"]))
      == "there are readings from stations that the register has lost, so restore it first"
    expect bytes_of("stations.second") == "rot".bytes
    expect rain("stations") == three_stations
  })
}
