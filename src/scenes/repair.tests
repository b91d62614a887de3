// What `check` finds, and what `repair` makes of it.
import tasks
import server/scenarios { CommandResult, check_all_or_nothing, power_loss, run_command, write_file }
import ./damage { days_at, spoil }
import ./helpers { bytes_of, rain, readings, record_series, rows_of, with_archive }

test "check counts each kind of day, and repair changes none of them" with scenarios {
  with_archive(() => {
    record_series("Lonavala", "2025-12-31", "0 1 2 3")
    expect rows_of("check") == ["2025,1,0,1094,0", "2026,3,0,1092,0"]
    expect rain("repair") == "nothing to repair\n"

    spoil([:first], days_at(:lonavala, "2026-01-01", 2), :filled_with(1))
    spoil([:second], days_at(:lonavala, "2026-01-02", 2), :filled_with(1))
    write_file("archive/stations.second", "")
    write_file("archive/2030.txt", "someone's notes")
    counts = "year,measured,fallback,never_reported,damaged\n2025,1,0,1094,0\n2026,1,1,1092,1\n"
    stderr = "rain: repair is needed for the register, 2026\n"
    expect run_command("archive check") == CommandResult { exit_code: 1, stdout: counts, stderr }
    expect rain("repair") == "repaired the register, 2026\n"
    expect rain("check") == counts
  })
}

test "damage is noticed in files that are shorter than a block" with scenarios {
  with_archive(() => {
    write_file("archive/2024.first", "x".repeat(16))
    write_file("archive/2024.second", "y".repeat(16))
    expect run_command("archive check").stderr == "rain: repair is needed for 2024\n"
    expect rain("repair") == "repaired 2024\n"
    expect rows_of("check") == ["2024,0,0,1097,1"]
  })
}

test "a repair remakes an emptied file, and the next recording keeps its readings" with scenarios {
  (emptied, status) = each(("2025.first", "fallback"), ("2025.second", "measured"))
  with_archive(() => {
    record_series("Karad", "2025-07-01", "0 40")
    write_file("archive/{emptied}", "")
    expect rain("repair") == "repaired 2025\n"
    expect bytes_of("2025.first") == bytes_of("2025.second")

    record_series("Karad", "2025-07-03", "7")
    expect rows_of("show --station Karad --from 2025-07-01 --to 2025-07-03") == [
      "Karad,2025-07-01,{status},0.0",
      "Karad,2025-07-02,{status},40.0",
      "Karad,2025-07-03,measured,7.0",
    ]
  })
}

test "whatever fails during a repair, every day reads as it did" with scenarios {
  with_archive(() => {
    record_series("Lonavala", "2026-01-01", "1 2 3 0")
    spoil([:first], days_at(:lonavala, "2026-01-01", 2), :filled_with(1))
    spoil([:second], days_at(:lonavala, "2026-01-02", 2), :filled_with(1))
    show = "archive show --station Lonavala --from 2026-01-01 --to 2026-01-05"
    check_all_or_nothing("archive repair", reads: [show])
  })
}

test "a trace outlasts the loss of either file, and whatever fails in the repair" with scenarios {
  (lost, status) = each(("2026.first", "fallback"), ("2026.second", "measured"))
  days = "--station Lonavala --from 2026-01-01 --to 2026-01-02"
  with_archive(() => {
    record_series("Lonavala", "2026-01-01", "T 0")
    power_loss()
    scenarios.remove_file("archive/{lost}")
    check_all_or_nothing("archive repair", reads: ["archive show {days}"])
    _ = rain("repair")
    expect rows_of("show {days}")
      == ["Lonavala,2026-01-01,{status},T", "Lonavala,2026-01-02,{status},0.0"]
    expect rows_of("requests {days}").size == Int(status == "fallback")

    expect rain("record", readings(["Lonavala,2026-01-01,Tr", "Lonavala,2026-01-02,0"]))
      == "0 new, 0 corrected, 2 confirmed\n"
    expect rows_of("requests {days}") == []
  })
}

test "a repair doesn't undo a recording made at the same time" with scenarios {
  with_archive(() => {
    record_series("Lonavala", "2026-01-01", "1 2")
    spoil([:second], days_at(:lonavala, "2026-01-01"), :filled_with(1))
    simulate(only: [], () => {
      _ = tasks.map(["repair", "record"], command => rain(command, readings([
        "Lonavala,2026-01-02,5",
      ])))
    })

    expect rows_of("totals --district Pune --from 2026-01-01 --to 2026-01-02")
      == ["Pune,2,6.0,at_least,2,0,2,0"]
  })
}
