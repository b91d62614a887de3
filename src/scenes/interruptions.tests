// What a `record` leaves if it fails, is cut short, or meets another command.
import server/scenarios { check_all_or_nothing, check_concurrent, power_loss, run_command }
import ./helpers { rain, readings, record_series, rows_of, with_archive }

test "whatever fails, a correction leaves the old reading or the new one" with scenarios {
  with_archive(() => {
    record_series("Karad", "2026-07-01", "0 0 0")
    check_all_or_nothing("archive record", input: readings(["Karad,2026-07-02,64.5"]), reads: [
      "archive spells --station Karad --from 2026-07-01 --to 2026-07-03",
    ])
  })
}

test "whatever fails, a correction between a trace and a zero leaves one of the two"
    with scenarios {
  (before, after) = each(("T", "0"), ("0", "T"))
  with_archive(() => {
    record_series("Karad", "2026-07-01", "T {before} T")
    check_all_or_nothing("archive record", input: readings(["Karad,2026-07-02,{after}"]), reads: [
      "archive show --station Karad --from 2026-07-01 --to 2026-07-03",
    ])
  })
}

fn amounts_around_new_year() -> List<Text> {
  rows = rows_of("show --station Karad --from 2025-12-30 --to 2026-01-02")
  rows.map(row => Text(row.split(',').last() else panic("a row has cells")))
}

test "an interrupted batch leaves each day old or new, and sending it again finishes it"
    with scenarios {
  (before, after) = (["1.0", "2.0", "", ""], ["1.0", "0.0", "7.0", ""])
  batch = readings(["Karad,2025-12-31,0", "Karad,2026-01-01,7"])
  with_archive(() => {
    record_series("Karad", "2025-12-30", "1 2")
    outcome = simulate(() => run_command("archive record", input: batch))
    for at, amount in amounts_around_new_year() {
      expect amount == after[at] or (amount == before[at] and outcome.exit_code != 0)
    }

    _ = rain("record", batch)
    power_loss()
    for at, amount in amounts_around_new_year() { expect amount == after[at] }
    expect rain("repair") == "nothing to repair\n"
  })
}

test "a recording and another command act as if one ran after the other" with scenarios {
  show = "archive show --station Karad --from 2025-12-31 --to 2026-01-02"
  other = each("archive record", show)
  with_archive(
    () => check_concurrent(
      other,
      "archive record",
      reads: [show],
      first_input: readings(["Karad,2026-01-01,3", "Karad,2026-01-02,4"]),
      second_input: readings(["Karad,2025-12-31,1", "Karad,2026-01-01,2"]),
    )
  )
}
