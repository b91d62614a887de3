// What a day reads as when one of its year's files is put back from a backup.
import server/scenarios { write_file }
import ./damage { days_at, garbled, spoil, wiped }
import ./helpers {
  Twin, bytes_of, cells_of, rain, record_series, rows_of, with_archive, write_twins,
}

type Mishap = no_mishap | clock_set_back | count_lost | count_garbled | count_stale

test "a stale file doesn't undo a reading that was sent after both cells were lost" with scenarios {
  stale = each("2026.first", "2026.second")
  damage = each(wiped, garbled)
  mishap = each(Mishap.all)
  with_archive(() => {
    record_series("Lonavala", "2026-01-01", "5")
    old_count = bytes_of("revision")
    record_series("Lonavala", "2026-01-01", "0")
    backup = bytes_of(stale)
    spoil(Twin.all, days_at(:lonavala, "2026-01-01"), damage)
    match mishap {
      :no_mishap => {}
      :clock_set_back => scenarios.move_clock(-24h)
      :count_lost => scenarios.remove_file("archive/revision")
      :count_garbled => write_file("archive/revision", "rot and more rot")
      :count_stale => write_file("archive/revision", old_count)
    }

    // Without the count, only the clock can put the runs in order.
    if mishap is :count_lost | :count_garbled | :count_stale { scenarios.move_clock(1m) }

    record_series("Lonavala", "2026-01-01", "40")
    write_file("archive/{stale}", backup)
    status = if stale == "2026.first" { "fallback" } else { "measured" }
    show = "show --station Lonavala --from 2026-01-01 --to 2026-01-01"
    expect rows_of(show) == ["Lonavala,2026-01-01,{status},40.0"]
    expect rain("repair") == "repaired 2026\n"
    expect rows_of(show) == ["Lonavala,2026-01-01,{status},40.0"]
  })
}

test "after many quick runs and a lost count, an old file doesn't undo a reading" with scenarios {
  (is_count_garbled, are_cells_garbled) = (each(false, true), each(false, true))
  day = "--station Lonavala --from 2026-01-01 --to 2026-01-01"
  with_archive(() => {
    for _ in 0..100 { record_series("Lonavala", "2026-01-01", "0") }
    backup = bytes_of("2026.first")
    if is_count_garbled {
      write_file("archive/revision", "rot")
    } else {
      scenarios.remove_file("archive/revision")
    }

    if are_cells_garbled {
      spoil(Twin.all, days_at(:lonavala, "2026-01-01"), garbled)
    } else {
      for twin in Twin.all { scenarios.remove_file("archive/2026.{twin.name}") }
    }

    scenarios.move_clock(2s)
    record_series("Lonavala", "2026-01-01", "40")
    write_file("archive/2026.first", backup)
    expect rows_of("show {day}") == ["Lonavala,2026-01-01,fallback,40.0"]
    expect rain("repair") == "repaired 2026\n"
    expect rows_of("show {day}") == ["Lonavala,2026-01-01,fallback,40.0"]
    expect rows_of("requests {day}") == ["Lonavala,2026-01-01,2026-01-01,1,fallback"]
  })
}

test "a reading that repeats a restored one isn't undone by a newer backup" with scenarios {
  stale = each("2026.first", "2026.second")
  with_archive(() => {
    record_series("Lonavala", "2026-01-01", "40")
    older = bytes_of(stale)
    record_series("Lonavala", "2026-01-01", "0")
    newer = bytes_of(stale)
    write_twins("2026", older)

    record_series("Lonavala", "2026-01-01", "40")
    write_file("archive/{stale}", newer)
    status = if stale == "2026.first" { "fallback" } else { "measured" }
    expect rows_of("show --station Lonavala --from 2026-01-01 --to 2026-01-01")
      == ["Lonavala,2026-01-01,{status},40.0"]
  })
}

test "one old file doesn't turn a day that's known to be damaged into a measured one"
    with scenarios {
  stale = each("2026.first", "2026.second")
  with_archive(() => {
    record_series("Lonavala", "2026-01-01", "0")
    backup = bytes_of(stale)
    record_series("Lonavala", "2026-01-01", "40")
    spoil(Twin.all, days_at(:lonavala, "2026-01-01"), garbled)
    expect rain("repair") == "repaired 2026\n"

    write_file("archive/{stale}", backup)
    day = "--station Lonavala --from 2026-01-01 --to 2026-01-01"
    expect rows_of("show {day}") == ["Lonavala,2026-01-01,fallback,0.0"]
    expect rows_of("requests {day}") == ["Lonavala,2026-01-01,2026-01-01,1,fallback"]
  })
}

type FewDays = Int where 0 <= it < 2

table FewAmounts | mm: Str {
  trace          | "T"
  zero           | "0.0"
  one            | "1.0"
  two            | "2.0"
}

type Incident =
  | sent(FewDays, FewAmounts)
  | lost_and_sent(FewDays, FewAmounts, is_wiped: Bool)
  | restored_and_sent(choice: u8)
  | one_cell_garbled(FewDays, Twin)
  | one_file_restored(Twin, choice: u8)

type Incidents = List<Incident> where it.size <= 12

test "while one copy is current, each day has the last reading sent" (incidents: Incidents)
    with scenarios {
  with_archive(() => {
    record_series("Lonavala", "2026-01-01", "9 9")
    var last_sent = ["9.0", "9.0"].map(mm => Text(mm)), backups = List<List<u8>>()
    for incident in incidents {
      backups.push(bytes_of("2026.first"))

      // A repair comes first, so that the other copy is current.
      if incident is :one_cell_garbled(_, _) | :one_file_restored(_, _) { _ = rain("repair") }
      if incident is :lost_and_sent(at, _, is_wiped) {
        damage = if is_wiped { wiped } else { garbled }
        spoil(Twin.all, days_at(:lonavala, "2026-01-0{at + 1}"), damage)
      }

      match incident {
        :sent(at, amount) | :lost_and_sent(at, amount, _) => {
          record_series("Lonavala", "2026-01-0{at + 1}", amount.mm)
          last_sent[at] = amount.mm
        }
        :restored_and_sent(choice) => {
          write_twins("2026", backups[Int(choice) % backups.size])
          record_series("Lonavala", "2026-01-01", "9 9")
          last_sent = ["9.0", "9.0"]
        }
        :one_cell_garbled(at, twin) =>
          spoil([twin], days_at(:lonavala, "2026-01-0{at + 1}"), garbled)
        :one_file_restored(twin, choice) =>
          write_file("archive/2026.{twin.name}", backups[Int(choice) % backups.size])
      }

      rows = rows_of("show --station Lonavala --from 2026-01-01 --to 2026-01-02")
      expect rows.map(row => cells_of(row, 3, 3)) == last_sent
    }
  })
}
