// Examples of `spells`. reports_model.tests compares it with a model.
import server/scenarios { write_file }
import ./damage { days_at, garbled, spoil, wiped }
import ./helpers {
  Twin, bytes_of, rain, readings, record_series, refusal, rows_of, with_archive, with_no_archive,
}

test "a spell runs over the new year, and says where no wet day ends it" with scenarios {
  with_archive(() => {
    record_series("Karad", "2025-12-28", "0 9 0 0 0 - 0 2.4 0")
    expect rain("spells --from 2025-12-27 --to 2026-01-05") == """
      station,from,to,shortest,longest,earliest_from,latest_to,open_end,fallback
      Karad,2025-12-28,2025-12-28,1,2,2025-12-27,2025-12-28,before,0
      Karad,2025-12-30,2026-01-01,3,5,2025-12-30,2026-01-03,no,0
      Karad,2026-01-03,2026-01-03,1,5,2025-12-30,2026-01-03,no,0
      Karad,2026-01-05,2026-01-05,1,1,2026-01-05,2026-01-05,after,0

      """
    expect rows_of("spells --from 2026-01-02 --to 2026-01-06 --dry-below 2.5")
      == ["Karad,2026-01-03,2026-01-05,3,8,2025-12-30,2026-01-06,after,0"]
  })
}

test "a week's report has the whole of a drought that began before it" with scenarios {
  with_archive(() => {
    record_series("Karad", "2026-06-09", "8 {"0 ".repeat(24)} 15")
    expect rows_of("spells --from 2026-07-01 --to 2026-07-07")
      == ["Karad,2026-06-10,2026-07-03,24,24,2026-06-10,2026-07-03,no,0"]
  })
}

test "a spell can reach from the first date to the last" with scenarios {
  with_archive(() => {
    dates = ["0000-01-01", "2026-07-01", "9999-12-31"]
    for date in dates { _ = rain("record", readings(["Karad,{date},0"])) }
    for date in dates {
      expect rows_of("spells --from {date} --to {date}")
        == ["Karad,{date},{date},1,3652425,0000-01-01,9999-12-31,both,0"]
    }
  })
}

test "a stretch of zeros in both files isn't a drought" with scenarios {
  with_archive(() => {
    record_series("Lonavala", "2026-01-01", "40 ".repeat(31))
    spoil(Twin.all, days_at(:lonavala, "2026-01-02", 29), wiped)
    expect rows_of("spells --from 2026-01-01 --to 2026-01-31") == []
  })
}

test "a spell says that it rests on a torn correction" with scenarios {
  with_archive(() => {
    record_series("Lonavala", "2026-06-09", "8 {"0 ".repeat(24)} 15")
    uncorrected = bytes_of("2026.second")
    record_series("Lonavala", "2026-06-21", "40")
    write_file("archive/2026.second", uncorrected)
    spoil([:first], days_at(:lonavala, "2026-06-21"), garbled)
    expect rows_of("spells --from {each("2026-06-01", "2026-07-01")} --to 2026-07-31")
      == ["Lonavala,2026-06-10,2026-07-03,24,24,2026-06-10,2026-07-03,no,1"]
  })
}

test "a season's spells, before and after a repair" with scenarios {
  with_no_archive(() => {
    expect rain("register", "station,district\nKarad,Satara\nWai,Satara\nBhor,Pune\nWai,Satara\n")
      == "3 added, 0 moved, 1 unchanged\n"
    record_series("Karad", "2026-06-26", "12 0 - 0 0 0 1.5 0 0 0 - 30")
    record_series("Wai", "2026-06-29", "0 0 0 0")
    record_series("Bhor", "2025-12-27", "5 0 - 0 0 0 0 - 0")
    expect rows_of("spells --from 2026-07-01 --to 2026-07-03") == [
      "Karad,2026-06-29,2026-07-01,3,5,2026-06-27,2026-07-01,no,0",
      "Karad,2026-07-03,2026-07-05,3,4,2026-07-03,2026-07-06,no,0",
      "Wai,2026-06-29,2026-07-02,4,5,2026-06-29,2026-07-03,both,0",
    ]
    expect rows_of("spells --from 2026-07-04 --to 2026-07-04 --dry-below 2.5")
      == ["Karad,2026-06-29,2026-07-05,7,10,2026-06-27,2026-07-06,no,0"]

    write_file("archive/2025.first", "")
    write_file("archive/2024.first", "x".repeat(16))
    write_file("archive/2024.second", "y".repeat(16))
    expect rain("repair") == "repaired 2024, 2025\n"
    expect rows_of("spells --from 2026-01-01 --to 2026-01-02")
      == ["Bhor,2025-12-30,2026-01-02,4,8,2025-12-28,2026-01-04,after,4"]
  })
}

test "--dry-below takes only a number above 0" with scenarios {
  with_archive(() => {
    expect refusal("spells --from 2026-01-02 --to 2026-01-06 --dry-below 0").contains("above 0")
    expect refusal("spells --from 2026-01-01 --to 2026-01-01 --dry-below T")
      .starts_with("--dry-below has to be a number")
  })
}
