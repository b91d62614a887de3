// Examples of `bulletin`. bulletin_model.tests compares it with a model.
import server/scenarios { write_file }
import ./damage { days_at, garbled, spoil }
import ./helpers { cells_of, rain, record_series, refusal, rows_of, with_archive, with_no_archive }

// Satara has three stations, Pune one and Sangli two, of which Jath never reports.
fn with_monsoon(scene: fn()) {
  with_no_archive(() => {
    list = "Karad,Satara\nBhor,Pune\nWai,Satara\nPatan,Satara\nMiraj,Sangli\nJath,Sangli\n"
    _ = rain("register", "station,district\n{list}")
    record_series("Karad", "2026-06-28", "10 0.1 40 0 0")
    record_series("Wai", "2026-06-28", "20 0.2 - 0 0")
    record_series("Patan", "2026-06-28", "0.1 - - 0 0.1")
    record_series("Bhor", "2026-06-28", "0 0 - 0")
    record_series("Miraj", "2026-06-28", "8 8 0.1 0 0")
    scene()
  })
}

const five_days = "bulletin --from 2026-06-28 --to 2026-07-02"

test "a bulletin adds up the mean reading of each covered day" with scenarios {
  with_monsoon(() => {
    expect rain(five_days) == """
      district,stations,from,to,covered,readings,depth_mm,certainty,normal_mm,departure,category
      Satara,3,2026-06-28,2026-07-02,4,11,10.2,incomplete,,,no_normal
      Pune,1,2026-06-28,2026-07-02,3,3,0.0,incomplete,,,no_record
      Sangli,2,2026-06-28,2026-07-02,5,5,16.1,estimate,,,no_normal

      """
    expect rows_of("{five_days} --district Satara --min-cover 33")
      == ["Satara,3,2026-06-28,2026-07-02,5,12,50.2,estimate,,,no_normal"]
    expect rows_of("{five_days} --district Sangli --min-cover 51")
      == ["Sangli,2,2026-06-28,2026-07-02,0,0,,incomplete,,,no_record"]
  })
}

test "a bulletin is cut into rows that stay inside the period" with scenarios {
  with_monsoon(() => {
    expect rows_of("{five_days} --by month --min-cover 33 --district Satara --district Sangli") == [
      "Satara,3,2026-06-28,2026-06-30,3,6,50.2,estimate,,,no_normal",
      "Satara,3,2026-07-01,2026-07-02,2,6,0.0,exact,,,no_normal",
      "Sangli,2,2026-06-28,2026-06-30,3,3,16.1,estimate,,,no_normal",
      "Sangli,2,2026-07-01,2026-07-02,2,2,0.0,estimate,,,no_normal",
    ]
    expect rows_of("bulletin --from 9999-12-23 --to 9999-12-31 --by week --district Pune") == [
      "Pune,1,9999-12-23,9999-12-29,0,0,,incomplete,,,no_record",
      "Pune,1,9999-12-30,9999-12-31,0,0,,incomplete,,,no_record",
    ]
  })
}

test "a bulletin says no_rain only while every gauge has a true zero" with scenarios {
  with_archive(() => {
    verdict = "bulletin --from 2026-01-01 --to 2026-01-01 --district Pune"
    for station in ["Lonavala", "Baramati"] { record_series(station, "2026-01-01", "0") }
    expect cells_of(rows_of(verdict)[0], 4, 10) == "1,2,0.0,exact,,,no_rain"
    spoil([:first], days_at(:lonavala, "2026-01-01"), garbled)
    expect cells_of(rows_of(verdict)[0], 4, 10) == "1,2,0.0,provisional,,,no_normal"
    spoil([:second], days_at(:lonavala, "2026-01-01"), garbled)
    expect cells_of(rows_of(verdict)[0], 4, 10) == "1,1,0.0,estimate,,,no_normal"
  })
}

test "a trace keeps its own rows from saying no_rain, but not a row whose normal it's in"
    with scenarios {
  with_archive(() => {
    record_series("Lonavala", "2025-01-01", "T 4 T")
    record_series("Lonavala", "2026-01-01", "T 0 0")
    record_series("Baramati", "2026-01-01", "T T 0")
    pune = "bulletin --from 2026-01-01 --to 2026-01-03 --district Pune --normal 2025-2025"
    expect rows_of("{pune} --by day").map(row => cells_of(row, 4, 10)) == [
      "1,2,0.0,exact,0.0,,no_normal",
      "1,2,0.0,exact,4.0,-100,large_deficient",
      "1,2,0.0,exact,0.0,,no_rain",
    ]
    expect cells_of(rows_of(pune)[0], 4, 10) == "3,6,0.0,exact,4.0,-100,large_deficient"

    for station in ["Lonavala", "Baramati"] { record_series(station, "2026-01-01", "0 0") }
    expect cells_of(rows_of(pune)[0], 4, 10) == "3,6,0.0,exact,4.0,-100,no_rain"
  })
}

test "a bulletin names the option that has a bad value" with scenarios {
  with_archive(() => {
    for value in ["0", "101", "-5", "50.5", "50%", "half"] {
      expect refusal("{five_days} --min-cover {value}").contains("--min-cover")
    }

    for years in [
      "2025-2021", "2021", "991-2020", "1991-20200", "+991-2020", "1991-2020-", "1991-",
    ] {
      expect refusal("{five_days} --normal {years}").contains("--normal")
    }

    expect refusal("{five_days} --by year").contains("--by")
    expect refusal("bulletin --from 2026-02-29 --to 2026-03-01").contains("--from")
    expect refusal("bulletin --from 2026-03-02 --to 2026-03-01").contains("--from is after --to")
    expect refusal("{five_days} --station Karad").contains("--station")
    expect refusal("{five_days} --district pune")
      == "--district: no station is in the district pune"
  })
}

fn with_base_years(scene: fn()) {
  with_monsoon(() => {
    record_series("Karad", "2021-06-28", "4 0.5 30 1 4")
    record_series("Karad", "2022-06-28", "6 0.5 30 2 4")
    record_series("Karad", "2023-06-28", "8 0.5 30 3 4")
    record_series("Wai", "2023-06-28", "12")
    record_series("Karad", "2024-06-28", "0 0.5 30 4 4.2")
    record_series("Karad", "2025-07-01", "5")
    for year in 2022..=2025 { record_series("Miraj", "{year}-06-28", "4 4 4 4 4") }
    record_series("Bhor", "2023-02-28", "2")
    record_series("Bhor", "2024-02-28", "4 50")
    scene()
  })
}

test "a bulletin compares the covered days with their normals" with scenarios {
  with_base_years(() => {
    expect rows_of("{five_days} --normal 2021-2025") == [
      "Satara,3,2026-06-28,2026-07-02,4,11,10.2,incomplete,12.6,-19,normal",
      "Pune,1,2026-06-28,2026-07-02,3,3,0.0,incomplete,,,no_record",
      "Sangli,2,2026-06-28,2026-07-02,5,5,16.1,estimate,20.0,-20,deficient",
    ]
    expect rows_of("{five_days} --normal 2021-2025 --by day --district Satara") == [
      "Satara,3,2026-06-28,2026-06-28,1,3,10.0,exact,5.0,100,large_excess",
      "Satara,3,2026-06-29,2026-06-29,1,2,0.2,estimate,0.5,-60,large_deficient",
      "Satara,3,2026-06-30,2026-06-30,0,0,,incomplete,,,no_record",
      "Satara,3,2026-07-01,2026-07-01,1,3,0.0,exact,3.0,-100,no_rain",
      "Satara,3,2026-07-02,2026-07-02,1,3,0.0,exact,4.1,-100,large_deficient",
    ]
  })
}

test "February 29 takes February 28's normal" with scenarios {
  with_base_years(() => {
    options = "--to 2024-02-29 --normal 2023-2024 --district Pune"
    expect rows_of("bulletin --from 2024-02-21 --by week {options}") == [
      "Pune,1,2024-02-21,2024-02-27,0,0,,incomplete,,,no_record",
      "Pune,1,2024-02-28,2024-02-29,2,2,54.0,exact,6.0,800,large_excess",
    ]
    for from in ["2024-02-29", "2023-03-01", "2023-02-28", "2020-01-01"] {
      expect rows_of("bulletin --from {from} --by day {options}").last()
        == "Pune,1,2024-02-29,2024-02-29,1,1,50.0,exact,3.0,1567,large_excess"
    }
  })
}

test "a fallback behind a printed normal makes the row provisional" with scenarios {
  with_base_years(() => {
    write_file("archive/2025.first", "")
    expect rows_of("{five_days} --normal 2021-2025 --by month") == [
      "Satara,3,2026-06-28,2026-06-30,2,5,10.2,incomplete,5.5,,no_record",
      "Satara,3,2026-07-01,2026-07-02,2,6,0.0,provisional,7.1,-100,large_deficient",
      "Pune,1,2026-06-28,2026-06-30,2,2,0.0,incomplete,,,no_record",
      "Pune,1,2026-07-01,2026-07-02,1,1,0.0,incomplete,,,no_record",
      "Sangli,2,2026-06-28,2026-06-30,3,3,16.1,provisional,12.0,34,excess",
      "Sangli,2,2026-07-01,2026-07-02,2,2,0.0,provisional,8.0,-100,large_deficient",
    ]

    // In 2025, Satara only has July 1.
    july = "bulletin --normal 2025-2025 --district Satara --from 2026-07-01"
    expect cells_of(rows_of("{july} --to 2026-07-01")[0], 6, 10)
      == "0.0,provisional,5.0,-100,no_rain"
    expect cells_of(rows_of("{july} --to 2026-07-02")[0], 6, 10) == "0.0,exact,,,no_normal"
  })
}

test "a category goes by the rounded departure" with scenarios {
  with_archive(() => {
    record_series("Karad", "2025-07-01", "{"100 ".repeat(9)} 0")
    record_series("Karad", "2026-07-01", "159.5 159.4 119.5 119.4 99.6 80.6 80.5 40.6 40.5 3")
    options = "--from 2026-07-01 --to 2026-07-10 --by day --normal 2025-2025 --district Satara"
    expect rows_of("bulletin {options}").map(row => cells_of(row, 8, 10)) == [
      "100.0,60,large_excess", "100.0,59,excess", "100.0,20,excess", "100.0,19,normal",
      "100.0,0,normal", "100.0,-19,normal", "100.0,-20,deficient", "100.0,-59,deficient",
      "100.0,-60,large_deficient", "0.0,,no_normal",
    ]
  })
}
