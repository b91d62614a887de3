// The sheets that `record` takes and refuses, and the rules for CSV that `register` shares.
import server/scenarios
import ./helpers { rain, readings, record_series, refusal, rows_of, with_archive, with_no_archive }

test "readings may come late, out of order or corrected" with scenarios {
  with_archive(() => {
    expect rain("record", readings(["Karad,2025-01-01,0", "Karad,2025-01-02,31"]))
      == "2 new, 0 corrected, 0 confirmed\n"
    late = [
      "Karad,2024-12-31,9", "Karad,2025-01-02,3.1", "Karad,2025-01-01,0.0", "Karad,2024-12-31,8",
    ]
    expect rain("record", readings(late)) == "1 new, 1 corrected, 1 confirmed\n"
    expect rain("show --station Karad --from 2024-12-30 --to 2025-01-02") == """
      station,date,status,mm
      Karad,2024-12-30,never_reported,
      Karad,2024-12-31,measured,8.0
      Karad,2025-01-01,measured,0.0
      Karad,2025-01-02,measured,3.1

      """
  })
}

test "the first and last dates and the largest reading fit" with scenarios {
  with_archive(
    () => for date in ["0000-01-01", "9999-12-31"] {
      _ = rain("record", readings(["Karad,{date},6553.5"]))
      expect rows_of("show --district Satara --from {date} --to {date}")
        == ["Karad,{date},measured,6553.5"]
    }
  )
}

test "one bad reading stops them all" with scenarios {
  with_archive(() => {
    for mm in ["", "-99.9", "-0.1", "6553.6", "0.04", "T0", "NaN", "1e-9", "0,5", "\"0"] {
      message = refusal("record", readings(["Karad,2026-01-01,1", "Karad,2026-01-02,{mm}"]))
      expect message.starts_with("line 3: ")
    }

    expect refusal("record", readings(["Karad,2026-02-29,1"])).starts_with("line 2: date: ")
    expect refusal("record", readings(["Karad,2026-01-01,1", "Wai,2026-01-01,1"]))
      == "the station Wai isn't registered"
    expect refusal("record", "station,date,mm\nKarad,2026-01-01,0")
      == "line 2: no newline at the end, so it may have been cut short"
    expect rows_of("show --station Karad --from 2026-01-01 --to 2026-01-01")
      == ["Karad,2026-01-01,never_reported,"]
  })
}

test "a trace is taken however it's spelled, and shown as T" with scenarios {
  with_archive(() => {
    _ = rain("record", readings(["Karad,2026-01-01,T"]))
    for mark in ["T", "t", "Tr", "tR", "trace", "TRACE", "tRaCe", "  T", "Tr\t", "\" trace \""] {
      expect rain("record", readings(["Karad,2026-01-01,{mark}"]))
        == "0 new, 0 corrected, 1 confirmed\n"
      expect rows_of("show --station Karad --from 2026-01-01 --to 2026-01-01")
        == ["Karad,2026-01-01,measured,T"]
    }
  })
}

test "what's neither a trace nor a reading is refused, with the reason" with scenarios {
  not_a_number = "must be a number with at most 1 decimal places"
  with_archive(() => {
    for mm in ["T0", "0T", "-T", "T.", "TT", "T r", "Tra", "traces", "T\u{a0}", "1e1", "1.5E+1"] {
      expect refusal("record", readings(["Karad,2026-01-01,{mm}"])) == "line 2: mm: {not_a_number}"
    }

    expect refusal("record", readings(["Karad,2026-01-01, "]))
      == "line 2: mm: is empty, but {not_a_number}"
    expect refusal("record", readings(["Karad,2026-01-01,-99.9"]))
      == "line 2: mm: must be 0 to 6553.5"
  })
}

test "a trace is corrected like any reading, and counts as 0.0 in the reports" with scenarios {
  with_no_archive(() => {
    _ = rain("register", "station,district\nKarad,Satara\nWai,Satara\n")
    sheet = [
      "Karad,2026-07-01,12",
      "Karad,2026-07-02,T",
      "Karad,2026-07-03,0",
      "Karad,2026-07-04,7.5",
      "Wai,2026-07-01,tr",
      "Wai,2026-07-02,0.5",
      "Wai,2026-07-03, Trace ",
      "Wai,2026-07-04,t",
      "Karad,2025-07-01,5",
      "Karad,2025-07-02,TR",
    ]
    expect rain("record", readings(sheet)) == "10 new, 0 corrected, 0 confirmed\n"
    late = ["Karad,2026-07-03,Tr", "Wai,2026-07-01,TRACE", "Wai,2026-07-03,3.1", "Wai,2026-07-04,0"]
    expect rain("record", readings(late)) == "0 new, 3 corrected, 1 confirmed\n"
    expect refusal("record", readings(["Karad,2026-07-05,T", "Wai,2026-07-05,T0"]))
      .starts_with("line 3: ")
    expect rain("show --from 2026-07-01 --to 2026-07-05") == """
      station,date,status,mm
      Karad,2026-07-01,measured,12.0
      Karad,2026-07-02,measured,T
      Karad,2026-07-03,measured,T
      Karad,2026-07-04,measured,7.5
      Karad,2026-07-05,never_reported,
      Wai,2026-07-01,measured,T
      Wai,2026-07-02,measured,0.5
      Wai,2026-07-03,measured,3.1
      Wai,2026-07-04,measured,0.0
      Wai,2026-07-05,never_reported,

      """

    days = "--from 2026-07-01 --to 2026-07-04"
    expect rows_of("spells {days}") == [
      "Karad,2026-07-02,2026-07-03,2,2,2026-07-02,2026-07-03,no,0",
      "Wai,2026-07-01,2026-07-01,1,1,2026-07-01,2026-07-01,before,0",
      "Wai,2026-07-04,2026-07-04,1,1,2026-07-04,2026-07-04,after,0",
    ]
    expect rows_of("totals {days}") == ["Satara,2,23.1,exact,8,0,0,0"]
    expect rows_of("requests {days}") == []
    expect rows_of("bulletin {days} --by day --normal 2025-2025") == [
      "Satara,2,2026-07-01,2026-07-01,1,2,6.0,exact,5.0,20,excess",
      "Satara,2,2026-07-02,2026-07-02,1,2,0.3,exact,0.0,,no_normal",
      "Satara,2,2026-07-03,2026-07-03,1,2,1.6,exact,,,no_normal",
      "Satara,2,2026-07-04,2026-07-04,1,2,3.8,exact,,,no_normal",
    ]
  })
}

test "a reading from another district's gauge is refused, even if it's replaced" with scenarios {
  (ours, theirs) = ("Karad,Satara,2026-07-01,40\n", "Karad,Bidar,2026-07-01,0\n")
  with_archive(() => {
    reason = "the station Karad is registered in Satara, and not in Bidar"
    header = "station,district,date,mm\n"
    expect refusal("record", header + ours + theirs) == "line 3: {reason}"
    expect refusal("record", header + theirs + ours) == "line 2: {reason}"
  })
}

test "a reading's district has to be exactly the present one, or blank" with scenarios {
  with_archive(() => {
    _ = rain("register", "station,district\nKarad,Sangli\n")
    sheet = "mm,station,date, District \n40,Karad,2026-07-01,"
    for district in ["Satara", "Pune", "sangli", "Sangli\u{a0}", "Sang li", "Sang", "\u{a0}"] {
      expect refusal("record", "{sheet}{district}\n")
        .starts_with("line 2: the station Karad is registered in Sangli, and not in ")
    }

    for at, district in ["Sangli", " Sangli\t", "\" Sangli\"", "", "  ", "\"\""] {
      expect rain("record", "{sheet}{district}\n")
        == "{Int(at == 0)} new, 0 corrected, {Int(at > 0)} confirmed\n"
    }

    expect refusal("record", "{sheet}\n0,Wai,2026-07-01,Satara\n")
      == "the station Wai isn't registered"
  })
}

test "an unknown station is named before any wrong district, and then the first of those"
    with scenarios {
  sheet = "station,district,date,mm\nKarad,Bidar,2026-07-01,0\nBaramati,Satara,2026-07-01,0\n"
  with_archive(() => {
    expect refusal("record", "{sheet}Wai,Satara,2026-07-01,0\n")
      == "the station Wai isn't registered"
    expect refusal("record", sheet).starts_with("line 2: the station Karad ")
  })
}

const open_quote = "a quote isn't closed on this line, and no cell may hold a line break"

test "ditto marks don't swallow a line" with scenarios {
  with_archive(() => {
    record_series("Baramati", "2026-07-01", "0")
    sheet = "station,date,mm,remarks\nKarad,2026-07-01,40,\"\nBaramati,2026-07-01,35,\"\n"
    expect refusal("record", sheet) == "line 2: {open_quote}"
    expect refusal("register", "station,district,remarks\nMan,Satara,\"\nKhed,Pune,\"\n")
      == "line 2: {open_quote}"
    expect refusal("record", "station,date,mm,\"\nKarad,2026-07-01,40,\"\n")
      == "line 1: {open_quote}"
  })
}

test "sheets with remarks and districts are taken whole or not at all" with scenarios {
  with_no_archive(() => {
    expect rain(
      "register",
      """
        station,district,remarks
        Karad,Satara,"by the school, east side"
        Wai,Satara,
        Station Road,Pune,"5"" funnel"

        """,
    ) == "3 added, 0 moved, 0 unchanged\n"
    sheet = [
      "station, District ,date,mm,remarks",
      "Karad, Satara ,2026-07-01,40,\"heavy, with wind\"",
      "Wai,,2026-07-01,0,\"\"\"\"",
      "Station Road,Pune,2026-07-01,T,\n",
    ]
    expect rain("record", sheet.join("\n")) == "3 new, 0 corrected, 0 confirmed\n"

    dittos = "Karad,2026-07-02,7,late\nKarad,2026-07-01,41,\"\nWai,2026-07-01,35,\"\n"
    namesake = "Wai,Satara,2026-07-02,3\nKarad,Bidar,2026-07-01,0\nKarad,Satara,2026-07-01,42\n"
    turned = "Patan,Satara\nKoregaon,Satara\nDISTRICT,STATION\nPune,Bhor\n"
    expect refusal("record", "station,date,mm,remarks\n{dittos}").starts_with("line 3: ")
    expect refusal("record", "station,district,date,mm\n{namesake}").starts_with("line 3: ")
    expect refusal("register", "station,district\n{turned}").starts_with("line 4: ")
    expect rows_of("show --from 2026-07-01 --to 2026-07-02") == [
      "Karad,2026-07-01,measured,40.0",
      "Karad,2026-07-02,never_reported,",
      "Wai,2026-07-01,measured,0.0",
      "Wai,2026-07-02,never_reported,",
      "Station Road,2026-07-01,measured,T",
      "Station Road,2026-07-02,never_reported,",
    ]
  })
}
