// One session across the commands, with input from files as well as from standard input.
import server/scenarios { CommandResult, run_command, write_file }
import ./helpers { rain, refusal, rows_of, with_no_archive }

test "an archive is filled from files, added to, damaged and checked" with scenarios {
  with_no_archive(() => {
    write_file("lists/stations.csv", "station,district\nKarad,Satara\nWai,Satara\nBhor,Pune\n")
    expect rain("register lists/stations.csv") == "3 added, 0 moved, 0 unchanged\n"
    sheet = [
      "\u{feff}Date,mm,Station",
      "2025-12-30,4.5,Karad",
      "2025-12-31,T,Karad",
      "2026-01-02,9,Karad",
      "2026-01-01,12,Wai",
      "2026-01-01,0,Bhor",
      "2026-01-02,0,Karad",
    ]
    write_file("sheet.csv", "{sheet.join("\r\n")}\r\n")
    expect rain("record sheet.csv") == "5 new, 0 corrected, 0 confirmed\n"

    expect rain("register", "station,district\nPatan,Satara\nWai,Pune\nKarad,Satara\n")
      == "1 added, 1 moved, 1 unchanged\n"
    expect rows_of("stations") == ["Karad,Satara", "Wai,Pune", "Bhor,Pune", "Patan,Satara"]
    expect refusal("record", "station,date,mm\nBhor,2026-01-02,3\nKarad,2026-01-01,0")
      .contains("newline")
    expect rows_of("show --from 2026-01-01 --to 2026-01-02 --district Pune --station Karad") == [
      "Karad,2026-01-01,never_reported,",
      "Karad,2026-01-02,measured,0.0",
      "Wai,2026-01-01,measured,12.0",
      "Wai,2026-01-02,never_reported,",
      "Bhor,2026-01-01,measured,0.0",
      "Bhor,2026-01-02,never_reported,",
    ]

    write_file("archive/2025.first", "")
    write_file("archive/2024.first", "x".repeat(16))
    write_file("archive/2024.second", "y".repeat(16))
    expect rows_of("requests --from 2023-12-31 --to 2026-01-03 --station Karad") == [
      "Karad,2023-12-31,2023-12-31,1,never_reported",
      "Karad,2024-01-01,2024-01-01,1,damaged",
      "Karad,2024-01-02,2025-12-29,728,never_reported",
      "Karad,2025-12-30,2025-12-31,2,fallback",
      "Karad,2026-01-01,2026-01-01,1,never_reported",
      "Karad,2026-01-03,2026-01-03,1,never_reported",
    ]
    stdout = """
      year,measured,fallback,never_reported,damaged
      2024,0,0,1463,1
      2025,0,2,1458,0
      2026,3,0,1457,0

      """
    stderr = "rain: repair is needed for 2024, 2025\n"
    expect run_command("archive check") == CommandResult { exit_code: 1, stdout, stderr }
  })
}
