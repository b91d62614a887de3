// The lists that `register` takes and refuses.
import codec
import server/scenarios { check_all_or_nothing, check_concurrent }
import ../stations
import ./helpers {
  rain, record_series, refusal, rows_of, three_stations, with_archive, with_no_archive, write_twins,
}

test "stations are added and moved, and keep their order" with scenarios {
  with_archive(() => {
    input = "district,station\r\nसातारा, Wai\r\n\"Pune, West\",Lonavala\r\nSatara,Karad\r\n"
    expect rain("register", input) == "1 added, 1 moved, 1 unchanged\n"
    expect rain("stations")
      == "station,district\nLonavala,\"Pune, West\"\nBaramati,Pune\nKarad,Satara\nWai,सातारा\n"
  })
}

test "a bad list of stations changes nothing" with scenarios {
  with_archive(() => {
    expect refusal("register", "station,district\nWai,Satara\n,Pune\n")
      == "line 3: station: can't be blank, have spaces around it or hold a control character"
    expect refusal("register", "Wai,Satara\n") == "line 1: the header has no station column"
    expect refusal("register", [0xff, '\n']) == "the input isn't UTF-8"
    expect rain("stations") == three_stations
  })
}

test "a list that gives a station two districts is refused" with scenarios {
  with_archive(() => {
    expect refusal("register", "station,district\nKhed,Pune\nJunnar,Pune\nKhed,Ratnagiri\n")
      == "line 4: the station Khed is listed under both Pune and Ratnagiri"
    expect refusal("register", "station,district\nKarad,Sangli\nKarad,Satara\n")
      == "line 3: the station Karad is listed under both Sangli and Satara"
    expect rain("stations") == three_stations

    expect rain("register", "station,district\nKhed,Pune\nKhed, Pune\n")
      == "1 added, 0 moved, 1 unchanged\n"
    expect rain("register", "station,district\nKhed,Ratnagiri\n")
      == "0 added, 1 moved, 0 unchanged\n"
  })
}

test "a list that's refused creates no archive" with scenarios {
  rows = each("Khed,Pune\nKhed,Ratnagiri", "Wai,Satara\u{a0}", "station,district")
  with_no_archive(() => {
    without_folder = refusal("stations")
    _ = refusal("register", "station,district\n{rows}\n")
    expect refusal("stations") == without_folder
  })
}

// These are Unicode's white space beyond ASCII, and then the two that have no width.
const odd_spaces: List<u32> = [
  0x85, 0xa0, 0x1680, 0x2000, 0x2001, 0x2002, 0x2003, 0x2004, 0x2005, 0x2006, 0x2007, 0x2008,
  0x2009, 0x200a, 0x2028, 0x2029, 0x202f, 0x205f, 0x3000, 0x200b, 0xfeff,
]

test "a new name with an odd space anywhere in it is refused" with scenarios {
  with_archive(() => {
    for code in odd_spaces {
      space = Char.of(code) else panic("that's a character")
      reason = "holds U+{Int(code).hex(4).upper_ascii()}, which looks like a space or like nothing"
      for name in ["{space}Satara", "Sa{space}tara", "Satara{space}"] {
        expect refusal("register", "station,district\nWai,Satara\n\nWai,{name}\n")
          == "line 4: district: {reason}"
        expect refusal("register", "station,district\n{name},Pune\n") == "line 2: station: {reason}"
      }
    }

    expect refusal("register", "station,district\nPatan,Satara\nWai,Satara\u{a0}\n")
      .contains("U+00A0")
    expect rain("stations") == three_stations
  })
}

test "joiners are allowed in a name, and a byte-order mark before the header" with scenarios {
  with_archive(() => {
    row = "वार्\u{200d}या,अक्\u{200c}कलकोट\n"
    _ = rain("register", "\u{feff}station,district\n{row}")
    expect rain("stations") == three_stations + row
  })
}

test "names with odd spaces that an archive already has keep working" with scenarios {
  (bhor, satara) = ("Bhor\u{200b}", "Satara\u{a0}")
  saved = codec.from_hex(
    "ac24ee14826a008eb9644357616948536174617261c2a04742686f72e2808b4450756e6502"
  ) else panic("that's hex")
  with_archive(() => {
    write_twins("stations", saved)
    expect rows_of("stations") == ["Wai,{satara}", "{bhor},Pune"]
    expect rain("register", "station,district\nWai,Satara\nPatan,{satara}\n{bhor},{satara}\n")
      == "1 added, 2 moved, 0 unchanged\n"
    expect refusal("register", "station,district\n{satara},Pune\n").contains("U+00A0")
    expect refusal("register", "station,district\nWai,{bhor}\n").contains("U+200B")

    record_series(bhor, "2026-07-01", "40")
    day = "--from 2026-07-01 --to 2026-07-01"
    expect rows_of("show {day} --station {bhor}") == ["{bhor},2026-07-01,measured,40.0"]
    expect rows_of("totals {day} --district {satara}") == ["{satara},2,40.0,at_least,1,0,1,0"]
  })
}

const like_a_header = "is a column's name, so this line looks like a header"

test "the header of a second list isn't registered" with scenarios {
  with_archive(() => {
    expect refusal("register", "station,district\nPatan,Satara\nstation,district\nBhor,Pune\n")
      == "line 3: station: station {like_a_header}"
    expect refusal("register", "station,district\nWai,Satara\n\n DISTRICT ,STATION\nPune,Bhor\n")
      == "line 4: station: DISTRICT {like_a_header}"
    expect rain("register", "station,district\nStation Road,District\nDistricts,station\n")
      == "2 added, 0 moved, 0 unchanged\n"
  })
}

test "a station with a column's name that an archive already has keeps working" with scenarios {
  var earlier = stations.Register.new()
  _ = earlier.put(stations.Station { name: "station", district: "district" })
  with_archive(() => {
    write_twins("stations", earlier.encode())
    expect rain("register", "station,district\nstation,Pune\n") == "0 added, 1 moved, 0 unchanged\n"
    record_series("station", "2026-07-01", "40")
    expect rows_of("show --from 2026-07-01 --to 2026-07-01") == ["station,2026-07-01,measured,40.0"]
    expect refusal("register", "station,district\nStation,Pune\n")
      == "line 2: station: Station {like_a_header}"
  })
}

test "whatever fails, the register is the old one or the new one" with scenarios {
  with_archive(() => {
    input = "station,district\nWai,Satara\nKarad,Sangli\n"
    check_all_or_nothing("archive register", input: input, reads: ["archive stations"])
  })
}

test "two registrations at once are both kept" with scenarios {
  with_archive(
    () => check_concurrent(
      "archive register",
      "archive register",
      reads: ["archive stations"],
      first_input: "station,district\nWai,Satara\n",
      second_input: "station,district\nBhor,Pune\n",
    )
  )
}
