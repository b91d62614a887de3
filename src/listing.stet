// A list of stations to register, and the mistakes in one that would mix up gauges.
import csv
import ./stations { Name, Register, Station }
import ./tables { BadInput, Line }

data Row is csv.Csv { station: Text, district: Text }

pub fn read(file: Path?) -> List<Line<Station>> {
  var list = List<Line<Station>>()
  tables.each_row<Row>(file, (number, take row) => {
    name = read_name(number, "station", row.station)
    district = read_name(number, "district", row.district)
    list.push(Line { number, row: Station { name, district } })
  })

  list
}

fn read_name(line_number: Int, column: Str, text: Str) -> Name {
  Name.of(text) else {
    // A few odd spaces, such as U+2028, are control characters too. They still get their code.
    refuse_odd_space(line_number, column, text)
    fail BadInput.bad_line(line_number, "{column}: {stations.name_rule}")
  }
}

pub fn refuse_mix_ups(list: [Line<Station>], register: Register) {
  // This comes first, since it explains why two districts that look the same differ.
  refuse_new_odd_names(list, register)
  refuse_headers(list, register)
  refuse_two_districts(list)
}

// This isn't a rule of Name, since an archive may have such names already.
fn refuse_new_odd_names(list: [Line<Station>], register: Register) {
  claim succeeds == every line in list {
    (is_plain(line.row.name) or register.districts.has(line.row.name))
      and (is_plain(line.row.district) or register.districts.values().has(line.row.district))
  }

  known_districts = Set.of(register.districts.values())
  for line in list {
    Station { name, district } = line.row
    if not register.districts.has(name) { refuse_odd_space(line.number, "station", name) }
    if not known_districts.has(district) { refuse_odd_space(line.number, "district", district) }
  }
}

// The joiners U+200C and U+200D have no width either, but Indian scripts need them.
fn refuse_odd_space(line_number: Int, column: Str, name: Str) {
  claim succeeds == is_plain(name)

  for c in name.chars {
    if c is '\u{200b}' | '\u{feff}' or (c.is_space() and c > '\u{7f}') {
      code = "U+{Int(c).hex(4).upper_ascii()}"
      fail BadInput.bad_line(
        line_number,
        "{column}: holds {code}, which looks like a space or like nothing",
      )
    }
  }
}

// Lists that are joined together have a header in the middle, and a station can never be removed.
fn refuse_headers(list: [Line<Station>], register: Register) {
  claim succeeds == every line in list {
    not is_heading(line.row.name) or register.districts.has(line.row.name)
  }

  for line in list {
    name = line.row.name
    if ["station", "district"].any(column => name.equals_no_case_ascii(column))
        and not register.districts.has(name) {
      reason = "station: {name} is a column's name, so this line looks like a header"
      fail BadInput.bad_line(line.number, reason)
    }
  }
}

// They'd be two gauges with one name, whose readings would replace each other.
fn refuse_two_districts(list: [Line<Station>]) {
  claim succeeds == every a in list {
    every b in list { a.row.name != b.row.name or a.row.district == b.row.district }
  }

  var districts = Map<Name, Name>()
  for at, line in list {
    invariant every seen in list[..at] { districts.get(seen.row.name) == seen.row.district }
    invariant every name, district in districts {
      any seen in list { seen.row.name == name and seen.row.district == district }
    }

    Station { name, district } = line.row
    earlier = districts.get_or_insert(name, district)
    if earlier != district {
      reason = "the station {name} is listed under both {earlier} and {district}"
      fail BadInput.bad_line(line.number, reason)
    }
  }
}

pub spec fn is_plain(name: Str) -> Bool {
  every c in name.char_list() {
    Int(c) != 0x200b and Int(c) != 0xfeff and (Int(c) < 0x80 or not c.is_space())
  }
}

// The reader would take this for the name of one of a list's columns.
pub spec fn is_heading(name: Str) -> Bool {
  name.equals_no_case_ascii("station") or name.equals_no_case_ascii("district")
}
