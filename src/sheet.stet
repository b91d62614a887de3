// A sheet of readings to record, and the mistakes in one that would mix up gauges.
import csv
import time { Date, Year }
import ./layout { CellIndex }
import ./rainfall { Amount }
import ./stations { Name, Register }
import ./tables { BadInput, Line }

pub data Row { station: Name, district: Text?, date: Date, mm: Amount }

Row is csv.Csv

pub fn read(file: Path?) -> List<Line<Row>> {
  var lines = List<Line<Row>>()
  tables.each_row<Row>(file, ["district"], (number, take row) => lines.push(Line { number, row }))
  lines
}

// Returns the amount for each cell of each year. The last line for any station and day counts.
pub fn place(lines: [Line<Row>], register: Register) -> Map<Year, Map<CellIndex, Amount>> {
  claim succeeds == (has_known_stations(lines, register) and has_true_districts(lines, register))

  var by_year = Map<Year, Map<CellIndex, Amount>>(), wrong_district: BadInput? = none
  for line in lines {
    Row { station, district, date, mm } = line.row
    (number, present) = register.find(station) else fail stations.Unknown.station(station)

    // Such a line is from another gauge with the same name, whose reading would replace this one's.
    if wrong_district is none and district is some(given) and given != present {
      reason = "the station {station} is registered in {present}, and not in {given}"
      wrong_district = BadInput.bad_line(line.number, reason)
    }

    by_year.get_or_insert(date.year, Map())[layout.index_of(number, date)] = mm
  }

  // This waits for the last line, since an unknown station on any line is the failure to give.
  if wrong_district is some(refusal) { fail refusal }
  by_year
}

spec fn has_known_stations(lines: [Line<Row>], register: Register) -> Bool {
  every line in lines { register.districts.has(line.row.station) }
}

pub spec fn has_true_districts(lines: [Line<Row>], register: Register) -> Bool {
  every line in lines {
    if line.row.district is some(given) { register.districts.get(line.row.station) == given }
  }
}
