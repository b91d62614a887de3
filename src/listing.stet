// A list of stations to register, and the mistakes in one that would mix up gauges.
import ./stations { Name, Station }
import ./tables { BadInput }

pub data Entry { line: Int, station: Station }

pub fn read(file: Path?) -> List<Entry> {
  var list = List<Entry>()
  tables.each_row<Station>(file, (line, take station) => list.push(Entry { line, station }))
  list
}

// They'd be two gauges with one name, whose readings would replace each other.
pub fn refuse_two_districts(list: [Entry]) {
  claim succeeds == every a in list {
    every b in list {
      a.station.name != b.station.name or a.station.district == b.station.district
    }
  }

  var districts = Map<Name, Name>()
  for at, entry in list {
    invariant every seen in list[..at] { districts.get(seen.station.name) == seen.station.district }
    invariant every name, district in districts {
      any seen in list {
        seen.station.name == name and seen.station.district == district
      }
    }

    Station { name, district } = entry.station
    earlier = districts.get_or_insert(name, district)
    if earlier != district {
      reason = "the station {name} is listed under both {earlier} and {district}"
      fail BadInput.bad_line(entry.line, reason)
    }
  }
}

pub spec fn is_plain(name: Str) -> Bool {
  every c in name.char_list() {
    Int(c) != 0x200b and Int(c) != 0xfeff and (Int(c) < 0x80 or not c.is_space())
  }
}
