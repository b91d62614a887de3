// The register of stations. A station's place in it decides where its cells are, so stations are
// never removed or reordered.
import bytes { Bytes }
import cli
import crc
import csv
import ./layout { StationNumber }

pub type Name = Text
  where is_name(it), "can't be blank, have spaces around it or hold a control character"

fn is_name(text: Str) -> Bool {
  not text.is_empty() and text == text.trim() and not text.chars.any(c => c.is_unsafe_to_print())
}

pub data Station { name: Name, district: Name }

pub Station is csv.Csv { name as "station" }

pub type Register { districts: Map<Name, Name> = Map() }  // Each station's, by its name.

Register is Bytes { is_saved = true }

pub fn Register.new() -> Register { Register {} }

pub fn Register.all(self) -> List<(StationNumber, Station)> {
  var numbered = List<(StationNumber, Station)>()
  for name, district in @districts {
    numbered.push((StationNumber(numbered.size), Station { name, district }))
  }

  numbered
}

// Chooses the stations that are named, and those in the named districts. With no names, it's all.
pub data Filter {
  stations: List<Text>,   // just this station
  districts: List<Text>,  // just this district's stations
}

pub Filter is cli.Cli { stations as "--station NAME", districts as "--district NAME" }

pub type Unknown = station(Text) | district(Text)

pub Unknown is Shown {
  fn text(self) -> LogLine {
    match self {
      :station(name) => "the station {name} isn't registered"
      :district(name) => "no station is in the district {name}"
    }
  }
}

pub fn Register.select(self, filter: Filter) -> List<(StationNumber, Station)> {
  if filter.stations.is_empty() and filter.districts.is_empty() { return @all() }

  // A misspelled name mustn't look like a place with nothing to report.
  for name in filter.stations {
    if not @districts.any((known, _) => known == name) { fail Unknown.station(name) }
  }

  for name in filter.districts {
    if not @districts.any((_, known) => known == name) { fail Unknown.district(name) }
  }

  @all().filter(
    ((_, station)) => filter.stations.has(station.name) or filter.districts.has(station.district)
  )
}

pub type Change = added | moved | unchanged

// Adds a station, or moves a known one to another district.
pub fn Register.put(edit self, station: Station) -> Change {
  // Every station keeps its place, and so its cells.
  claim @districts.keys()[..(old @districts).size] == (old @districts).keys()
  claim @districts.get(station.name) == station.district

  change: Change = match @districts.get(station.name) {
    none => :added
    some(district) if district != station.district => :moved
    some(_) => :unchanged
  }

  @districts[station.name] = station.district
  change
}

// The saved form begins with a CRC-32C of the rest.
pub fn Register.encode(self) -> List<u8> {
  body = bytes.encode(self)
  concat([crc.crc32c(0, body).le_bytes(), body])
}

pub fn Register.decode(saved: [u8]) -> Register? {
  checksum = try saved.le32(0)
  if checksum == crc.crc32c(0, saved[4..]) { bytes.try_decode<Register>(saved[4..]) } else { none }
}
