// The register of stations. A station's place in it decides where its cells are, so stations are
// never removed or reordered.
import bytes { Bytes }
import cli
import crc
import csv
import ./layout { StationNumber }

pub type Name = Text
  where is_name(it), "can't be blank, have spaces around it or hold a control character"

fn is_name(text: Str) -> Bool {
  not text.is_empty() and text == text.trim() and not text.chars.any(c => c.is_unsafe_to_print())
}

pub data Station { name: Name, district: Name }

pub Station is csv.Csv { name as "station" }

// This is Name's message. Code can't refer to that, so it's taken from a refusal, at build time.
pub const name_rule: Text = refusal_of_blank_name()

fn refusal_of_blank_name() -> Text {
  _ = csv.decode<Station>("station,district\n,Pune\n", ',') catch e {
    if e is csv.RecordError(refusal) { return "{refusal.message}" }
    panic("that's well-formed CSV")
  }

  panic("a name can't be blank")
}

pub type Register {
  pub readonly districts: Map<Name, Name> = Map(),  // Each station's, by its name.
  pub readonly revision: Int = 0,                   // Each station that's added or moved adds one.
}

Register is Bytes { is_saved = true }

pub fn Register.new() -> Register { Register {} }

// This is the station whose cells have this number.
pub spec fn Register.has(self, number: StationNumber, station: Station) -> Bool {
  @districts.entry_list().get(Int(number)) is some(entry)
    and entry.key == station.name
    and entry.value == station.district
}

pub fn Register.all(self) -> List<(StationNumber, Station)> {
  claim result.size == @districts.size
  claim every at, (number, station) in result { Int(number) == at and @has(number, station) }

  var numbered = List<(StationNumber, Station)>()
  for name, district in @districts {
    numbered.push((StationNumber(numbered.size), Station { name, district }))
  }

  numbered
}

// Returns the number and the district of the station with this name.
pub fn Register.find(self, name: Name) -> (StationNumber, Str)? {
  claim (result is none) == not @districts.has(name)
  claim if result is some((number, district)) {
    @districts.get(name) is some(present)
      and district == present
      and @has(number, Station { name, district: present })
  }

  at = try @districts.position(name)
  (StationNumber(at), @districts.value_at(at))
}

// Chooses the stations that are named, and those in the named districts. With no names, it's all.
pub data Filter {
  stations: List<Text>,   // just this station
  districts: List<Text>,  // just this district's stations
}

pub Filter is cli.Cli { stations as "--station NAME", districts as "--district NAME" }

pub spec fn Filter.asks_for(self, station: Station) -> Bool {
  @stations.size + @districts.size == 0
    or @stations.has(station.name)
    or @districts.has(station.district)
}

pub type Unknown = station(Text) | district(Text)

pub Unknown is Shown {
  fn text(self) -> LogLine {
    match self {
      :station(name) => "the station {name} isn't registered"
      :district(name) => "no station is in the district {name}"
    }
  }
}

pub fn Register.select(self, filter: Filter) -> List<(StationNumber, Station)> {
  claim if succeeds {
    result == @all().filter(((_, station)) => filter.asks_for(station))
  }

  if filter.stations.is_empty() and filter.districts.is_empty() { return @all() }

  // A misspelled name mustn't look like a place with nothing to report.
  for name in filter.stations {
    if not @districts.any((known, _) => known == name) { fail Unknown.station(name) }
  }

  for name in filter.districts {
    if not @districts.any((_, known) => known == name) { fail Unknown.district(name) }
  }

  @all().filter(
    ((_, station)) => filter.stations.has(station.name) or filter.districts.has(station.district)
  )
}

pub spec fn in_district(
  list: [(StationNumber, Station)],
  district: Str,
) -> [(StationNumber, Station)] {
  list.filter(((_, station)) => station.district == district)
}

// Returns the stations of each district that's named, or of every district if none is.
pub fn Register.by_district(self, names: [Text]) -> Map<Name, List<(StationNumber, Station)>> {
  claim if succeeds {
    every district, members in result { members == in_district(@all(), district) }
  }

  filter = Filter { stations: [], districts: names }
  chosen = @select(filter)
  groups = chosen.group_by(((_, station)) => station.district)
  prove every district, members in groups { members == in_district(@all(), district) } by {
    filter_keeps_whole_district(@all(), filter, district)
  }

  groups
}

proof fn filter_keeps_whole_district(
  list: [(StationNumber, Station)],
  filter: Filter,
  district: Text,
) {
  require filter.stations.is_empty(), filter.districts.is_empty() or filter.districts.has(district)

  claim in_district(list.filter(((_, station)) => filter.asks_for(station)), district)
    == in_district(list, district)
}

pub type Change = added | moved | unchanged

// Adds a station, or moves a known one to another district.
pub fn Register.put(edit self, station: Station) -> Change {
  // Every station keeps its place, and so its cells.
  claim @districts.keys()[..(old @districts).size] == (old @districts).keys()
  claim @districts.get(station.name) == station.district
  claim every other: Name {
    other == station.name or @districts.get(other) == (old @districts).get(other)
  }

  // A copy from before a change can be told from a copy from after it.
  claim @revision > old @revision or identical(self, old self)

  change: Change = match @districts.get(station.name) {
    none => :added
    some(district) if district != station.district => :moved
    some(_) => return :unchanged
  }

  @districts[station.name] = station.district
  @revision += 1
  change
}

// Chooses between two intact copies. Returns none if neither can have grown from the other.
pub fn newer_of(take first: Register, take second: Register) -> Register? {
  // No station that either copy knows is lost, or given another's cells.
  claim if result is some(chosen) { keeps_places(chosen, first) and keeps_places(chosen, second) }

  // A copy is only set aside if the revisions since then can account for each difference.
  claim if result is some(chosen) { accounts_for(chosen, first) and accounts_for(chosen, second) }

  claim if is_later(first, second) or identical(first, second) { identical(result, some(first)) }
  claim if is_later(second, first) { identical(result, some(second)) }

  // Copies that were saved before there were revisions all have 0.
  is_first_older = (first.revision, first.districts.size) < (second.revision, second.districts.size)
  (older, newer) = if is_first_older { (first, second) } else { (second, first) }
  changes = newer.districts.count((name, district) => older.districts.get(name) != district)
  if older.revision > 0 and changes > newer.revision - older.revision { return none }

  names = newer.districts.keys()
  if names.first_items(older.districts.size) == older.districts.keys() { newer } else { none }
}

pub spec fn keeps_places(later: Register, earlier: Register) -> Bool {
  earlier.districts.keys().is_prefix_of(later.districts.keys())
}

spec fn accounts_for(later: Register, earlier: Register) -> Bool {
  differing = later.districts.count((name, district) => earlier.districts.get(name) != district)
  earlier.revision <= 0 or earlier.revision + differing <= later.revision
}

spec fn is_later(later: Register, earlier: Register) -> Bool {
  later.revision > earlier.revision
    and keeps_places(later, earlier)
    and accounts_for(later, earlier)
}

// The saved form begins with a CRC-32C of the rest.
pub fn Register.encode(self) -> List<u8> {
  body = bytes.encode(self)
  concat([crc.crc32c(0, body).le_bytes(), body])
}

pub fn Register.decode(saved: [u8]) -> Register? {
  checksum = try saved.le32(0)
  if checksum == crc.crc32c(0, saved[4..]) { bytes.try_decode<Register>(saved[4..]) } else { none }
}
