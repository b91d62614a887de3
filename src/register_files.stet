// The two copies of the register that an archive keeps.
import io
import ./folders { Locked }
import ./layout
import ./stations { Register }
import ./year_files { YearFiles }

pub type Problem = no_register | damaged_register | conflicting_registers | outdated_register

pub Problem is Shown {
  fn text(self) -> LogLine {
    match self {
      :no_register => "this folder isn't an archive, so register its stations first"
      :damaged_register => "no copy of the register of stations is intact"
      :conflicting_registers =>
        "stations.first and stations.second disagree, so move the wrong one away and run repair"
      :outdated_register =>
        "there are readings from stations that the register has lost, so restore it first"
    }
  }
}

const names: List<Text> = ["stations.first", "stations.second"]

// A crash can leave the second copy behind the first, and either may have come from a backup.
pub fn load(folder: Locked) -> Register {
  // Saving the result over an intact copy loses none of that copy's stations.
  claim if succeeds {
    every io.Folder.read(_, _, _) returned saved {
      if Register.decode(saved) returns some(intact) { stations.keeps_places(result, intact) }
    }
  }

  // Nor does it undo a later move.
  claim if succeeds {
    every io.Folder.read(_, _, _) returned saved {
      if Register.decode(saved) returns some(intact) { result.revision >= intact.revision }
    }
  }

  claim if succeeds { io.Folder.read.calls.size == 2 }

  first = folder.read_if_present(names[0])
  second = folder.read_if_present(names[1])
  if first is none and second is none { fail Problem.no_register }

  match (Register.decode(first else []), Register.decode(second else [])) {
    (some(a), some(b)) => stations.newer_of(a, b) else fail Problem.conflicting_registers
    (some(only), none) | (none, some(only)) => only
    (none, none) => fail Problem.damaged_register
  }
}

pub fn save(folder: Locked, register: Register) {
  for name in names { folder.save(name, register.encode()) }
}

// The register has been loaded, so one copy is intact. An earlier version may have saved it in
// other bytes than this one would, so the copies are compared with each other.
pub fn is_saved_twice(folder: Locked) -> Bool {
  copies = names.map(name => folder.read_if_present(name))
  copies[0] == copies[1]
}

// Stations are lost if the register was deleted, or only an old backup of it is left. A new station
// would then be given another's cells, and a report that leaves a gauge out would look complete.
pub fn refuse_lost_stations(folder: Locked, register: Register) {
  end = register.districts.size * layout.cells_per_station
  for year in year_files.years_in(folder) {
    if (YearFiles { folder, year }).reader().has_reading_from(end) {
      fail Problem.outdated_register
    }
  }
}
