// The command `repair`, and finding what it has to do, which `check` asks too.
import time { Year }
import ./folders { Locked }
import ./register_files
import ./year_files { YearFiles }

pub type Part = register | year(Year)

pub Part is Shown {
  fn text(self) -> Text {
    match self {
      :register => "the register"
      :year(year) => "{year}"
    }
  }
}

pub fn parts_to_repair(folder: Locked) -> List<Part> {
  var parts = List<Part>()
  if not register_files.is_saved_twice(folder) { parts.push(:register) }
  for year in year_files.years_in(folder) {
    if (YearFiles { folder, year }).needs_repair() { parts.push(:year(year)) }
  }

  parts
}

// Gives everything two equal copies again, and returns the parts that needed it.
pub fn repair(path: Path) -> List<Part> {
  claim never uses files except [
    files.read,
    folders.lock_to_edit,
    register_files.save,
    YearFiles.repair,
  ]

  folder = folders.lock_to_edit(path)
  register = register_files.load(folder)
  register_files.refuse_lost_stations(folder, register)

  parts = parts_to_repair(folder)
  for part in parts {
    match part {
      :register => register_files.save(folder, register)
      :year(year) => YearFiles { folder, year }.repair()
    }
  }

  parts
}
