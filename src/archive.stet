// An archive is a folder with two copies of the register, and each year's files. A lock on the
// folder lets in one writer or any number of readers, and the kernel releases it after a crash.
import io
import ./stations { Register, Station }

pub type Problem = no_register | damaged_register

pub Problem is Shown {
  fn text(self) -> LogLine {
    match self {
      :no_register => "this folder isn't an archive, so register its stations first"
      :damaged_register => "no copy of the register of stations is intact"
    }
  }
}

const register_names: List<Text> = ["stations.first", "stations.second"]

fn read_if_present(path: Path) -> List<u8>? {
  io.read(path) catch io.Error { reason: :missing, .. } { return none }
}

// The first copy is saved first, so it's never the older one.
fn load_register(folder: Path) -> Register {
  var problem = Problem.no_register
  for name in register_names {
    saved = read_if_present("{folder}/{name}") else continue
    if Register.decode(saved) is some(loaded) { return loaded }
    problem = :damaged_register
  }

  fail problem
}

fn save_register(folder: Path, register: Register) {
  for name in register_names { io.save("{folder}/{name}", register.encode()) }
}

// Creates the archive if it's new.
pub fn register_stations(folder: Path, list: [Station]) -> List<stations.Change> {
  io.make_folders(folder)
  _lock = io.lock("{folder}/")
  var register = load_register(folder) catch Problem.no_register { Register.new() }
  changes = list.map(station => register.put(station))
  save_register(folder, register)
  changes
}

// An archive that's open for reading. Nothing in it changes until this is dropped.
pub type Archive { folder: Path, pub readonly register: Register, lock: io.Lock }

pub fn open(folder: Path) -> Archive {
  lock = io.lock("{folder}/", shared: true)
  Archive { folder, register: load_register(folder), lock }
}
