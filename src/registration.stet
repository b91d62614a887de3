// The command `register`.
import io
import ./folders
import ./listing
import ./register_files
import ./stations { Register, Station }
import ./tables { Line }

// Creates the archive if it's new.
pub fn register_stations(path: Path, list: [Line<Station>]) -> List<stations.Change> {
  // Every line of the list is true of the register that's saved.
  claim before register_files.save(_, saved) {
    every line in list { saved.districts.get(line.row.name) == line.row.district }
  }

  // Each name that's saved has no odd space, unless the archive had it already.
  claim before register_files.save(_, saved) {
    every name, district in saved.districts {
      (listing.is_plain(name)
          or any register_files.load(_) returned had { had.districts.has(name) })
        and (listing.is_plain(district)
          or any register_files.load(_) returned had { had.districts.values().has(district) })
    }
  }

  // No header becomes a station, whatever its capitals or the order of its two columns.
  claim before register_files.save(_, saved) {
    every name, _ in saved.districts {
      not listing.is_heading(name)
        or any register_files.load(_) returned had { had.districts.has(name) }
    }
  }

  // A list that's refused leaves no new folder behind.
  if not io.exists(path) { listing.refuse_mix_ups(list, Register.new()) }

  io.make_folders(path)
  folder = folders.lock_to_edit(path)
  var register = register_files.load(folder) catch register_files.Problem.no_register {
    Register.new()
  }

  register_files.refuse_lost_stations(folder, register)
  listing.refuse_mix_ups(list, register)

  changes = list.map(line => register.put(line.row))
  register_files.save(folder, register)
  changes
}
