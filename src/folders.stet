// An archive's folder, held open and locked. Its files are reached through the open folder, since
// its path may lead to another archive by now. The lock lets in one writer or any number of
// readers, and the kernel releases it after a crash.
import file_details
import io

pub type Locked { pub readonly files: io.Folder, lock: io.Lock, link_targets: Map<Text, Text> }

pub fn lock_to_read(path: Path) -> Locked {
  lock_open_folder(io.Folder.open_to_read("{path}/"), path, shared: true)
}

pub fn lock_to_edit(path: Path) -> Locked {
  lock_open_folder(io.Folder.open_to_edit("{path}/"), path, shared: false)
}

fn lock_open_folder(take files: io.Folder, path: Path, shared: Bool) -> Locked {
  lock = files.lock(shared: shared)
  link_targets = links_in(files, path)
  Locked { files, lock, link_targets }
}

// Links can only be resolved by path, so this fails if there are any and the path leads elsewhere.
fn links_in(files: io.Folder, path: Path) -> Map<Text, Text> {
  claim never uses files except [files.read]

  var targets = Map<Text, Text>()
  for link in files.list().filter(entry => entry.stat.kind is :link) {
    // One that leads outside or nowhere is left as it is, and stops a command that needs it.
    target = file_details.resolve_inside_text(path, link.name, :follow) catch _ { link.name }
    if not is_still_at(files, path) { fail io.error(path, :changed) }
    targets[link.name] = target
  }

  targets
}

fn is_still_at(files: io.Folder, path: Path) -> Bool {
  files.stat() is some(held) and io.stat(path) is some(found) and held.is_same_file(found)
}

// An open folder follows no link, but one of the archive's files may be a link to another file in
// it. This gives the name to pass to `files`.
pub fn Locked.resolve(self, name: Str) -> Text { @link_targets.get(name) else name }

pub fn Locked.read_if_present(self, name: Str) -> List<u8>? {
  claim if succeeds {
    every io.Folder.read(_, _, _) returned bytes { result == bytes }
  }

  @files.read(@resolve(name)) catch io.Error { reason: :missing, .. } { return none }
}

pub fn Locked.save(self, name: Str, bytes: [u8]) {
  claim if succeeds { io.Folder.save(data: bytes, durable: true) returned _ }

  @files.save(@resolve(name), bytes)
}
