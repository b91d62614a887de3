// Each run of `record` gets a revision for the readings that it stores. The count is kept apart
// from the cells, since a day that has lost both of its cells can't say how far its revisions had
// got, and a backup may still hold any of them.
import crc
import io
import ./folders { Locked }
import ./pair { OutOfRevisions }

const count_name = "revision"
const restarts_name = "restarts"

// Runs that come faster than one a second take the count ahead of the clock. So each time the count
// has to start again, the archive's clock is set forward by this much, for good.
const skip_per_restart = 24h

const start_of_2020 = Moment.from_seconds(1_577_836_800)

// However far ahead the clock is, half of the revisions are left to count with.
const max_from_clock = 1 << 31

// The count never falls behind the clock, which carries it on if its file is lost or out of date.
fn following(last: u32?, now: Moment) -> u32 {
  claim if succeeds { result > (last else 0) } else { last == u32.max_value() }
  claim if succeeds {
    result == Int(last else 0) + 1 or result <= u32.max_value() / 2 + 1
  }

  counted = (last else 0).checked_add(1) else fail OutOfRevisions {}
  max(counted, u32((now - start_of_2020).seconds().clamp(0, max_from_clock)))
}

// With a seed of 0, a file of 0xff bytes would pass, and leave no revision to give out.
fn checksum_of(number: u32) -> u32 { crc.crc32c(1, number.le_bytes()) }

// Each file has its number, which is the last revision or the count of restarts, and then that
// number's CRC-32C.
fn encode(number: u32) -> [u8; 8] {
  claim decode(result) == number

  (u64(number) | (u64(checksum_of(number)) << 32)).le_bytes()
}

fn decode(saved: [u8]) -> u32? {
  number = try saved.le32(0)
  if saved.le32(4) == checksum_of(number) { number } else { none }
}

fn load(folder: Locked, name: Str) -> u32? { decode(try folder.read_if_present(name)) }

// Returns a revision above the last that was given out, once the disk has a note of it.
pub fn reserve(folder: Locked) -> u32 {
  claim if succeeds {
    every Locked.read_if_present(_, name) returned found {
      if name == count_name and found is some(saved) { result > (decode(saved) else 0) }
    }
  }

  claim if succeeds {
    any Locked.save(_, name, saved) returned _ { name == count_name and decode(saved) == result }
  }

  claim before Locked.save(_, target, _) { Locked.read_if_present(name: target) called }

  last = load(folder, count_name)
  var restarts = load(folder, restarts_name) else 0

  // An archive that has lost its count and its years looks just like a new one, so the first run
  // is a restart too.
  if last is none {
    restarts = restarts.checked_add(1) else fail OutOfRevisions {}
    folder.save(restarts_name, encode(restarts))
  }

  revision = following(last, Clock.now() + skip_per_restart * restarts)
  folder.save(count_name, encode(revision))
  revision
}
