import system { FakeDisk }
import tasks

with Fs, Disk, FileInfo, FileControl = FakeDisk.new()

test "revisions rise whatever the clock says" {
  expect following(none, start_of_2020 + 90s) == 90
  expect following(90, each(Moment.epoch(), start_of_2020 + 90s)) == 91

  far_ahead = start_of_2020 + 24h * 1_000_000
  expect following(90, far_ahead) == 2_147_483_648
  expect following(2_147_483_648, far_ahead) == 2_147_483_649
  expect following(u32.max_value(), far_ahead) fails OutOfRevisions {}
}

test "a count that's changed, cut short or zeroed isn't believed" (number: u32) {
  saved = encode(number)
  for at in 0..saved.size {
    var changed = copy saved
    changed[at] ^= 1
    expect decode(changed) is none and decode(saved[..at]) is none
  }

  expect decode([u8(0); 8]) is none and decode([u8(0xff); 8]) is none
}

// Makes these runs in no time, and expects each to be above the last. Returns the highest revision.
fn quick_runs(count: Int, after: u32) -> u32 {
  folder = folders.lock_to_edit(".")
  var last = after
  for _ in 0..count {
    revision = reserve(folder)
    expect revision > last
    last = revision
  }

  last
}

type FewRuns = Int where 1 <= it <= 20
type Event = runs(FewRuns) | pause(seconds: u16) | count_removed | count_garbled(List<u8>)

test "revisions keep rising, however often the count is lost" (events: List<Event>) {
  var last: u32 = 0
  for event in events {
    match event {
      :runs(count) => last = quick_runs(count, last)
      :pause(seconds) => _ = tasks.sleep(Duration.from_seconds(seconds))
      :count_removed => io.remove("revision")
      :count_garbled(bytes) => io.save("revision", concat(["rot", bytes]))
    }
  }

  _ = quick_runs(1, last)
}

test "revisions keep rising if the count is lost after ten thousand runs in no time" {
  last = quick_runs(10_000, 0)
  io.remove("revision")
  _ = quick_runs(1, last)
}

test "revisions keep rising if an earlier build's count is lost that far ahead of the clock" {
  last = u32((Clock.now() - start_of_2020).seconds() + 10_000)
  _ = quick_runs(1, last)
}
