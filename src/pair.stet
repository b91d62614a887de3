// Each station has a pair of cells for each day. At rest the two are equal. A change reaches the
// disk in the first before the second is touched, so at most one of them can be torn.
import ./cell { Address, Cell, Reading }
import ./rainfall { Amount }

// What the archive knows about one day at one station. A recorded day may be a fallback.
pub type Day = recorded(Reading) | never_reported | damaged

pub fn Day.amount(self) -> Amount? {
  claim (result is none) == (self is :never_reported | :damaged)
  claim if self is :recorded(reading) { result == reading.amount }

  if self is :recorded(reading) { reading.amount } else { none }
}

// How a day is shown. A recorded day is `measured` unless it's a fallback.
pub type Status = measured | fallback | never_reported | damaged

pub fn Day.status(self) -> Status {
  claim (result is :fallback) == (self is :recorded(reading) and reading.is_fallback)
  claim (result is :never_reported) == (self is :never_reported)
  claim (result is :damaged) == (self is :damaged)

  match self {
    :recorded(reading) => if reading.is_fallback { :fallback } else { :measured }
    :never_reported => :never_reported
    :damaged => :damaged
  }
}

pub data Pair { first: Cell, second: Cell }

pub fn Pair.classify(self, address: Address) -> Day {
  claim never panics

  // A day is recorded exactly if a copy passes its check, and its amount is that copy's.
  claim (result is :recorded(_))
    == (@first.decode(address) is :intact(_) or @second.decode(address) is :intact(_))
  claim if result is :recorded(reading) {
    (@first.decode(address) is :intact(first) and first.amount == reading.amount)
      or (@second.decode(address) is :intact(second) and second.amount == reading.amount)
  }

  claim (result is :never_reported) == (@first == cell.zeros and @second == cell.zeros)

  // The first copy may have held a correction, so its loss doesn't go unmarked.
  claim if result is :recorded(reading) and @first.decode(address) is not :intact(_) {
    reading.is_fallback
  }

  // Of two intact copies that differ, the later revision counts. A tie leaves the day in doubt.
  claim if @first.decode(address) is :intact(first) and @second.decode(address) is :intact(second) {
    (if first.revision > second.revision { result == :recorded(first) })
      and (if first.revision < second.revision { result.amount() == second.amount })
      and (if first.revision == second.revision and first != second {
        result.status() is :fallback
      })
  }

  match (@first.decode(address), @second.decode(address)) {
    (:intact(first), :intact(second)) if first == second or first.revision > second.revision =>
      :recorded(first)
    (_, :intact(second)) => :recorded(Reading { ..second, is_fallback: true })
    // A rebuild found no copy, so this one may have come from a backup since.
    (:intact(first), _) if @second == cell.tombstone =>
      :recorded(Reading { ..first, is_fallback: true })
    (:intact(first), _) => :recorded(first)
    (:blank, :blank) => :never_reported
    else => :damaged
  }
}

// What both of this day's cells hold at rest.
pub fn Day.to_cell(self, address: Address) -> Cell {
  claim Pair { first: result, second: result }.classify(address) == self

  match self {
    :recorded(reading) => cell.encode(reading, address)
    :never_reported => cell.zeros
    :damaged => cell.tombstone
  }
}

pub fn Pair.is_at_rest(self, address: Address) -> Bool {
  @first == @second and @first == @classify(address).to_cell(address)
}

pub data OutOfRevisions {}

pub OutOfRevisions is Shown {
  fn text(self) -> LogLine { "the archive has had as many revisions as a cell can count" }
}

// Returns the day after this amount has been recorded, in the run that has this revision. A
// repeated amount gets that revision too, since a backup may have another amount from in between.
pub fn Day.after_recording(self, amount: Amount, revision: u32) -> Day {
  claim if succeeds {
    result is :recorded(reading) and reading.amount == amount and not reading.is_fallback
  } else {
    self is :recorded(reading) and reading.revision == u32.max_value()
  }

  :recorded(earlier) = self else return :recorded(Reading { amount, revision })

  // The run's revision can be behind the cell's, if the file `revision` was lost or is an old copy,
  // and the clock had gone back or quick runs had taken the count ahead of it.
  next = earlier.revision.checked_add(1) else fail OutOfRevisions {}
  :recorded(Reading { amount, revision: max(revision, next) })
}

// A cell from an earlier run, put back on either side, doesn't undo a recording. That holds
// whatever the day was beforehand, even damaged, wiped or already at that amount.
pub proof fn stale_copy_undoes_nothing(
  day: Day,
  amount: Amount,
  revision: u32,
  updated: Day,
  stale: Cell,
  address: Address,
) {
  require (day.after_recording(amount, revision) == updated) catch _ { false }
  require if stale.decode(address) is :intact(reading) { reading.revision < revision }

  claim Pair { first: stale, second: updated.to_cell(address) }.classify(address).amount() == amount
  claim Pair { first: updated.to_cell(address), second: stale }.classify(address).amount() == amount
}

// Nor does such a cell take a damaged day or a fallback off the list to request again.
pub proof fn stale_copy_settles_no_doubt(day: Day, stale: Cell, address: Address) {
  require day.status() is :damaged | :fallback
  require if day is :recorded(current) and stale.decode(address) is :intact(reading) {
    reading.revision <= current.revision
  }

  spec twin = day.to_cell(address)
  claim Pair { first: stale, second: twin }.classify(address).status() is not :measured
  claim Pair { first: twin, second: stale }.classify(address).status() is not :measured
}

// These are the states that a recording takes a pair through. `torn` is any bytes that fail the
// check.
pub proof fn interrupted_recording_leaves_old_or_new(
  day: Day,
  amount: Amount,
  revision: u32,
  updated: Day,
  torn: Cell,
  address: Address,
) {
  require (day.after_recording(amount, revision) == updated) catch _ { false }
  require torn.decode(address) is not :intact(_)

  claim Pair { first: torn, second: day.to_cell(address) }.classify(address).amount()
    == day.amount()
  claim every second in [day.to_cell(address), torn] {
    left = Pair { first: updated.to_cell(address), second }.classify(address)
    if second == cell.tombstone { left.amount() == amount } else { left == updated }
  }
}

// Whatever is left of one copy, the other keeps the amount, so a trace doesn't become 0.0 or a gap.
pub proof fn lost_copy_changes_no_amount(reading: Reading, lost: Cell, address: Address) {
  require lost.decode(address) is not :intact(_)

  spec kept = cell.encode(reading, address)
  claim Pair { first: lost, second: kept }.classify(address).amount() == reading.amount
  claim Pair { first: kept, second: lost }.classify(address).amount() == reading.amount
}

// A repair also writes the first cell first, and the day reads the same if it stops there.
pub proof fn interrupted_repair_changes_nothing(pair: Pair, address: Address) {
  claim Pair { ..pair, first: pair.classify(address).to_cell(address) }.classify(address)
    == pair.classify(address)
}
