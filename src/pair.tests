const address: Address = 7
const earlier = Reading { amount: :mm(0), revision: 1 }
const later = Reading { amount: :mm(12.5), revision: 2 }
const garbage = Cell { body: 123, checksum: 456 }

fn classify(first: Cell, second: Cell) -> Day { Pair { first, second }.classify(address) }
fn holding(reading: Reading) -> Cell { cell.encode(reading, address) }

test "without an intact copy there's no reading" {
  expect classify(cell.zeros, cell.zeros) == :never_reported
  expect classify(garbage, each(cell.zeros, garbage)) == :damaged
  expect classify(cell.zeros, garbage) == :damaged
}

test "a torn correction falls back to the earlier copy" {
  expect classify(each(cell.zeros, garbage), holding(earlier))
    == :recorded(Reading { ..earlier, is_fallback: true })
}

test "a correction stands once its first copy is whole" {
  second = each(holding(earlier), garbage, cell.zeros, holding(later))
  expect classify(holding(later), second) == :recorded(later)
}

test "a stale first copy, as from an old backup, doesn't undo a correction" {
  expect classify(holding(earlier), holding(later))
    == :recorded(Reading { ..later, is_fallback: true })
}

test "a stale copy doesn't hide that a correction may have been lost" {
  doubted = Reading { ..earlier, is_fallback: true }
  expect classify(holding(earlier), holding(doubted)) == :recorded(doubted)
  expect classify(holding(doubted), holding(earlier)) == :recorded(doubted)
}

test "a recording fills a gap, corrects a reading or confirms a fallback" {
  expect each(Day.never_reported, Day.damaged).after_recording(:mm(0), 1) == :recorded(earlier)
  expect Day.recorded(earlier).after_recording(:mm(0), 1)
    == :recorded(Reading { amount: :mm(0), revision: 2 })
  expect Day.recorded(earlier).after_recording(:mm(12.5), 1) == :recorded(later)
  expect Day.recorded(Reading { ..earlier, is_fallback: true }).after_recording(:mm(0), 1)
    == :recorded(Reading { amount: :mm(0), revision: 2 })
}

test "a recording has its run's revision" {
  day = each(Day.never_reported, Day.damaged, Day.recorded(earlier))
  expect day.after_recording(:mm(40), 9) == :recorded(Reading { amount: :mm(40), revision: 9 })
}

test "a revision doesn't wrap around" {
  last = Reading { amount: :mm(0), revision: u32.max_value() }
  expect Day.recorded(last).after_recording(:mm(1), 1) fails OutOfRevisions {}
}
