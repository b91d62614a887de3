import ./cell { Reading }

// A digit is that many millimeters, `T` is a trace, `.` was never reported and `x` is damaged.
fn days_of(sketch: Str) -> List<Day> {
  sketch.bytes.map(symbol => match symbol {
    '.' => Day.never_reported
    'x' => Day.damaged
    'T' => Day.recorded(Reading { amount: :trace, revision: 1 })
    else => Day.recorded(Reading { amount: :mm(Millimeters(symbol - '0')), revision: 1 })
  })
}

fn lengths(sketch: Str, dry_below: Threshold = 0.1) -> List<(Int, Int)> {
  find(days_of(sketch), dry_below).map(spell => (spell.shortest(), spell.longest()))
}

test "a spell between two wet days has one length" { expect lengths("500070") == [(3, 3), (1, 1)] }

test "missing days alone are no spell" { expect lengths(each("", "....", "5.xx.5")) == [] }

test "missing days may lengthen a spell, or join it to the next" {
  expect lengths("5.00x5") == [(2, 4)]
  expect lengths("500.0005.") == [(2, 6), (3, 6)]
}

test "rain at the threshold is wet" { expect lengths("01210", dry_below: 2) == [(2, 2), (2, 2)] }

test "a trace is a dry day, whatever the threshold" {
  expect lengths("5T0T5T.5", dry_below: each(0.1, 5)) == [(3, 3), (1, 2)]
}
