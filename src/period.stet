import cli
import time { Date, Year }

pub data Period {
  from: Date,  // the first day, as 2026-06-01
  to: Date,    // the last day
} where from <= to, "--from is after --to"

pub Period is cli.Cli { from as "--from DATE", to as "--to DATE" }

pub fn Period.size(self) -> Size {
  claim result == @offset_of(@to) + 1

  time.days_between(@from, @to) + 1
}

// How many days into the period a date is.
pub spec fn Period.offset_of(self, date: Date) -> Int { date.day_number() - @from.day_number() }

pub spec fn Period.has(self, date: Date) -> Bool { 0 <= @offset_of(date) <= @offset_of(@to) }

pub fn Period.date_at(self, offset: Size) -> Date {
  require offset < @size()
  claim @offset_of(result) == offset

  Date.from_day_number(@from.day_number() + offset)
}

// A year is written with just four digits, in an option and in a file's name.
pub fn read_year(digits: Str) -> Year? {
  if digits.size == 4 { Year.of(try digits.parse_digits(10)) } else { none }
}

pub fn whole_year(year: Year) -> Period {
  Period { from: Date { year, month: 1, day: 1 }, to: Date { year, month: 12, day: 31 } }
}

// Cuts the period at each new year.
pub fn Period.by_year(self) -> List<Period> {
  claim result.size > 0 and result[0].from == @from and result[result.size - 1].to == @to
  claim every at in 1..result.size {
    @offset_of(result[at].from) == @offset_of(result[at - 1].to) + 1
  }

  claim every part in result { part.from.year == part.to.year }

  var parts = List<Period>()
  for year in @from.year..=@to.year {
    whole = whole_year(year)
    parts.push(Period { from: max(@from, whole.from), to: min(@to, whole.to) })
  }

  parts
}

pub type Step = day | week | month

// Weeks start on the period's first day, and months are the calendar's. With no step, it stays
// whole.
pub fn Period.cut(self, step: Step?) -> List<Period> {
  claim @is_cut_into(result)

  var parts = List<Period>(), start: Size = 0
  while start < @size() {
    invariant @begins_with(parts, start)

    from = @date_at(start)
    length = match step {
      none => @size()
      some(:day) => 1
      some(:week) => 7
      some(:month) => time.days_in_month(from.year, from.month) - from.day + 1
    }

    start = min(start + length, @size())
    parts.push(Period { from, to: @date_at(start - 1) })
  }

  parts
}

// The parts have each day of the period once, in order.
pub spec fn Period.is_cut_into(self, parts: [Period]) -> Bool {
  @begins_with(parts, @offset_of(@to) + 1)
}

// The parts have each of its first `count` days once, in order.
pub spec fn Period.begins_with(self, parts: [Period], count: Int) -> Bool {
  count == @days_in(parts) and every at, part in parts {
    @offset_of(part.from) == @days_in(parts[..at]) and @has(part.from) and @has(part.to)
  }
}

// How many days into the period the last of these parts ends.
pub spec fn Period.days_in(self, parts: [Period]) -> Int {
  if parts.last() is some(last) { @offset_of(last.to) + 1 } else { 0 }
}

// How many days after 0000-01-01 a date is.
pub spec fn position_of(date: Date) -> Int { date.day_number() + 719_528 }

pub spec fn is_in_years(years: [Year], position: Int) -> Bool {
  any year in years {
    position_of(whole_year(year).from) <= position <= position_of(whole_year(year).to)
  }
}

pub type Side = before | after

// This is 1 for the day beside `edge`, and negative on the other side.
pub spec fn Side.distance(self, edge: Int, at: Int) -> Int {
  if self is :before { edge - at } else { at - edge }
}

// Returns the days on this side of `edge`, in the nearest of these years that has any.
pub fn next_part(years: [Year], edge: Date, side: Side) -> Period? {
  claim if result is some(part) {
    if side is :before { part.to < edge } else { edge < part.from }
  }

  // No day of these years is passed over.
  claim every at: Int {
    if is_in_years(years, at) and side.distance(position_of(edge), at) > 0 {
      result is some(part)
        and if side is :before { at <= position_of(part.to) } else { at >= position_of(part.from) }
    }
  }

  match side {
    :before => {
      previous = try edge.plus_days(-1)
      whole = whole_year(try years.filter(year => year <= previous.year).max())
      Period { from: whole.from, to: min(previous, whole.to) }
    }
    :after => {
      next = try edge.plus_days(1)
      whole = whole_year(try years.filter(year => year >= next.year).min())
      Period { from: max(next, whole.from), to: whole.to }
    }
  }
}

test "the parts have each day of the period once, in order" (from: Date, length: u8) {
  to = from.plus_days(5 * Int(length)) else return
  parts = Period { from, to }.by_year()
  expect parts.flat_map(part => part.from.through(part.to)) == from.through(to)
  expect parts.all(part => part.from.year == part.to.year)
}

test "a period is cut into days, weeks from its start, or calendar months" (
  from: Date,
  length: u8,
) {
  span = Period { from, to: from.plus_days(length) else return }
  dates = from.through(span.to)
  expect span.cut(none) == [span]
  for step in Step.all {
    groups = dates.group_by(date => match step {
      :day => date.day_number()
      :week => time.days_between(from, date) / 7
      :month => 12 * date.year + date.month
    })

    expect span.cut(step).map(part => part.from.through(part.to)) == groups.values()
  }
}
