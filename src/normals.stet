// A date's normal is the mean of a district's depths on that month and day of the base years.
import time { Date, Year }
import ./archive { Archive }
import ./layout { StationNumber }
import ./period { Period, position_of }
import ./rainfall { Millimeters }
import ./rounding { rounded }
import ./stations { Station }
import ./tally { Tally }

pub data BaseYears { first: Year, last: Year } where first <= last

pub BaseYears is Shown, FromText {
  misfit = "must be two years of four digits, in order, such as 1991-2020"

  fn text(self) -> Text { "{@first.zero_pad(4)}-{@last.zero_pad(4)}" }

  fn read(text: Str) -> BaseYears? {
    (before, after) = text.cut('-')
    (first, last) = (try period.read_year(before), try period.read_year(try after))
    if first <= last { BaseYears { first, last } } else { none }
  }
}

pub data Normal { depth: Millimeters, has_fallback: Bool }

// One date's depths, in those of the base years so far that have a reading.
data Sample { total: Millimeters = 0, years: Size = 0, has_fallback: Bool = false }

fn Sample.plus(self, day: Tally) -> Sample {
  depth = day.depth() else return self
  Sample {
    total: @total + depth,
    years: @years + 1,
    has_fallback: @has_fallback or day.fallback > 0,
  }
}

fn Sample.normal(self, base: BaseYears) -> Normal? {
  if 5 * @years < 4 * (base.last - base.first + 1) { return none }
  Normal { depth: rounding.mean(@total, @years), has_fallback: @has_fallback }
}

// February 29 takes February 28's normal, even from a base year that has both.
fn counterpart(date: Date, year: Year) -> Date {
  Date { year, month: date.month, day: if date.month == 2 { min(date.day, 28) } else { date.day } }
}

const leap_year = 2000

// Returns the normal of each day of the period, in order.
pub fn of_each_day(
  source: Archive,
  members: [(StationNumber, Station)],
  base: BaseYears,
  span: Period,
) -> List<Normal?> {
  claim if succeeds { result.size == span.offset_of(span.to) + 1 }
  claim every history: List<Tally>, date: Date {
    if succeeds and is_history(history, members) and span.has(date) {
      is_normal(result[span.offset_of(date)], history, date, base)
    }
  }

  // However many years the period has, the base years are only read once.
  if span.size() > 366 {
    whole = period.whole_year(leap_year)
    calendar = in_one_year(source, members, base, whole)
    return span.from.through(span.to).map(date => {
      calendar[time.days_between(whole.from, counterpart(date, leap_year))]
    })
  }

  var found = List<Normal?>()
  parts = span.by_year()
  for at, part in parts {
    invariant found.size == if at == 0 { 0 } else { span.offset_of(parts[at - 1].to) + 1 }
    invariant every history: List<Tally>, date: Date {
      if is_history(history, members) and 0 <= span.offset_of(date) < found.size {
        is_normal(found[span.offset_of(date)], history, date, base)
      }
    }

    found.append(in_one_year(source, members, base, part))
  }

  found
}

// Only these months and days of the base years are read, which keeps a season's bulletin quick.
fn in_one_year(
  source: Archive,
  members: [(StationNumber, Station)],
  base: BaseYears,
  span: Period,
) -> List<Normal?> {
  require span.from.year == span.to.year
  claim if succeeds { result.size == span.offset_of(span.to) + 1 }
  claim every history: List<Tally>, date: Date {
    if succeeds and is_history(history, members) and span.has(date) {
      is_normal(result[span.offset_of(date)], history, date, base)
    }
  }

  dates = span.from.through(span.to)
  var samples = List.filled(dates.size, Sample {})
  for year in base.first..base.last + 1 {
    invariant samples.size == dates.size
    invariant every history: List<Tally> {
      if is_history(history, members) {
        every at, date in dates {
          samples[at].sums_up(with_readings(history, date.month, day_for(date), base.first, year))
        }
      }
    }

    window = Period { from: counterpart(span.from, year), to: counterpart(span.to, year) }
    tallies = source.daily_tallies(members, window)
    samples = List.filled_by(dates.size, at => {
      samples[at].plus(tallies[time.days_between(window.from, counterpart(dates[at], year))])
    })
  }

  samples.map(sample => sample.normal(base))
}

// `history` could be these stations' tallies, from the first date to the last. It agrees with all
// that has been read.
pub spec fn is_history(history: [Tally], members: [(StationNumber, Station)]) -> Bool {
  history.size == 3_652_425
    and every Archive.daily_tallies(_, counted, asked) returned tallies {
      counted != members or tallies == history[position_of(asked.from)..position_of(asked.to) + 1]
    }
}

pub spec fn is_normal(normal: Normal?, history: [Tally], date: Date, base: BaseYears) -> Bool {
  found = with_readings(history, date.month, day_for(date), base.first, base.last + 1)
  is_enough = 5 * found.size >= 4 * (base.last + 1 - base.first)
  match normal {
    none => not is_enough
    some(it) => is_enough
      and it.depth.units == rounded(found.sum(day => day.mean_tenths()), found.size)
      and it.has_fallback == any day in found { day.fallback > 0 }
  }
}

spec fn day_for(date: Date) -> time.Day {
  if date.month == 2 and date.day == 29 { 28 } else { date.day }
}

// The tallies for this month and day, in those of the years `start..end` that have a reading then.
spec fn with_readings(
  history: [Tally],
  month: time.Month,
  day: time.Day,
  start: Int,
  end: Int,
) -> [Tally] {
  if end <= start or not (1 <= end <= 10_000) { return [] }
  earlier = with_readings(history, month, day, start, end - 1)
  date = Date.of(end - 1, month, day) else return earlier
  found = history.get(position_of(date)) else return earlier
  if found.has_reading() { earlier + [found] } else { earlier }
}

spec fn Sample.sums_up(self, found: [Tally]) -> Bool {
  @total.units == found.sum(day => day.mean_tenths())
    and @years == found.size
    and @has_fallback == any day in found { day.fallback > 0 }
}
