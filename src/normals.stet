// A date's normal is the mean of a district's depths on that month and day of the base years.
import time { Date, Year }
import ./archive { Archive }
import ./cell { Millimeters }
import ./layout { StationNumber }
import ./period { Period }
import ./rounding
import ./stations { Station }
import ./tally { Tally }

pub data BaseYears { first: Year, last: Year } where first <= last

pub BaseYears is Shown, FromText {
  misfit = "must be two years of four digits, in order, such as 1991-2020"

  fn text(self) -> Text { "{@first.zero_pad(4)}-{@last.zero_pad(4)}" }

  fn read(text: Str) -> BaseYears? {
    (before, after) = text.cut('-')
    (first, last) = (try read_year(before), try read_year(try after))
    if first <= last { BaseYears { first, last } } else { none }
  }
}

fn read_year(digits: Str) -> Year? {
  if digits.size == 4 { Year.of(try digits.parse_digits(10)) } else { none }
}

pub data Normal { depth: Millimeters, has_fallback: Bool }

// One date's depths, in those of the base years so far that have a reading.
data Sample { total: Millimeters = 0, years: Size = 0, has_fallback: Bool = false }

fn Sample.add(edit self, day: Tally) {
  depth = day.depth() else return
  @total += depth
  @years += 1
  if day.fallback > 0 { @has_fallback = true }
}

fn Sample.normal(self, base: BaseYears) -> Normal? {
  if 5 * @years < 4 * (base.last - base.first + 1) { return none }
  Normal { depth: rounding.mean(@total, @years), has_fallback: @has_fallback }
}

// February 29 takes February 28's normal, even from a base year that has both.
fn counterpart(date: Date, year: Year) -> Date {
  Date { year, month: date.month, day: if date.month == 2 { min(date.day, 28) } else { date.day } }
}

const leap_year = 2000

// Returns the normal of each day of the period, in order.
pub fn of_each_day(
  source: Archive,
  members: [(StationNumber, Station)],
  base: BaseYears,
  span: Period,
) -> List<Normal?> {
  if span.size() <= 366 {
    return span.by_year().flat_map(part => in_one_year(source, members, base, part))
  }

  // However many years the period has, the base years are only read once.
  calendar = in_one_year(source, members, base, period.whole_year(leap_year))
  span.from.through(span.to).map(date => calendar[counterpart(date, leap_year).day_of_year() - 1])
}

// Only these months and days of the base years are read, which keeps a season's bulletin quick.
fn in_one_year(
  source: Archive,
  members: [(StationNumber, Station)],
  base: BaseYears,
  span: Period,
) -> List<Normal?> {
  require span.from.year == span.to.year

  dates = span.from.through(span.to)
  var samples = List.filled(dates.size, Sample {})
  for year in base.first..=base.last {
    window = Period { from: counterpart(span.from, year), to: counterpart(span.to, year) }
    tallies = source.daily_tallies(members, window)
    for at, date in dates {
      samples[at].add(tallies[time.days_between(window.from, counterpart(date, year))])
    }
  }

  samples.map(sample => sample.normal(base))
}
