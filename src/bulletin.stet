// What a bulletin says of one district over some days.
import cli
import time { Date }
import ./archive { Archive }
import ./layout { StationNumber }
import ./normals { BaseYears, Normal }
import ./pair { Day }
import ./period { Period, Step }
import ./rainfall { Millimeters }
import ./rounding { rounded }
import ./stations { Station }
import ./tally { Tally }

pub type Percent = Int where 1 <= it <= 100

pub data Options {
  step: Step?,              // give a row for each day, week or month
  min_cover: Percent = 50,  // a day is covered if this share of the stations have a reading
  base: BaseYears?,         // compare with the normal of these years, as 1991-2020
}

pub Options is cli.Cli {
  step as "--by STEP", min_cover as "--min-cover PERCENT", base as "--normal YEARS"
}

// One day in one district.
pub data DistrictDay { tally: Tally, normal: Normal? }

// Returns each day of the period, in order.
pub fn read_days(
  source: Archive,
  members: [(StationNumber, Station)],
  span: Period,
  base: BaseYears?,
) -> List<DistrictDay> {
  claim if succeeds { result.size == span.offset_of(span.to) + 1 }

  // A day's readings and its normal are both for its own date, at these stations.
  claim every date: Date {
    if succeeds and span.has(date) {
      source.adds_up(members, date, result[span.offset_of(date)].tally)
    }
  }

  claim every history: List<Tally>, date: Date {
    if succeeds and normals.is_history(history, members) and span.has(date) {
      normal = result[span.offset_of(date)].normal
      if base is some(years) {
        normals.is_normal(normal, history, date, years)
      } else {
        normal is none
      }
    }
  }

  var days = source.daily_tallies(members, span).map(tally => DistrictDay { tally, normal: none })
  if base is some(years) {
    for at, normal in normals.of_each_day(source, members, years, span) { days[at].normal = normal }
  }

  days
}

fn DistrictDay.is_covered(self, min_cover: Percent) -> Bool {
  claim result == meets(self, min_cover)

  readings = @tally.readings()
  readings > 0 and 100 * readings >= min_cover * (readings + @tally.missing())
}

// A trace counts as 0.0 in a depth, but it says that rain fell.
fn DistrictDay.is_true_zero(self) -> Bool {
  @tally.certainty() is :exact and @tally.rain == 0 and @tally.traces == 0
}

pub type Certainty = provisional | incomplete | estimate | exact

pub type Category =
  | no_record
  | no_rain
  | no_normal
  | large_excess
  | excess
  | normal
  | deficient
  | large_deficient

pub data Summary {
  covered: Size,
  readings: Size,
  depth_mm: Millimeters?,
  certainty: Certainty,
  normal_mm: Millimeters?,
  departure: Int?,
  category: Category,
}

pub fn sum_up(days: [DistrictDay], min_cover: Percent) -> Summary {
  claim result.has_amounts_of(days.filter(day => meets(day, min_cover)))
  claim result.has_verdicts_on(days, min_cover)

  covered = days.filter(day => day.is_covered(min_cover))
  prove covered == days.filter(day => meets(day, min_cover))
  prove every day in covered { day.tally.has_reading() }
  has_record = 5 * covered.size >= 4 * days.size
  depth_mm = total_of(covered.map(day => day.tally.depth()))
  normal_mm = total_of(covered.map(day => day.normal?.depth))
  prove (depth_mm is none) == covered.is_empty()
  prove tenths(depth_mm) == covered.sum(day => day.tally.mean_tenths())
  prove normal_mm is none or tenths(normal_mm) == covered.sum(day => tenths(day.normal?.depth))
  departure = if has_record { departure_of(depth_mm, normal_mm) } else { none }
  has_fallback = covered.any(day => day.tally.fallback > 0)
    or (normal_mm is not none and covered.any(day => day.normal?.has_fallback == true))

  Summary {
    covered: covered.size,
    readings: covered.sum(day => day.tally.readings()),
    depth_mm,
    certainty: certainty_of(
      has_fallback,
      covered.size < days.size,
      days.any(day => day.tally.missing() > 0),
    ),
    normal_mm,
    departure,
    category: category_of(has_record, days.all(day => day.is_true_zero()), departure),
  }
}

// There's no total of no days, or if one of them has no amount.
fn total_of(amounts: [Millimeters?]) -> Millimeters? {
  claim (result is none) == (amounts.is_empty() or any amount in amounts { amount is none })
  claim result is none or tenths(result) == amounts.sum(amount => tenths(amount))

  if amounts.is_empty() { return none }
  var total: Millimeters = 0
  for amount in amounts { total += try amount }
  total
}

fn departure_of(depth_mm: Millimeters?, normal_mm: Millimeters?) -> Int? {
  (depth, normal) = (try depth_mm, try normal_mm)
  if normal == 0 { none } else { rounding.percent(depth - normal, normal) }
}

table certainty_of(has_fallback: Bool, lacks_a_day: Bool, lacks_a_reading: Bool) -> Certainty {
  true  | _     | _     => :provisional
  false | true  | _     => :incomplete
  false | false | true  => :estimate
  false | false | false => :exact
}

fn category_of(has_record: Bool, is_true_zero: Bool, departure: Int?) -> Category {
  if not has_record { return :no_record }
  if is_true_zero { return :no_rain }
  match departure {
    none => :no_normal
    some(percent) if percent >= 60 => :large_excess
    some(percent) if percent >= 20 => :excess
    some(percent) if percent >= -19 => :normal
    some(percent) if percent >= -59 => :deficient
    some(_) => :large_deficient
  }
}

// The rest of this file is for claims. It spells the rules out again, so that a slip in the code
// isn't in them too.

spec fn meets(day: DistrictDay, min_cover: Percent) -> Bool {
  Tally { measured, fallback, never_reported, damaged, .. } = day.tally
  day.tally.has_reading()
    and 100 * (measured + fallback) >= min_cover * (measured + fallback + never_reported + damaged)
}

pub spec fn Summary.describes(self, days: [DistrictDay], min_cover: Percent) -> Bool {
  @has_amounts_of(days.filter(day => meets(day, min_cover))) and @has_verdicts_on(days, min_cover)
}

// The depth and the normal are both sums over just these days.
spec fn Summary.has_amounts_of(self, covered: [DistrictDay]) -> Bool {
  @covered == covered.size
    and @readings == covered.sum(day => day.tally.measured + day.tally.fallback)
    and (@depth_mm is none) == covered.is_empty()
    and tenths(@depth_mm) == covered.sum(day => day.tally.mean_tenths())
    and (@normal_mm is none) == (covered.is_empty() or any day in covered { day.normal is none })
    and (@normal_mm is none or tenths(@normal_mm) == covered.sum(day => tenths(day.normal?.depth)))
}

pub spec fn tenths(amount: Millimeters?) -> Int {
  if amount is some(mm) { mm.units } else { 0 }
}

spec fn Summary.has_verdicts_on(self, days: [DistrictDay], min_cover: Percent) -> Bool {
  is_in_doubt = any day in days {
    meets(day, min_cover)
      and (day.tally.fallback > 0
        or (@normal_mm is not none and day.normal is some(normal) and normal.has_fallback))
  }

  is_whole = every day in days { day.tally.never_reported + day.tally.damaged == 0 }
  is_dry = is_whole and every day in days {
    day.tally.fallback == 0 and day.tally.rain == 0 and day.tally.traces == 0
  }

  has_record = 100 * @covered >= 80 * days.size
  (depth, normal) = (tenths(@depth_mm), tenths(@normal_mm))

  (@certainty is :provisional) == is_in_doubt
    and (@certainty is :incomplete) == (not is_in_doubt and @covered < days.size)
    and (@certainty is :exact) == (not is_in_doubt and @covered == days.size and is_whole)
    and (@category is :no_record) == not has_record
    and (@category is :no_rain) == (has_record and is_dry)
    and (@departure is none) == (not has_record or normal == 0)
    and (if @departure is some(percent) { percent == rounded(100 * (depth - normal), normal) })
    and match @category {
      :no_record | :no_rain => true
      :no_normal => @departure is none
      :large_excess => @departure is some(percent) and percent > 59
      :excess => @departure is some(20..=59)
      :normal => @departure is some(-19..=19)
      :deficient => @departure is some(-59..=-20)
      :large_deficient => @departure is some(percent) and percent < -59
    }
}

// `gauges` has what each of the district's gauges read as, on each of the days.
pub proof fn verdicts_are_honest(
  row: Summary,
  days: [DistrictDay],
  min_cover: Percent,
  gauges: [List<Day>],
) {
  require row.describes(days, min_cover), gauges.size == days.size
  require every at, day in days { day.tally.counts(gauges[at]) }

  claim if row.category is :no_rain {
    every readings in gauges {
      every day in readings {
        day is :recorded(reading) and reading.amount == :mm(0) and not reading.is_fallback
      }
    }
  }

  claim if row.certainty is :exact {
    every readings in gauges {
      every day in readings { day is :recorded(reading) and not reading.is_fallback }
    }
  }

  claim if row.certainty is :exact and row.normal_mm is not none {
    every day in days { day.normal is some(normal) and not normal.has_fallback }
  }
}

// A day is covered by its share of all of the district's gauges, whatever became of the others.
pub proof fn cover_counts_every_gauge(day: DistrictDay, min_cover: Percent, gauges: [Day]) {
  require day.tally.counts(gauges), gauges.size > 0

  claim meets(day, min_cover)
    == (100 * gauges.count(one => one is :recorded(_)) >= min_cover * gauges.size)

  spec readings = day.tally.measured + day.tally.fallback
  prove readings == gauges.count(one => one is :recorded(_))
  prove readings + day.tally.never_reported + day.tally.damaged == gauges.size
}

pub spec fn days_of(days: [DistrictDay], span: Period, part: Period) -> [DistrictDay] {
  if days.size == span.offset_of(span.to) + 1 and span.has(part.from) and span.has(part.to) {
    days[span.offset_of(part.from)..span.offset_of(part.to) + 1]
  } else {
    []
  }
}

// However the period is cut, the rows' depths add up to the whole period's.
pub proof fn depths_add_up(
  days: [DistrictDay],
  min_cover: Percent,
  span: Period,
  whole: Summary,
  parts: [Period],
  rows: [Summary],
) {
  require days.size == span.offset_of(span.to) + 1, whole.describes(days, min_cover)
  require span.is_cut_into(parts), rows.size == parts.size
  require every at, row in rows { row.describes(days_of(days, span, parts[at]), min_cover) }

  claim rows.sum(row => tenths(row.depth_mm)) == tenths(whole.depth_mm)

  first_rows_add_up(days, min_cover, span, parts, rows, rows.size)
}

proof fn first_rows_add_up(
  days: [DistrictDay],
  min_cover: Percent,
  span: Period,
  parts: [Period],
  rows: [Summary],
  count: Int,
) {
  require days.size == span.offset_of(span.to) + 1, span.is_cut_into(parts)
  require 0 <= count <= rows.size, rows.size == parts.size
  require every at, row in rows {
    tenths(row.depth_mm) == depth_over(days_of(days, span, parts[at]), min_cover)
  }

  claim rows[..count].sum(row => tenths(row.depth_mm))
    == depth_over(days[..span.days_in(parts[..count])], min_cover)

  if count > 0 {
    first_rows_add_up(days, min_cover, span, parts, rows, count - 1)
  }
}

spec fn depth_over(days: [DistrictDay], min_cover: Percent) -> Int {
  days.filter(day => meets(day, min_cover)).sum(day => day.tally.mean_tenths())
}
