// What a bulletin says of one district over some days.
import cli
import ./archive { Archive }
import ./cell { Millimeters }
import ./layout { StationNumber }
import ./normals { BaseYears, Normal }
import ./period { Period, Step }
import ./rounding
import ./stations { Station }
import ./tally { Tally }

pub type Percent = Int where 1 <= it <= 100

pub data Options {
  step: Step?,              // give a row for each day, week or month
  min_cover: Percent = 50,  // a day is covered if this share of the stations have a reading
  base: BaseYears?,         // compare with the normal of these years, as 1991-2020
}

pub Options is cli.Cli {
  step as "--by STEP", min_cover as "--min-cover PERCENT", base as "--normal YEARS"
}

// One day in one district.
pub data DistrictDay { tally: Tally, normal: Normal? }

// Returns each day of the period, in order.
pub fn read_days(
  source: Archive,
  members: [(StationNumber, Station)],
  span: Period,
  base: BaseYears?,
) -> List<DistrictDay> {
  var days = source.daily_tallies(members, span).map(tally => DistrictDay { tally, normal: none })
  if base is some(years) {
    for at, normal in normals.of_each_day(source, members, years, span) { days[at].normal = normal }
  }

  days
}

fn DistrictDay.is_covered(self, min_cover: Percent) -> Bool {
  readings = @tally.readings()
  readings > 0 and 100 * readings >= min_cover * (readings + @tally.missing())
}

fn DistrictDay.is_true_zero(self) -> Bool { @tally.certainty() is :exact and @tally.rain == 0 }

pub type Certainty = provisional | incomplete | estimate | exact

pub type Category =
  | no_record
  | no_rain
  | no_normal
  | large_excess
  | excess
  | normal
  | deficient
  | large_deficient

pub data Summary {
  covered: Size,
  readings: Size,
  depth_mm: Millimeters?,
  certainty: Certainty,
  normal_mm: Millimeters?,
  departure: Int?,
  category: Category,
}

pub fn sum_up(days: [DistrictDay], min_cover: Percent) -> Summary {
  covered = days.filter(day => day.is_covered(min_cover))
  has_record = 5 * covered.size >= 4 * days.size
  depth_mm = total_of(covered.map(day => day.tally.depth()))
  normal_mm = total_of(covered.map(day => day.normal?.depth))
  departure = if has_record { departure_of(depth_mm, normal_mm) } else { none }
  has_fallback = covered.any(day => day.tally.fallback > 0)
    or (normal_mm is not none and covered.any(day => day.normal?.has_fallback == true))

  Summary {
    covered: covered.size,
    readings: covered.sum(day => day.tally.readings()),
    depth_mm,
    certainty: certainty_of(
      has_fallback,
      covered.size < days.size,
      days.any(day => day.tally.missing() > 0),
    ),
    normal_mm,
    departure,
    category: category_of(has_record, days.all(day => day.is_true_zero()), departure),
  }
}

// There's no total of no days, or if one of them has no amount.
fn total_of(amounts: [Millimeters?]) -> Millimeters? {
  if amounts.is_empty() { return none }
  var total: Millimeters = 0
  for amount in amounts { total += try amount }
  total
}

fn departure_of(depth_mm: Millimeters?, normal_mm: Millimeters?) -> Int? {
  (depth, normal) = (try depth_mm, try normal_mm)
  if normal == 0 { none } else { rounding.percent(depth - normal, normal) }
}

table certainty_of(has_fallback: Bool, lacks_a_day: Bool, lacks_a_reading: Bool) -> Certainty {
  true  | _     | _     => :provisional
  false | true  | _     => :incomplete
  false | false | true  => :estimate
  false | false | false => :exact
}

fn category_of(has_record: Bool, is_true_zero: Bool, departure: Int?) -> Category {
  if not has_record { return :no_record }
  if is_true_zero { return :no_rain }
  match departure {
    none => :no_normal
    some(percent) if percent >= 60 => :large_excess
    some(percent) if percent >= 20 => :excess
    some(percent) if percent >= -19 => :normal
    some(percent) if percent >= -59 => :deficient
    some(_) => :large_deficient
  }
}
