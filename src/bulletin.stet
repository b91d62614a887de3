// What a bulletin says of one district over some days.
import cli
import ./cell { Millimeters }
import ./depths
import ./period { Step }
import ./tally { Tally }

pub type Percent = Int where 1 <= it <= 100

pub data Options {
  step: Step?,              // give a row for each day, week or month
  min_cover: Percent = 50,  // a day is covered if this share of the stations have a reading
}

pub Options is cli.Cli { step as "--by STEP", min_cover as "--min-cover PERCENT" }

// One day in one district.
pub data DistrictDay { tally: Tally }

fn DistrictDay.is_covered(self, min_cover: Percent) -> Bool {
  readings = @tally.readings()
  readings > 0 and 100 * readings >= min_cover * (readings + @tally.missing())
}

fn DistrictDay.is_true_zero(self) -> Bool { @tally.certainty() is :exact and @tally.rain == 0 }

pub type Certainty = provisional | incomplete | estimate | exact
pub type Category = no_record | no_rain | no_normal

pub data Summary {
  covered: Size,
  readings: Size,
  depth_mm: Millimeters?,
  certainty: Certainty,
  normal_mm: Millimeters?,
  departure: Int?,
  category: Category,
}

pub fn sum_up(days: [DistrictDay], min_cover: Percent) -> Summary {
  covered = days.filter(day => day.is_covered(min_cover))
  has_record = 5 * covered.size >= 4 * days.size
  Summary {
    covered: covered.size,
    readings: covered.sum(day => day.tally.readings()),
    depth_mm: total_of(covered.map(day => depths.depth_of(day.tally))),
    certainty: certainty_of(
      covered.any(day => day.tally.fallback > 0),
      covered.size < days.size,
      days.any(day => day.tally.missing() > 0),
    ),
    normal_mm: none,
    departure: none,
    category: category_of(has_record, days.all(day => day.is_true_zero())),
  }
}

// There's no total of no days, or if one of them has no amount.
fn total_of(amounts: [Millimeters?]) -> Millimeters? {
  if amounts.is_empty() { return none }
  var total: Millimeters = 0
  for amount in amounts { total += try amount }
  total
}

table certainty_of(has_fallback: Bool, lacks_a_day: Bool, lacks_a_reading: Bool) -> Certainty {
  true  | _     | _     => :provisional
  false | true  | _     => :incomplete
  false | false | true  => :estimate
  false | false | false => :exact
}

table category_of(has_record: Bool, is_true_zero: Bool) -> Category {
  false | _     => :no_record
  true  | true  => :no_rain
  true  | false => :no_normal
}
