// Compares `bulletin` with a plain model, which shares no code with the program.
import random
import time { Date }
import server/scenarios
import ./damage { Gauge, Planted, plant }
import ./helpers { date_of, rows_of, with_archive }

// The bulletin's model works in tenths, on a map of the readings that can still be read.
data Sent { tenths: Int, is_fallback: Bool, is_trace: Bool = false }
type ModelArchive = Map<(Gauge, Date), Sent>

fn nearest(numerator: Int, denominator: Int) -> Int {
  Int((F64(numerator) / F64(denominator)).round().to_int() else panic("it's small"))
}

fn model_mean(all: [Sent]) -> Sent? {
  if all.is_empty() { return none }
  Sent {
    tenths: nearest(all.sum(one => one.tenths), all.size),
    is_fallback: all.any(one => one.is_fallback),
  }
}

fn model_normal(sent: ModelArchive, gauges: [Gauge], date: Date, base: [Int]) -> Sent? {
  suffix = "{date}"[4..].replace("-02-29", "-02-28")
  depths = base.filter_map(year => {
    model_mean(gauges.filter_map(gauge => sent.get((gauge, date_of("{year}{suffix}")))))
  })

  if F64(depths.size) / F64(base.size) >= 0.8 { model_mean(depths) } else { none }
}

fn in_mm(tenths: Int?) -> Text { tenths.map(it => "{it / 10}.{it % 10}") else "" }

fn model_bulletin_row(
  sent: ModelArchive,
  gauges: [Gauge],
  dates: [Date],
  min_cover: Int,
  base: [Int],
) -> Text {
  var covered = 0, count = 0, depth: Int? = none, is_in_doubt = false
  var is_whole = true, is_dry = true, date_normals = List<Sent>()
  for date in dates {
    here = gauges.filter_map(gauge => sent.get((gauge, date)))
    if here.size < gauges.size { is_whole = false }
    if here.any(one => one != Sent { tenths: 0, is_fallback: false }) { is_dry = false }
    if 100 * here.size / gauges.size < min_cover { continue }

    mean = model_mean(here) else panic("a covered day has a reading")
    (covered, count, depth) = (covered + 1, count + here.size, (depth else 0) + mean.tenths)
    if mean.is_fallback { is_in_doubt = true }
    if model_normal(sent, gauges, date, base) is some(normal) { date_normals.push(normal) }
  }

  var normal: Int? = none
  if covered > 0 and date_normals.size == covered {
    normal = date_normals.sum(one => one.tenths)
    if date_normals.any(one => one.is_fallback) { is_in_doubt = true }
  }

  var certainty = "exact", category = "no_normal", departure = ""
  if not is_whole { certainty = "estimate" }
  if covered < dates.size { certainty = "incomplete" }
  if is_in_doubt { certainty = "provisional" }

  if normal is some(usual) and usual > 0 and depth is some(fallen) {
    percent = nearest(100 * (fallen - usual), usual)
    band = [-60, -20, 19, 59].count(top => percent > top)
    departure = "{percent}"
    category = ["large_deficient", "deficient", "normal", "excess", "large_excess"][band]
  }

  if is_whole and is_dry { category = "no_rain" }
  if 100 * covered / dates.size < 80 { (category, departure) = ("no_record", "") }
  start = "{gauges[0].district},{gauges.size},{dates[0]},{dates[dates.size - 1]},{covered},{count}"
  "{start},{in_mm(depth)},{certainty},{in_mm(normal)},{departure},{category}"
}

// Returns what can be read back. Most days have a plain reading, so that most dates have a normal.
fn plant_at_random(edit rng: random.Rng, dates: [Date]) -> ModelArchive {
  (odds, wettest) = (4 << rng.below(5), rng.choice([0, 1, 9, 500]) else 0)
  trace_odds = 2 << rng.below(6)
  var sent = ModelArchive(), planted = List<Planted>()
  for gauge in Gauge.all {
    for date in dates {
      (tenths, fate) = (rng.below(wettest + 1), rng.below(odds))
      status = ["never_reported", "damaged", "fallback"].get(fate) else "measured"
      if status == "never_reported" { continue }
      is_trace = tenths == 0 and rng.below(trace_odds) == 0
      planted.push(Planted { gauge, date, mm: if is_trace { "T" } else { in_mm(tenths) }, status })
      if status != "damaged" {
        sent[(gauge, date)] = Sent { tenths, is_fallback: status == "fallback", is_trace }
      }
    }
  }

  plant(planted)
  sent
}

test "a bulletin has just the rows of a plain model" (seed: u32) with scenarios {
  var rng = random.new(seed)

  // The readings are around each new year, or the end of each February.
  start = if rng.below(2) == 0 { "12-28" } else { "02-25" }
  weeks = [2019, 2020, 2021, 2022, 2023, 2024].map(year => {
    first = date_of("{year}-{start}")
    first.through(first.plus_days(7) else panic("that's a date"))
  })

  with_archive(() => {
    sent = plant_at_random(edit rng, weeks.flat_map(week => week))
    for step in ["", "day", "week", "month"] {
      // Some periods are a year long, give or take a few days.
      year = 4 + rng.below(2)
      (a, b) = (weeks[year - Int(rng.below(6) == 0)][rng.below(8)], weeks[year][rng.below(8)])
      dates = min(a, b).through(max(a, b))
      min_cover = rng.choice([1, 50, 51, 100]) else 50
      base = List.filled_by(rng.choice([0, 1, 2, 5, 6]) else 0, at => 2020 + at)

      var options = "--from {min(a, b)} --to {max(a, b)} --min-cover {min_cover}"
      if step != "" { options += " --by {step}" }
      if base.last() is some(last) { options += " --normal 2020-{last}" }
      parts = dates.group_by(date => match step {
        "day" => date.day_number()
        "week" => time.days_between(dates[0], date) / 7
        "month" => 12 * date.year + date.month
        else => 0
      })

      expected = Gauge.all.group_by(gauge => Text(gauge.district)).values().flat_map(gauges => {
        parts.map((_, part) => model_bulletin_row(sent, gauges, part, min_cover, base))
      })

      expect rows_of("bulletin {options}") == expected
    }
  })
}
