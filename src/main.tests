// These tests run the real main on a simulated machine.
import random
import time { Date }
import server/scenarios
import ./scenes/damage { Gauge, Planted, days_at, garbled, plant, spoil, wiped }
import ./scenes/helpers { Twin, cells_of, date_of, rain, record_series, rows_of, with_archive }

type DayOfWeek = Int where 0 <= it < 7
type Event = dry(DayOfWeek) | wet(DayOfWeek) | wiped(DayOfWeek) | garbled(DayOfWeek) | repair

// Tries every way that the missing days could have gone, and returns the shortest and the longest
// dry spell around this day.
fn lengths_by_trial(week: [Int?], day: Int) -> Text {
  lengths = List
    .filled_by(1 << week.size, guesses => {
      was_dry = List.filled_by(week.size, at => (week[at] else ((guesses >> at) & 1)) == 0)
      var start = day, end = day
      while was_dry.get(start - 1) == true { start -= 1 }
      while was_dry.get(end) == true { end += 1 }
      end - start
    })
    .sorted()
  "{lengths[0]},{lengths[lengths.size - 1]}"
}

test "the reports match a plain model of one week" (events: List<Event>) with scenarios {
  with_archive(() => {
    record_series("Lonavala", "2026-01-01", "0 0 0 0 0 0 0")
    var week: List<Int?> = List.filled(7, some(0))
    for event in events {
      match event {
        :dry(at) | :wet(at) => {
          mm = if event is :dry(_) { 0 } else { 3 }
          record_series("Lonavala", "2026-01-0{at + 1}", "{mm}")
          week[at] = mm
        }
        :wiped(at) | :garbled(at) => {
          damage = if event is :wiped(_) { wiped } else { garbled }
          spoil(Twin.all, days_at(:lonavala, "2026-01-0{at + 1}"), damage)
          week[at] = none
        }
        :repair => _ = rain("repair")
      }
    }

    var expected_spells = List<Text>()
    for at, mm in week {
      if mm == 0 and (at == 0 or week[at - 1] != 0) {
        expected_spells.push(lengths_by_trial(week, at))
      }
    }

    dates = "--from 2026-01-01 --to 2026-01-07"
    expect rows_of("spells {dates}").map(row => cells_of(row, 3, 4)) == expected_spells
    expect cells_of(rows_of("totals {dates}")[0], 2, 2) == "{3 * week.count(mm => mm == 3)}.0"
    requested =
      rows_of("requests {dates} --station Lonavala").filter_map(row => cells_of(row, 3, 3).to_int())
    expect requested.sum() == week.count(mm => mm is none)
  })
}

table DayKind    | mm: Int? | status: Str {
  dry            | 0        | "measured"
  trace          | 0        | "measured"
  wet            | 3        | "measured"
  dry_fallback   | 0        | "fallback"
  trace_fallback | 0        | "fallback"
  wet_fallback   | 10       | "fallback"
  hole           | none     | "never_reported"
  damaged        | none     | "damaged"
}

fn DayKind.shown(self) -> Text {
  if self is :trace | :trace_fallback { "T" } else { @mm.map(mm => "{mm}.0") else "" }
}

type Weeks = [[DayKind; 7]; 3]

fn plant_kinds(gauge: Gauge, days: [DayKind], dates: [Date]) {
  var planted = List<Planted>()
  for at, kind in days {
    if kind is :hole { continue }
    mm = if kind is :damaged { "0" } else { kind.shown() }
    planted.push(Planted { gauge, date: dates[at], mm, status: kind.status })
  }

  plant(planted)
}

// Returns the first and last of the days around this one that pass the test.
fn run_around(days: [DayKind], at: Int, passes: fn(DayKind) -> Bool) -> (Int, Int) {
  var first = at, last = at
  while days.get(first - 1) is some(day) and passes(day) { first -= 1 }
  while days.get(last + 1) is some(day) and passes(day) { last += 1 }
  (first, last)
}

data ModelRows { show: List<Text> = [], requests: List<Text> = [] }

fn ModelRows.add(edit self, station: Str, days: [DayKind], dates: [Date]) {
  for at, day in days {
    @show.push("{station},{dates[at]},{day.status},{day.shown()}")

    (from, to) = run_around(days, at, other => other.status == day.status)
    if day.status != "measured" and from == at {
      @requests.push("{station},{dates[from]},{dates[to]},{to - from + 1},{day.status}")
    }
  }
}

// Returns the rows for the period `start..end`. The station has no days but these.
fn model_spells(station: Str, days: [DayKind], dates: [Date], start: Int, end: Int) -> List<Text> {
  var rows = List<Text>()
  back_to = min(start, days.find_where(day => day.mm is not none) else start)
  on_to = max(end - 1, days.find_last_where(day => day.mm is not none) else start)
  for first, day in days {
    if day.mm != 0 or (first > 0 and days[first - 1].mm == 0) { continue }
    (_, last) = run_around(days, first, other => other.mm == 0)
    if last < start or first >= end { continue }

    (low, high) = run_around(days, first, other => (other.mm else 0) == 0)
    open_end = ["no", "before", "after", "both"][Int(low == 0) + 2 * Int(high == days.size - 1)]
    (earliest, latest) = (max(low, back_to), min(high, on_to))
    lengths = "{last - first + 1},{latest - earliest + 1}"
    outer = "{dates[earliest]},{dates[latest]}"
    var fallbacks = 0
    for at, other in days {
      if low - 1 <= at <= high + 1 and other.status == "fallback" { fallbacks += 1 }
    }

    rows.push("{station},{dates[first]},{dates[last]},{lengths},{outer},{open_end},{fallbacks}")
  }

  rows
}

fn model_total(days: [DayKind]) -> Text {
  counts = ["measured", "fallback", "never_reported", "damaged"].map(
    status => days.count(day => day.status == status)
  )
  total_is = if counts[0] == days.size {
    "exact"
  } else if counts[1] == 0 {
    "at_least"
  } else {
    "provisional"
  }

  "{days.sum(day => day.mm else 0)}.0,{total_is},{counts.map(count => "{count}").join(",")}"
}

test "each report has just the rows of a plain model" (
  weeks: Weeks,
  a: DayOfWeek,
  b: DayOfWeek,
  only_near: Gauge?,
) with scenarios {
  (start, end) = (min(a, b), max(a, b) + 1)

  // The week runs over the end of a leap year, where a station's last cell is in use.
  dates = date_of("2024-12-28").through(date_of("2025-01-03"))
  filter = only_near.map(gauge => " --district {gauge.district}") else ""
  options = "--from {dates[start]} --to {dates[end - 1]}{filter}"
  chosen = Gauge.all.filter(gauge => gauge.district == (only_near else gauge).district)

  var expected = ModelRows {}, expected_spells = List<Text>()
  for gauge in chosen {
    expected.add(gauge.station, weeks[Int(gauge)][start..end], dates[start..end])
    expected_spells += model_spells(gauge.station, weeks[Int(gauge)], dates, start, end)
  }

  totals = chosen.group_by(gauge => Text(gauge.district)).map((district, members) => {
    days = members.flat_map(gauge => weeks[Int(gauge)][start..end])
    "{district},{members.size},{model_total(days)}"
  })

  with_archive(() => {
    for gauge in Gauge.all { plant_kinds(gauge, weeks[Int(gauge)], dates) }
    expect rows_of("show {options}") == expected.show
    expect rows_of("spells {options}") == expected_spells
    expect rows_of("requests {options}") == expected.requests
    expect rows_of("totals {options}") == totals
  })
}

// No day of 2021 or 2026 is among these, so those years have no files.
const landmarks: List<Text> = [
  "2020-12-30", "2020-12-31", "2022-01-01", "2022-07-01", "2023-12-30", "2023-12-31", "2024-01-01",
  "2024-02-29", "2024-12-31", "2025-01-01", "2025-01-02", "2025-12-31", "2027-01-01", "2027-01-02",
]

type Landmark = Int where 0 <= it < 14
type Marks = List<(Landmark, DayKind)> where it.size <= 10

test "spells match the model across dry, silent and absent years" (
  marks: Marks,
  is_2024_dry: Bool,
  period_ends: [Landmark; 3],
) with scenarios {
  dates = date_of(landmarks[0]).through(date_of(landmarks[13]))
  places = landmarks.map(text => time.days_between(dates[0], date_of(text)))
  var days = dates.map(date => if is_2024_dry and date.year == 2024 { DayKind.dry } else { :hole })
  for (landmark, kind) in marks { days[places[landmark]] = kind }

  with_archive(() => {
    plant_kinds(:baramati, days, dates)
    for from in period_ends {
      for to in period_ends.filter(other => other >= from) {
        expect rows_of("spells --from {landmarks[from]} --to {landmarks[to]}")
          == model_spells("Baramati", days, dates, places[from], places[to] + 1)
      }
    }
  })
}

// The bulletin's model works in tenths, on a map of the readings that can still be read.
data Sent { tenths: Int, is_fallback: Bool, is_trace: Bool = false }
type ModelArchive = Map<(Gauge, Date), Sent>

fn nearest(numerator: Int, denominator: Int) -> Int {
  Int((F64(numerator) / F64(denominator)).round().to_int() else panic("it's small"))
}

fn model_mean(all: [Sent]) -> Sent? {
  if all.is_empty() { return none }
  Sent {
    tenths: nearest(all.sum(one => one.tenths), all.size),
    is_fallback: all.any(one => one.is_fallback),
  }
}

fn model_normal(sent: ModelArchive, gauges: [Gauge], date: Date, base: [Int]) -> Sent? {
  suffix = "{date}"[4..].replace("-02-29", "-02-28")
  depths = base.filter_map(year => {
    model_mean(gauges.filter_map(gauge => sent.get((gauge, date_of("{year}{suffix}")))))
  })

  if F64(depths.size) / F64(base.size) >= 0.8 { model_mean(depths) } else { none }
}

fn in_mm(tenths: Int?) -> Text { tenths.map(it => "{it / 10}.{it % 10}") else "" }

fn model_bulletin_row(
  sent: ModelArchive,
  gauges: [Gauge],
  dates: [Date],
  min_cover: Int,
  base: [Int],
) -> Text {
  var covered = 0, count = 0, depth: Int? = none, is_in_doubt = false
  var is_whole = true, is_dry = true, date_normals = List<Sent>()
  for date in dates {
    here = gauges.filter_map(gauge => sent.get((gauge, date)))
    if here.size < gauges.size { is_whole = false }
    if here.any(one => one != Sent { tenths: 0, is_fallback: false }) { is_dry = false }
    if 100 * here.size / gauges.size < min_cover { continue }

    mean = model_mean(here) else panic("a covered day has a reading")
    (covered, count, depth) = (covered + 1, count + here.size, (depth else 0) + mean.tenths)
    if mean.is_fallback { is_in_doubt = true }
    if model_normal(sent, gauges, date, base) is some(normal) { date_normals.push(normal) }
  }

  var normal: Int? = none
  if covered > 0 and date_normals.size == covered {
    normal = date_normals.sum(one => one.tenths)
    if date_normals.any(one => one.is_fallback) { is_in_doubt = true }
  }

  var certainty = "exact", category = "no_normal", departure = ""
  if not is_whole { certainty = "estimate" }
  if covered < dates.size { certainty = "incomplete" }
  if is_in_doubt { certainty = "provisional" }

  if normal is some(usual) and usual > 0 and depth is some(fallen) {
    percent = nearest(100 * (fallen - usual), usual)
    band = [-60, -20, 19, 59].count(top => percent > top)
    departure = "{percent}"
    category = ["large_deficient", "deficient", "normal", "excess", "large_excess"][band]
  }

  if is_whole and is_dry { category = "no_rain" }
  if 100 * covered / dates.size < 80 { (category, departure) = ("no_record", "") }
  start = "{gauges[0].district},{gauges.size},{dates[0]},{dates[dates.size - 1]},{covered},{count}"
  "{start},{in_mm(depth)},{certainty},{in_mm(normal)},{departure},{category}"
}

// Returns what can be read back. Most days have a plain reading, so that most dates have a normal.
fn plant_at_random(edit rng: random.Rng, dates: [Date]) -> ModelArchive {
  (odds, wettest) = (4 << rng.below(5), rng.choice([0, 1, 9, 500]) else 0)
  trace_odds = 2 << rng.below(6)
  var sent = ModelArchive(), planted = List<Planted>()
  for gauge in Gauge.all {
    for date in dates {
      (tenths, fate) = (rng.below(wettest + 1), rng.below(odds))
      status = ["never_reported", "damaged", "fallback"].get(fate) else "measured"
      if status == "never_reported" { continue }
      is_trace = tenths == 0 and rng.below(trace_odds) == 0
      planted.push(Planted { gauge, date, mm: if is_trace { "T" } else { in_mm(tenths) }, status })
      if status != "damaged" {
        sent[(gauge, date)] = Sent { tenths, is_fallback: status == "fallback", is_trace }
      }
    }
  }

  plant(planted)
  sent
}

test "a bulletin has just the rows of a plain model" (seed: u32) with scenarios {
  var rng = random.new(seed)

  // The readings are around each new year, or the end of each February.
  start = if rng.below(2) == 0 { "12-28" } else { "02-25" }
  weeks = [2019, 2020, 2021, 2022, 2023, 2024].map(year => {
    first = date_of("{year}-{start}")
    first.through(first.plus_days(7) else panic("that's a date"))
  })

  with_archive(() => {
    sent = plant_at_random(edit rng, weeks.flat_map(week => week))
    for step in ["", "day", "week", "month"] {
      // Some periods are a year long, give or take a few days.
      year = 4 + rng.below(2)
      (a, b) = (weeks[year - Int(rng.below(6) == 0)][rng.below(8)], weeks[year][rng.below(8)])
      dates = min(a, b).through(max(a, b))
      min_cover = rng.choice([1, 50, 51, 100]) else 50
      base = List.filled_by(rng.choice([0, 1, 2, 5, 6]) else 0, at => 2020 + at)

      var options = "--from {min(a, b)} --to {max(a, b)} --min-cover {min_cover}"
      if step != "" { options += " --by {step}" }
      if base.last() is some(last) { options += " --normal 2020-{last}" }
      parts = dates.group_by(date => match step {
        "day" => date.day_number()
        "week" => time.days_between(dates[0], date) / 7
        "month" => 12 * date.year + date.month
        else => 0
      })

      expected = Gauge.all.group_by(gauge => Text(gauge.district)).values().flat_map(gauges => {
        parts.map((_, part) => model_bulletin_row(sent, gauges, part, min_cover, base))
      })

      expect rows_of("bulletin {options}") == expected
    }
  })
}
