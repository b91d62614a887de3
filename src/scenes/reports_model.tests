// Compares `show`, `totals`, `spells` and `requests` with plain models, which share no code with
// the program.
import time { Date }
import server/scenarios
import ./damage { Gauge, Planted, days_at, garbled, plant, spoil, wiped }
import ./helpers { Twin, cells_of, date_of, rain, record_series, rows_of, with_archive }

type DayOfWeek = Int where 0 <= it < 7
type Event = dry(DayOfWeek) | wet(DayOfWeek) | wiped(DayOfWeek) | garbled(DayOfWeek) | repair

// Tries every way that the missing days could have gone, and returns the shortest and the longest
// dry spell around this day.
fn lengths_by_trial(week: [Int?], day: Int) -> Text {
  lengths = List
    .filled_by(1 << week.size, guesses => {
      was_dry = List.filled_by(week.size, at => (week[at] else ((guesses >> at) & 1)) == 0)
      var start = day, end = day
      while was_dry.get(start - 1) == true { start -= 1 }
      while was_dry.get(end) == true { end += 1 }
      end - start
    })
    .sorted()
  "{lengths[0]},{lengths[lengths.size - 1]}"
}

test "the reports match a plain model of one week" (events: List<Event>) with scenarios {
  with_archive(() => {
    record_series("Lonavala", "2026-01-01", "0 0 0 0 0 0 0")
    var week: List<Int?> = List.filled(7, some(0))
    for event in events {
      match event {
        :dry(at) | :wet(at) => {
          mm = if event is :dry(_) { 0 } else { 3 }
          record_series("Lonavala", "2026-01-0{at + 1}", "{mm}")
          week[at] = mm
        }
        :wiped(at) | :garbled(at) => {
          damage = if event is :wiped(_) { wiped } else { garbled }
          spoil(Twin.all, days_at(:lonavala, "2026-01-0{at + 1}"), damage)
          week[at] = none
        }
        :repair => _ = rain("repair")
      }
    }

    var expected_spells = List<Text>()
    for at, mm in week {
      if mm == 0 and (at == 0 or week[at - 1] != 0) {
        expected_spells.push(lengths_by_trial(week, at))
      }
    }

    dates = "--from 2026-01-01 --to 2026-01-07"
    expect rows_of("spells {dates}").map(row => cells_of(row, 3, 4)) == expected_spells
    expect cells_of(rows_of("totals {dates}")[0], 2, 2) == "{3 * week.count(mm => mm == 3)}.0"
    requested =
      rows_of("requests {dates} --station Lonavala").filter_map(row => cells_of(row, 3, 3).to_int())
    expect requested.sum() == week.count(mm => mm is none)
  })
}

table DayKind    | mm: Int? | status: Str {
  dry            | 0        | "measured"
  trace          | 0        | "measured"
  wet            | 3        | "measured"
  dry_fallback   | 0        | "fallback"
  trace_fallback | 0        | "fallback"
  wet_fallback   | 10       | "fallback"
  hole           | none     | "never_reported"
  damaged        | none     | "damaged"
}

fn DayKind.shown(self) -> Text {
  if self is :trace | :trace_fallback { "T" } else { @mm.map(mm => "{mm}.0") else "" }
}

type Weeks = [[DayKind; 7]; 3]

fn plant_kinds(gauge: Gauge, days: [DayKind], dates: [Date]) {
  var planted = List<Planted>()
  for at, kind in days {
    if kind is :hole { continue }
    mm = if kind is :damaged { "0" } else { kind.shown() }
    planted.push(Planted { gauge, date: dates[at], mm, status: kind.status })
  }

  plant(planted)
}

// Returns the first and last of the days around this one that pass the test.
fn run_around(days: [DayKind], at: Int, passes: fn(DayKind) -> Bool) -> (Int, Int) {
  var first = at, last = at
  while days.get(first - 1) is some(day) and passes(day) { first -= 1 }
  while days.get(last + 1) is some(day) and passes(day) { last += 1 }
  (first, last)
}

data ModelRows { show: List<Text> = [], requests: List<Text> = [] }

fn ModelRows.add(edit self, station: Str, days: [DayKind], dates: [Date]) {
  for at, day in days {
    @show.push("{station},{dates[at]},{day.status},{day.shown()}")

    (from, to) = run_around(days, at, other => other.status == day.status)
    if day.status != "measured" and from == at {
      @requests.push("{station},{dates[from]},{dates[to]},{to - from + 1},{day.status}")
    }
  }
}

// Returns the rows for the period `start..end`. The station has no days but these.
fn model_spells(station: Str, days: [DayKind], dates: [Date], start: Int, end: Int) -> List<Text> {
  var rows = List<Text>()
  back_to = min(start, days.find_where(day => day.mm is not none) else start)
  on_to = max(end - 1, days.find_last_where(day => day.mm is not none) else start)
  for first, day in days {
    if day.mm != 0 or (first > 0 and days[first - 1].mm == 0) { continue }
    (_, last) = run_around(days, first, other => other.mm == 0)
    if last < start or first >= end { continue }

    (low, high) = run_around(days, first, other => (other.mm else 0) == 0)
    open_end = ["no", "before", "after", "both"][Int(low == 0) + 2 * Int(high == days.size - 1)]
    (earliest, latest) = (max(low, back_to), min(high, on_to))
    lengths = "{last - first + 1},{latest - earliest + 1}"
    outer = "{dates[earliest]},{dates[latest]}"
    var fallbacks = 0
    for at, other in days {
      if low - 1 <= at <= high + 1 and other.status == "fallback" { fallbacks += 1 }
    }

    rows.push("{station},{dates[first]},{dates[last]},{lengths},{outer},{open_end},{fallbacks}")
  }

  rows
}

fn model_total(days: [DayKind]) -> Text {
  counts = ["measured", "fallback", "never_reported", "damaged"].map(
    status => days.count(day => day.status == status)
  )
  total_is = if counts[0] == days.size {
    "exact"
  } else if counts[1] == 0 {
    "at_least"
  } else {
    "provisional"
  }

  "{days.sum(day => day.mm else 0)}.0,{total_is},{counts.map(count => "{count}").join(",")}"
}

test "each report has just the rows of a plain model" (
  weeks: Weeks,
  a: DayOfWeek,
  b: DayOfWeek,
  only_near: Gauge?,
) with scenarios {
  (start, end) = (min(a, b), max(a, b) + 1)

  // The week runs over the end of a leap year, where a station's last cell is in use.
  dates = date_of("2024-12-28").through(date_of("2025-01-03"))
  filter = only_near.map(gauge => " --district {gauge.district}") else ""
  options = "--from {dates[start]} --to {dates[end - 1]}{filter}"
  chosen = Gauge.all.filter(gauge => gauge.district == (only_near else gauge).district)

  var expected = ModelRows {}, expected_spells = List<Text>()
  for gauge in chosen {
    expected.add(gauge.station, weeks[Int(gauge)][start..end], dates[start..end])
    expected_spells += model_spells(gauge.station, weeks[Int(gauge)], dates, start, end)
  }

  totals = chosen.group_by(gauge => Text(gauge.district)).map((district, members) => {
    days = members.flat_map(gauge => weeks[Int(gauge)][start..end])
    "{district},{members.size},{model_total(days)}"
  })

  with_archive(() => {
    for gauge in Gauge.all { plant_kinds(gauge, weeks[Int(gauge)], dates) }
    expect rows_of("show {options}") == expected.show
    expect rows_of("spells {options}") == expected_spells
    expect rows_of("requests {options}") == expected.requests
    expect rows_of("totals {options}") == totals
  })
}

// No day of 2021 or 2026 is among these, so those years have no files.
const landmarks: List<Text> = [
  "2020-12-30", "2020-12-31", "2022-01-01", "2022-07-01", "2023-12-30", "2023-12-31", "2024-01-01",
  "2024-02-29", "2024-12-31", "2025-01-01", "2025-01-02", "2025-12-31", "2027-01-01", "2027-01-02",
]

type Landmark = Int where 0 <= it < 14
type Marks = List<(Landmark, DayKind)> where it.size <= 10

test "spells match the model across dry, silent and absent years" (
  marks: Marks,
  is_2024_dry: Bool,
  period_ends: [Landmark; 3],
) with scenarios {
  dates = date_of(landmarks[0]).through(date_of(landmarks[13]))
  places = landmarks.map(text => time.days_between(dates[0], date_of(text)))
  var days = dates.map(date => if is_2024_dry and date.year == 2024 { DayKind.dry } else { :hole })
  for (landmark, kind) in marks { days[places[landmark]] = kind }

  with_archive(() => {
    plant_kinds(:baramati, days, dates)
    for from in period_ends {
      for to in period_ends.filter(other => other >= from) {
        expect rows_of("spells --from {landmarks[from]} --to {landmarks[to]}")
          == model_spells("Baramati", days, dates, places[from], places[to] + 1)
      }
    }
  })
}
