// Adds up rain, and counts the days behind the sum.
import ./pair { Day }
import ./rainfall { Millimeters }
import ./rounding { rounded }

pub data Tally {
  rain: Millimeters = 0,
  measured: Size = 0,
  fallback: Size = 0,
  never_reported: Size = 0,
  damaged: Size = 0,
  traces: Size = 0,  // These are among the measured days and the fallbacks.
}

pub fn Tally.readings(self) -> Int { @measured + @fallback }
pub fn Tally.missing(self) -> Int { @never_reported + @damaged }

// The mean of the readings. A hole or a damaged day is no reading, so it doesn't pull that down.
pub fn Tally.depth(self) -> Millimeters? {
  claim (result is none) == not @has_reading()
  claim if result is some(depth) { depth.units == @mean_tenths() }

  if @readings() == 0 { none } else { rounding.mean(@rain, @readings()) }
}

pub spec fn Tally.has_reading(self) -> Bool { @measured + @fallback > 0 }
pub spec fn Tally.mean_tenths(self) -> Int { rounded(@rain.units, @measured + @fallback) }

// Missing days can only raise a total, but a fallback's lost correction could also lower it.
pub type Certainty = exact | at_least | provisional

pub fn Tally.certainty(self) -> Certainty {
  if @fallback > 0 { return :provisional }
  if @never_reported > 0 or @damaged > 0 { :at_least } else { :exact }
}

pub fn Tally.add(edit self, days: [Day]) {
  claim @rain.units == (old @rain).units + days.sum(day => recorded_tenths(day))
  claim (@certainty() is :exact)
    == ((old self).certainty() is :exact and every day in days { is_certain(day) })
  claim (@certainty() is :provisional)
    == ((old self).certainty() is :provisional or any day in days { is_fallback(day) })

  // Each day is in one count, which is the one for its kind.
  claim @measured == old @measured + days.count(day => is_certain(day))
  claim @fallback == old @fallback + days.count(day => is_fallback(day))
  claim @never_reported == old @never_reported + days.count(day => day is :never_reported)
  claim @damaged == old @damaged + days.count(day => day is :damaged)

  claim @traces == old @traces + days.count(day => is_trace(day))

  for day in days {
    if day.amount() is some(amount) {
      @rain += amount.rain()
      if amount is :trace { @traces += 1 }
    }

    match day.status() {
      :measured => @measured += 1
      :fallback => @fallback += 1
      :never_reported => @never_reported += 1
      :damaged => @damaged += 1
    }
  }
}

pub fn add_one_to_each(edit tallies: [Tally], days: [Day]) {
  require tallies.size == days.size
  claim every at, day in days { tallies[at].is_one_more((old tallies)[at], day) }

  for at, day in days { tallies[at].add([day]) }
}

pub spec fn Tally.is_one_more(self, before: Tally, day: Day) -> Bool {
  @rain.units == before.rain.units + recorded_tenths(day)
    and @measured == before.measured + Int(is_certain(day))
    and @fallback == before.fallback + Int(is_fallback(day))
    and @never_reported == before.never_reported + Int(day is :never_reported)
    and @damaged == before.damaged + Int(day is :damaged)
    and @traces == before.traces + Int(is_trace(day))
}

// A trace has none.
pub spec fn recorded_tenths(day: Day) -> Int {
  if day is :recorded(reading) and reading.amount is :mm(rain) { rain.units } else { 0 }
}

pub spec fn is_certain(day: Day) -> Bool { day is :recorded(reading) and not reading.is_fallback }
pub spec fn is_fallback(day: Day) -> Bool { day is :recorded(reading) and reading.is_fallback }
pub spec fn is_trace(day: Day) -> Bool { day is :recorded(reading) and reading.amount is :trace }

// This is the tally of just these days.
pub spec fn Tally.counts(self, days: [Day]) -> Bool {
  @rain.units == days.sum(day => recorded_tenths(day))
    and @measured == days.count(day => is_certain(day))
    and @fallback == days.count(day => is_fallback(day))
    and @never_reported == days.count(day => day is :never_reported)
    and @damaged == days.count(day => day is :damaged)
    and @traces == days.count(day => is_trace(day))
}

// Whatever fell on the days that are missing or in doubt, `exact` and `at_least` don't mislead.
pub proof fn total_is_honest(sum: Tally, days: [Day], tenths_that_fell: [Size]) {
  require sum.counts(days), tenths_that_fell.size == days.size
  require every at, day in days {
    if is_certain(day) { tenths_that_fell[at] == recorded_tenths(day) }
  }

  claim if sum.certainty() is :exact { tenths_that_fell.sum() == sum.rain.units }
  claim if sum.certainty() is :at_least { tenths_that_fell.sum() >= sum.rain.units }
}

// Wherever a trace is among the days, it's one more reading, with no more rain and no more gaps.
pub proof fn trace_is_a_reading_of_nothing(sum: Tally, days: [Day], at: Size, others: Tally) {
  require days.get(at) is some(:recorded(reading)) and reading.amount is :trace
  require sum.counts(days), others.counts(days[..at] + days[at + 1..])

  claim sum.rain == others.rain
  claim sum.never_reported == others.never_reported and sum.damaged == others.damaged
  claim sum.measured + sum.fallback == others.measured + others.fallback + 1
}

// A depth is what it would be if the gauges with a hole or a damaged cell weren't there at all.
pub proof fn depth_ignores_missing_days(sum: Tally, days: [Day]) {
  require sum.counts(days)

  spec readings = days.filter(day => day is :recorded(_))
  claim (sum.depth() is none) == readings.is_empty()
  claim if sum.depth() is some(depth) {
    depth.units == rounded(readings.sum(day => recorded_tenths(day)), readings.size)
  }

  prove sum.measured + sum.fallback == readings.size
  prove sum.rain.units == readings.sum(day => recorded_tenths(day))
}
