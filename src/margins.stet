// What lies outside one end of a period, as far as a dry spell could reach. It's kept as a few
// counts, since one mistyped year can put thousands of silent ones between two readings.
import ./pair { Day }
import ./period { Side }
import ./spells { Spell, Threshold }

pub data Margin {
  size: Size = 0,  // The days up to the nearest wet one, or else up to the farthest reading.
  dry: Size = 0,   // The dry days in a row next to the period.
  fallbacks: Size = 0,
  ends_wet: Bool = false,
}

fn Margin.possibly_dry(self) -> Int {
  if @ends_wet { @size - 1 } else { @size }
}

// Takes in some days, of which the nearest has `gap` others between it and the period. They're in
// order of date, and there's no reading between them and those that were taken in before.
pub fn Margin.extend(edit self, days: [Day], side: Side, gap: Size, dry_below: Threshold) {
  for step in 0..days.size {
    if @ends_wet { return }
    day = days[if side is :before { days.size - 1 - step } else { step }]
    :measured(reading) = day else continue

    @size = gap + step + 1
    @ends_wet = reading.rain >= dry_below
    if reading.is_fallback { @fallbacks += 1 }
    if not @ends_wet and @dry == gap + step { @dry += 1 }
  }
}

// Carries a spell from a period of `size` days into the margins that it reaches. The result counts
// its days from the start of the earlier margin.
pub fn widen(spell: Spell, size: Size, before: Margin, after: Margin) -> Spell {
  var wide = Spell {
    earliest_start: before.size + spell.earliest_start,
    start: before.size + spell.start,
    end: before.size + spell.end,
    latest_end: before.size + spell.latest_end,
    fallbacks: spell.fallbacks,
  }

  if spell.start == 0 { wide.start -= before.dry }
  if spell.end == size { wide.end += after.dry }
  if spell.earliest_start == 0 {
    wide.earliest_start -= before.possibly_dry()
    wide.fallbacks += before.fallbacks
  }

  if spell.latest_end == size {
    wide.latest_end += after.possibly_dry()
    wide.fallbacks += after.fallbacks
  }

  wide
}
