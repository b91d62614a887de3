// What lies outside one end of a period, as far as a dry spell could reach. It's kept as a few
// counts, since one mistyped year can put thousands of silent ones between two readings.
import ./pair { Day }
import ./period { Side }
import ./spells { Spell, Threshold, fallbacks_in, is_dry, is_spell, is_wet }

pub data Margin {
  size: Size = 0,  // The days up to the nearest wet one, or else up to the farthest reading.
  dry: Size = 0,   // The dry days in a row next to the period.
  fallbacks: Size = 0,
  ends_wet: Bool = false,
}

fn Margin.possibly_dry(self) -> Int {
  if @ends_wet { @size - 1 } else { @size }
}

// This is the margin beside `history[edge]`, going by the nearest `seen` days on that side.
pub spec fn Margin.sums_up(
  self,
  history: [Day],
  edge: Int,
  side: Side,
  seen: Int,
  dry_below: Threshold,
) -> Bool {
  start = if side is :before { edge - @size } else { edge + 1 }
  0 <= start <= history.size - @size
    and @dry <= @possibly_dry()
    and @size <= seen
    and @fallbacks == fallbacks_in(history, start, start + @size)
    and every at, day in history {
      distance = side.distance(edge, at)
      (if 1 <= distance <= min(@dry + 1, seen) { is_dry(day, dry_below) == (distance <= @dry) })
        and (if 1 <= distance < @size { not is_wet(day, dry_below) })
        and (if 1 <= distance and distance == @size {
          day is :recorded(_) and is_wet(day, dry_below) == @ends_wet
        })
        and (if @size < distance <= seen and not @ends_wet { day is not :recorded(_) })
    }
}

// Takes in some days, of which the nearest has `gap` others between it and the period. They're in
// order of date, and there's no reading between them and those that were taken in before.
pub fn Margin.extend(edit self, days: [Day], side: Side, gap: Size, dry_below: Threshold) {
  claim @ends_wet == (old @ends_wet or any day in days { is_wet(day, dry_below) })
  claim every history: List<Day>, edge: Int {
    if lie_in(history, days, edge, side, gap)
        and (old self).sums_up(history, edge, side, gap, dry_below) {
      @sums_up(history, edge, side, gap + days.size, dry_below)
    }
  }

  for step in 0..days.size {
    invariant every at, taken in days {
      is_done = if side is :before { at >= days.size - step } else { at < step }
      if is_done and is_wet(taken, dry_below) { @ends_wet }
    }

    invariant every history: List<Day>, edge: Int {
      if lie_in(history, days, edge, side, gap)
          and (old self).sums_up(history, edge, side, gap, dry_below) {
        @sums_up(history, edge, side, gap + step, dry_below)
      }
    }

    if @ends_wet { return }
    day = days[if side is :before { days.size - 1 - step } else { step }]
    :recorded(reading) = day else continue

    @size = gap + step + 1
    @ends_wet = reading.amount.rain() >= dry_below
    if reading.is_fallback { @fallbacks += 1 }
    if not @ends_wet and @dry == gap + step { @dry += 1 }
  }
}

spec fn lie_in(history: [Day], days: [Day], edge: Int, side: Side, gap: Int) -> Bool {
  start = if side is :before { edge - gap - days.size } else { edge + gap + 1 }
  0 <= start <= history.size - days.size and days == history[start..start + days.size]
}

// Carries a spell from a period of `size` days into the margins that it reaches. The result counts
// its days from the start of the earlier margin.
pub fn widen(spell: Spell, size: Size, before: Margin, after: Margin) -> Spell {
  var wide = Spell {
    earliest_start: before.size + spell.earliest_start,
    start: before.size + spell.start,
    end: before.size + spell.end,
    latest_end: before.size + spell.latest_end,
    fallbacks: spell.fallbacks,
  }

  if spell.start == 0 { wide.start -= before.dry }
  if spell.end == size { wide.end += after.dry }
  if spell.earliest_start == 0 {
    wide.earliest_start -= before.possibly_dry()
    wide.fallbacks += before.fallbacks
  }

  if spell.latest_end == size {
    wide.latest_end += after.possibly_dry()
    wide.fallbacks += after.fallbacks
  }

  wide
}

// Widening gives the spell that's found by going through all the days of the margins too.
pub proof fn widening_keeps_a_spell(
  spell: Spell,
  history: [Day],
  start: Size,
  end: Size,
  before: Margin,
  after: Margin,
  dry_below: Threshold,
) {
  require start < end <= history.size <= 1 << 32, is_spell(spell, history[start..end], dry_below)
  require before.sums_up(
    history,
    start,
    :before,
    if spell.earliest_start == 0 { history.size } else { before.size },
    dry_below,
  )
  require after.sums_up(
    history,
    end - 1,
    :after,
    if spell.latest_end == end - start { history.size } else { after.size },
    dry_below,
  )

  claim is_spell(
    widen(spell, end - start, before, after),
    history[start - before.size..end + after.size],
    dry_below,
  )
}
