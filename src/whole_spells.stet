// Follows the spells that have a day in a period beyond its ends, reading no more than that takes.
import time { Date, Year }
import ./archive { Archive }
import ./layout { StationNumber }
import ./margins { Margin }
import ./pair { Day }
import ./period { Period, Side, position_of }
import ./spells { Spell, Threshold }

// The spells count their days from the start of `span`, which is the period with its margins. A
// spell only reaches an end of that if no wet day was found there.
pub data WholeSpells { span: Period, spells: List<Spell> }

// `years` are those that have files.
pub fn find(
  source: Archive,
  years: [Year],
  station: StationNumber,
  span: Period,
  dry_below: Threshold,
) -> WholeSpells {
  claim never uses files except [files.read]

  // Each spell is whole, and has a dry reading in the period.
  claim every history: List<Day> {
    if succeeds and is_history(history, years, station) {
      (start, end) = (position_of(result.span.from), position_of(result.span.to) + 1)
      every spell in result.spells {
        is_whole(spell, history, start, end, dry_below)
          and start + spell.start <= position_of(span.to)
          and start + spell.end > position_of(span.from)
      }
    }
  }

  // Each dry day of the period is in a spell, and none is in two.
  claim every history: List<Day> {
    if succeeds and is_history(history, years, station) {
      every at in position_of(span.from)..position_of(span.to) + 1 {
        if spells.is_dry(history[at], dry_below) {
          spells.covers(result.spells, at - position_of(result.span.from))
        }
      }
    }
  }

  claim if succeeds {
    every at in 1..result.spells.size { result.spells[at - 1].end <= result.spells[at].start }
  }

  // The period is only widened as far as a reading.
  claim every history: List<Day> {
    if succeeds and is_history(history, years, station) {
      Period { from, to } = result.span
      (from == span.from or (from < span.from and history[position_of(from)] is :recorded(_)))
        and (to == span.to or (to > span.to and history[position_of(to)] is :recorded(_)))
    }
  }

  inside = spells.find(source.days(station, span), dry_below)
  size = span.size()
  var before = Margin {}, after = Margin {}
  if inside.any(spell => spell.earliest_start == 0) {
    before = read_margin(source, years, station, span.from, :before, dry_below)
  }

  if inside.any(spell => spell.latest_end == size) {
    after = read_margin(source, years, station, span.to, :after, dry_below)
  }

  spec first = position_of(span.from)
  prove every history: List<Day>, spell: Spell {
    if is_history(history, years, station) and inside.has(spell) {
      wide = margins.widen(spell, size, before, after)
      is_whole(wide, history, first - before.size, first + size + after.size, dry_below)
    }
  } by {
    margins.widening_keeps_a_spell(spell, history, first, first + size, before, after, dry_below)
  }

  WholeSpells {
    span: Period {
      from: Date.from_day_number(span.from.day_number() - before.size),
      to: Date.from_day_number(span.to.day_number() + after.size),
    },
    spells: inside.map(spell => margins.widen(spell, size, before, after)),
  }
}

fn read_margin(
  source: Archive,
  years: [Year],
  station: StationNumber,
  edge: Date,
  side: Side,
  dry_below: Threshold,
) -> Margin {
  claim every history: List<Day> {
    if succeeds and is_history(history, years, station) {
      result.sums_up(history, position_of(edge), side, history.size, dry_below)
    }
  }

  // No year is read beyond the first that has a wet day, which keeps a week's report quick.
  claim before Archive.days(_, _, _) {
    every Archive.days(_, _, _) returned days {
      every day in days { not spells.is_wet(day, dry_below) }
    }
  }

  var margin = Margin {}, reached = edge
  while not margin.ends_wet {
    invariant side.distance(position_of(edge), position_of(reached)) >= 0
    invariant every history: List<Day> {
      if is_history(history, years, station) {
        seen = side.distance(position_of(edge), position_of(reached))
        margin.sums_up(history, position_of(edge), side, seen, dry_below)
      }
    }

    part = period.next_part(years, reached, side) else break
    (near, far) = if side is :before { (part.to, part.from) } else { (part.from, part.to) }
    gap = time.days_between(edge, near).abs() - 1
    margin.extend(source.days(station, part), side, gap, dry_below)
    reached = far
  }

  margin
}

// `history` could be this station's days, from the first date to the last. It agrees with all that
// has been read, and has readings only in these years.
spec fn is_history(history: [Day], years: [Year], station: StationNumber) -> Bool {
  history.size == 3_652_425
    and (every at, day in history {
      if day is :recorded(_) { period.is_in_years(years, at) }
    })
    and every Archive.days(_, number, asked) returned days {
      number != station or days == history[position_of(asked.from)..position_of(asked.to) + 1]
    }
}

// It's a spell of the days `start..end`, and only reaches an end of those if no reading lies
// beyond.
spec fn is_whole(spell: Spell, history: [Day], start: Int, end: Int, dry_below: Threshold) -> Bool {
  0 <= start <= end <= history.size
    and spells.is_spell(spell, history[start..end], dry_below)
    and (spell.earliest_start > 0 or every at in 0..start { history[at] is not :recorded(_) })
    and (start + spell.latest_end < end
      or every at in end..history.size { history[at] is not :recorded(_) })
}

// A spell with a wet day on each side is the same in any two reports that have one of its days.
pub proof fn period_changes_no_closed_spell(
  history: [Day],
  dry_below: Threshold,
  a: Spell,
  a_start: Size,
  a_end: Size,
  b: Spell,
  b_start: Size,
  b_end: Size,
) {
  require is_whole(a, history, a_start, a_end, dry_below),
    is_whole(b, history, b_start, b_end, dry_below)
  require a.earliest_start > 0, a_start + a.latest_end < a_end
  require a_start + a.start < b_start + b.end, b_start + b.start < a_start + a.end

  claim b.earliest_start > 0 and b_start + b.latest_end < b_end
  claim a_start + a.start == b_start + b.start and a_start + a.end == b_start + b.end
  claim a_start + a.earliest_start == b_start + b.earliest_start
  claim a_start + a.latest_end == b_start + b.latest_end
  claim a.fallbacks == b.fallbacks
}
