// Follows the spells that have a day in a period beyond its ends, reading no more than that takes.
import time { Date, Year }
import ./archive { Archive }
import ./layout { StationNumber }
import ./margins { Margin }
import ./period { Period, Side }
import ./spells { Spell, Threshold }

// The spells count their days from the start of `span`, which is the period with its margins. A
// spell only reaches an end of that if no wet day was found there.
pub data WholeSpells { span: Period, spells: List<Spell> }

// `years` are those that have files.
pub fn find(
  source: Archive,
  years: [Year],
  station: StationNumber,
  span: Period,
  dry_below: Threshold,
) -> WholeSpells {
  inside = spells.find(source.days(station, span), dry_below)
  size = span.size()
  var before = Margin {}, after = Margin {}
  if inside.any(spell => spell.earliest_start == 0) {
    before = read_margin(source, years, station, span.from, :before, dry_below)
  }

  if inside.any(spell => spell.latest_end == size) {
    after = read_margin(source, years, station, span.to, :after, dry_below)
  }

  WholeSpells {
    span: Period {
      from: Date.from_day_number(span.from.day_number() - before.size),
      to: Date.from_day_number(span.to.day_number() + after.size),
    },
    spells: inside.map(spell => margins.widen(spell, size, before, after)),
  }
}

fn read_margin(
  source: Archive,
  years: [Year],
  station: StationNumber,
  edge: Date,
  side: Side,
  dry_below: Threshold,
) -> Margin {
  var margin = Margin {}, reached = edge
  while not margin.ends_wet {
    part = period.next_part(years, reached, side) else break
    (near, far) = if side is :before { (part.to, part.from) } else { (part.from, part.to) }
    gap = time.days_between(edge, near).abs() - 1
    margin.extend(source.days(station, part), side, gap, dry_below)
    reached = far
  }

  margin
}
