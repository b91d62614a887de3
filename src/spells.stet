// Finds one station's dry spells, and how long each could be, given the days that are missing.
import ./pair { Day }
import ./rainfall { Millimeters }
import ./tally

// A day with less rain than this is dry.
pub type Threshold = Millimeters where it > 0, "has to be above 0"

// Days `start..end` were all recorded as dry. If every missing day was dry too, the spell really
// took `earliest_start..latest_end`. Spells with only missing days between them share that range.
pub data Spell {
  earliest_start: Size,
  start: Size,
  end: Size,
  latest_end: Size,
  fallbacks: Size,  // Those in the outer range, and on the wet day at either side of it.
}

pub fn Spell.shortest(self) -> Int { @end - @start }
pub fn Spell.longest(self) -> Int { @latest_end - @earliest_start }

type Weather = dry | wet | unknown

fn weather_of(day: Day, dry_below: Threshold) -> Weather {
  amount = day.amount() else return :unknown
  if amount.rain() < dry_below { :dry } else { :wet }
}

pub fn find(days: [Day], dry_below: Threshold) -> List<Spell> {
  claim every spell in result { is_spell(spell, days, dry_below) }

  // Each dry day is in a spell, and none is in two.
  claim every at in 0..days.size {
    if is_dry(days[at], dry_below) { covers(result, at) }
  }

  claim every at in 1..result.size { result[at - 1].end <= result[at].start }

  // A hole or a damaged cell never counts as a dry day, and a true zero or a trace always does.
  claim every at in 0..days.size {
    if days[at] is :never_reported | :damaged { not covers(result, at) }
  }

  claim every at in 0..days.size {
    if days[at] is :recorded(reading) and reading.amount is :trace | :mm(0) { covers(result, at) }
  }

  var found = List<Spell>(), next: Size = 0, earliest_start: Size = 0, latest_end: Size = 0
  var fallbacks: Size = 0
  while next < days.size {
    invariant every spell in found { is_spell(spell, days, dry_below) }
    invariant earliest_start <= next <= days.size and latest_end <= days.size
    invariant earliest_start == 0 or is_wet(days[earliest_start - 1], dry_below)
    invariant every at in earliest_start..max(next, latest_end) { not is_wet(days[at], dry_below) }
    invariant if next < latest_end {
      (latest_end == days.size or is_wet(days[latest_end], dry_below))
        and fallbacks == fallbacks_in(days, earliest_start - 1, latest_end + 1)
    }

    invariant next == 0
      or next == days.size
      or not is_dry(days[next - 1], dry_below)
      or not is_dry(days[next], dry_below)

    match weather_of(days[next], dry_below) {
      :unknown => next += 1
      :wet => {
        next += 1
        earliest_start = next
      }
      :dry => {
        end = skip_dry_days(days, next, dry_below)

        // Spells that share an outer range only go through it once.
        if latest_end < end {
          latest_end = skip_to_wet_day(days, end, dry_below)
          with_wet_days = days[max(earliest_start - 1, 0)..min(latest_end + 1, days.size)]
          fallbacks = with_wet_days.count(day => day.status() is :fallback)
        }

        found.push(Spell { earliest_start, start: next, end, latest_end, fallbacks })
        next = end
      }
    }
  }

  found
}

fn skip_dry_days(days: [Day], from: Size, dry_below: Threshold) -> Size {
  require from <= days.size
  claim from <= result <= days.size and (result == days.size or not is_dry(days[result], dry_below))
  claim every at in from..result { is_dry(days[at], dry_below) }

  var end = from
  while end < days.size and weather_of(days[end], dry_below) is :dry { end += 1 }

  end
}

fn skip_to_wet_day(days: [Day], from: Size, dry_below: Threshold) -> Size {
  require from <= days.size
  claim from <= result <= days.size and (result == days.size or is_wet(days[result], dry_below))
  claim every at in from..result { not is_wet(days[at], dry_below) }

  var end = from
  while end < days.size and weather_of(days[end], dry_below) is not :wet { end += 1 }

  end
}

pub spec fn is_dry(day: Day, dry_below: Threshold) -> Bool {
  day is :recorded(reading) and reading.amount.rain() < dry_below
}

pub spec fn is_wet(day: Day, dry_below: Threshold) -> Bool {
  day is :recorded(reading) and reading.amount.rain() >= dry_below
}

pub spec fn covers(found: [Spell], at: Int) -> Bool {
  any spell in found { spell.start <= at < spell.end }
}

// The inner range is a whole run of dry days, and the outer one a whole run with no wet day.
pub spec fn is_spell(spell: Spell, days: [Day], dry_below: Threshold) -> Bool {
  spell.earliest_start <= spell.start < spell.end <= spell.latest_end <= days.size
    and (every at in spell.start..spell.end { is_dry(days[at], dry_below) })
    and (spell.start == 0 or not is_dry(days[spell.start - 1], dry_below))
    and (spell.end == days.size or not is_dry(days[spell.end], dry_below))
    and (every at in spell.earliest_start..spell.latest_end { not is_wet(days[at], dry_below) })
    and (spell.earliest_start == 0 or is_wet(days[spell.earliest_start - 1], dry_below))
    and (spell.latest_end == days.size or is_wet(days[spell.latest_end], dry_below))
    and spell.fallbacks == fallbacks_in(days, spell.earliest_start - 1, spell.latest_end + 1)
}

// Either end may lie outside the list.
pub spec fn fallbacks_in(days: [Day], start: Int, end: Int) -> Int {
  fallbacks_before(days, end) - fallbacks_before(days, start)
}

spec fn fallbacks_before(days: [Day], end: Int) -> Int {
  days[..end.clamp(0, days.size)].count(day => tally.is_fallback(day))
}

pub proof fn no_fallback_goes_uncounted(spell: Spell, days: [Day], dry_below: Threshold, at: Size) {
  require is_spell(spell, days, dry_below), spell.earliest_start - 1 <= at <= spell.latest_end
  require days.get(at) is some(:recorded(reading)) and reading.is_fallback

  claim spell.fallbacks > 0
}

// `was_dry` is one way that the weather could really have gone: it agrees with every recorded day.
spec fn is_possible(was_dry: [Bool], days: [Day], dry_below: Threshold) -> Bool {
  was_dry.size == days.size and every at in 0..days.size {
    if days[at] is :recorded(reading) { was_dry[at] == (reading.amount.rain() < dry_below) }
  }
}

// In that weather, `start..end` is the whole dry spell that has this day in it.
spec fn is_real_spell(was_dry: [Bool], day: Int, start: Int, end: Int) -> Bool {
  0 <= start <= day < end <= was_dry.size
    and (every at in start..end { was_dry[at] })
    and (start == 0 or not was_dry[start - 1])
    and (end == was_dry.size or not was_dry[end])
}

// Whatever happened on the missing days, the real spell's length is between the two reported.
pub proof fn real_length_is_within_bounds(
  spell: Spell,
  days: [Day],
  dry_below: Threshold,
  was_dry: [Bool],
  start: Size,
  end: Size,
) {
  require is_spell(spell, days, dry_below), is_possible(was_dry, days, dry_below)
  require is_real_spell(was_dry, spell.start, start, end)

  claim spell.shortest() <= end - start <= spell.longest()
}

// Neither bound could be tighter. One is reached if every missing day was wet, and one if none was.
pub proof fn both_bounds_are_possible(spell: Spell, days: [Day], dry_below: Threshold) {
  require is_spell(spell, days, dry_below)

  spec wettest = days.map(day => is_dry(day, dry_below))
  spec driest = days.map(day => not is_wet(day, dry_below))
  claim is_possible(wettest, days, dry_below) and is_possible(driest, days, dry_below)
  claim is_real_spell(wettest, spell.start, spell.start, spell.start + spell.shortest())
  claim is_real_spell(
    driest,
    spell.start,
    spell.earliest_start,
    spell.earliest_start + spell.longest(),
  )
}
