// The tables that the reading commands print.
import cli
import csv
import format
import time { Date }
import ./archive { Archive }
import ./bulletin { DistrictDay }
import ./layout { StationNumber }
import ./output { Output }
import ./pair { Day }
import ./period { Period }
import ./rainfall { Amount, Millimeters }
import ./requests
import ./spells { Spell, Threshold }
import ./stations { Filter, Register, Station }
import ./tally { Certainty, Tally }
import ./whole_spells

pub fn print_stations(register: Register, edit output: Output) {
  output.add_table<Station>(add => for (_, station) in register.all() { add(station) })
}

spec fn is_asked_for(number: StationNumber, name: Str, source: Archive, filter: Filter) -> Bool {
  any station: Station {
    station.name == name and source.register.has(number, station) and filter.asks_for(station)
  }
}

// The days that were read last are this station's, for this period, and it was asked for.
spec fn were_read(days: [Day], name: Str, source: Archive, filter: Filter, span: Period) -> Bool {
  last Archive.days(_, number, asked) returned got
    and got == days
    and asked == span
    and is_asked_for(number, name, source, filter)
}

data DayRow is csv.Csv { station: Text, date: Date, status: pair.Status, mm: Amount? }

pub fn print_days(source: Archive, filter: Filter, span: Period, edit output: Output) {
  claim before csv.Writer.write_record<DayRow>(_, row) {
    last Archive.days returned days
      and were_read(days, row.station, source, filter, span)
      and days.get(span.offset_of(row.date)) is some(day)
      and row.status == day.status()
      and row.mm == day.amount()
  }

  chosen = source.register.select(filter)
  output.add_table<DayRow>(
    add => for (number, station) in chosen {
      for offset, day in source.days(number, span) {
        add(DayRow {
          station: station.name,
          date: span.date_at(offset),
          status: day.status(),
          mm: day.amount(),
        })
      }
    }
  )
}

// The ends of a spell where no wet day was found, so that it may be longer still.
type OpenEnds = no | before | after | both

table open_ends(may_reach_start: Bool, may_reach_end: Bool) -> OpenEnds {
  false | false => :no
  true  | false => :before
  false | true  => :after
  true  | true  => :both
}

data SpellRow is csv.Csv {
  station: Text,
  from: Date,
  to: Date,
  shortest: Int,
  longest: Int,
  earliest_from: Date,
  latest_to: Date,
  open_end: OpenEnds,
  fallback: Size,
}

spec fn SpellRow.describes(self, spell: Spell, span: Period) -> Bool {
  span.offset_of(@from) == spell.start
    and span.offset_of(@to) + 1 == spell.end
    and span.offset_of(@earliest_from) == spell.earliest_start
    and span.offset_of(@latest_to) + 1 == spell.latest_end
    and @shortest == time.days_between(@from, @to) + 1
    and @longest == time.days_between(@earliest_from, @latest_to) + 1
    and (@open_end is :before | :both) == (@earliest_from == span.from)
    and (@open_end is :after | :both) == (@latest_to == span.to)
    and @fallback == spell.fallbacks
}

fn spell_row(station: Station, spell: Spell, span: Period) -> SpellRow {
  claim result.station == station.name and result.describes(spell, span)

  SpellRow {
    station: station.name,
    from: span.date_at(spell.start),
    to: span.date_at(spell.end - 1),
    shortest: spell.shortest(),
    longest: spell.longest(),
    earliest_from: span.date_at(spell.earliest_start),
    latest_to: span.date_at(spell.latest_end - 1),
    open_end: open_ends(spell.earliest_start == 0, spell.latest_end == span.size()),
    fallback: spell.fallbacks,
  }
}

pub fn print_spells(
  source: Archive,
  filter: Filter,
  span: Period,
  dry_below: Threshold,
  edit output: Output,
) {
  claim before csv.Writer.write_record<SpellRow>(_, row) {
    last whole_spells.find(_, listed, number, span, dry_below) returned found
      and Archive.years returned listed
      and is_asked_for(number, row.station, source, filter)
      and any spell in found.spells { row.describes(spell, found.span) }
  }

  chosen = source.register.select(filter)
  years = source.years()
  output.add_table<SpellRow>(
    add => for (number, station) in chosen {
      whole = whole_spells.find(source, years, number, span, dry_below)
      for spell in whole.spells { add(spell_row(station, spell, whole.span)) }
    }
  )
}

data TotalRow is csv.Csv {
  district: Text,
  stations: Size,
  total_mm: Millimeters,
  total_is: Certainty,
  measured: Size,
  fallback: Size,
  never_reported: Size,
  damaged: Size,
}

spec fn TotalRow.sums_up(self, days: [Day]) -> Bool {
  @total_mm.units == days.sum(day => tally.recorded_tenths(day))
    and @measured == days.count(day => tally.is_certain(day))
    and @fallback == days.count(day => tally.is_fallback(day))
    and @never_reported == days.count(day => day is :never_reported)
    and @damaged == days.count(day => day is :damaged)
    and (@total_is is :exact) == (every day in days { tally.is_certain(day) })
    and (@total_is is :provisional) == (any day in days { tally.is_fallback(day) })
}

spec fn days_read() -> [Day] { Archive.days.calls.flat_map(call => call.result else []) }

fn tally_of(source: Archive, members: [(StationNumber, Station)], span: Period) -> Tally {
  // Each member's days are read once, and no others.
  claim before Archive.days(_, number, asked) {
    asked == span and members.get(Archive.days.calls.size) is some(member) and member.0 == number
  }

  claim if succeeds {
    Archive.days.calls.size == members.size and result.counts(days_read())
  }

  var sum = Tally {}
  for at, (number, _) in members {
    invariant Archive.days.calls.size == at and sum.counts(days_read())

    sum.add(source.days(number, span))
  }

  sum
}

fn total_row(
  source: Archive,
  district: Str,
  members: [(StationNumber, Station)],
  span: Period,
) -> TotalRow {
  claim if succeeds {
    result.district == district and result.stations == members.size and result.sums_up(days_read())
  }

  claim before tally_of(_, counted, asked) { counted == members and asked == span }

  sum = tally_of(source, members, span)
  TotalRow {
    district,
    stations: members.size,
    total_mm: sum.rain,
    total_is: sum.certainty(),
    measured: sum.measured,
    fallback: sum.fallback,
    never_reported: sum.never_reported,
    damaged: sum.damaged,
  }
}

pub fn print_totals(source: Archive, districts: [Text], span: Period, edit output: Output) {
  // A row adds up all of its district's stations, and no others.
  claim before csv.Writer.write_record<TotalRow>(_, row) {
    last total_row returned made and made == row
  }

  claim before total_row(_, district, members, asked) {
    asked == span and members == stations.in_district(source.register.all(), district)
  }

  by_district = source.register.by_district(districts)
  output.add_table<TotalRow>(
    add => for district, members in by_district { add(total_row(source, district, members, span)) }
  )
}

data BulletinRow is csv.Csv {
  district: Text,
  stations: Size,
  from: Date,
  to: Date,
  summary: format.Flat<bulletin.Summary>,
}

// `days` has each day of `span`, and the row is for a part of that.
fn bulletin_row(
  district: Str,
  station_count: Size,
  days: [DistrictDay],
  span: Period,
  part: Period,
  min_cover: bulletin.Percent,
) -> BulletinRow {
  start = time.days_between(span.from, part.from)
  summary = bulletin.sum_up(days[start..start + part.size()], min_cover)
  BulletinRow {
    district,
    stations: station_count,
    from: part.from,
    to: part.to,
    summary: format.Flat(summary),
  }
}

pub fn print_bulletin(
  source: Archive,
  districts: [Text],
  span: Period,
  options: bulletin.Options,
  edit output: Output,
) {
  // A row sums up one part of the period, at all of its district's stations and no others.
  claim before csv.Writer.write_record<BulletinRow>(_, row) {
    last bulletin.read_days(_, members, span, options.base) returned days
      and members == stations.in_district(source.register.all(), row.district)
      and row.stations == members.size
      and last Period.cut(span, options.step) returned parts
      and any part in parts {
        row.from == part.from
          and row.to == part.to
          and row.summary.value.describes(bulletin.days_of(days, span, part), options.min_cover)
      }
  }

  // A bulletin has to name the option that has a bad value. The other reports are older than that
  // rule, and keep their own message.
  by_district = source.register.by_district(districts) catch e {
    fail cli.invalid("rain", "--district: {e}")
  }

  output.add_table<BulletinRow>(
    add => for district, members in by_district {
      days = bulletin.read_days(source, members, span, options.base)
      for part in span.cut(options.step) {
        add(bulletin_row(district, members.size, days, span, part, options.min_cover))
      }
    }
  )
}

data RequestRow is csv.Csv { station: Text, from: Date, to: Date, days: Int, reason: pair.Status }

spec fn RequestRow.describes(self, request: requests.Request, span: Period) -> Bool {
  span.offset_of(@from) == request.start
    and span.offset_of(@to) + 1 == request.end
    and @days == time.days_between(@from, @to) + 1
    and @reason == request.reason
}

pub fn print_requests(source: Archive, filter: Filter, span: Period, edit output: Output) {
  claim before csv.Writer.write_record<RequestRow>(_, row) {
    last requests.find(days) returned found
      and were_read(days, row.station, source, filter, span)
      and any request in found { row.describes(request, span) }
  }

  chosen = source.register.select(filter)
  output.add_table<RequestRow>(
    add => for (number, station) in chosen {
      for request in requests.find(source.days(number, span)) {
        add(RequestRow {
          station: station.name,
          from: span.date_at(request.start),
          to: span.date_at(request.end - 1),
          days: request.end - request.start,
          reason: request.reason,
        })
      }
    }
  )
}

data YearRow is csv.Csv {
  year: Int,
  measured: Size,
  fallback: Size,
  never_reported: Size,
  damaged: Size,
}

// Classifies every station's days, in each year that the archive has.
pub fn print_years(source: Archive, edit output: Output) {
  output.add_table<YearRow>(
    add => for year in source.years() {
      sum = tally_of(source, source.register.all(), period.whole_year(year))
      add(YearRow {
        year,
        measured: sum.measured,
        fallback: sum.fallback,
        never_reported: sum.never_reported,
        damaged: sum.damaged,
      })
    }
  )
}
