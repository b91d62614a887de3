// The tables that the reading commands print.
import csv
import time { Date }
import ./archive { Archive }
import ./cell { Millimeters }
import ./pair { Day }
import ./period { Period }
import ./requests
import ./spells { Spell, Threshold }
import ./stations { Filter, Station }
import ./tables
import ./tally { Certainty, Tally }

pub fn print_stations(source: Archive) {
  tables.print<Station>(add => for (_, station) in source.register.all() { add(station) })
}

// The days that were read last are this station's, for this period, and it was asked for.
spec fn were_read(days: [Day], name: Str, source: Archive, filter: Filter, span: Period) -> Bool {
  last Archive.days(_, number, asked) returned got
    and got == days
    and asked == span
    and any station: Station {
      station.name == name and source.register.has(number, station) and filter.asks_for(station)
    }
}

data DayRow is csv.Csv { station: Text, date: Date, status: pair.Status, mm: Millimeters? }

pub fn print_days(source: Archive, filter: Filter, span: Period) {
  claim before csv.Writer.write_record<DayRow>(_, row) {
    last Archive.days returned days
      and were_read(days, row.station, source, filter, span)
      and days.get(span.offset_of(row.date)) is some(day)
      and row.status == day.status()
      and row.mm == day.rain()
  }

  chosen = source.register.select(filter)
  tables.print<DayRow>(
    add => for (number, station) in chosen {
      for offset, day in source.days(number, span) {
        add(DayRow {
          station: station.name,
          date: span.date_at(offset),
          status: day.status(),
          mm: day.rain(),
        })
      }
    }
  )
}

// The ends of the period beyond which a spell may go on. Its lengths only count days inside.
type OpenEnds = no | before | after | both

table open_ends(may_reach_start: Bool, may_reach_end: Bool) -> OpenEnds {
  false | false => :no
  true  | false => :before
  false | true  => :after
  true  | true  => :both
}

data SpellRow is csv.Csv {
  station: Text,
  from: Date,
  to: Date,
  shortest: Int,
  longest: Int,
  earliest_from: Date,
  latest_to: Date,
  beyond_period: OpenEnds,
}

spec fn SpellRow.describes(self, spell: Spell, span: Period) -> Bool {
  span.offset_of(@from) == spell.start
    and span.offset_of(@to) + 1 == spell.end
    and span.offset_of(@earliest_from) == spell.earliest_start
    and span.offset_of(@latest_to) + 1 == spell.latest_end
    and @shortest == time.days_between(@from, @to) + 1
    and @longest == time.days_between(@earliest_from, @latest_to) + 1
    and (@beyond_period is :before | :both) == (@earliest_from == span.from)
    and (@beyond_period is :after | :both) == (@latest_to == span.to)
}

fn spell_row(station: Station, spell: Spell, span: Period) -> SpellRow {
  claim result.station == station.name and result.describes(spell, span)

  SpellRow {
    station: station.name,
    from: span.date_at(spell.start),
    to: span.date_at(spell.end - 1),
    shortest: spell.shortest(),
    longest: spell.longest(),
    earliest_from: span.date_at(spell.earliest_start),
    latest_to: span.date_at(spell.latest_end - 1),
    beyond_period: open_ends(spell.earliest_start == 0, spell.latest_end == span.size()),
  }
}

pub fn print_spells(source: Archive, filter: Filter, span: Period, dry_below: Threshold) {
  claim before csv.Writer.write_record<SpellRow>(_, row) {
    last spells.find(days, dry_below) returned found
      and were_read(days, row.station, source, filter, span)
      and any spell in found { row.describes(spell, span) }
  }

  chosen = source.register.select(filter)
  tables.print<SpellRow>(
    add => for (number, station) in chosen {
      for spell in spells.find(source.days(number, span), dry_below) {
        add(spell_row(station, spell, span))
      }
    }
  )
}

data TotalRow is csv.Csv {
  district: Text,
  stations: Size,
  total_mm: Millimeters,
  total_is: Certainty,
  measured: Size,
  fallback: Size,
  never_reported: Size,
  damaged: Size,
}

pub fn print_totals(source: Archive, districts: [Text], span: Period) {
  filter = Filter { stations: [], districts }
  by_district = source.register.select(filter).group_by(((_, station)) => station.district)
  tables.print<TotalRow>(
    add => for district, members in by_district {
      var sum = Tally {}
      for (number, _) in members { sum.add(source.days(number, span)) }
      add(TotalRow {
        district,
        stations: members.size,
        total_mm: sum.rain,
        total_is: sum.certainty(),
        measured: sum.measured,
        fallback: sum.fallback,
        never_reported: sum.never_reported,
        damaged: sum.damaged,
      })
    }
  )
}

data RequestRow is csv.Csv { station: Text, from: Date, to: Date, days: Int, reason: pair.Status }

spec fn RequestRow.describes(self, request: requests.Request, span: Period) -> Bool {
  span.offset_of(@from) == request.start
    and span.offset_of(@to) + 1 == request.end
    and @days == time.days_between(@from, @to) + 1
    and @reason == request.reason
}

pub fn print_requests(source: Archive, filter: Filter, span: Period) {
  claim before csv.Writer.write_record<RequestRow>(_, row) {
    last requests.find(days) returned found
      and were_read(days, row.station, source, filter, span)
      and any request in found { row.describes(request, span) }
  }

  chosen = source.register.select(filter)
  tables.print<RequestRow>(
    add => for (number, station) in chosen {
      for request in requests.find(source.days(number, span)) {
        add(RequestRow {
          station: station.name,
          from: span.date_at(request.start),
          to: span.date_at(request.end - 1),
          days: request.end - request.start,
          reason: request.reason,
        })
      }
    }
  )
}

data YearRow is csv.Csv {
  year: Int,
  measured: Size,
  fallback: Size,
  never_reported: Size,
  damaged: Size,
}

// Classifies every station's days, in each year that the archive has.
pub fn print_years(source: Archive) {
  tables.print<YearRow>(
    add => for year in source.years() {
      var sum = Tally {}
      for (number, _) in source.register.all() {
        sum.add(source.days(number, period.whole_year(year)))
      }

      add(YearRow {
        year,
        measured: sum.measured,
        fallback: sum.fallback,
        never_reported: sum.never_reported,
        damaged: sum.damaged,
      })
    }
  )
}
