// The tables that the reading commands print.
import csv
import time { Date }
import ./archive { Archive }
import ./cell { Millimeters }
import ./pair { Day }
import ./period { Period }
import ./stations { Filter, Station }
import ./tables

pub fn print_stations(source: Archive) {
  tables.print<Station>(add => for (_, station) in source.register.all() { add(station) })
}

data DayRow is csv.Csv { station: Text, date: Date, status: pair.Status, mm: Millimeters? }

pub fn print_days(source: Archive, filter: Filter, span: Period) {
  chosen = source.register.select(filter)
  tables.print<DayRow>(
    add => for (number, station) in chosen {
      for offset, day in source.days(number, span) {
        add(DayRow {
          station: station.name,
          date: span.date_at(offset),
          status: day.status(),
          mm: day.rain(),
        })
      }
    }
  )
}
