// Damages the cells of an archive that has `helpers.three_stations`. It works out where they are
// without the program's code, so that a slip in that doesn't go unseen.
import time { Date }
import server/scenarios { write_file }
import ./helpers { Twin, bytes_of, date_of, rain }

// These are in the register's order.
pub table Gauge | station: Str | district: Str {
  lonavala      | "Lonavala"   | "Pune"
  baramati      | "Baramati"   | "Pune"
  karad         | "Karad"      | "Satara"
}

pub fn days_at(gauge: Gauge, from: Str, count: Size = 1) -> List<(Gauge, Date)> {
  first = date_of(from)
  List.filled_by(count, offset => (gauge, first.plus_days(offset) else panic("that's a date")))
}

pub type Damage = filled_with(u8) | one_bit_flipped

pub const wiped = Damage.filled_with(0)
pub const garbled = Damage.filled_with(7)

// Damages these days' cells, in each of these twins of their year's files.
pub fn spoil(twins: [Twin], days: [(Gauge, Date)], damage: Damage) {
  for year, in_year in days.group_by(((_, date)) => date.year) {
    for twin in twins {
      name = "{year}.{twin.name}"
      var bytes = bytes_of(name)
      for (gauge, date) in in_year {
        offset = 16 * (366 * Int(gauge) + date.day_of_year() - 1)
        match damage {
          :filled_with(byte) => bytes[offset..offset + 16].fill(byte)
          :one_bit_flipped => bytes[offset] ^= 1
        }
      }

      write_file("archive/{name}", bytes)
    }
  }
}

// A reading to record, and the status that `show` should then give its day.
pub data Planted { gauge: Gauge, date: Date, mm: Text, status: Text }

// Records the readings in one run, and then damages the fallbacks and the damaged days.
pub fn plant(days: [Planted]) {
  var input = "station,date,mm\n"
  for day in days { input += "{day.gauge.station},{day.date},{day.mm}\n" }
  _ = rain("record", input)

  spoil([:first], with_status(days, "fallback"), :one_bit_flipped)
  spoil(Twin.all, with_status(days, "damaged"), :one_bit_flipped)
}

fn with_status(days: [Planted], status: Str) -> List<(Gauge, Date)> {
  days.filter(day => day.status == status).map(day => (day.gauge, day.date))
}
