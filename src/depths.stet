// A district's depth of rain on a day is the mean of the readings that it has for that day.
import ./archive { Archive }
import ./cell { Millimeters }
import ./layout { StationNumber }
import ./period { Period }
import ./stations { Station }
import ./tally { Tally }

// Returns a tally of the members' readings for each day of the period, in order.
pub fn daily_tallies(
  source: Archive,
  members: [(StationNumber, Station)],
  span: Period,
) -> List<Tally> {
  var tallies = List.filled(span.size(), Tally {})
  for (number, _) in members {
    for at, day in source.days(number, span) { tallies[at].add([day]) }
  }

  tallies
}

// A hole or a damaged day is no reading, so it doesn't pull the mean down.
pub fn depth_of(day: Tally) -> Millimeters? {
  if day.readings() == 0 { none } else { day.rain.div(day.readings(), :half_up) }
}
