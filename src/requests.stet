// Finds the readings to ask one station for again.
import ./pair { Day, Status }

// Days `start..end` are all wanted for the same reason.
pub data Request { start: Size, end: Size, reason: Status }

pub fn find(days: [Day]) -> List<Request> {
  claim every at in 0..days.size { covers(result, at) == not is_certain(days[at]) }
  claim every request in result { gives_true_reason(request, days) }

  var found = List<Request>(), next: Size = 0
  while next < days.size {
    invariant every request in found {
      gives_true_reason(request, days) and request.reason is not :measured
    }

    reason = days[next].status()
    var end = next + 1
    while end < days.size and days[end].status() == reason { end += 1 }

    if reason is not :measured { found.push(Request { start: next, end, reason }) }
    next = end
  }

  found
}

spec fn is_certain(day: Day) -> Bool { day is :recorded(reading) and not reading.is_fallback }

spec fn covers(found: [Request], at: Int) -> Bool {
  any request in found { request.start <= at < request.end }
}

spec fn gives_true_reason(request: Request, days: [Day]) -> Bool {
  request.start < request.end <= days.size
    and every at in request.start..request.end { days[at].status() == request.reason }
}
