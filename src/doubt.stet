// A reply has only its mark to go by. So when requests with one mark meet, and one of them is
// canceled, a reply that's late for that one can't be taken for another's.
import ./places { Place, is_by }
import ./stream { Event, Instant, Stream }

// A reply that would answer a request in doubt, but is late for one that it has met.
pub data UnclearReply { mark: Char, at: Instant }

// Puts each event in doubt if it shares the row with a canceled one that has its mark.
pub fn within(row: Stream) -> Stream {
  claim result.end == row.end and result.events == after_meeting(row.events, row.events)

  cancellations = first_cancellations(row.events)
  Stream.of(row.events.map(event => event.doubted_by(cancellations.get(event.mark))), row.end)
}

pub spec fn after_meeting(events: [Event], others: [Event]) -> [Event] {
  events.map(event => event.doubted_by(first_cancellation(others, event.mark)))
}

// For each mark, the first cancellation of any of these requests.
pub fn first_cancellations(requests: [Event]) -> Map<Char, Place> {
  claim every mark: Char { result.get(mark) == first_cancellation(requests, mark) }

  var cancellations = Map<Char, Place>()
  for i, request in requests {
    invariant every mark: Char {
      cancellations.get(mark) == first_cancellation(requests[..i], mark)
    }

    cancellation = request.cancellation else continue
    if cancellations.get(request.mark) is some(first) and first <= cancellation { continue }
    cancellations[request.mark] = cancellation
  }

  cancellations
}

pub spec fn first_cancellation(requests: [Event], mark: Char) -> Place? {
  claim result is none
    or any request in requests { request.mark == mark and request.cancellation == result }

  claim every request in requests {
    if request.mark == mark and request.cancellation is some(own) { is_by(result, own) }
  }

  last = requests.last() else return none
  earlier = first_cancellation(requests[..requests.size - 1], mark)
  if last.mark == mark and last.cancellation is some(own) and not is_by(earlier, own) {
    own
  } else {
    earlier
  }
}
