// A reply has only its mark to go by. So when requests with one mark meet, and one of them is
// canceled, a reply that's late for that one can't be taken for another's.
import ./places { Place }
import ./stream { Event, Instant, Stream }

// A reply that would answer a request in doubt, but is late for one that it has met.
pub data UnclearReply { mark: Char, at: Instant }

// Puts each event in doubt if it shares the row with a canceled one that has its mark.
pub fn within(row: Stream) -> Stream {
  claim result.end == row.end and result.events == after_meeting(row.events, row.events)

  signals = first_signals(row.events)
  Stream.of(row.events.map(event => event.doubted_by(signals.get(event.mark))), row.end)
}

pub spec fn after_meeting(events: [Event], others: [Event]) -> [Event] {
  events.map(event => event.doubted_by(first_signal(others, event.mark)))
}

// For each mark, the first signal that cancels one of these requests.
pub fn first_signals(requests: [Event]) -> Map<Char, Place> {
  claim every mark: Char { result.get(mark) == first_signal(requests, mark) }

  var signals = Map<Char, Place>()
  for i, request in requests {
    invariant every mark: Char { signals.get(mark) == first_signal(requests[..i], mark) }

    signal = request.canceled else continue
    if signals.get(request.mark) is some(first) and first <= signal { continue }
    signals[request.mark] = signal
  }

  signals
}

pub spec fn first_signal(requests: [Event], mark: Char) -> Place? {
  claim result is none
    or any request in requests { request.mark == mark and request.canceled == result }

  claim every request in requests {
    if request.mark == mark and request.canceled is some(own) { stream.is_by(result, own) }
  }

  last = requests.last() else return none
  earlier = first_signal(requests[..requests.size - 1], mark)
  if last.mark == mark and last.canceled is some(own) and not stream.is_by(earlier, own) {
    own
  } else {
    earlier
  }
}
