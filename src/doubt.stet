// How cancellation and doubt travel down a diagram. README.md has the rules, under "Late replies".
//
// An event has two places that aren't drawn. `cancellation` is where it's canceled, and a reply
// that's read after that is late. `doubt` is where a request that it has met is canceled. A reply
// has only its mark to go by, so one that's read after that could be the other request's late
// reply.
//
// 1. Cancellation begins in `rules.cancel`, at the trigger's first event, and in `Checkout.settle`,
//    where a payment expires or is abandoned. An event keeps its earliest (`Event.canceled_by`).
// 2. Doubt begins where requests with one mark meet, which is in the result of a merge (`meet_in`)
//    or among the clicks of one `send` (`Checkout.show`). Each takes the first cancellation that
//    any of them has, unless it's canceled or in doubt by then anyway (`Event.doubted_by`). Doubt
//    is only taken from a cancellation, and never from another request's doubt.
// 3. Every operation passes both places on with the event, and a delay doesn't move them. A reply
//    that's shown takes on its request's (`Event.answering`).
// 4. Only `latest` and `send` act on them. They keep out a reply that's late by its request's
//    cancellation. If one that they'd show is late by its request's doubt, they fail with
//    AnswerInDoubt, and the diagram is refused.
//
// `promises.no_late_reply_is_shown` claims that nothing is lost on the way.
import ./places { Place, is_by }
import ./stream { Event, Instant, Stream }

// A reply that would answer a request in doubt, but is late for one that it has met.
pub data AnswerInDoubt { mark: Char, at: Instant }

// Puts each event in doubt if it shares the row with a canceled one that has its mark.
pub fn meet_in(row: Stream) -> Stream {
  claim result.end == row.end and result.events == after_meeting(row.events, row.events)

  cancellations = first_cancellations(row.events)
  Stream.of(row.events.map(event => event.doubted_by(cancellations.get(event.mark))), row.end)
}

pub spec fn after_meeting(events: [Event], others: [Event]) -> [Event] {
  events.map(event => event.doubted_by(first_cancellation(others, event.mark)))
}

// For each mark, the first cancellation of any of these requests.
pub fn first_cancellations(requests: [Event]) -> Map<Char, Place> {
  claim every mark: Char { result.get(mark) == first_cancellation(requests, mark) }

  var cancellations = Map<Char, Place>()
  for i, request in requests {
    invariant every mark: Char {
      cancellations.get(mark) == first_cancellation(requests[..i], mark)
    }

    cancellation = request.cancellation else continue
    if cancellations.get(request.mark) is some(first) and first <= cancellation { continue }
    cancellations[request.mark] = cancellation
  }

  cancellations
}

pub spec fn first_cancellation(requests: [Event], mark: Char) -> Place? {
  claim result is none
    or any request in requests { request.mark == mark and request.cancellation == result }

  claim every request in requests {
    if request.mark == mark and request.cancellation is some(own) { is_by(result, own) }
  }

  last = requests.last() else return none
  earlier = first_cancellation(requests[..requests.size - 1], mark)
  if last.mark == mark and last.cancellation is some(own) and not is_by(earlier, own) {
    own
  } else {
    earlier
  }
}
