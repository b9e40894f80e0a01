// What `latest` emits. The code comes first, and then the same rules as the claims state them.
part proofs/latest

import ./doubt { AnswerInDoubt }
import ./places { Input, Place, is_before, is_read_before }
import ./rules
import ./stream { Event, Stream, has_distinct_marks }

pub data RepeatedRequest { mark: Char }

// The replies to whichever request is the latest when they arrive, unless it's been canceled by
// then. It fails if it can't tell which request a reply is for.
pub fn answers(requests: Input, replies: Input) -> Stream {
  proved require requests.level != replies.level
  claim fails == is_refused(requests, replies)
  claim if succeeds { is_latest(result, requests, replies) }

  // No reply to a request appears after a later request has been sent.
  claim if succeeds {
    every reply in result.events {
      every i, request in requests.stream.events {
        every newer in requests.stream.events[i + 1..] {
          if reply.mark == request.mark {
            is_read_before(replies.place(reply.at), requests.place(newer.at))
          }
        }
      }
    }
  }

  check_distinct_marks(requests.stream.events)
  var events = List<Event>()
  for i, reply in replies.stream.events {
    invariant events == shown_replies(requests, replies, i)
    invariant every k in 0..i { not is_answer_in_doubt(requests, replies, k) }

    request = request_answered_by(requests, replies, i) else continue
    if replies.is_late(i, request.doubt) { fail AnswerInDoubt { mark: reply.mark, at: reply.at } }
    events.push(reply.answering(request))
  }

  Stream.of(events, rules.joint_end(requests.stream, replies.stream))
}

// A reply has the mark of its request, so no two requests may share one.
fn check_distinct_marks(requests: [Event]) {
  claim succeeds == has_distinct_marks(requests)

  var seen = Set<Char>()
  for i, request in requests {
    invariant every mark: Char {
      seen.has(mark) == any k in 0..i { requests[k].mark == mark }
    }

    if seen.has(request.mark) { fail RepeatedRequest { mark: request.mark } }
    seen.add(request.mark)
  }
}

// The latest request when reply `i` arrives, if that reply is its own and is in time.
fn request_answered_by(requests: Input, replies: Input, i: Size) -> Event? {
  proved require requests.level != replies.level and i < replies.stream.events.size
  proved require has_distinct_marks(requests.stream.events)
  claim result == answered_request(requests, replies, i)

  reply = replies.stream.events[i]
  place = replies.place(reply.at)
  if is_before(requests.failure(), place) { return none }

  request = try requests.stream.events.get(requests.count_before(place) - 1)
  if request.mark != reply.mark or replies.is_late(i, request.cancellation) { return none }
  request
}

pub spec fn is_latest(output: Stream, requests: Input, replies: Input) -> Bool {
  has_distinct_marks(requests.stream.events)
    and rules.is_joint_end(output.end, requests.stream, replies.stream)
    and output.events == shown_replies(requests, replies, replies.stream.events.size)
}

pub spec fn is_refused(requests: Input, replies: Input) -> Bool {
  not has_distinct_marks(requests.stream.events)
    or any i in 0..replies.stream.events.size { is_answer_in_doubt(requests, replies, i) }
}

// What's shown of the first `count` replies.
spec fn shown_replies(requests: Input, replies: Input, count: Int) -> [Event] {
  claim every shown in result {
    any i, reply in replies.stream.events {
      answered_request(requests, replies, i) is some(request) and shown == reply.answering(request)
    }
  }

  decreases count

  last = count - 1
  reply = replies.stream.events.get(last) else return []
  shown_replies(requests, replies, last)
    + if answered_request(requests, replies, last) is some(request) {
      [reply.answering(request)]
    } else {
      []
    }
}

// Whether reply `i` would be shown, but is late for a request that its own has met.
spec fn is_answer_in_doubt(requests: Input, replies: Input, i: Int) -> Bool {
  answered_request(requests, replies, i) is some(request) and comes_after(replies, i, request.doubt)
}

// The request with the mark of reply `i`, if that reply is shown.
spec fn answered_request(requests: Input, replies: Input, i: Int) -> Event? {
  reply = try replies.stream.events.get(i)
  request = try requests.stream.events.first_where(request => request.mark == reply.mark)
  place = replies.place(reply.at)
  is_shown = is_wanted(requests, reply.mark, place)
    and not requests.fails_before(place)
    and not comes_after(replies, i, request.cancellation)

  if is_shown { request } else { none }
}

// Whether a place is after the request with this mark and before the next one.
spec fn is_wanted(requests: Input, mark: Char, place: Place) -> Bool {
  events = requests.stream.events
  any i in 0..events.size {
    events[i].mark == mark
      and is_read_before(requests.place(events[i].at), place)
      and (i + 1 == events.size or is_read_before(place, requests.place(events[i + 1].at)))
  }
}

// Whether there's a cancellation, and reply `i` is read after it.
spec fn comes_after(replies: Input, i: Int, cancellation: Place?) -> Bool {
  events = replies.stream.events
  (some(reply), some(place)) = (events.get(i), cancellation) else return false
  if replies.level == place.level {
    reply.at > place.at or (reply.at == place.at and events.get(i - 1)?.at == reply.at)
  } else {
    is_read_before(place, replies.place(reply.at))
  }
}
