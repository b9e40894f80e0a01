// Why `latest` shows no reply that's late for its request, or for one that it has met.
part of latest

pub proof fn replies_in_time(
  requests: Input,
  replies: Input,
  output: Stream,
  request: Event,
  reply: Event,
  cancellation: Place,
) {
  require is_latest(output, requests, replies) and not is_refused(requests, replies)
  require requests.stream.events.has(request) and request.is_canceled_or_in_doubt_by(cancellation)
  require output.events.has(reply) and reply.mark == request.mark
  claim not is_read_before(cancellation, replies.place(reply.at))
}
