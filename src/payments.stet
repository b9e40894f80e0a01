// What `send` does with each click, and the five rows that show it.
import ./rules
import ./stream { End, Event, Instant, Place, Stream }

// A row that `send` names, and its position.
pub data Input { row: Size, stream: Stream }

// All that one `send` reads.
pub data Checkout { clicks: Input, replies: Input }

// Each of the five rows shows the clicks that reach one stage.
pub type Stage = sent | ignored | answered

// A payment is unsettled if it's pending for ever, or until a row fails.
type Fate = ignored | unsettled | answered(reply: Event)

data Story { click: Event, fate: Fate }

// A reply has the mark of its payment, so no two clicks may share one.
pub fn Checkout.show(self, stage: Stage) -> Stream {
  rules.check_distinct_marks(@clicks.stream.events)
  stories = @follow_clicks()
  Stream.of(stories.filter_map(story => story.event_at(stage)), @end_after(stories))
}

// What becomes of each click that comes before any failure.
fn Checkout.follow_clicks(self) -> List<Story> {
  var stories = List<Story>(), latest: Fate? = none
  for click in @clicks.stream.events {
    place = @clicks.place(click.at)
    if is_before(@first_failure(), place) { break }

    if latest is some(fate) and @is_pending(fate, place) {
      stories.push(Story { click, fate: :ignored })
    } else {
      fate = @settle(click)
      stories.push(Story { click, fate })
      latest = fate
    }
  }

  stories
}

fn Checkout.is_pending(self, fate: Fate, now: Place) -> Bool {
  fate is :unsettled or (@outcome_place(fate) is some(outcome) and now < outcome)
}

fn Checkout.outcome_place(self, fate: Fate) -> Place? {
  match fate {
    :ignored | :unsettled => none
    :answered(reply) => @replies.place(reply.at)
  }
}

// The first outcome of a click that's sent.
fn Checkout.settle(self, click: Event) -> Fate {
  failure = @first_failure()
  replies = @replies.stream.events
  for i in @replies.count_before(@clicks.place(click.at))..replies.size {
    if is_before(failure, @replies.place(replies[i].at)) { break }
    if replies[i].mark == click.mark { return :answered(replies[i]) }
  }

  :unsettled
}

fn Story.event_at(self, stage: Stage) -> Event? {
  match (stage, @fate) {
    (:ignored, :ignored) | (:sent, :unsettled | :answered(_)) => @click
    (:answered, :answered(reply)) => reply
    else => none
  }
}

// The rows complete once the clicks have and nothing is pending, unless a failure comes first.
fn Checkout.end_after(self, stories: [Story]) -> End? {
  failure = @first_failure()
  last_payment = stories.last_where(story => story.fate is not :ignored)
  if @clicks.stream.end is some(End { at, how: :completed })
      and not is_before(failure, @clicks.place(at)) {
    payment = last_payment else return End { at, how: :completed }
    if @outcome_place(payment.fate) is some(outcome) {
      return End { at: max(at, outcome.at), how: :completed }
    }
  }

  failure.map(place => End { at: place.at, how: :failed })
}

// A failure is at the bottom of its stack, so all else that has its place comes before it.
fn Checkout.first_failure(self) -> Place? { earliest(@clicks.failure(), @replies.failure()) }

fn Input.place(self, at: Instant) -> Place { Place { at, row: @row } }

fn Input.failure(self) -> Place? { @stream.failure().map(end => @place(end.at)) }

// How many of its events are read before a place in another row.
fn Input.count_before(self, place: Place) -> Size {
  @stream.events.partition_point(event => @place(event.at) < place)
}

// What never happens is before nothing.
fn is_before(one: Place?, other: Place) -> Bool { one is some(place) and place < other }

fn earliest(one: Place?, other: Place?) -> Place? {
  if other is some(place) and not is_before(one, place) { other } else { one }
}
