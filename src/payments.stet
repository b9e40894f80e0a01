// What `send` does with each click, and the five rows that show it.
part payment_promises, payment_rules, proofs/payments

import ./doubt { AnswerInDoubt }
import ./places { Input, Level, Place, earliest, is_before, is_read_before }
import ./rules { Wait }
import ./stream { End, Event, Instant, Stream }

// All that one `send` reads. `level` is its timer's.
pub data Checkout { clicks: Input, replies: Input, wait: Wait?, trigger: Input?, level: Level }

// Each of the five rows shows the clicks that reach one stage.
pub type Stage = sent | ignored | answered | expired | abandoned

// A payment is unsettled if it's pending for ever, or until a row fails.
type Fate = ignored | unsettled | answered(reply: Event) | expired(Place) | abandoned(Place)

data Story { click: Event, fate: Fate }

pub fn Checkout.show(self, stage: Stage) -> Stream {
  claim fails == @is_refused()
  claim if succeeds { @shows(result, stage) }

  stories = @follow_clicks()
  proof no_other_stories(self, stories)

  // The clicks of one `send` meet, whichever rows they go on to.
  cancellations = doubt.first_cancellations(stories.map(story => story.request()))
  @check_answers(stories, cancellations)
  events = stories
    .filter_map(story => story.event_at(stage))
    .map(event => event.doubted_by(cancellations.get(event.mark)))

  end = @end_after(stories)
  prove every story in stories { story.event_at(stage) == story.shown_at(stage) }
  proof rows_are_in_order(self, stories, stage)
  proof end_comes_last(self, stories, stage, end)
  Stream.of(events, end)
}

// What becomes of each click that comes before any failure.
fn Checkout.follow_clicks(self) -> List<Story> {
  claim @is_told_by(result)

  var stories = List<Story>(), latest: Fate? = none, paid = Set<Char>()
  for i, click in @clicks.stream.events {
    invariant stories.size == i and @begins_with(stories)
    invariant every order: Char { paid.has(order) == is_paid(order, stories) }
    invariant if latest is some(fate) {
      any story in stories { story.fate == fate }
    }

    invariant if i < @clicks.stream.events.size {
      every story in stories {
        story.fate == latest or @is_over_by(story.fate, @clicks.place(@clicks.stream.events[i].at))
      }
    }

    place = @clicks.place(click.at)
    if is_before(@first_failure(), place) { break }

    is_busy = latest is some(fate) and @is_pending(fate, place)
    if is_busy or paid.has(click.mark) or @comes_canceled(click) {
      stories.push(Story { click, fate: :ignored })
    } else {
      fate = @settle(click)
      stories.push(Story { click, fate })
      latest = fate

      // The reply is still to come, but until it does the payment is pending anyway.
      if fate is :answered(_) { paid.add(click.mark) }
    }
  }

  stories
}

fn Checkout.comes_canceled(self, click: Event) -> Bool {
  click.cancellation is some(cancellation) and cancellation <= @clicks.place(click.at)
}

// Fails if a payment in doubt is answered too late for the request that it met. This has to wait
// until every click has been followed, since the canceled one may come after the answer.
fn Checkout.check_answers(self, stories: [Story], cancellations: Map<Char, Place>) {
  proved require every mark: Char {
    cancellations.get(mark) == doubt.first_cancellation(requests_in(stories), mark)
  }

  claim fails == @has_answer_in_doubt(stories)

  for story in stories {
    :answered(reply) = story.fate else continue
    cancellation = story.click.doubted_by(cancellations.get(story.click.mark)).doubt else continue
    if not @is_answered_before(story.click, cancellation) {
      fail AnswerInDoubt { mark: reply.mark, at: reply.at }
    }
  }
}

// Whether an answered payment's reply is also in time for another request's cancellation. That
// depends on where the reply is in its stack, which a Fate doesn't keep. So this settles the
// payment again as if the cancellation were its own, and sees whether it's still answered.
fn Checkout.is_answered_before(self, click: Event, cancellation: Place) -> Bool {
  @settle(click.canceled_by(cancellation)) is :answered(_)
}

fn Checkout.is_pending(self, fate: Fate, now: Place) -> Bool {
  fate is :unsettled or (@outcome_place(fate) is some(outcome) and now < outcome)
}

fn Checkout.outcome_place(self, fate: Fate) -> Place? {
  match fate {
    :ignored | :unsettled => none
    :answered(reply) => @replies.place(reply.at)
    :expired(cancellation) | :abandoned(cancellation) => cancellation
  }
}

// The first outcome of a click that's sent.
fn Checkout.settle(self, click: Event) -> Fate {
  claim @is_first_outcome(click, result)

  sent = @clicks.place(click.at)
  failure = @first_failure()
  deadline = @wait.map(wait => Place { at: click.at + wait, level: @level })
  cancellation = earliest(deadline, earliest(click.cancellation, @trigger_after(sent)))

  // This stops where the payment does, so no reply is read again for each later payment.
  replies = @replies.stream.events
  for i in @replies.count_before(sent)..replies.size {
    if is_before(failure, @replies.place(replies[i].at)) { break }
    if @replies.is_late(i, cancellation) { break }
    if replies[i].mark == click.mark { return :answered(replies[i]) }
  }

  place = cancellation else return :unsettled
  if is_before(failure, place) { return :unsettled }
  if cancellation == deadline { :expired(place) } else { :abandoned(place) }
}

fn Checkout.trigger_after(self, sent: Place) -> Place? {
  trigger = try @trigger
  trigger.stream.events.get(trigger.count_before(sent)).map(event => trigger.place(event.at))
}

// The click, canceled where its payment is.
fn Story.request(self) -> Event {
  if @fate is :expired(cancellation) | :abandoned(cancellation) {
    @click.canceled_by(cancellation)
  } else {
    @click
  }
}

fn Story.event_at(self, stage: Stage) -> Event? {
  match (stage, @fate) {
    (:ignored, :ignored) | (:sent, :unsettled | :answered(_) | :expired(_) | :abandoned(_)) =>
      @request()
    (:answered, :answered(reply)) => reply.answering(@click)
    (:expired, :expired(cancellation)) | (:abandoned, :abandoned(cancellation)) => Event {
      ..@request(),
      at: cancellation.at,
    }
    else => none
  }
}

// The rows complete once the clicks have and nothing is pending, unless a failure comes first.
fn Checkout.end_after(self, stories: [Story]) -> End? {
  proved require @is_told_by(stories)
  claim @is_end(result, stories)

  failure = @first_failure()
  last_payment = stories.last_where(story => story.fate is not :ignored)
  if @clicks.stream.end is some(End { at, how: :completed })
      and not is_before(failure, @clicks.place(at)) {
    payment = last_payment else return End { at, how: :completed }
    if @outcome_place(payment.fate) is some(outcome) {
      return End { at: max(at, outcome.at), how: :completed }
    }
  }

  failure.map(place => End { at: place.at, how: :failed })
}

fn Checkout.first_failure(self) -> Place? {
  earliest(earliest(@clicks.failure(), @replies.failure()), @trigger?.failure())
}
