// What must never happen to a payment. These are worded apart from the rules of `send`, and proved
// of any five rows that follow them.
part of payments

pub data Results {
  sent: Stream,
  ignored: Stream,
  answered: Stream,
  expired: Stream,
  abandoned: Stream,
}

pub spec fn Results.come_from(self, checkout: Checkout) -> Bool {
  checkout.shows(@sent, :sent)
    and checkout.shows(@ignored, :ignored)
    and checkout.shows(@answered, :answered)
    and checkout.shows(@expired, :expired)
    and checkout.shows(@abandoned, :abandoned)
}

spec fn times_in(row: Stream, mark: Char) -> Int { row.events.count(event => event.mark == mark) }

spec fn times_at(events: [Event], mark: Char, at: Int) -> Int {
  events.count(event => event.mark == mark and event.at == at)
}

// Each click before a failure is sent once or ignored once, at its own moment, and no other is
// either.
pub proof fn no_click_is_lost(checkout: Checkout, rows: Results, mark: Char, at: Instant) {
  require rows.come_from(checkout)

  spec handled = times_at(rows.sent.events, mark, at) + times_at(rows.ignored.events, mark, at)
  spec clicked = times_at(checkout.clicks.stream.events, mark, at)
  claim handled == if checkout.fails_before(checkout.clicks.place(at)) { 0 } else { clicked }

  prove every stories: List<Story> {
    if checkout.is_told_by(stories) {
      handled == if checkout.fails_before(checkout.clicks.place(at)) { 0 } else { clicked }
    }
  } by {
    rows_are_told(checkout, rows, stories)
    count_clicks(checkout, stories, mark, at, stories.size)
    count_until_failure(checkout, stories, mark, at)
  }
}

// An order has no more outcomes than payments, so one that wasn't sent has none.
pub proof fn no_payment_ends_twice(checkout: Checkout, rows: Results, mark: Char) {
  require rows.come_from(checkout)
  claim times_in(rows.answered, mark)
      + times_in(rows.expired, mark)
      + times_in(rows.abandoned, mark)
    <= times_in(rows.sent, mark)

  prove every stories: List<Story> {
    if checkout.is_told_by(stories) {
      times_in(rows.answered, mark) + times_in(rows.expired, mark) + times_in(rows.abandoned, mark)
        <= times_in(rows.sent, mark)
    }
  } by {
    rows_are_told(checkout, rows, stories)
    count_stages(checkout, stories, mark, stories.size)
    counts_are_told(rows, stories, mark)
  }
}

// Nor does one try of an order expire or get abandoned twice. Tries are told apart by where they're
// canceled.
pub proof fn no_try_ends_twice(checkout: Checkout, rows: Results, cancellation: Place) {
  require rows.come_from(checkout)

  spec ended = times_canceled(rows.expired.events, cancellation)
    + times_canceled(rows.abandoned.events, cancellation)
  claim ended <= times_canceled(rows.sent.events, cancellation)

  prove every stories: List<Story> {
    if checkout.is_told_by(stories) { ended <= times_canceled(rows.sent.events, cancellation) }
  } by {
    rows_are_told(checkout, rows, stories)
    count_tries(stories, cancellation)
  }
}

spec fn times_canceled(events: [Event], cancellation: Place) -> Int {
  events.count(event => event.cancellation == cancellation)
}

// An order that's been paid is never sent again. It wasn't sent before the payment that was
// answered either, so it has no other payment and no other outcome.
pub proof fn no_order_is_paid_twice(checkout: Checkout, rows: Results, answer: Event) {
  require rows.come_from(checkout) and rows.answered.events.has(answer)
  claim rows.is_sent_once_for(checkout, answer)

  prove every stories: List<Story> {
    if checkout.is_told_by(stories) { rows.is_sent_once_for(checkout, answer) }
  } by {
    no_other_stories(checkout, stories)
    rows_are_told(checkout, rows, stories)
    prove every i in 0..stories.size {
      if stories[i].answers_like(answer) { rows.is_sent_once_for(checkout, answer) }
    } by {
      paid_once(checkout, rows, stories, i, answer)
    }
  }
}

spec fn Results.is_sent_once_for(self, checkout: Checkout, answer: Event) -> Bool {
  times_in(@sent, answer.mark) == 1 and every payment in @sent.events {
    if payment.mark == answer.mark {
      not is_read_before(checkout.replies.place(answer.at), checkout.clicks.place(payment.at))
    }
  }
}

// A late reply is never passed off as a retry's answer: an order that has expired or been abandoned
// has no answer at all.
pub proof fn no_late_reply_answers_a_retry(checkout: Checkout, rows: Results, mark: Char) {
  require rows.come_from(checkout) and times_in(rows.answered, mark) > 0
  claim times_in(rows.expired, mark) == 0 and times_in(rows.abandoned, mark) == 0

  no_payment_ends_twice(checkout, rows, mark)
  if rows.answered.events.first_where(answer => answer.mark == mark) is some(answer) {
    no_order_is_paid_twice(checkout, rows, answer)
  }
}

// Clicks that each have a mark of their own are never refused, unless one comes in doubt.
pub proof fn only_a_repeat_is_in_doubt(checkout: Checkout) {
  require stream.has_distinct_marks(checkout.clicks.stream.events)
  require every click in checkout.clicks.stream.events { click.doubt is none }
  claim not checkout.is_refused()
}

// Every earlier payment has had its outcome by the time that a click is sent.
pub proof fn no_payments_overlap(checkout: Checkout, rows: Results, earlier: Size, later: Size) {
  require rows.come_from(checkout) and earlier < later < rows.sent.events.size
  claim rows.has_outcome_by(
    checkout,
    rows.sent.events[earlier],
    checkout.clicks.place(rows.sent.events[later].at),
  )

  prove every stories: List<Story> {
    if checkout.is_told_by(stories) {
      rows.has_outcome_by(
        checkout,
        rows.sent.events[earlier],
        checkout.clicks.place(rows.sent.events[later].at),
      )
    }
  } by {
    rows_are_told(checkout, rows, stories)
    sent_in_turn(checkout, rows, stories, earlier, later)
  }
}

// An answer counts where its reply is drawn, and another outcome where the payment is canceled.
// That place tells it from the outcome of another payment with the same mark.
spec fn Results.has_outcome_by(self, checkout: Checkout, payment: Event, now: Place) -> Bool {
  (any answer in @answered.events {
    answer.mark == payment.mark
      and payment.at <= answer.at
      and not is_read_before(now, checkout.replies.place(answer.at))
  })
    or any event in @expired.events + @abandoned.events {
      event.mark == payment.mark
        and event.cancellation == payment.cancellation
        and payment.at <= event.at <= now.at
        and event.is_canceled_by(now)
    }
}

// What's shown as expired or abandoned is canceled at that moment, even if it's sent again. So
// it's covered by `promises.no_late_reply_is_shown`, along with every other click that has its
// mark.
pub proof fn expired_or_abandoned_is_canceled(checkout: Checkout, rows: Results, event: Event) {
  require rows.come_from(checkout)
  require rows.expired.events.has(event) or rows.abandoned.events.has(event)
  claim event.cancellation is some(cancellation)
    and cancellation.at == event.at
    and checkout.cancels_order(event.mark, cancellation)

  prove every stories: List<Story> {
    if checkout.is_told_by(stories) {
      event.cancellation is some(cancellation)
        and cancellation.at == event.at
        and checkout.cancels_order(event.mark, cancellation)
    }
  } by {
    rows_are_told(checkout, rows, stories)
  }
}
