// What must never happen to a payment. These are worded apart from the rules of `send`, and proved
// of any five rows that follow them.
part of payments

pub data Results {
  sent: Stream,
  ignored: Stream,
  answered: Stream,
  expired: Stream,
  abandoned: Stream,
}

pub spec fn Results.come_from(self, checkout: Checkout) -> Bool {
  checkout.shows(@sent, :sent)
    and checkout.shows(@ignored, :ignored)
    and checkout.shows(@answered, :answered)
    and checkout.shows(@expired, :expired)
    and checkout.shows(@abandoned, :abandoned)
}

spec fn times_in(row: Stream, mark: Char) -> Int { row.events.count(event => event.mark == mark) }

// Each click before a failure is sent once or ignored once, and no other is either.
pub proof fn no_click_is_lost(checkout: Checkout, rows: Results, click: Event) {
  require rows.come_from(checkout) and checkout.clicks.stream.events.has(click)
  claim times_in(rows.sent, click.mark) + times_in(rows.ignored, click.mark)
    == if checkout.fails_before(checkout.clicks.place(click.at)) { 0 } else { 1 }

  prove every stories: List<Story> {
    if checkout.is_told_by(stories) {
      times_in(rows.sent, click.mark) + times_in(rows.ignored, click.mark)
        == if checkout.fails_before(checkout.clicks.place(click.at)) { 0 } else { 1 }
    }
  } by {
    rows_are_told(checkout, rows, stories)
    count_stages(checkout, stories, click.mark, stories.size)
  }
}

// A payment has one outcome at most, and a click that wasn't sent has none.
pub proof fn no_payment_ends_twice(checkout: Checkout, rows: Results, mark: Char) {
  require rows.come_from(checkout)
  claim times_in(rows.answered, mark)
      + times_in(rows.expired, mark)
      + times_in(rows.abandoned, mark)
    <= times_in(rows.sent, mark)
    <= 1

  prove every stories: List<Story> {
    if checkout.is_told_by(stories) {
      times_in(rows.answered, mark) + times_in(rows.expired, mark) + times_in(rows.abandoned, mark)
        <= times_in(rows.sent, mark)
        <= 1
    }
  } by {
    rows_are_told(checkout, rows, stories)
    count_stages(checkout, stories, mark, stories.size)
  }
}

// Every earlier payment has had its outcome by the time that a click is sent.
pub proof fn no_payments_overlap(checkout: Checkout, rows: Results, earlier: Size, later: Size) {
  require rows.come_from(checkout) and earlier < later < rows.sent.events.size
  claim rows.has_outcome_by(
    checkout,
    rows.sent.events[earlier].mark,
    checkout.clicks.place(rows.sent.events[later].at),
  )

  prove every stories: List<Story> {
    if checkout.is_told_by(stories) {
      rows.has_outcome_by(
        checkout,
        rows.sent.events[earlier].mark,
        checkout.clicks.place(rows.sent.events[later].at),
      )
    }
  } by {
    rows_are_told(checkout, rows, stories)
    sent_in_turn(checkout, rows, stories, earlier, later)
  }
}

// An answer counts where its reply is drawn, and another outcome where the payment is canceled.
spec fn Results.has_outcome_by(self, checkout: Checkout, mark: Char, now: Place) -> Bool {
  (any answer in @answered.events {
    answer.mark == mark and not is_read_before(now, checkout.replies.place(answer.at))
  })
    or any event in @expired.events + @abandoned.events {
      event.mark == mark and event.at <= now.at and event.is_canceled_by(now)
    }
}

// What's shown as expired or abandoned is given up at that moment, and so is covered by
// `promises.no_reply_follows_a_canceled_request`.
pub proof fn what_is_shown_is_given_up(checkout: Checkout, rows: Results) {
  require rows.come_from(checkout)
  claim every event in rows.expired.events + rows.abandoned.events {
    event.canceled is some(stop) and stop.at == event.at and checkout.gives_up(event.mark, stop)
  }
}
