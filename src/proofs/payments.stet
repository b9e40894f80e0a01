// Why the rows of a `send` are streams, and why its rules leave no choice about them.
part of payments

proof fn outcome_follows_click(checkout: Checkout, stories: [Story]) {
  require checkout.begins_with(stories)
  claim every story in stories { story.click.at <= story.last_moment() }
}

proof fn rows_are_in_order(checkout: Checkout, stories: [Story], stage: Stage) {
  require checkout.begins_with(stories)
  claim stream.is_in_order(stories.filter_map(story => story.shown_at(stage)))

  outcome_follows_click(checkout, stories)
  prove every j in 0..stories.size {
    every i in 0..j {
      if stories[i].shown_at(stage) is some(one) and stories[j].shown_at(stage) is some(other) {
        one.at <= other.at
      }
    }
  }
}

proof fn end_comes_last(checkout: Checkout, stories: [Story], stage: Stage, end: End?) {
  require checkout.begins_with(stories) and checkout.is_end(end, stories)
  claim stream.has_nothing_after(stories.filter_map(story => story.shown_at(stage)), end)
}

pub proof fn row_is_unique(checkout: Checkout, one: Stream, other: Stream, stage: Stage) {
  require checkout.shows(one, stage) and checkout.shows(other, stage)
  claim one == other

  prove every first: List<Story> {
    every second: List<Story> {
      if checkout.is_told_by(first) and checkout.is_told_by(second) { first == second }
    }
  } by {
    stories_are_unique(checkout, first, second)
  }
}

proof fn no_other_stories(checkout: Checkout, stories: [Story]) {
  require checkout.is_told_by(stories)
  claim every other: List<Story> {
    if checkout.is_told_by(other) { other == stories }
  } by {
    stories_are_unique(checkout, other, stories)
  }
}

proof fn stories_are_unique(checkout: Checkout, one: [Story], other: [Story]) {
  require checkout.is_told_by(one) and checkout.is_told_by(other)
  claim one == other

  same_beginning(checkout, one, other, one.size)
}

proof fn same_beginning(checkout: Checkout, one: [Story], other: [Story], count: Size) {
  require checkout.begins_with(one) and checkout.begins_with(other)
  require count <= one.size and count <= other.size
  claim one[..count] == other[..count]
  decreases count

  if count > 0 {
    last = count - 1
    same_beginning(checkout, one, other, last)
  }
}

pub proof fn shows_only_clicks(checkout: Checkout, output: Stream, stage: Stage) {
  require checkout.shows(output, stage)
  claim every event in output.events {
    any click in checkout.clicks.stream.events { click.mark == event.mark and click.at <= event.at }
  }
}

// Whether what this stage's row has with this mark at this moment has to be canceled or in doubt.
pub spec fn Checkout.leaves_canceled_or_in_doubt(
  self,
  stage: Stage,
  mark: Char,
  at: Int,
  cancellation: Place,
) -> Bool {
  @cancels_order(mark, cancellation)
    or (stage is :answered and @replies.stream.is_canceled_or_in_doubt_at(mark, at, cancellation))
    or every click in @clicks.stream.events {
      if click.mark == mark and @leads_to(click, stage, at) {
        click.is_canceled_or_in_doubt_by(cancellation)
      }
    }
}

pub proof fn keeps_cancellation(
  checkout: Checkout,
  output: Stream,
  stage: Stage,
  mark: Char,
  at: Int,
  cancellation: Place,
) {
  require checkout.shows(output, stage)
    and checkout.leaves_canceled_or_in_doubt(stage, mark, at, cancellation)
  claim output.is_canceled_or_in_doubt_at(mark, at, cancellation)

  prove every stories: List<Story> {
    every i in 0..stories.size {
      if checkout.is_told_by(stories)
          and stories[i].shown_at(stage) is some(event)
          and event.mark == mark
          and event.at == at {
        event.is_canceled_or_in_doubt_by(cancellation) or is_met_by(stories, mark, cancellation)
      }
    }
  } by {
    no_other_stories(checkout, stories)
    payments_are_met(checkout, stories, mark, cancellation)
  }
}

spec fn is_met_by(stories: [Story], mark: Char, cancellation: Place) -> Bool {
  places.is_by(doubt.first_cancellation(requests_in(stories), mark), cancellation)
}

proof fn payments_are_met(checkout: Checkout, stories: [Story], mark: Char, cancellation: Place) {
  require checkout.begins_with(stories)
  claim every i, story in stories {
    if story.click.mark == mark
        and (story.click.is_canceled_by(cancellation)
          or (story.fate is :expired(own) | :abandoned(own)
            and not is_read_before(cancellation, own))) {
      is_met_by(stories, mark, cancellation)
    }
  } by {
    prove requests_in(stories)[i].mark == mark
      and requests_in(stories)[i].is_canceled_by(cancellation)
  }
}

pub proof fn rows_share(
  checkout: Checkout,
  output: Stream,
  stage: Stage,
  mark: Char,
  cancellation: Place,
) {
  require checkout.shows(output, stage) and checkout.replies.stream.shares(mark, cancellation)
  claim output.shares(mark, cancellation)

  prove every stories: List<Story> {
    if checkout.is_told_by(stories) and output.events == events_for(stories, stage) {
      output.shares(mark, cancellation)
    }
  } by {
    payments_are_met(checkout, stories, mark, cancellation)
    prove if output.has_canceled(mark, cancellation) {
      is_met_by(stories, mark, cancellation)
        or (stage is :answered and checkout.replies.stream.has_canceled(mark, cancellation))
    }
  }
}

pub proof fn answers_in_time(
  checkout: Checkout,
  output: Stream,
  click: Event,
  at: Instant,
  cancellation: Place,
) {
  require checkout.shows(output, :answered) and checkout.leads_to(click, :answered, at)
  require checkout.clicks.stream.is_canceled_or_in_doubt_at(click.mark, click.at, cancellation)
  claim not is_read_before(cancellation, checkout.replies.place(at))

  prove every stories: List<Story> {
    every i in 0..stories.size {
      if checkout.is_told_by(stories)
          and stories[i].click == click
          and stories[i].fate is :answered(reply) {
        not is_read_before(cancellation, checkout.replies.place(reply.at))
      }
    }
  } by {
    no_other_stories(checkout, stories)
    if stories[i].fate is :answered(reply) {
      spec met = click.doubted_by(doubt.first_cancellation(requests_in(stories), click.mark))
      answer_is_in_time(checkout, click, reply, met.doubt)
    }
  }
}

proof fn answer_is_in_time(checkout: Checkout, click: Event, reply: Event, cancellation: Place?) {
  require checkout.is_first_outcome(click, :answered(reply))
  require if cancellation is not none { checkout.has_answer(click.canceled_by(cancellation)) }
  claim if click.cancellation is some(own) {
    not is_read_before(own, checkout.replies.place(reply.at))
  }

  claim if cancellation is some(met) { not is_read_before(met, checkout.replies.place(reply.at)) }
}

spec fn Results.are_told_by(self, stories: [Story]) -> Bool {
  @sent.events == events_for(stories, :sent)
    and @ignored.events == events_for(stories, :ignored)
    and @answered.events == events_for(stories, :answered)
    and @expired.events == events_for(stories, :expired)
    and @abandoned.events == events_for(stories, :abandoned)
}

proof fn rows_are_told(checkout: Checkout, rows: Results, stories: [Story]) {
  require rows.come_from(checkout) and checkout.is_told_by(stories)
  claim rows.are_told_by(stories)

  no_other_stories(checkout, stories)
}

spec fn times_shown(stories: [Story], stage: Stage, mark: Char) -> Int {
  shown(stories, stage).count(event => event.mark == mark)
}

proof fn counts_are_told(rows: Results, stories: [Story], mark: Char) {
  require rows.are_told_by(stories)
  claim times_in(rows.sent, mark) == times_shown(stories, :sent, mark)
  claim times_in(rows.answered, mark) == times_shown(stories, :answered, mark)
  claim times_in(rows.expired, mark) == times_shown(stories, :expired, mark)
  claim times_in(rows.abandoned, mark) == times_shown(stories, :abandoned, mark)
}

proof fn count_stages(checkout: Checkout, stories: [Story], mark: Char, count: Size) {
  require checkout.begins_with(stories) and count <= stories.size

  spec done = stories[..count]
  claim times_shown(done, :answered, mark)
      + times_shown(done, :expired, mark)
      + times_shown(done, :abandoned, mark)
    <= times_shown(done, :sent, mark)

  decreases count

  if count > 0 {
    last = count - 1
    count_stages(checkout, stories, mark, last)
    prove if stories[last].fate is :answered(reply) { reply.mark == stories[last].click.mark }
  }
}

proof fn count_tries(stories: [Story], cancellation: Place) {
  claim times_canceled(shown(stories, :expired), cancellation)
      + times_canceled(shown(stories, :abandoned), cancellation)
    <= times_canceled(shown(stories, :sent), cancellation)

  decreases stories.size

  if stories.size > 0 { count_tries(stories[..stories.size - 1], cancellation) }
}

proof fn count_clicks(checkout: Checkout, stories: [Story], mark: Char, at: Instant, count: Size) {
  require checkout.begins_with(stories) and count <= stories.size

  spec done = stories[..count]
  claim times_at(shown(done, :sent), mark, at) + times_at(shown(done, :ignored), mark, at)
    == times_at(checkout.clicks.stream.events[..count], mark, at)

  decreases count

  if count > 0 { count_clicks(checkout, stories, mark, at, count - 1) }
}

proof fn count_until_failure(checkout: Checkout, stories: [Story], mark: Char, at: Instant) {
  require checkout.is_told_by(stories)

  spec clicks = checkout.clicks.stream.events
  claim times_at(clicks[..stories.size], mark, at)
    == if checkout.fails_before(checkout.clicks.place(at)) { 0 } else { times_at(clicks, mark, at) }
}

spec fn Story.answers_like(self, answer: Event) -> Bool {
  @fate is :answered(reply) and reply.at == answer.at and reply.mark == answer.mark
}

proof fn paid_once(checkout: Checkout, rows: Results, stories: [Story], i: Size, answer: Event) {
  require checkout.begins_with(stories) and not checkout.has_answer_in_doubt(stories)
  require rows.are_told_by(stories) and i < stories.size
  require stories[i].answers_like(answer)
  claim rows.is_sent_once_for(checkout, answer)

  // An earlier payment would make this one a retry, and a later click finds it pending or paid.
  prove every k in 0..stories.size {
    if k != i and stories[k].click.mark == answer.mark { stories[k].fate is :ignored }
  }

  count_only_payment(stories, i, stories.size)
  counts_are_told(rows, stories, answer.mark)
}

proof fn count_only_payment(stories: [Story], i: Size, count: Size) {
  require i < stories.size and count <= stories.size and stories[i].fate is not :ignored
  require every k in 0..stories.size {
    if k != i and stories[k].click.mark == stories[i].click.mark { stories[k].fate is :ignored }
  }

  claim times_shown(stories[..count], :sent, stories[i].click.mark) == if i < count { 1 } else { 0 }
  decreases count

  if count > 0 { count_only_payment(stories, i, count - 1) }
}

proof fn outcome_is_shown(
  checkout: Checkout,
  rows: Results,
  stories: [Story],
  i: Size,
  now: Place,
) {
  require checkout.begins_with(stories) and rows.are_told_by(stories) and i < stories.size
  require stories[i].fate is not :ignored and checkout.is_over_by(stories[i].fate, now)
  claim stories[i].shown_at(:sent) is some(payment) and rows.has_outcome_by(checkout, payment, now)

  story_is_shown(stories, i, :answered)
}

proof fn story_is_shown(stories: [Story], i: Size, stage: Stage) {
  require i < stories.size
  claim if stories[i].shown_at(stage) is some(plain) {
    any event in events_for(stories, stage) {
      event.at == plain.at and event.mark == plain.mark and event.cancellation == plain.cancellation
    }
  }
}

proof fn sent_in_turn(
  checkout: Checkout,
  rows: Results,
  stories: [Story],
  earlier: Size,
  later: Size,
) {
  require checkout.begins_with(stories) and rows.are_told_by(stories)
  require earlier < later < rows.sent.events.size

  spec now = checkout.clicks.place(rows.sent.events[later].at)
  claim rows.has_outcome_by(checkout, rows.sent.events[earlier], now)

  spec i = story_of_payment(stories, earlier)
  payments_keep_their_order(stories, earlier, later)
  outcome_is_shown(checkout, rows, stories, i, now)
}

// Which story has the payment at this index in the row of those that are sent.
spec fn story_of_payment(stories: [Story], payment: Size) -> Int {
  claim if payment < shown(stories, :sent).size {
    0 <= result < stories.size and stories[result].shown_at(:sent) == shown(stories, :sent)[payment]
  }

  if stories.size == 0 { return 0 }
  earlier = stories[..stories.size - 1]
  if payment < shown(earlier, :sent).size {
    story_of_payment(earlier, payment)
  } else {
    earlier.size
  }
}

proof fn payments_keep_their_order(stories: [Story], earlier: Size, later: Size) {
  require earlier < later < shown(stories, :sent).size
  claim story_of_payment(stories, earlier) < story_of_payment(stories, later)
  decreases stories.size

  spec rest = stories[..stories.size - 1]
  if later < shown(rest, :sent).size { payments_keep_their_order(rest, earlier, later) }
}
