// Why the rows of a `send` are streams, and why its rules leave no choice about them.
part of payments

proof fn outcome_follows_click(checkout: Checkout, stories: [Story]) {
  require checkout.begins_with(stories)
  claim every story in stories { story.click.at <= story.last_moment() }
}

proof fn rows_are_in_order(checkout: Checkout, stories: [Story], stage: Stage) {
  require checkout.begins_with(stories)
  claim stream.is_in_order(stories.filter_map(story => story.shown_at(stage)))

  outcome_follows_click(checkout, stories)
  prove every j in 0..stories.size {
    every i in 0..j {
      if stories[i].shown_at(stage) is some(one) and stories[j].shown_at(stage) is some(other) {
        one.at <= other.at
      }
    }
  }
}

proof fn end_comes_last(checkout: Checkout, stories: [Story], stage: Stage, end: End?) {
  require checkout.begins_with(stories) and checkout.is_end(end, stories)
  claim stream.has_nothing_after(stories.filter_map(story => story.shown_at(stage)), end)

  outcome_follows_click(checkout, stories)
  if end is some(last) {
    prove every story in stories { story.last_moment() <= last.at }
  }
}

pub proof fn row_is_unique(checkout: Checkout, one: Stream, other: Stream, stage: Stage) {
  require checkout.shows(one, stage) and checkout.shows(other, stage)
  claim one == other

  prove every first: List<Story> {
    every second: List<Story> {
      if checkout.is_told_by(first) and checkout.is_told_by(second) { first == second }
    }
  } by {
    stories_are_unique(checkout, first, second)
  }
}

proof fn stories_are_unique(checkout: Checkout, one: [Story], other: [Story]) {
  require checkout.is_told_by(one) and checkout.is_told_by(other)
  claim one == other

  prove one.size == other.size

  same_beginning(checkout, one, other, one.size)
}

proof fn same_beginning(checkout: Checkout, one: [Story], other: [Story], count: Size) {
  require checkout.begins_with(one) and checkout.begins_with(other)
  require count <= one.size and count <= other.size
  claim one[..count] == other[..count]
  decreases count

  if count > 0 {
    last = count - 1
    same_beginning(checkout, one, other, last)
    if not checkout.ignores(one[last].click, one[..last]) {
      outcome_is_unique(checkout, one[last].click, one[last].fate, other[last].fate)
    }
  }
}

proof fn outcome_is_unique(checkout: Checkout, click: Event, one: Fate, other: Fate) {
  require checkout.is_first_outcome(click, one) and checkout.is_first_outcome(click, other)
  claim one == other
}

pub proof fn shows_only_clicks(checkout: Checkout, output: Stream, stage: Stage) {
  require checkout.shows(output, stage)
  claim every event in output.events {
    any click in checkout.clicks.stream.events { click.mark == event.mark and click.at <= event.at }
  }

  prove every stories: List<Story> {
    if checkout.begins_with(stories) {
      every story in stories {
        if story.shown_at(stage) is some(event) {
          story.click.mark == event.mark and story.click.at <= event.at
        }
      }
    }
  } by {
    outcome_follows_click(checkout, stories)
  }
}

pub proof fn keeps_signal(
  checkout: Checkout,
  output: Stream,
  stage: Stage,
  mark: Char,
  signal: Place,
) {
  require checkout.shows(output, stage)
  require (stage is not :ignored and checkout.gives_up(mark, signal))
    or is_canceled_in(checkout.clicks.stream, mark, signal)
    or (stage is :answered and is_canceled_in(checkout.replies.stream, mark, signal))
  claim is_canceled_in(output, mark, signal)

  prove every stories: List<Story> {
    every i in 0..stories.size {
      if checkout.begins_with(stories)
          and stories[i].shown_at(stage) is some(event)
          and event.mark == mark {
        event.is_canceled_by(signal)
      }
    }
  } by {
    prove stories[i].click == checkout.clicks.stream.events[i]
    prove stories[i].fate is :ignored
      or checkout.is_first_outcome(stories[i].click, stories[i].fate)
    prove stories[i].click.mark == mark
    prove if checkout.gives_up(mark, signal) {
      not checkout.has_answer(stories[i].click) and checkout.stops_first(stories[i].click, signal)
    }

    prove if stories[i].click.canceled is some(own) { checkout.stops(stories[i].click, own) }
    cases stories[i].fate
  }
}

pub proof fn answers_in_time(checkout: Checkout, output: Stream, mark: Char, signal: Place) {
  require checkout.shows(output, :answered) and is_canceled_in(checkout.clicks.stream, mark, signal)
  claim every reply in output.events {
    if reply.mark == mark { not is_read_before(signal, checkout.replies.place(reply.at)) }
  }

  prove every click in checkout.clicks.stream.events {
    if click.canceled is some(own) { checkout.stops(click, own) }
  }
}
