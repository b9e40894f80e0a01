// Why the rows of a `send` are streams, and why its rules leave no choice about them.
part of payments

proof fn outcome_follows_click(checkout: Checkout, stories: [Story]) {
  require checkout.begins_with(stories)
  claim every story in stories { story.click.at <= story.last_moment() }
}

proof fn rows_are_in_order(checkout: Checkout, stories: [Story], stage: Stage) {
  require checkout.begins_with(stories)
  claim stream.is_in_order(stories.filter_map(story => story.shown_at(stage)))

  outcome_follows_click(checkout, stories)
  prove every j in 0..stories.size {
    every i in 0..j {
      if stories[i].shown_at(stage) is some(one) and stories[j].shown_at(stage) is some(other) {
        one.at <= other.at
      }
    }
  }
}

proof fn end_comes_last(checkout: Checkout, stories: [Story], stage: Stage, end: End?) {
  require checkout.begins_with(stories) and checkout.is_end(end, stories)
  claim stream.has_nothing_after(stories.filter_map(story => story.shown_at(stage)), end)

  outcome_follows_click(checkout, stories)
  if end is some(last) {
    prove every story in stories { story.last_moment() <= last.at }
  }
}

pub proof fn row_is_unique(checkout: Checkout, one: Stream, other: Stream, stage: Stage) {
  require checkout.shows(one, stage) and checkout.shows(other, stage)
  claim one == other

  prove every first: List<Story> {
    every second: List<Story> {
      if checkout.is_told_by(first) and checkout.is_told_by(second) { first == second }
    }
  } by {
    stories_are_unique(checkout, first, second)
  }
}

proof fn stories_are_unique(checkout: Checkout, one: [Story], other: [Story]) {
  require checkout.is_told_by(one) and checkout.is_told_by(other)
  claim one == other

  prove one.size == other.size

  same_beginning(checkout, one, other, one.size)
}

proof fn same_beginning(checkout: Checkout, one: [Story], other: [Story], count: Size) {
  require checkout.begins_with(one) and checkout.begins_with(other)
  require count <= one.size and count <= other.size
  claim one[..count] == other[..count]
  decreases count

  if count > 0 {
    last = count - 1
    same_beginning(checkout, one, other, last)
    if not checkout.ignores(one[last].click, one[..last]) {
      outcome_is_unique(checkout, one[last].click, one[last].fate, other[last].fate)
    }
  }
}

proof fn outcome_is_unique(checkout: Checkout, click: Event, one: Fate, other: Fate) {
  require checkout.is_first_outcome(click, one) and checkout.is_first_outcome(click, other)
  claim one == other
}
