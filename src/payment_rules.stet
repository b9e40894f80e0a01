// The rules of `send`, stated apart from the code for the claims.
part of payments

// Whether `output` is the row for this stage.
pub spec fn Checkout.shows(self, output: Stream, stage: Stage) -> Bool {
  any stories: List<Story> {
    @is_told_by(stories)
      and not @has_answer_in_doubt(stories)
      and output.events == events_for(stories, stage)
      and @is_end(output.end, stories)
  }
}

// Whether there are no sure rows, as an answer might be the late reply to another click.
pub spec fn Checkout.is_refused(self) -> Bool {
  any stories: List<Story> { @is_told_by(stories) and @has_answer_in_doubt(stories) }
}

// Whether a payment is answered, but wouldn't be if it were canceled with a request that it has
// met, in this `send` or above it.
spec fn Checkout.has_answer_in_doubt(self, stories: [Story]) -> Bool {
  any story in stories {
    story.fate is :answered(_)
      and story.click.doubted_by(
        doubt.first_cancellation(requests_in(stories), story.click.mark)
      ).doubt is some(cancellation)
      and not @has_answer(story.click.canceled_by(cancellation))
  }
}

// An event is in doubt if any other click with its mark is canceled.
spec fn events_for(stories: [Story], stage: Stage) -> [Event] {
  doubt.after_meeting(shown(stories, stage), requests_in(stories))
}

spec fn shown(stories: [Story], stage: Stage) -> [Event] {
  stories.filter_map(story => story.shown_at(stage))
}

// Each click, as it is in the row of those that are sent or of those that are ignored.
spec fn requests_in(stories: [Story]) -> [Event] {
  stories.map(story => story.shown_at(:sent) else story.click)
}

// Whether there's a story for just the clicks before any failure, and each has the right fate.
spec fn Checkout.is_told_by(self, stories: [Story]) -> Bool {
  @begins_with(stories)
    and if @clicks.stream.events.get(stories.size) is some(next) {
      @fails_before(@clicks.place(next.at))
    } else {
      true
    }
}

spec fn Checkout.begins_with(self, stories: [Story]) -> Bool {
  stories.size <= @clicks.stream.events.size and every i, story in stories {
    story.click == @clicks.stream.events[i]
      and not @fails_before(@clicks.place(story.click.at))
      and if @ignores(story.click, stories[..i]) {
        story.fate is :ignored
      } else {
        @is_first_outcome(story.click, story.fate)
      }
  }
}

spec fn Checkout.ignores(self, click: Event, earlier: [Story]) -> Bool {
  now = @clicks.place(click.at)
  @is_already_canceled(click)
    or (any story in earlier { not @is_over_by(story.fate, now) })
    or is_paid(click.mark, earlier)
}

spec fn Checkout.is_already_canceled(self, click: Event) -> Bool {
  click.cancellation is some(cancellation)
    and not is_read_before(@clicks.place(click.at), cancellation)
}

spec fn is_paid(order: Char, stories: [Story]) -> Bool {
  any story in stories { story.click.mark == order and story.fate is :answered(_) }
}

spec fn Checkout.is_over_by(self, fate: Fate, now: Place) -> Bool {
  match fate {
    :ignored => true
    :unsettled => false
    :answered(reply) => not is_read_before(now, @replies.place(reply.at))
    :expired(cancellation) | :abandoned(cancellation) => not is_read_before(now, cancellation)
  }
}

// Whether this is the first thing to happen to a click that's sent.
spec fn Checkout.is_first_outcome(self, click: Event, fate: Fate) -> Bool {
  match fate {
    :ignored => false
    :unsettled => not @has_answer(click)
      and every cancellation: Place { not @cancels_first(click, cancellation) }
    :answered(reply) => any i in 0..@replies.stream.events.size {
      reply == @replies.stream.events[i]
        and @answers_in_time(click, i)
        and every j in 0..i { not @answers_in_time(click, j) }
    }
    :expired(cancellation) => not @has_answer(click)
      and @cancels_first(click, cancellation)
      and @is_deadline(click, cancellation)
    :abandoned(cancellation) => not @has_answer(click)
      and @cancels_first(click, cancellation)
      and not @is_deadline(click, cancellation)
  }
}

// Whether some payment with this mark has expired or been abandoned by `cancellation`.
pub spec fn Checkout.cancels_order(self, mark: Char, cancellation: Place) -> Bool {
  any stories: List<Story> {
    @is_told_by(stories) and any story in stories {
      story.click.mark == mark
        and story.fate is :expired(own) | :abandoned(own)
        and not is_read_before(cancellation, own)
    }
  }
}

// Whether this click is shown at moment `at` in the row for this stage.
pub spec fn Checkout.leads_to(self, click: Event, stage: Stage, at: Int) -> Bool {
  any stories: List<Story> {
    @is_told_by(stories)
      and any story in stories { story.click == click and story.shown_at(stage)?.at == at }
  }
}

spec fn Checkout.has_answer(self, click: Event) -> Bool {
  any i in 0..@replies.stream.events.size { @answers_in_time(click, i) }
}

// Whether reply `i` has the click's mark, and comes after the click and before all that cancels it.
spec fn Checkout.answers_in_time(self, click: Event, i: Int) -> Bool {
  reply = @replies.stream.events.get(i) else return false
  place = @replies.place(reply.at)
  is_stacked = @replies.stream.events.get(i - 1)?.at == reply.at
  reply.mark == click.mark
    and not is_read_before(place, @clicks.place(click.at))
    and not @fails_before(place)
    and every cancellation: Place {
      if @cancels(click, cancellation) {
        is_read_before(place, cancellation) or (place == cancellation and not is_stacked)
      }
    }
}

spec fn Checkout.cancels_first(self, click: Event, cancellation: Place) -> Bool {
  @cancels(click, cancellation) and not @fails_before(cancellation) and every other: Place {
    if @cancels(click, other) { not is_read_before(other, cancellation) }
  }
}

// Whether this is the click's deadline, its cancellation, or an event of the trigger after it.
spec fn Checkout.cancels(self, click: Event, cancellation: Place) -> Bool {
  @is_deadline(click, cancellation)
    or click.cancellation == cancellation
    or (@trigger is some(trigger)
      and cancellation.level == trigger.level
      and not is_read_before(cancellation, @clicks.place(click.at))
      and any event in trigger.stream.events { event.at == cancellation.at })
}

spec fn Checkout.is_deadline(self, click: Event, cancellation: Place) -> Bool {
  @wait is some(wait) and cancellation.at == click.at + wait and cancellation.level == @level
}

spec fn Story.shown_at(self, stage: Stage) -> Event? {
  match @fate {
    :ignored => if stage is :ignored { @click } else { none }
    :unsettled => if stage is :sent { @click } else { none }
    :answered(reply) => match stage {
      :sent => @click
      :answered => reply.answering(@click)
      else => none
    }
    :expired(cancellation) | :abandoned(cancellation) => {
      outcome: Stage = if @fate is :expired(_) { :expired } else { :abandoned }
      if stage != :sent and stage != outcome { return none }
      Event {
        at: if stage is :sent { @click.at } else { cancellation.at },
        mark: @click.mark,
        cancellation,
        doubt: @click.doubt,
      }
    }
  }
}

spec fn Checkout.is_end(self, end: End?, stories: [Story]) -> Bool {
  if @clicks.stream.end is some(End { at, how: :completed })
      and not @fails_before(@clicks.place(at))
      and every story in stories { story.fate is not :unsettled } {
    end is some(End { at: last, how: :completed })
      and last >= at
      and (every story in stories { story.last_moment() <= last })
      and (last == at or any story in stories { story.last_moment() == last })
  } else if end is some(End { at: first, how }) {
    how is :failed
      and (any input in @inputs() { input.stream.end == end })
      and not @fails_before(Place { at: first, level: 0 })
  } else {
    every input in @inputs() { input.stream.end?.how != :failed }
  }
}

spec fn Story.last_moment(self) -> Int {
  match @fate {
    :ignored | :unsettled => @click.at
    :answered(reply) => reply.at
    :expired(cancellation) | :abandoned(cancellation) => cancellation.at
  }
}

pub spec fn Checkout.inputs(self) -> [Input] {
  if @trigger is some(trigger) { [@clicks, @replies, trigger] } else { [@clicks, @replies] }
}

pub spec fn Checkout.fails_before(self, place: Place) -> Bool {
  @clicks.fails_before(place)
    or @replies.fails_before(place)
    or (@trigger is some(trigger) and trigger.fails_before(place))
}
