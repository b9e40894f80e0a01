// A stream is what one row of a diagram means: some events in order, and perhaps an end.
part proofs/stream

import ./places { Place, is_by }

// A column of the diagram, counted from 0.
pub type Instant = Int where it >= 0

// An event can't look like an end, so a drawing can only be read in one way.
pub type Mark = Char where it != '|' and it != '#'

// `cancellation` is the place where it's canceled, and `doubt` is that of a request with its mark
// that it has met. Neither is drawn, and src/doubt.stet explains how they travel.
pub data Event { at: Instant, mark: Mark, cancellation: Place? = none, doubt: Place? = none }

// Of two cancellations, the one that's read first counts.
pub fn Event.canceled_by(self, cancellation: Place?) -> Event {
  claim result.at == @at and result.mark == @mark and result.doubt == @doubt
  claim result.cancellation == @cancellation or result.cancellation == cancellation
  claim if @cancellation is some(own) { result.is_canceled_by(own) }
  claim if cancellation is some(added) { result.is_canceled_by(added) }

  added = cancellation else return self
  if @cancellation is some(own) and own < added { return self }
  Event { ..self, cancellation: added }
}

// A cancellation adds no doubt if a reply after it would be late or in doubt anyway.
pub fn Event.doubted_by(self, cancellation: Place?) -> Event {
  claim result.at == @at and result.mark == @mark and result.cancellation == @cancellation
  claim result.doubt
    == if cancellation is some(added) and not @is_canceled_or_in_doubt_by(added) {
      cancellation
    } else {
      @doubt
    }

  added = cancellation else return self
  if @cancellation is some(own) and own <= added { return self }
  if @doubt is some(known) and known <= added { return self }
  Event { ..self, doubt: added }
}

// A reply that's shown takes on its request's cancellation and doubt, as it may be the request of a
// further step.
pub fn Event.answering(self, request: Event) -> Event {
  claim result.at == @at and result.mark == @mark
  claim result.cancellation == @canceled_by(request.cancellation).cancellation
  claim every cancellation: Place {
    result.is_canceled_or_in_doubt_by(cancellation)
      == (@is_canceled_or_in_doubt_by(cancellation)
        or request.is_canceled_or_in_doubt_by(cancellation))
  }

  @canceled_by(request.cancellation).doubted_by(request.doubt)
}

// Whether it's canceled at this place or earlier.
pub spec fn Event.is_canceled_by(self, cancellation: Place) -> Bool {
  is_by(@cancellation, cancellation)
}

// Whether it's canceled or in doubt by this cancellation, so that no later reply may answer it.
pub spec fn Event.is_canceled_or_in_doubt_by(self, cancellation: Place) -> Bool {
  is_by(@cancellation, cancellation) or is_by(@doubt, cancellation)
}

pub table Ending | symbol: Char {
  completed      | '|'
  failed         | '#'
}

pub data End { at: Instant, how: Ending }

// Events that share a moment happen in the list's order, and an end comes after all of them.
pub type Stream { pub readonly events: List<Event> = [], pub readonly end: End? = none }
  claim is_in_order(@events)
  claim has_nothing_after(@events, @end)

pub spec fn is_in_order(events: [Event]) -> Bool {
  every i in 0..events.size {
    every j in i..events.size { events[i].at <= events[j].at }
  }
}

pub spec fn has_nothing_after(events: [Event], end: End?) -> Bool {
  if end is some(last) {
    every event in events { event.at <= last.at }
  } else {
    true
  }
}

pub spec fn has_distinct_marks(events: [Event]) -> Bool {
  every j in 0..events.size {
    every i in 0..j { events[i].mark != events[j].mark }
  }
}

pub spec fn events_at(events: [Event], at: Int) -> [Event] {
  events.filter(event => event.at == at)
}

pub spec fn Stream.has_nothing_canceled(self) -> Bool {
  every event in @events { event.cancellation is none }
}

pub spec fn Stream.has_canceled(self, mark: Char, cancellation: Place) -> Bool {
  any event in @events { event.mark == mark and event.is_canceled_by(cancellation) }
}

// What a stream's column holds, from top to bottom.
pub spec fn Stream.symbols_at(self, at: Int) -> [Char] {
  marks_at(@events, at) + match @end {
    some(end) if end.at == at => if end.how is :completed { ['|'] } else { ['#'] }
    else => []
  }
}

spec fn marks_at(events: [Event], at: Int) -> [Char] {
  events_at(events, at).map(event => event.mark)
}

pub fn Stream.new() -> Stream { Stream {} }

pub fn Stream.of(take events: List<Event>, end: End?) -> Stream {
  proved require is_in_order(events) and has_nothing_after(events, end)

  Stream { events, end }
}

// The moment of the last thing that happens, or 0 if nothing does.
pub fn Stream.last_moment(self) -> Instant {
  claim every event in @events { event.at <= result }
  claim if @end is some(end) { result == end.at }
  claim if @end is none {
    result == 0 or any event in @events { event.at == result }
  }

  @end?.at else @events.last()?.at else 0
}

// The stream's end, if that's a failure.
pub fn Stream.failure(self) -> End? {
  claim result == if @end is some(end) and end.how is :failed { @end } else { none }

  if @end?.how == :failed { @end } else { none }
}

// Whether two streams have the same symbols in every column.
pub spec fn are_drawn_alike(one: Stream, other: Stream) -> Bool {
  every at: Int { one.symbols_at(at) == other.symbols_at(at) }
}

pub fn Stream.looks_like(self, other: Stream) -> Bool {
  claim result == are_drawn_alike(self, other)

  proof drawn_alike_if_same_marks(self, other)
  @end == other.end and timed_marks(@events) == timed_marks(other.events)
}

fn timed_marks(events: [Event]) -> List<(Instant, Mark)> {
  events.map(event => (event.at, event.mark))
}

pub type AlreadyEnded {}

// Adds the event or the end that a symbol stands for.
pub fn Stream.add(edit self, at: Instant, symbol: Char) {
  require at >= @last_moment()
  claim fails == (old @end is not none)
  claim if fails { self == old self }
  claim if succeeds {
    match symbol {
      '|' => @events == old @events and @end == End { at, how: :completed }
      '#' => @events == old @events and @end == End { at, how: :failed }
      else => @events == old @events + [Event { at, mark: symbol }] and @end is none
    }
  }

  // The symbol goes at the bottom of its own column, and no other column changes.
  claim if succeeds {
    every moment: Int {
      @symbols_at(moment)
        == (old self).symbols_at(moment) + if moment == at { [symbol] } else { [] }
    }
  }

  if @end is not none { fail AlreadyEnded {} }
  if Ending.all.first_where(how => how.symbol == symbol) is some(how) {
    @end = End { at, how }
  } else {
    @events.push(Event { at, mark: symbol })
  }
}

// All that happens at one moment, as the symbols that are drawn there from top to bottom.
pub data Stack { at: Instant, symbols: List<Char> }

// The moments at which something happens, earliest first.
pub fn Stream.stacks(self) -> List<Stack> {
  claim is_rising(result)
  claim every stack in result {
    stack.symbols == @symbols_at(stack.at) and stack.symbols.size > 0
  }

  claim every at: Int {
    if @symbols_at(at).size > 0 {
      any stack in result { stack.at == at }
    }
  }

  var stacks = List<Stack>()
  for i, event in @events {
    invariant is_rising(stacks)
    invariant every stack in stacks {
      stack.symbols == marks_at(@events[..i], stack.at) and stack.symbols.size > 0
    }

    invariant every at: Int {
      if marks_at(@events[..i], at).size > 0 {
        any stack in stacks { stack.at == at }
      }
    }

    pile_on(edit stacks, event.at, event.mark)
  }

  if @end is some(end) { pile_on(edit stacks, end.at, end.how.symbol) }
  stacks
}

pub spec fn is_rising(stacks: [Stack]) -> Bool {
  every j in 0..stacks.size {
    every i in 0..j { stacks[i].at < stacks[j].at }
  }
}

fn pile_on(edit stacks: List<Stack>, at: Instant, symbol: Char) {
  if stacks.last()?.at == at {
    stacks[stacks.size - 1].symbols.push(symbol)
  } else {
    stacks.push(Stack { at, symbols: [symbol] })
  }
}
