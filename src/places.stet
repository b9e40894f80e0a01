// The one order of a diagram: from left to right, and within a column from top to bottom. To find
// which of two things goes first, an operation compares their places.
import ./stream { End, Instant, Stream }

// How far down something is drawn. Each row has a level, and so has the timer on the line above it.
pub type Level = Int where it >= 0

pub fn timer_level(row: Size) -> Level { 2 * row }

pub fn row_level(row: Size) -> Level {
  claim timer_level(row) < result and every lower: Size {
    if row < lower { result < timer_level(lower) }
  }

  2 * row + 1
}

// Where something is drawn. Places are ordered as they're read.
pub data Place { at: Instant, level: Level }

Place is Ordered

// The same order, stated apart from the code for the claims.
pub spec fn is_read_before(one: Place, other: Place) -> Bool {
  one.at < other.at or (one.at == other.at and one.level < other.level)
}

// Whether something happens, and is read at this place or earlier.
pub spec fn is_by(one: Place?, other: Place) -> Bool {
  one is some(place) and not is_read_before(other, place)
}

// What never happens is before nothing.
pub fn is_before(one: Place?, other: Place) -> Bool { one is some(place) and place < other }

pub fn earliest(one: Place?, other: Place?) -> Place? {
  if other is some(place) and not is_before(one, place) { other } else { one }
}

// A row that an operation reads, and where it's drawn.
pub data Input { level: Level, stream: read Stream }

pub fn Input.place(self, at: Instant) -> Place {
  claim result.at == at and result.level == @level

  Place { at, level: @level }
}

// A failure is at the bottom of its stack, so all else that has its place comes before it.
pub fn Input.failure(self) -> Place? { @stream.failure().map(end => @place(end.at)) }

pub spec fn Input.fails_before(self, place: Place) -> Bool {
  @stream.end is some(End { at, how: :failed })
    and is_read_before(Place { at, level: @level }, place)
}

// How many of its events are read before a place in another row.
pub fn Input.count_before(self, place: Place) -> Size {
  @stream.events.partition_point(event => @place(event.at) < place)
}

// Whether reply `i` of this row comes after a cancellation. The row may itself be the trigger, and
// then only the top of that stack is in time, since that's the event that cancels.
pub fn Input.is_late(self, i: Size, cancellation: Place?) -> Bool {
  replies = @stream.events
  place = @place(replies[i].at)
  is_before(cancellation, place)
    or (place == cancellation and i > 0 and replies[i - 1].at == place.at)
}
