// The events that are pinned to one scale. No edit of a tempo or a meter can change their order
// among themselves, so a track never has to be sorted again.

import ../fractions { Fraction }

// Ids are given out in rising order, and settle the order of simultaneous events.
pub type EventId = distinct Int

// `ids` is sorted by position, and then by id.
pub type Track { pub readonly positions: Map<EventId, Fraction>, pub readonly ids: List<EventId> }

pub fn Track.new() -> Track { Track { positions: Map(), ids: [] } }

pub fn Track.add(edit self, id: EventId, take position: Fraction) {
  require not @positions.has(id)

  @ids.insert(@count_before(@ids, position, id), id)
  @positions[id] = position
}

// Does nothing if the event isn't on this track.
pub fn Track.remove(edit self, id: EventId) {
  position = @positions.get(id) else return
  _ = @ids.remove(@count_before(@ids, position, id))
  _ = @positions.swap_remove(id)
}

// Moves each event that's at or after `start` later by `length`.
pub fn Track.delay(edit self, start: Fraction, length: Fraction) {
  proved require length.top() >= 0

  for id in @ids[@count_before(@ids, start)..] { @positions[id] = @positions[id].add(length) }
}

// Returns the events that are at or after `start` and before `end`, in order.
pub fn Track.between(self, start: Fraction, end: Fraction) -> [EventId] {
  from self

  rest = @ids[@count_before(@ids, start)..]
  rest[..@count_before(rest, end)]
}

// Counts the events in `run`, which is a stretch of `ids`, that come before `position`. Those
// that are exactly there count only if their ids are below `rival`.
pub fn Track.count_before(self, run: [EventId], position: Fraction, rival: EventId? = none) -> Int {
  run.partition_point(id => {
    side = @positions[id].compare(position)
    side < 0 or (side == 0 and rival is some(other) and id < other)
  })
}
