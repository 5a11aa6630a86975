// The events that are pinned to one scale. No edit of a tempo or a meter can change their order
// among themselves, so a track never has to be sorted again.

import ../fractions { Fraction, is_sum, order }

// Ids are given out in rising order, and settle the order of simultaneous events.
pub type EventId = distinct Int

pub type Track { pub readonly positions: Map<EventId, Fraction>, pub readonly ids: List<EventId> }
  // `ids` has each event once, sorted by position and then by id.
  claim every id: EventId {
    @ids.count_of(id) == if @positions.has(id) { 1 } else { 0 }
  }
  claim is_in_order(@positions, @ids)

pub fn Track.new() -> Track {
  claim result.positions.is_empty()

  Track { positions: Map(), ids: [] }
}

pub fn Track.add(edit self, id: EventId, take position: Fraction) {
  require not @positions.has(id)
  claim every other: EventId {
    other == id or identical(@positions.get(other), (old @positions).get(other))
  }

  claim identical(@positions.get(id), some(old position))

  at = @count_before(@ids, position, id)
  @ids.insert(at, id)
  @positions[id] = position
}

// Does nothing if the event isn't on this track.
pub fn Track.remove(edit self, id: EventId) {
  claim every other: EventId {
    other == id or identical(@positions.get(other), (old @positions).get(other))
  }

  claim not @positions.has(id)

  position = @positions.get(id) else return
  at = @count_before(@ids, position, id)
  prove @ids.find(id) == at
  _ = @ids.remove(at)
  _ = @positions.swap_remove(id)
}

pub fn Track.position(self, id: EventId) -> read Fraction {
  @positions.get(id) else panic("a run of events is taken from its own track")
}

// Moves each event that's at or after `start` later by `length`.
pub fn Track.delay(edit self, start: Fraction, length: Fraction) {
  require length.sign() >= 0
  claim every id: EventId { @positions.has(id) == (old @positions).has(id) }
  claim @ids == old @ids
  claim every id, was in old @positions { is_delayed(was, @positions[id], start, length) }

  first = @count_before(@ids, start)
  spec before = @positions
  for next in first..@ids.size {
    invariant every id: EventId { @positions.has(id) == before.has(id) }
    invariant every i, id in @ids {
      if first <= i < next {
        is_sum(@positions[id], before[id], length)
      } else {
        identical(@positions[id], before[id])
      }
    }

    edit position = @positions[@ids[next]]
    position = position.add(length)
  }
}

// Returns the events that are at or after `start` and before `end`, in order.
pub fn Track.between(self, start: Fraction, end: Fraction) -> [EventId] {
  from self
  claim every id: EventId {
    result.count_of(id) == if @has_between(id, start, end) { 1 } else { 0 }
  }

  claim is_in_order(@positions, result)

  low = @count_before(@ids, start)
  high = max(low, @count_before(@ids, end))

  @ids[low..high]
}

// Shifting an id along a list this many times costs roughly what listing its event does. So keeping
// the shifts under this, for each event on the track, keeps them cheaper than a whole listing.
// speed/late_costs.stet checks a step against that yardstick.
const shifts_per_event = 2000

// Returns those of `events` that are on this track, in order.
pub fn Track.arrange(self, events: Set<EventId>) -> List<EventId> {
  claim every id: EventId {
    result.count_of(id) == Int(events.has(id) and @positions.has(id))
  }

  claim is_in_order(@positions, result)

  // Inserting them one by one can shift each past all the others. With so many that this might be
  // slow, they're picked out in a pass through the track.
  if i128(events.size) * events.size > i128(@ids.size) * shifts_per_event {
    return @ids.filter(id => events.has(id))
  }

  var run = List<EventId>()
  for id in events {
    // `run` has each of this track's events that the loop has reached, once.
    invariant every other: EventId {
      run.count_of(other)
        == Int(events.has(other) and not _rest.has(other) and @positions.has(other))
    }

    if @positions.get(id) is some(position) { run.insert(@count_before(run, position, id), id) }
  }

  run
}

// Counts the events in `run`, which is some of `ids` in order, that come before `position`. Those
// that are exactly there count only if their ids are below `rival`.
pub fn Track.count_before(self, run: [EventId], position: Fraction, rival: EventId? = none) -> Int {
  claim 0 <= result <= run.size
  claim if is_in_order(@positions, run) {
    every i, id in run { (i < result) == precedes(@positions, id, position, rival) }
  }

  var low = 0, high: Int = run.size
  while low < high {
    decreases high - low
    invariant low == 0 or precedes(@positions, run[low - 1], position, rival)
    invariant high == run.size or not precedes(@positions, run[high], position, rival)

    middle = (low + high) / 2
    side = @position(run[middle]).compare(position)
    if side < 0 or (side == 0 and rival is some(other) and run[middle] < other) {
      low = middle + 1
    } else {
      high = middle
    }
  }

  low
}

pub spec fn Track.has_between(self, id: EventId, start: Fraction, end: Fraction) -> Bool {
  @positions.get(id) is some(at) and order(at, start) >= 0 and order(at, end) < 0
}

// Whether both events are on this track, with `a` first.
pub spec fn Track.has_in_order(self, a: EventId, b: EventId) -> Bool {
  @positions.get(b) is some(position) and precedes(@positions, a, position, b)
}

// Whether `now` is where the position `was` belongs, once `length` has been inserted at `start`.
pub spec fn is_delayed(was: Fraction, now: Fraction, start: Fraction, length: Fraction) -> Bool {
  if order(was, start) < 0 { identical(now, was) } else { is_sum(now, was, length) }
}

pub spec fn precedes(
  positions: Map<EventId, Fraction>,
  id: EventId,
  position: Fraction,
  rival: EventId?,
) -> Bool {
  own = positions.get(id) else return false
  side = order(own, position)
  side < 0 or (side == 0 and rival is some(other) and id < other)
}

pub spec fn is_in_order(positions: Map<EventId, Fraction>, ids: [EventId]) -> Bool {
  (every id in ids { positions.has(id) }) and every j, later in ids {
    every i in 0..j { precedes(positions, ids[i], positions[later], later) }
  }
}

pub proof fn Track.ids_settle_order(self, other: Track, a: EventId, b: EventId) {
  require @ids == other.ids
  claim @positions.has(a) == other.positions.has(a)
  claim if a != b and @positions.has(a) and @positions.has(b) {
    (@has_in_order(a, b) and other.has_in_order(a, b))
      or (@has_in_order(b, a) and other.has_in_order(b, a))
  }
}
