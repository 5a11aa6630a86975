// Where each event is pinned. Only that one position is stored, and the other is worked out from
// the tempo map when it's needed, so a tempo edit has nothing here to update.

part lemmas/listing

import ../fractions { Fraction, order }
import ./reordering { has_same_events, index_in, passes, reverses_no_three }
import ./scale { Scale }
import ./track { EventId, Track, is_delayed, is_in_order, precedes }

// The scale that an event is fixed on.
pub type Pin = beat | time

// One point, on both scales.
pub data Point { beat: Fraction, seconds: Fraction }

// Returns the point that's at `position` on the scale of `pin`. If `near` is given, it's worked out
// from there, which can be much quicker than a plain conversion.
pub fn Point.pinned(
  clock: Scale,
  pin: Pin,
  take position: Fraction,
  near: read Point? = none,
) -> Point {
  claim identical(if pin is :beat { result.beat } else { result.seconds }, old position)
  claim if near is some(known) {
    if known.is_on(clock) { result.is_on(clock) }
  } else {
    result.is_on(clock)
  }

  match pin {
    :beat => {
      seconds = match near {
        some(known) => clock.value_near(position, known.beat, known.seconds)
        none => clock.value_at(position)
      }

      Point { beat: position, seconds }
    }
    :time => {
      beat = match near {
        some(known) => clock.beat_near(position, known.beat, known.seconds)
        none => clock.beat_at(position)
      }

      Point { beat, seconds: position }
    }
  }
}

// Where this point is on the scale of `pin`.
pub fn Point.position(self, pin: Pin) -> read Fraction {
  match pin {
    :beat => @beat
    :time => @seconds
  }
}

pub spec fn Point.is_on(self, clock: Scale) -> Bool { clock.reads(@beat, @seconds) }

// Whether this point is after a position on the scale of `pin`.
pub fn Point.is_past(self, pin: Pin, position: Fraction) -> Bool {
  position.is_less_than(@position(pin))
}

pub spec fn Point.is_at_or_before(self, other: Point) -> Bool {
  order(@beat, other.beat) <= 0 and order(@seconds, other.seconds) <= 0
}

pub type Schedule { on_beats: Track, on_clock: Track }
  claim every id: EventId {
    not (@on_beats.positions.has(id) and @on_clock.positions.has(id))
  }

pub fn Schedule.new() -> Schedule {
  claim every id: EventId { not result.has(id) }

  Schedule { on_beats: Track.new(), on_clock: Track.new() }
}

// Pins an event to a position on one scale, in place of any pin that it had.
pub fn Schedule.put(edit self, id: EventId, pin: Pin, take position: Fraction) {
  claim every other: EventId { @has(other) == (other == id or (old self).has(other)) }

  @remove(id)
  match pin {
    :beat => @on_beats.add(id, position)
    :time => @on_clock.add(id, position)
  }
}

pub fn Schedule.remove(edit self, id: EventId) {
  claim every other: EventId { @has(other) == (other != id and (old self).has(other)) }

  @on_beats.remove(id)
  @on_clock.remove(id)
}

// Makes room for `length` new beats at `start`, by moving the events that are pinned to later ones.
pub fn Schedule.insert_beats(edit self, start: Fraction, length: Fraction) {
  require length.sign() >= 0
  claim every id: EventId { @has(id) == (old self).has(id) }
  claim @has_made_room(old self, start, length)
  claim @keeps_track_order(old self)

  @on_beats.delay(start, length)
}

// Returns an event's pin, and its position on that scale.
pub fn Schedule.pin_of(self, id: EventId) -> (Pin, read Fraction)? {
  claim if result is some((pin, position)) { @pins(id, pin, position) } else { not @has(id) }

  if @on_beats.positions.get(id) is some(beat) { return (Pin.beat, beat) }
  (Pin.time, try @on_clock.positions.get(id))
}

// Locates each event from the one before it.
pub fn Schedule.locate_all(self, clock: Scale, ids: [EventId]) -> List<(Pin, Point)> {
  claim result.size == ids.size
  claim every i, place in result { @falls_at(clock, ids[i], place.1.seconds) }

  var places = List<(Pin, Point)>()
  for done, id in ids {
    invariant places.size == done and every i, place in places {
      @falls_at(clock, ids[i], place.1.seconds) and place.1.is_on(clock)
    }

    (pin, position) = @pin_of(id) else panic("the schedule lists only its own events")
    point = Point.pinned(clock, pin, position, near: places.last()?.1)
    places.push((pin, point))
  }

  places
}

// Returns every event, in order.
pub fn Schedule.sequence(self, clock: Scale) -> List<EventId> {
  claim @lists(clock, result)
  claim result.size == @on_beats.ids.size + @on_clock.ids.size

  @merge(clock, @on_beats.ids, @on_clock.ids)
}

// Returns the events that are at or after `start` and before `end`, in order.
pub fn Schedule.window(self, clock: Scale, start: Point, end: Point) -> List<EventId> {
  claim if clock.reads(start.beat, start.seconds) and clock.reads(end.beat, end.seconds) {
    @delivers(clock, result, start.seconds, end.seconds)
  }

  claim @is_sorted(clock, result)

  @merge(
    clock,
    @on_beats.between(start.beat, end.beat),
    @on_clock.between(start.seconds, end.seconds),
  )
}

// Returns the events that are at or after `start` and before `end` on their own scales.
// It needs no tempo map, so the two points can be from different ones.
pub fn Schedule.between(self, start: Point, end: Point) -> Set<EventId> {
  claim every id: EventId {
    result.has(id)
      == (@is_before(id, end.beat, end.seconds) and not @is_before(id, start.beat, start.seconds))
  }

  var ids = Set.of(@on_beats.between(start.beat, end.beat))
  ids.extend(@on_clock.between(start.seconds, end.seconds))
  ids
}

pub fn Schedule.is_behind(self, id: EventId, point: Point) -> Bool {
  claim result == @is_before(id, point.beat, point.seconds)

  (@on_beats.positions.get(id) is some(beat) and point.is_past(:beat, beat))
    or (@on_clock.positions.get(id) is some(time) and point.is_past(:time, time))
}

// Returns these events in order.
pub fn Schedule.arrange(self, clock: Scale, ids: Set<EventId>) -> List<EventId> {
  claim every id: EventId { result.count_of(id) == Int(ids.has(id) and @has(id)) }
  claim @is_sorted(clock, result)

  @merge(clock, @on_beats.arrange(ids), @on_clock.arrange(ids))
}

// Interleaves some events of each track. A piece usually has far more notes than timed cues, so
// only the cues are converted, and each is placed by a binary search.
fn Schedule.merge(self, clock: Scale, by_beat: [EventId], by_time: [EventId]) -> List<EventId> {
  spec are_in_order =
    is_in_order(@on_beats.positions, by_beat) and is_in_order(@on_clock.positions, by_time)

  claim every id: EventId {
    result.count_of(id) == by_beat.count_of(id) + by_time.count_of(id)
  }

  claim result.size == by_beat.size + by_time.size
  claim if are_in_order { @is_sorted(clock, result) }

  var merged = List<EventId>(), rest = by_beat, last_cue: Point? = none
  for done, id in by_time {
    // No event has been lost or repeated so far.
    invariant every other: EventId {
      merged.count_of(other) + rest.count_of(other)
        == by_beat.count_of(other) + by_time[..done].count_of(other)
    }

    invariant if are_in_order {
      is_in_order(@on_beats.positions, rest) and @is_sorted(clock, merged)
    }

    invariant if are_in_order {
      every a in merged {
        every b in rest { @comes_first(clock, a, b) }
      }
    }

    invariant if are_in_order {
      every a in merged {
        every later in done..by_time.size { @comes_first(clock, a, by_time[later]) }
      }
    }

    invariant if last_cue is some(near) { near.is_on(clock) }

    cue = Point.pinned(clock, :time, @on_clock.position(id), near: last_cue)
    earlier = @on_beats.count_before(rest, cue.beat, id)
    prove every i, other in rest {
      if are_in_order {
        if i < earlier { @comes_first(clock, other, id) } else { @comes_first(clock, id, other) }
      }
    } by {
      beat_settles_order(self, clock, other, id, cue.beat)
    }

    merged.extend(rest[..earlier])
    merged.push(id)
    rest = rest[earlier..]
    last_cue = cue
  }

  merged.extend(rest)
  merged
}

pub spec fn Schedule.has(self, id: EventId) -> Bool {
  @on_beats.positions.has(id) or @on_clock.positions.has(id)
}

pub spec fn Schedule.pins(self, id: EventId, pin: Pin, position: Fraction) -> Bool {
  track = if pin is :beat { @on_beats } else { @on_clock }
  identical(track.positions.get(id), some(position))
}

// Whether this is `earlier` with one event pinned afresh, and nothing else.
pub spec fn Schedule.has_put(self, earlier: Schedule, id: EventId, place: (Pin, Fraction)) -> Bool {
  @pins(id, place.0, place.1) and every other: EventId {
    other == id
      or (identical(@on_beats.positions.get(other), earlier.on_beats.positions.get(other))
        and identical(@on_clock.positions.get(other), earlier.on_clock.positions.get(other)))
  }
}

// Whether this is `earlier` without one event.
pub spec fn Schedule.has_removed(self, earlier: Schedule, id: EventId) -> Bool {
  not @has(id) and every other: EventId {
    other == id
      or (identical(@on_beats.positions.get(other), earlier.on_beats.positions.get(other))
        and identical(@on_clock.positions.get(other), earlier.on_clock.positions.get(other)))
  }
}

// Whether this is `earlier` with its beats from `start` on delayed by `length`, and nothing else.
pub spec fn Schedule.has_made_room(
  self,
  earlier: Schedule,
  start: Fraction,
  length: Fraction,
) -> Bool {
  length.top() >= 0 and identical(@on_clock, earlier.on_clock) and every id: EventId {
    match earlier.on_beats.positions.get(id) {
      some(was) => @on_beats.positions.get(id) is some(now) and is_delayed(was, now, start, length)
      none => not @on_beats.positions.has(id)
    }
  }
}

// Whether the events that are before this beat and time are just those that were in `earlier`,
// apart from any that have been removed.
pub spec fn Schedule.keeps_sides(self, earlier: Schedule, beat: Fraction, time: Fraction) -> Bool {
  every id: EventId {
    if @has(id) {
      @is_before(id, beat, time) == earlier.is_before(id, beat, time)
    }
  }
}

pub spec fn Schedule.is_before(self, id: EventId, beat: Fraction, time: Fraction) -> Bool {
  (@on_beats.positions.get(id) is some(its_beat) and order(its_beat, beat) < 0)
    or (@on_clock.positions.get(id) is some(its_time) and order(its_time, time) < 0)
}

// Whether an event happens at this time, whichever scale it's pinned to.
pub spec fn Schedule.falls_at(self, clock: Scale, id: EventId, time: Fraction) -> Bool {
  (@on_beats.positions.get(id) is some(beat) and clock.reads(beat, time))
    or identical(@on_clock.positions.get(id), some(time))
}

// Whether `a` is listed before `b`: it's earlier, or else simultaneous and added first.
pub spec fn Schedule.comes_first(self, clock: Scale, a: EventId, b: EventId) -> Bool {
  opaque

  @has(a)
    and @has(b)
    and not @on_beats.has_in_order(b, a)
    and not @on_clock.has_in_order(b, a)
    and every x: Fraction {
      every y: Fraction {
        if @falls_at(clock, a, x) and @falls_at(clock, b, y) {
          order(x, y) < 0 or (order(x, y) == 0 and a < b)
        }
      }
    }
}

pub spec fn Schedule.is_sorted(self, clock: Scale, ids: [EventId]) -> Bool {
  every j, later in ids {
    every i in 0..j { @comes_first(clock, ids[i], later) }
  }
}

// Whether `ids` has every event once, in order.
pub spec fn Schedule.lists(self, clock: Scale, ids: [EventId]) -> Bool {
  @is_sorted(clock, ids) and every id: EventId {
    ids.count_of(id) == if @has(id) { 1 } else { 0 }
  }
}

// Whether each track has the events that it had in `earlier`, in the same order.
pub spec fn Schedule.keeps_track_order(self, earlier: Schedule) -> Bool {
  @on_beats.ids == earlier.on_beats.ids and @on_clock.ids == earlier.on_clock.ids
}

// Whether `ids` has each event from the time `start` up to the time `end` once, and nothing else.
pub spec fn Schedule.delivers(
  self,
  clock: Scale,
  ids: [EventId],
  start: Fraction,
  end: Fraction,
) -> Bool {
  (every id in ids { @has(id) }) and every id: EventId {
    every time: Fraction {
      if @falls_at(clock, id, time) {
        ids.count_of(id) == if order(time, start) >= 0 and order(time, end) < 0 { 1 } else { 0 }
      }
    }
  }
}

pub proof fn Schedule.later_room_keeps_sides(
  self,
  earlier: Schedule,
  start: Fraction,
  length: Fraction,
  beat: Fraction,
  time: Fraction,
) {
  about @has_made_room(earlier, start, length), @keeps_sides(earlier, beat, time)

  require @has_made_room(earlier, start, length), order(beat, start) <= 0

  claim @keeps_sides(earlier, beat, time)
}
