// Why merging the two tracks lists the events in order of time.

part of schedule

// A note and a cue can be compared by the beat that the cue falls on.
proof fn beat_settles_order(
  schedule: Schedule,
  clock: Scale,
  note: EventId,
  cue: EventId,
  beat: Fraction,
) {
  require schedule.on_beats.positions.has(note)
  require schedule.on_clock.positions.get(cue) is some(time) and clock.reads(beat, time)

  claim if precedes(schedule.on_beats.positions, note, beat, cue) {
    schedule.comes_first(clock, note, cue)
  } else {
    schedule.comes_first(clock, cue, note)
  }
}

// Of any three events, two are on one track, and those keep their order.
pub proof fn Schedule.can_be_compared(
  self,
  clock: Scale,
  after: [EventId],
  earlier: Schedule,
  earlier_clock: Scale,
  before: [EventId],
) {
  about @lists(clock, after), earlier.lists(earlier_clock, before)

  require @lists(clock, after), earlier.lists(earlier_clock, before), @keeps_track_order(earlier)

  claim has_same_events(before, after), reverses_no_three(before, after)

  prove every id: EventId { @has(id) == earlier.has(id) }

  prove every a in after {
    every b in after {
      if passes(before, after, a, b) { @on_beats.positions.has(a) != @on_beats.positions.has(b) }
    }
  } by {
    prove @comes_first(clock, a, b) and earlier.comes_first(earlier_clock, b, a)

    // Neither track can have swapped two of its own events.
    @on_beats.ids_settle_order(earlier.on_beats, a, b)
    @on_clock.ids_settle_order(earlier.on_clock, a, b)  // The same goes for the cues.
  }
}

pub spec fn Schedule.has_pins_of(self, other: Schedule) -> Bool {
  every id: EventId {
    identical(@on_beats.positions.get(id), other.on_beats.positions.get(id))
      and identical(@on_clock.positions.get(id), other.on_clock.positions.get(id))
  }
}

// Every event has a time, but a proof only knows that of one whose time has been worked out.
pub spec fn Schedule.has_time(self, clock: Scale, id: EventId) -> Bool {
  any time: Fraction { @falls_at(clock, id, time) }
}

pub proof fn Schedule.same_pins_list_alike(
  self,
  other: Schedule,
  clock: Scale,
  ids: [EventId],
  other_ids: [EventId],
) {
  require @has_pins_of(other), @is_sorted(clock, ids), other.is_sorted(clock, other_ids)
  require has_same_events(ids, other_ids), every id in ids { @has_time(clock, id) }

  claim ids == other_ids

  if ids.size > 0 {
    prove other_ids.has(ids[0])
    (a, b) = (ids[0], other_ids[0])

    // If the first events differed, each would come before the other.
    if a != b {
      prove @comes_first(clock, a, b) and other.comes_first(clock, b, a)
      same_pins_compare_alike(self, other, clock, a, b)
    }

    @same_pins_list_alike(other, clock, ids[1..], other_ids[1..])
  }
}

proof fn same_pins_compare_alike(
  schedule: Schedule,
  other: Schedule,
  clock: Scale,
  a: EventId,
  b: EventId,
) {
  require schedule.has_pins_of(other), schedule.has_time(clock, a), schedule.has_time(clock, b)

  claim not (schedule.comes_first(clock, a, b) and other.comes_first(clock, b, a))
}
