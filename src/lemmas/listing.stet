// Why merging the two tracks lists the events in order of time.

part of schedule

proof fn each_track_is_in_order_of_time(schedule: Schedule, clock: Scale, a: EventId, b: EventId) {
  about schedule.comes_first(clock, a, b)

  require schedule.on_beats.has_in_order(a, b) or schedule.on_clock.has_in_order(a, b)

  claim schedule.comes_first(clock, a, b)
}

// A note and a cue can be compared by the beat that the cue falls on.
proof fn beat_settles_order(
  schedule: Schedule,
  clock: Scale,
  note: EventId,
  cue: EventId,
  beat: Fraction,
) {
  require schedule.on_beats.positions.has(note)
  require schedule.on_clock.positions.get(cue) is some(time) and clock.reads(beat, time)

  claim if precedes(schedule.on_beats.positions, note, beat, cue) {
    schedule.comes_first(clock, note, cue)
  } else {
    schedule.comes_first(clock, cue, note)
  }
}

proof fn comes_before_later_cues(
  schedule: Schedule,
  clock: Scale,
  note: EventId,
  cue: EventId,
  later: EventId,
) {
  about schedule.comes_first(clock, note, cue), schedule.comes_first(clock, note, later)

  require schedule.on_beats.positions.has(note)
  require schedule.comes_first(clock, note, cue), schedule.on_clock.has_in_order(cue, later)

  claim schedule.comes_first(clock, note, later)
}

// Of any three events, two are on one track, and those keep their order.
pub proof fn Schedule.can_be_compared(
  self,
  clock: Scale,
  after: [EventId],
  earlier: Schedule,
  earlier_clock: Scale,
  before: [EventId],
) {
  about @lists(clock, after), earlier.lists(earlier_clock, before)

  require @lists(clock, after), earlier.lists(earlier_clock, before), @keeps_track_order(earlier)

  claim has_same_events(before, after), reverses_no_three(before, after)

  prove every id: EventId { @has(id) == earlier.has(id) }

  prove every a in after {
    every b in after {
      if passes(before, after, a, b) { @on_beats.positions.has(a) != @on_beats.positions.has(b) }
    }
  } by {
    prove before.has(a) and before.has(b)
    prove @comes_first(clock, a, b) and earlier.comes_first(earlier_clock, b, a)

    // Neither track can have swapped two of its own events.
    @on_beats.ids_settle_order(earlier.on_beats, a, b)
    @on_clock.ids_settle_order(earlier.on_clock, a, b)
  }
}
