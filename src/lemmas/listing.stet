// Why merging the two tracks lists the events in order of time.

part of schedule

proof fn each_track_is_in_order_of_time(schedule: Schedule, clock: Scale, a: EventId, b: EventId) {
  about schedule.comes_first(clock, a, b)

  require schedule.on_beats.has_in_order(a, b) or schedule.on_clock.has_in_order(a, b)

  claim schedule.comes_first(clock, a, b)
}

// A note and a cue can be compared by the beat that the cue falls on.
proof fn beat_settles_order(
  schedule: Schedule,
  clock: Scale,
  note: EventId,
  cue: EventId,
  beat: Fraction,
) {
  require schedule.on_beats.positions.has(note)
  require schedule.on_clock.positions.get(cue) is some(time) and clock.reads(beat, time)

  claim if precedes(schedule.on_beats.positions, note, beat, cue) {
    schedule.comes_first(clock, note, cue)
  } else {
    schedule.comes_first(clock, cue, note)
  }
}

proof fn comes_before_later_cues(
  schedule: Schedule,
  clock: Scale,
  note: EventId,
  cue: EventId,
  later: EventId,
) {
  about schedule.comes_first(clock, note, cue), schedule.comes_first(clock, note, later)

  require schedule.on_beats.positions.has(note)
  require schedule.comes_first(clock, note, cue), schedule.on_clock.has_in_order(cue, later)

  claim schedule.comes_first(clock, note, later)
}
