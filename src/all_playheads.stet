// A timeline's playheads. Each is independent, so an edit just tells them all in turn.

import ../fractions { Fraction }
import ./playhead { Playhead }
import ./scale { Scale }
import ./schedule { Pin, Schedule }
import ./track { EventId }

pub type PlayheadId = distinct Int
pub type Playheads = Map<PlayheadId, Playhead>

pub fn follow(edit playheads: Playheads, schedule: Schedule, clock: Scale) {
  claim are_on(playheads, clock) and are_with(playheads, old playheads)
  claim if fit(old playheads, schedule) {
    carry_on(playheads, schedule, old playheads, schedule) and fit(playheads, schedule)
  }

  for _, edit playhead in playheads { playhead.follow(schedule, clock) }
}

pub fn insert_beats(
  edit playheads: Playheads,
  schedule: Schedule,
  clock: Scale,
  barline: Fraction,
  length: Fraction,
) {
  claim are_on(playheads, clock) and have_made_room(playheads, old playheads, barline, length)
  claim every earlier: Schedule {
    if fit(old playheads, earlier) and schedule.has_made_room(earlier, barline, length) {
      carry_on(playheads, schedule, old playheads, earlier) and fit(playheads, schedule)
    }
  }

  for _, edit playhead in playheads { playhead.insert_beats(schedule, clock, barline, length) }
}

pub fn before_move(
  edit playheads: Playheads,
  schedule: Schedule,
  id: EventId,
  pin: Pin,
  to: Fraction,
) {
  claim stay(playheads, old playheads)
  claim every later: Schedule {
    if fit(old playheads, schedule)
        and schedule.has(id)
        and later.has_put(schedule, id, (pin, to)) {
      carry_on(playheads, later, old playheads, schedule) and fit(playheads, later)
    }
  }

  for _, edit playhead in playheads { playhead.before_move(schedule, id, pin, to) }
}

pub fn before_remove(edit playheads: Playheads, id: EventId) {
  claim stay(playheads, old playheads)
  claim every earlier: Schedule {
    every later: Schedule {
      if fit(old playheads, earlier) and later.has_removed(earlier, id) {
        carry_on(playheads, later, old playheads, earlier) and fit(playheads, later)
      }
    }
  }

  for _, edit playhead in playheads { playhead.before_remove(id) }
}

pub spec fn fit(playheads: Playheads, schedule: Schedule) -> Bool {
  opaque

  every _, playhead in playheads { playhead.fits(schedule) }
}

pub spec fn are_on(playheads: Playheads, clock: Scale) -> Bool {
  opaque

  every _, playhead in playheads { playhead.is_on(clock) }
}

pub spec fn carry_on(
  now: Playheads,
  schedule: Schedule,
  earlier: Playheads,
  earlier_schedule: Schedule,
) -> Bool {
  opaque

  every id: PlayheadId {
    now.has(id) == earlier.has(id)
      and if now.has(id) { now[id].carries_on(schedule, earlier[id], earlier_schedule) }
  }
}

pub spec fn stay(now: Playheads, earlier: Playheads) -> Bool {
  opaque

  every id: PlayheadId {
    now.has(id) == earlier.has(id)
      and if now.has(id) {
        now[id].pin == earlier[id].pin and identical(now[id].point, earlier[id].point)
      }
  }
}

pub spec fn are_with(now: Playheads, earlier: Playheads) -> Bool {
  opaque

  every id: PlayheadId {
    now.has(id) == earlier.has(id) and if now.has(id) { now[id].is_with(earlier[id]) }
  }
}

pub spec fn have_made_room(
  now: Playheads,
  earlier: Playheads,
  barline: Fraction,
  length: Fraction,
) -> Bool {
  opaque

  every id: PlayheadId {
    now.has(id) == earlier.has(id)
      and if now.has(id) { now[id].has_made_room(earlier[id], barline, length) }
  }
}
