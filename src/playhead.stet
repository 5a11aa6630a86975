// One playhead, and what it's owed.
//
// It's owed each event that's at or after it and that it hasn't delivered, so those aren't stored.
// An edit only has to record the ones that it carries behind the playhead.

import ../fractions { Fraction }
import ./scale { Scale }
import ./schedule { Pin, Point, Schedule }
import ./track { EventId }

pub type Playhead {
  pub readonly pin: Pin,

  // This is fixed on the scale of `pin`. After an edit to the tempo map, it's out of date on the
  // other scale until `follow` is called.
  pub readonly point: Point,
  overdue: Set<EventId>,  // The events that it's owed and that are behind it.
  delivered: Set<EventId>,
}

pub fn Playhead.new(pin: Pin, take point: Point) -> Playhead {
  Playhead { pin, point, overdue: Set(), delivered: Set() }
}

// Goes forward to `end`, and returns the events that it's owed before there, in order.
pub fn Playhead.step(
  edit self,
  schedule: Schedule,
  clock: Scale,
  take end: Point,
) -> List<EventId> {
  @go_to(schedule, end)

  // `clear` would keep the set's capacity, and one long step would then slow every later one.
  due = replace(edit @overdue, Set())
  @delivered.add_all(due)
  schedule.arrange(clock, due)
}

// Catches up with an edit to the tempo map, which can carry it either way past the events that are
// pinned to the other scale.
pub fn Playhead.follow(edit self, schedule: Schedule, clock: Scale) {
  now = match @pin {
    :beat => Point { beat: @point.beat, seconds: clock.value_at(@point.beat) }
    :time => Point { beat: clock.beat_at(@point.seconds), seconds: @point.seconds }
  }

  for id in schedule.between(now, @point) { @overdue.swap_remove(id) }
  @go_to(schedule, now)
}

// The events that it passes on the way become overdue, unless it has delivered them.
fn Playhead.go_to(edit self, schedule: Schedule, take end: Point) {
  for id in schedule.between(@point, end) {
    if not @delivered.has(id) { @overdue.add(id) }
  }

  @point = end
}

// Goes along with the music that's delayed by `length` new beats at `barline`. On the barline
// itself it stays, to play the new bars. Either pin does this, so that no event changes sides, and
// `follow` then takes a time-pinned playhead back to its time.
pub fn Playhead.insert_beats(edit self, barline: Fraction, length: Fraction) {
  if barline.is_less_than(@point.beat) { @point.beat = @point.beat.add(length) }
}

// Prepares for an event to be pinned afresh. `schedule` still has it in its old place.
pub fn Playhead.before_move(edit self, schedule: Schedule, id: EventId, pin: Pin, to: Fraction) {
  if not @point.is_past(pin, to) {
    @overdue.swap_remove(id)
  } else if not @delivered.has(id) and not schedule.is_behind(id, @point) {
    @overdue.add(id)
  }
}

// Forgets an event that's being removed.
pub fn Playhead.forget(edit self, id: EventId) {
  @overdue.swap_remove(id)
  @delivered.swap_remove(id)
}
