// One playhead, and what it's owed.
//
// It's owed each event that's at or after it and that it hasn't delivered, so those aren't stored.
// An edit only has to record the ones that it carries behind the playhead.

import ../fractions { Fraction, is_sum, order }
import ./scale { Scale }
import ./schedule { Pin, Point, Schedule }
import ./track { EventId }

pub type Playhead {
  pub readonly pin: Pin,

  // This is fixed on the scale of `pin`. After an edit to the tempo map, it's out of date on the
  // other scale until `follow` is called.
  pub readonly point: Point,
  pub readonly overdue: Set<EventId>,    // The events that it's owed and that are behind it.
  pub readonly delivered: Set<EventId>,  // This has removed events too, which may be put back.
}

pub fn Playhead.new(pin: Pin, take point: Point) -> Playhead {
  Playhead { pin, point, overdue: Set(), delivered: Set() }
}

// Goes forward to `end`, and returns the events that it's owed before there, in order.
pub fn Playhead.step(
  edit self,
  schedule: Schedule,
  clock: Scale,
  take end: Point,
) -> List<EventId> {
  claim identical(@point, old end)
  claim schedule.is_sorted(clock, result)
  claim if (old self).fits(schedule) and (old @point).is_at_or_before(@point) {
    @has_stepped(old self, schedule, result) and @fits(schedule)
  }

  @go_to(schedule, end)

  // `clear` would keep the set's capacity, and one long step would then slow every later one.
  due = replace(edit @overdue, Set())
  @delivered.add_all(due)
  schedule.arrange(clock, due)
}

// Catches up with an edit to the tempo map, which can carry it either way past the events that are
// pinned to the other scale.
pub fn Playhead.follow(edit self, schedule: Schedule, clock: Scale) {
  claim @is_on(clock) and @is_with(old self)
  claim if (old self).fits(schedule) { @carries_on(schedule, old self, schedule) }

  now = Point.pinned(clock, @pin, @point.position(@pin))
  @overdue.remove_all(schedule.between(now, @point))
  @go_to(schedule, now)
}

// The events that it passes on the way become overdue, unless it has delivered them.
fn Playhead.go_to(edit self, schedule: Schedule, take end: Point) {
  claim identical(self, Playhead { ..old self, point: old end, overdue: @overdue })
  claim every id: EventId {
    @overdue.has(id)
      == ((old @overdue).has(id)
        or (@is_past(schedule, id)
          and not (old self).is_past(schedule, id)
          and not @delivered.has(id)))
  }

  @overdue.add_all(schedule.between(@point, end).difference(@delivered))
  @point = end
}

// Catches up with `length` new beats at `barline`, which `schedule` and `clock` already have. On
// the barline itself it stays, to play the new bars.
pub fn Playhead.insert_beats(
  edit self,
  schedule: Schedule,
  clock: Scale,
  barline: Fraction,
  length: Fraction,
) {
  claim @is_on(clock) and @has_made_room(old self, barline, length)
  claim every earlier: Schedule {
    if (old self).fits(earlier) and schedule.has_made_room(earlier, barline, length) {
      @carries_on(schedule, old self, earlier)
    }
  }

  // With either pin, it first goes along with the music, so that no event changes sides. `follow`
  // then takes a time-pinned playhead back to its time.
  if barline.is_less_than(@point.beat) { @point.beat = @point.beat.add(length) }
  @follow(schedule, clock)
}

// Prepares for an event to be pinned afresh. `schedule` still has it in its old place.
pub fn Playhead.before_move(edit self, schedule: Schedule, id: EventId, pin: Pin, to: Fraction) {
  claim @pin == old @pin and identical(@point, old @point)
  claim every later: Schedule {
    if (old self).fits(schedule) and schedule.has(id) and later.has_put(schedule, id, (pin, to)) {
      @carries_on(later, old self, schedule)
    }
  }

  if not @point.is_past(pin, to) {
    @overdue.swap_remove(id)
  } else if not @delivered.has(id) and not schedule.is_behind(id, @point) {
    @overdue.add(id)
  }
}

// Prepares for an event to be removed. It's no longer owed, but stays delivered if it has been.
pub fn Playhead.before_remove(edit self, id: EventId) {
  claim @pin == old @pin and identical(@point, old @point)
  claim every earlier: Schedule {
    every later: Schedule {
      if (old self).fits(earlier) and later.has_removed(earlier, id) {
        @carries_on(later, old self, earlier)
      }
    }
  }

  @overdue.swap_remove(id)
}

pub spec fn Playhead.is_on(self, clock: Scale) -> Bool { @point.is_on(clock) }

// Whether the two have the same pin, and the same position on its scale.
pub spec fn Playhead.is_with(self, other: Playhead) -> Bool {
  @pin == other.pin and identical(@position(), other.position())
}

// Whether this is where `earlier` belongs, once `length` beats have been inserted at `barline`.
pub spec fn Playhead.has_made_room(
  self,
  earlier: Playhead,
  barline: Fraction,
  length: Fraction,
) -> Bool {
  if earlier.pin is :beat and order(barline, earlier.point.beat) < 0 {
    @pin is :beat and is_sum(@point.beat, earlier.point.beat, length)
  } else {
    @is_with(earlier)
  }
}

// Where it is on the scale that it's pinned to.
pub spec fn Playhead.position(self) -> Fraction {
  if @pin is :beat { @point.beat } else { @point.seconds }
}

pub spec fn Playhead.is_past(self, schedule: Schedule, id: EventId) -> Bool {
  schedule.is_before(id, @point.beat, @point.seconds)
}

pub spec fn Playhead.owes(self, schedule: Schedule, id: EventId) -> Bool {
  schedule.has(id) and not @delivered.has(id) and (@overdue.has(id) or not @is_past(schedule, id))
}

// Whether its two sets make sense with this schedule.
pub spec fn Playhead.fits(self, schedule: Schedule) -> Bool {
  opaque

  every id: EventId {
    if @overdue.has(id) { @is_past(schedule, id) and not @delivered.has(id) }
  }
}

// Whether this is `earlier` after an edit to the timeline: it remembers what it had delivered, and
// what it was owed is overdue just if that's now behind it.
pub spec fn Playhead.carries_on(
  self,
  schedule: Schedule,
  earlier: Playhead,
  earlier_schedule: Schedule,
) -> Bool {
  opaque

  @fits(schedule) and every id: EventId {
    @delivered.has(id) == earlier.delivered.has(id)
      and @overdue.has(id) == (earlier.owes(earlier_schedule, id) and @is_past(schedule, id))
  }
}

// Whether this is `earlier` after a step that delivered `due`, which has each owed event that's now
// behind it once, and no others.
pub spec fn Playhead.has_stepped(
  self,
  earlier: Playhead,
  schedule: Schedule,
  due: [EventId],
) -> Bool {
  opaque

  @pin == earlier.pin and every id: EventId {
    is_due = earlier.owes(schedule, id) and @is_past(schedule, id)
    due.count_of(id) == Int(is_due)
      and @delivered.has(id) == (earlier.delivered.has(id) or is_due)
      and not @overdue.has(id)
  }
}
