// Playheads, which remember what they've delivered, so that any edit is safe during playback.
//
// A call that's given a discarded playhead does nothing, and returns none or false.

part of timeline

pub type PlayheadId = all_playheads.PlayheadId

// Where a playhead is under the present tempo map.
pub data PlayheadPosition { pin: Pin, beat: Fraction, seconds: Fraction }

// An event that a step delivers. `lateness` is the seconds by which it was already behind the
// playhead when the step began, and is zero if it's on time.
pub data Delivery<T: Owned> { event: Event<T>, lateness: Fraction }

// Starts a playhead, and returns an id that this timeline has never returned before. It's pinned to
// its time if `at` is in seconds, and to its beat if `at` is a beat or a bar.
pub fn Timeline.start_playhead(edit self, at: Position) -> PlayheadId fails Refusal {
  id = PlayheadId(@next_playhead)
  @playheads[id] = @new_playhead(at)
  @next_playhead += 1
  id
}

pub fn Timeline.playhead(self, id: PlayheadId) -> PlayheadPosition? {
  playhead = try @playheads.get(id)
  PlayheadPosition { pin: playhead.pin, beat: playhead.point.beat, seconds: playhead.point.seconds }
}

// Steps a playhead forward to `end`, and calls `deliver` with each event that it's owed before
// there, in the order of a window. It's owed an event that it hasn't delivered from any moment when
// that event is at or after it. It keeps its pin, whichever scale `end` is on.
//
// The events aren't returned, because they borrow their values and an edit can't return a borrow.
// `deliver` can't fail, since the rest of the step's events would then be lost.
pub fn Timeline.step_to(edit self, id: PlayheadId, end: Position, deliver: fn(Delivery<T>)) -> Bool
    fails Refusal {
  start = @playhead(id) else return false
  due = @advance(id, end)
  for delivery in @deliveries(due, start.seconds) { deliver(delivery) }
  true
}

// Steps a playhead forward by `duration` seconds, as `step_to` does.
pub fn Timeline.step_by(
  edit self,
  id: PlayheadId,
  duration: Fraction,
  deliver: fn(Delivery<T>),
) -> Bool fails Refusal {
  start = @playhead(id) else return false
  @step_to(id, :seconds(start.seconds.add(duration)), deliver)
}

fn Timeline.advance(edit self, id: PlayheadId, end: Position) -> List<EventId> fails Refusal {
  require @playheads.has(id)
  claim if fails { identical(self, old self) }
  claim if end is :seconds(time) {
    fails == (order(time, (old @playheads)[id].point.seconds) < 0)
  }

  claim if succeeds {
    @has_stepped(old self, id, result)
      and identical(@playheads[id].point.seconds, (old self).seconds_at(end))
      and @schedule.is_sorted(@clock, result)
  }

  point = match end {
    :seconds(time) => Point.pinned(@clock, :time, time, near: @playheads[id].point)
    else => @point_at(end)
  }

  prove @playheads[id].fits(@schedule) and @playheads[id].is_on(@clock)
  if point.seconds.is_less_than(@playheads[id].point.seconds) { fail :step_backward }
  prove @playheads[id].point.is_at_or_before(point)
  @playheads[id].step(@schedule, @clock, point)
}

// Describes the events of a step that began at the time `start`.
fn Timeline.deliveries(self, ids: [EventId], start: Fraction) -> List<Delivery<T>> {
  from self
  claim result.map(due => due.event.id) == ids
  claim if @schedule.is_sorted(@clock, ids) { @is_in_order_of_time(result.map(due => due.event)) }
  claim every due in result { is_lateness(due.lateness, due.event.seconds, start) }

  var deliveries = List<Delivery<T>>()
  events = @describe(ids)
  for done, event in events {
    invariant identical(deliveries.map(due => due.event), events[..done])
    invariant every due in deliveries { is_lateness(due.lateness, due.event.seconds, start) }

    is_late = event.seconds.is_less_than(start)
    lateness = if is_late { start.sub(event.seconds) } else { fraction(0) }
    deliveries.push(Delivery { event, lateness })
  }

  deliveries
}

// Pins a playhead afresh and makes it forget everything, as if it had just been started at `to`.
pub fn Timeline.jump(edit self, id: PlayheadId, to: Position) -> Bool fails Refusal {
  if not @playheads.has(id) { return false }
  @playheads[id] = @new_playhead(to)
  true
}

pub fn Timeline.discard_playhead(edit self, id: PlayheadId) -> Bool {
  @playheads.swap_remove(id) is not none
}

fn Timeline.new_playhead(self, at: Position) -> Playhead fails Refusal {
  (pin, position) = @pin_for(at)
  Playhead.new(pin, Point.pinned(@clock, pin, position))
}

// Whether each playhead remembers what it had delivered in `earlier`, and is still owed what it
// was.
internal spec fn Timeline.keeps_playheads(self, earlier: Timeline<T>) -> Bool {
  carry_on(@playheads, @schedule, earlier.playheads, earlier.schedule)
}

// Whether this is `earlier` after one playhead has gone forward and delivered `due`.
internal spec fn Timeline.has_stepped(
  self,
  earlier: Timeline<T>,
  head: PlayheadId,
  due: [EventId],
) -> Bool {
  opaque

  identical(self, Timeline { ..earlier, playheads: @playheads })
    and (every other: PlayheadId {
      other == head or identical(@playheads.get(other), earlier.playheads.get(other))
    })
    and earlier.playheads.get(head) is some(was)
    and @playheads.get(head) is some(now)
    and was.point.is_at_or_before(now.point)
    and now.has_stepped(was, @schedule, due)
}

// Whether `lateness` is `start` less `time`, or zero if that's negative.
internal spec fn is_lateness(lateness: Fraction, time: Fraction, start: Fraction) -> Bool {
  if order(time, start) < 0 { is_sum(start, lateness, time) } else { lateness.top() == 0 }
}
