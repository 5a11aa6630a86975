// Playheads, which remember what they've delivered, so that any edit is safe during playback.
//
// A call that's given a discarded playhead does nothing, and returns none or false.

part of timeline

pub type PlayheadId = all_playheads.PlayheadId

// Where a playhead is under the present tempo map.
pub data PlayheadPosition { pin: Pin, beat: Fraction, seconds: Fraction }

// An event that a step delivers. `lateness` is the seconds by which it was already behind the
// playhead when the step began, and is zero if it's on time.
pub data Delivery<T: Owned> { event: Event<T>, lateness: Fraction }

// Starts a playhead, and returns an id that this timeline has never returned before. It's pinned to
// its time if `at` is in seconds, and to its beat if `at` is a beat or a bar.
pub fn Timeline.start_playhead(edit self, at: Position) -> PlayheadId fails Refusal {
  id = PlayheadId(@next_playhead)
  @playheads[id] = @new_playhead(at)
  @next_playhead += 1
  id
}

pub fn Timeline.playhead(self, id: PlayheadId) -> PlayheadPosition? {
  playhead = try @playheads.get(id)
  PlayheadPosition { pin: playhead.pin, beat: playhead.point.beat, seconds: playhead.point.seconds }
}

// Steps a playhead forward to `end`, and calls `deliver` with each event that it's owed before
// there, in the order of a window. It's owed an event that it hasn't delivered from any moment when
// that event is at or after it. It keeps its pin, whichever scale `end` is on.
//
// The events aren't returned, because they borrow their values and an edit can't return a borrow.
// `deliver` can't fail, since the rest of the step's events would then be lost.
pub fn Timeline.step_to(edit self, id: PlayheadId, end: Position, deliver: fn(Delivery<T>)) -> Bool
    fails Refusal {
  start = @playhead(id) else return false
  point = @point_at(end)
  if point.seconds.is_less_than(start.seconds) { fail :step_backward }

  due = @playheads[id].step(@schedule, @clock, point)
  for event in take @describe(due) {
    lateness = lateness_of(event.seconds, start.seconds)
    deliver(Delivery { event, lateness })
  }

  true
}

// Steps a playhead forward by `duration` seconds, as `step_to` does.
pub fn Timeline.step_by(
  edit self,
  id: PlayheadId,
  duration: Fraction,
  deliver: fn(Delivery<T>),
) -> Bool fails Refusal {
  start = @playhead(id) else return false
  @step_to(id, :seconds(start.seconds.add(duration)), deliver)
}

fn lateness_of(time: Fraction, now: Fraction) -> Fraction {
  if time.is_less_than(now) { now.sub(time) } else { fraction(0) }
}

// Pins a playhead afresh and makes it forget everything, as if it had just been started at `to`.
pub fn Timeline.jump(edit self, id: PlayheadId, to: Position) -> Bool fails Refusal {
  if not @playheads.has(id) { return false }
  @playheads[id] = @new_playhead(to)
  true
}

pub fn Timeline.discard_playhead(edit self, id: PlayheadId) -> Bool {
  @playheads.swap_remove(id) is not none
}

fn Timeline.new_playhead(self, at: Position) -> Playhead fails Refusal {
  Playhead.new(if at is :seconds(_) { :time } else { :beat }, @point_at(at))
}

// Whether each playhead remembers what it had delivered in `earlier`, and is still owed what it
// was.
spec fn Timeline.keeps_playheads(self, earlier: Timeline<T>) -> Bool {
  carry_on(@playheads, @schedule, earlier.playheads, earlier.schedule)
}
