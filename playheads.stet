// Playheads, which remember what they've delivered, so that any edit is safe during playback.
//
// A call that's given a discarded playhead does nothing, and returns none or false.

part of timeline

pub type PlayheadId = distinct Int

// Where a playhead is under the present tempo map.
pub data PlayheadPosition { pin: Pin, beat: Fraction, seconds: Fraction }

// Starts a playhead, and returns an id that this timeline has never returned before. It's pinned to
// its time if `at` is in seconds, and to its beat if `at` is a beat or a bar.
pub fn Timeline.start_playhead(edit self, at: Position) -> PlayheadId fails Refusal {
  id = PlayheadId(@next_playhead)
  @playheads[id] = @new_playhead(at)
  @next_playhead += 1
  id
}

pub fn Timeline.playhead(self, id: PlayheadId) -> PlayheadPosition? {
  playhead = try @playheads.get(id)
  PlayheadPosition { pin: playhead.pin, beat: playhead.point.beat, seconds: playhead.point.seconds }
}

// Pins a playhead afresh and makes it forget everything, as if it had just been started at `to`.
pub fn Timeline.jump(edit self, id: PlayheadId, to: Position) -> Bool fails Refusal {
  if not @playheads.has(id) { return false }
  @playheads[id] = @new_playhead(to)
  true
}

pub fn Timeline.discard_playhead(edit self, id: PlayheadId) -> Bool {
  @playheads.swap_remove(id) is not none
}

fn Timeline.new_playhead(self, at: Position) -> Playhead fails Refusal {
  Playhead.new(if at is :seconds(_) { :time } else { :beat }, @point_at(at))
}
