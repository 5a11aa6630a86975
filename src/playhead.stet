// One playhead.

import ../fractions { Fraction }
import ./scale { Scale }
import ./schedule { Pin, Point }

// `point` is fixed on the scale of `pin`. After an edit to the tempo map, it's out of date on the
// other scale until `follow` is called.
pub type Playhead { pub readonly pin: Pin, pub readonly point: Point }

pub fn Playhead.new(pin: Pin, take point: Point) -> Playhead { Playhead { pin, point } }

// Catches up with an edit to the tempo map.
pub fn Playhead.follow(edit self, clock: Scale) {
  @point = match @pin {
    :beat => Point { beat: @point.beat, seconds: clock.value_at(@point.beat) }
    :time => Point { beat: clock.beat_at(@point.seconds), seconds: @point.seconds }
  }
}

// Goes along with the music that's delayed by `length` new beats at `barline`. On the barline
// itself it stays, to play the new bars. Either pin does this, so that no event changes sides, and
// `follow` then takes a time-pinned playhead back to its time.
pub fn Playhead.insert_beats(edit self, barline: Fraction, length: Fraction) {
  if barline.is_less_than(@point.beat) { @point.beat = @point.beat.add(length) }
}
