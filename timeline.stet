// A sequence of events, some pinned to beats and others to clock times, with a tempo map and a
// meter map that can be edited. Every position is an exact fraction, so nothing drifts.

pub module

part units

import ./fractions { fraction }
import ./src/meter_map { MeterMap }
import ./src/refusal
import ./src/scale { Scale }

pub type Fraction = fractions.Fraction
pub type BarPosition = meter_map.BarPosition
pub type Refusal = refusal.Refusal

pub data TempoChange { beat: Fraction, tempo: Tempo }
pub data MeterChange { beat: Fraction, meter: Meter }

pub type Timeline { clock: Scale, meters: MeterMap }

// The opening tempo and meter also reach back before beat 0, for a count-in.
pub fn Timeline.new(tempo: Tempo, meter: Meter) -> Timeline {
  Timeline { clock: Scale.new(tempo.seconds_per_beat), meters: MeterMap.new(meter.beats_per_bar) }
}

// Converting. Any call that takes a Position refuses a bar with an offset that's outside it.

pub fn Timeline.beat_at(self, position: Position) -> Fraction fails Refusal {
  match position {
    :beat(number) => number
    :bar(place) => @meters.beat_at(place)
    :seconds(time) => @clock.beat_at(time)
  }
}

pub fn Timeline.seconds_at(self, position: Position) -> Fraction fails Refusal {
  if position is :seconds(time) { time } else { @clock.value_at(@beat_at(position)) }
}

pub fn Timeline.bar_at(self, position: Position) -> BarPosition fails Refusal {
  @meters.bar_at(@beat_at(position))
}

// The tempo map. A change stays on its beat, whichever scale its position was given on.

// Sets the tempo from `at` until the next change, replacing any change that's already there.
pub fn Timeline.set_tempo(edit self, at: Position, tempo: Tempo) fails Refusal {
  start = @beat_at(at)
  if start.sign() < 0 { fail :before_start }
  @clock.set_rate(start, tempo.seconds_per_beat)
}

// Lets the tempo before `at` carry on. Returns false if no change is there, as at beat 0.
pub fn Timeline.remove_tempo_change(edit self, at: Position) -> Bool fails Refusal {
  @clock.remove_change(@beat_at(at))
}

pub fn Timeline.tempo_at(self, at: Position) -> Tempo fails Refusal {
  Tempo { seconds_per_beat: @clock.rate_at(@beat_at(at)) }
}

// Returns the opening tempo, and then each change in order.
pub fn Timeline.tempo_changes(self) -> List<TempoChange> {
  @clock.segments.map(change => TempoChange {
    beat: change.beat,
    tempo: Tempo { seconds_per_beat: change.rate },
  })
}

// The meter map. Editing it moves barlines, and never an event or a tempo change.

// Sets the meter from `at` until the next change, replacing any change that's already there. It's
// refused unless `at` is a barline, and every later change would still be on one.
pub fn Timeline.set_meter(edit self, at: Position, meter: Meter) fails Refusal {
  @meters.set(@beat_at(at), meter.beats_per_bar)
}

// Lets the meter before `at` carry on. Returns false if no change is there, as at beat 0. It's
// refused unless every later change would still be on a barline.
pub fn Timeline.remove_meter_change(edit self, at: Position) -> Bool fails Refusal {
  @meters.remove(@beat_at(at))
}

pub fn Timeline.meter_at(self, at: Position) -> Meter fails Refusal {
  Meter { beats_per_bar: @meters.beats_per_bar(@beat_at(at)) }
}

// Returns the opening meter, and then each change in order.
pub fn Timeline.meter_changes(self) -> List<MeterChange> {
  @meters.bars.segments.map(change => MeterChange {
    beat: change.beat,
    meter: Meter { beats_per_bar: @meters.beats_per_bar(change.beat) },
  })
}
