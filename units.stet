// The values that a caller passes to a Timeline: positions, tempos and meters.
//
// Each has a short form that takes a numerator and a denominator, as in `beat(1, 3)`.

part of timeline

// A point on a timeline, on any of its scales. Beat 0, bar 1 and 0 seconds are the same point.
pub type Position = beat(Fraction) | bar(BarPosition) | seconds(Fraction)

Position is Shown {
  fn text(self) -> Text {
    match self {
      :beat(number) => "beat {number}"
      :bar(position) => "{position}"
      :seconds(number) => "{number} s"
    }
  }
}

pub fn beat(numerator: Int, denominator: Int = 1) -> Position {
  require denominator > 0

  :beat(fraction(numerator, denominator))
}

pub fn seconds(numerator: Int, denominator: Int = 1) -> Position {
  require denominator > 0

  :seconds(fraction(numerator, denominator))
}

// `bar(3)` is the downbeat of bar 3, and `bar(3, 1, 2)` is half a beat after it.
pub fn bar(number: Int, offset: Int = 0, denominator: Int = 1) -> Position {
  require denominator > 0

  :bar(BarPosition { number, offset: fraction(offset, denominator) })
}

// The length of a beat.
pub type Tempo { pub readonly seconds_per_beat: Fraction }
  claim @seconds_per_beat.top() > 0

Tempo is Shown {
  fn text(self) -> Text { "{@beats_per_minute()} bpm" }
}

pub fn Tempo.new(take seconds_per_beat: Fraction) -> Tempo fails Refusal {
  if seconds_per_beat.sign() <= 0 { fail :tempo_not_positive }
  Tempo { seconds_per_beat }
}

pub fn Tempo.from_bpm(beats_per_minute: Fraction) -> Tempo fails Refusal {
  if beats_per_minute.sign() <= 0 { fail :tempo_not_positive }
  Tempo { seconds_per_beat: fraction(60).div(beats_per_minute) }
}

pub fn Tempo.beats_per_minute(self) -> Fraction { fraction(60).div(@seconds_per_beat) }

pub fn bpm(numerator: Int, denominator: Int = 1) -> Tempo fails Refusal {
  require denominator > 0

  Tempo.from_bpm(fraction(numerator, denominator))
}

// The length of a bar. It needn't be whole: if a beat is a quarter note, 7/8 has 7/2 beats.
pub type Meter { pub readonly beats_per_bar: Fraction }
  claim @beats_per_bar.top() > 0

Meter is Shown {
  fn text(self) -> Text { "{@beats_per_bar} to a bar" }
}

pub fn Meter.new(take beats_per_bar: Fraction) -> Meter fails Refusal {
  if beats_per_bar.sign() <= 0 { fail :meter_not_positive }
  Meter { beats_per_bar }
}

pub fn bars_of(beats: Int, denominator: Int = 1) -> Meter fails Refusal {
  require denominator > 0

  Meter.new(fraction(beats, denominator))
}
