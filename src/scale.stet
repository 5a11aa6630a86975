// A scale that runs alongside the beats, at a rate that changes from time to time. The tempo map is
// one, in seconds per beat, and the meter map is another, in bars per beat.

import ../fractions { Fraction, fraction }

// From `beat`, where the scale reads `value`, it gains `rate` with each beat.
pub data Segment { beat: Fraction, value: Fraction, rate: Fraction } where rate.sign() > 0

fn Segment.value_at(self, beat: Fraction) -> Fraction { beat.sub(@beat).mul(@rate).add(@value) }

fn Segment.beat_at(self, value: Fraction) -> Fraction { value.sub(@value).div(@rate).add(@beat) }

// The first segment starts at beat 0 and also reaches back before it. The last one never ends.
pub type Scale { pub readonly segments: List<Segment> }

pub fn Scale.new(take rate: Fraction) -> Scale {
  require rate.sign() > 0

  Scale { segments: [Segment { beat: fraction(0), value: fraction(0), rate }] }
}

pub fn Scale.value_at(self, beat: Fraction) -> Fraction {
  @segments[@index_at_beat(beat)].value_at(beat)
}

pub fn Scale.beat_at(self, value: Fraction) -> Fraction {
  @segments[@index_at_value(value)].beat_at(value)
}

pub fn Scale.rate_at(self, beat: Fraction) -> Fraction { @segments[@index_at_beat(beat)].rate }

// Sets the rate from `beat` until the next change. Later changes stay on their beats.
pub fn Scale.set_rate(edit self, take beat: Fraction, take rate: Fraction) {
  require beat.sign() >= 0, rate.sign() > 0

  at = @index_at_beat(beat)
  later = @segments.split_off(at + 1)
  if @segments[at].beat == beat { @segments[at].rate = rate } else { @append(beat, rate) }
  for segment in take later { @append(segment.beat, segment.rate) }
}

// Returns false if no change is at `beat`. The opening rate isn't a change, so it always stays.
pub fn Scale.remove_change(edit self, beat: Fraction) -> Bool {
  at = @index_at_beat(beat)
  if at == 0 or @segments[at].beat != beat { return false }

  later = @segments.split_off(at + 1)
  @segments.truncate(at)
  for segment in take later { @append(segment.beat, segment.rate) }
  true
}

// Inserts `length` beats at `beat`, at the rate that's in force there.
pub fn Scale.insert_beats(edit self, beat: Fraction, length: Fraction) {
  require length.sign() >= 0

  later = @segments.split_off(@index_at_beat(beat) + 1)
  for segment in take later { @append(segment.beat.add(length), segment.rate) }
}

fn Scale.append(edit self, take beat: Fraction, take rate: Fraction) {
  require @segments.last() is some(last) and last.beat.is_less_than(beat), rate.sign() > 0

  value = @segments[@segments.size - 1].value_at(beat)
  @segments.push(Segment { beat, value, rate })
}

fn Scale.index_at_beat(self, beat: Fraction) -> Int {
  @segments[1..].partition_point(segment => not beat.is_less_than(segment.beat))
}

fn Scale.index_at_value(self, value: Fraction) -> Int {
  @segments[1..].partition_point(segment => not value.is_less_than(segment.value))
}
