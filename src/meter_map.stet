// Where the barlines fall. Bar 1 starts at beat 0, and a count-in has bars 0, -1 and so on.

import ../fractions { Fraction, fraction, is_integer }
import ./refusal { Refusal }
import ./scale { Scale }

// `offset` is the number of beats since the barline, so the downbeat has 0.
pub data BarPosition { number: Int, offset: Fraction }

BarPosition is Shown {
  fn text(self) -> Text {
    if @offset.sign() == 0 { "bar {@number}" } else { "bar {@number} + {@offset}" }
  }
}

// The scale counts the bars since beat 0, so a barline is wherever it reads a whole number.
pub type MeterMap { pub readonly bars: Scale }
  // The meter never changes in the middle of a bar.
  claim every change in @bars.segments { is_integer(change.value) }

pub fn MeterMap.new(beats_per_bar: Fraction) -> MeterMap {
  proved require beats_per_bar.top() > 0

  MeterMap { bars: Scale.new(fraction(1).div(beats_per_bar)) }
}

pub fn MeterMap.bar_at(self, beat: Fraction) -> BarPosition fails Refusal {
  elapsed = @bars.value_at(beat)
  whole_bars = elapsed.floor()
  number = whole_bars.add_int(1).to_int() else fail :bar_number_too_large
  BarPosition { number, offset: beat.sub(@bars.beat_at(Fraction.from_integer(whole_bars))) }
}

pub fn MeterMap.beat_at(self, position: BarPosition) -> Fraction fails Refusal {
  claim if position.offset.top() == 0 { succeeds }

  barline = @barline(position.number)
  if position.offset.sign() < 0 or not position.offset.is_less_than(@beats_per_bar(barline)) {
    fail :outside_bar
  }

  barline.add(position.offset)
}

// Returns the beat that a bar starts on.
pub fn MeterMap.barline(self, number: Int) -> Fraction {
  @bars.beat_at(fraction(number).sub(fraction(1)))
}

pub fn MeterMap.beats_per_bar(self, beat: Fraction) -> Fraction {
  claim result.top() > 0

  fraction(1).div(@bars.rate_at(beat))
}

pub fn MeterMap.set(edit self, beat: Fraction, beats_per_bar: Fraction) fails Refusal {
  proved require beats_per_bar.top() > 0
  claim if fails { identical(self, old self) }
  claim (fails :mid_bar(_)) == (beat.top() >= 0 and not is_integer((old @bars).value_at(beat)))

  if beat.sign() < 0 { fail :before_start }
  if not @bars.value_at(beat).is_whole() { fail :mid_bar(beat) }
  var bars = @bars
  bars.set_rate(beat, fraction(1).div(beats_per_bar))
  self = on_barlines(bars)
}

// Returns false if no change is at `beat`.
pub fn MeterMap.remove(edit self, beat: Fraction) -> Bool fails Refusal {
  claim if fails { identical(self, old self) }

  var bars = @bars
  if not bars.remove_change(beat) { return false }
  self = on_barlines(bars)
  true
}

// Inserts `length` beats at a barline. They have to make whole bars of the meter that's there.
pub fn MeterMap.insert_beats(edit self, barline: Fraction, length: Fraction) {
  proved require length.top() >= 0

  var bars = @bars
  bars.insert_beats(barline, length)
  self = on_barlines(bars) catch _ { panic("whole bars leave later changes on their barlines") }
}

// An edit moves the barlines after it, so it's made on a copy, which has to pass this check.
fn on_barlines(take bars: Scale) -> MeterMap fails Refusal {
  for change in bars.segments {
    if not change.value.is_whole() { fail :strands_meter_change(change.beat) }
  }

  MeterMap { bars }
}
