// Where the barlines fall. Bar 1 starts at beat 0, and a count-in has bars 0, -1 and so on.

import ../fractions {
  Fraction, fraction, equals_int, is_integer, is_sum, order, order_follows_signs, whole_difference,
}
import ./refusal { Refusal }
import ./scale { Scale }

// `offset` is the number of beats since the barline, so the downbeat has 0.
pub data BarPosition { number: Int, offset: Fraction }

BarPosition is Shown {
  fn text(self) -> Text {
    if @offset.sign() == 0 { "bar {@number}" } else { "bar {@number} + {@offset}" }
  }
}

// The scale counts the bars since beat 0, so a barline is wherever it reads a whole number.
pub type MeterMap { pub readonly bars: Scale }
  // The meter never changes in the middle of a bar.
  claim @bars.changes_at_whole_values()

pub fn MeterMap.new(beats_per_bar: Fraction) -> MeterMap {
  require beats_per_bar.sign() > 0

  MeterMap { bars: Scale.new(fraction(1).div(beats_per_bar)) }
}

pub fn MeterMap.bar_at(self, beat: Fraction) -> BarPosition fails Refusal {
  elapsed = @bars.value_at(beat)
  whole_bars = elapsed.floor()
  number = whole_bars.add_int(1).to_int() else fail :bar_number_too_large
  BarPosition { number, offset: beat.sub(@bars.beat_at(Fraction.from_integer(whole_bars))) }
}

pub fn MeterMap.beat_at(self, position: BarPosition) -> Fraction fails Refusal {
  claim if position.offset.top() == 0 { succeeds }
  claim if succeeds { @reads(position, result) }
  claim if succeeds and position.number >= 1 { result.top() >= 0 }

  barline = @barline(position.number)
  length = @beats_per_bar(barline)
  if position.offset.sign() < 0 or not position.offset.is_less_than(length) { fail :outside_bar }
  beat = barline.add(position.offset)
  proof order_follows_signs(beat, barline)
  beat
}

// Returns the beat that a bar starts on.
pub fn MeterMap.barline(self, number: Int) -> Fraction {
  claim @has_barline(number, result)

  (count, one) = (fraction(number), fraction(1))
  elapsed = count.sub(one)
  proof whole_difference(elapsed, count, one, number, 1)
  beat = @bars.beat_at(elapsed)
  proof @bars.keeps_sign(beat, elapsed)
  beat
}

pub fn MeterMap.beats_per_bar(self, beat: Fraction) -> Fraction {
  claim result.top() > 0

  fraction(1).div(@bars.rate_at(beat))
}

pub fn MeterMap.set(edit self, beat: Fraction, beats_per_bar: Fraction) fails Refusal {
  require beats_per_bar.sign() > 0
  claim if fails { identical(self, old self) }
  claim (fails :mid_bar(_)) == (beat.top() >= 0 and not is_integer((old @bars).value_at(beat)))
  claim if succeeds {
    beat.top() >= 0 and @bars.reads_as(old @bars, until: beat, has_count_in: beat.top() > 0)
  }

  if beat.sign() < 0 { fail :before_start }
  if not @bars.value_at(beat).is_whole() { fail :mid_bar(beat) }
  var bars = @bars
  bars.set_rate(beat, fraction(1).div(beats_per_bar))
  self = on_barlines(bars)
}

// Returns false if no change is at `beat`.
pub fn MeterMap.remove(edit self, beat: Fraction) -> Bool fails Refusal {
  claim if fails { identical(self, old self) }
  claim if succeeds { @bars.reads_as(old @bars, until: beat, has_count_in: true) }

  var bars = @bars
  if not bars.remove_change(beat) { return false }
  self = on_barlines(bars)
  true
}

// Inserts `length` beats at a barline. They have to make whole bars of the meter that's there.
pub fn MeterMap.insert_beats(edit self, barline: Fraction, length: Fraction) {
  require length.sign() >= 0
  claim @bars.reads_as(old @bars, until: barline, has_count_in: true)

  var bars = @bars
  bars.insert_beats(barline, length)
  self = on_barlines(bars) catch _ { panic("whole bars leave later changes on their barlines") }
}

// An edit moves the barlines after it, so it's made on a copy, which has to pass this check.
fn on_barlines(take bars: Scale) -> MeterMap fails Refusal {
  claim succeeds or fails :strands_meter_change(_)
  claim if succeeds {
    every beat: Fraction {
      every value: Fraction {
        if (old bars).reads(beat, value) { result.bars.reads(beat, value) }
      }
    }
  }

  spec edited = bars
  bars.settle()
  proof bars.reads_alike(edited)
  if bars.first_fractional_change() is some(beat) { fail :strands_meter_change(beat) }
  MeterMap { bars }
}

spec fn MeterMap.has_barline(self, number: Int, beat: Fraction) -> Bool {
  (number < 1 or beat.top() >= 0) and any elapsed: Fraction {
    equals_int(elapsed, number - 1) and @bars.reads(beat, elapsed)
  }
}

// Whether `position` is at `beat`.
pub spec fn MeterMap.reads(self, position: BarPosition, beat: Fraction) -> Bool {
  opaque

  position.offset.top() >= 0 and any barline: Fraction {
    @has_barline(position.number, barline) and is_sum(beat, barline, position.offset)
  }
}
