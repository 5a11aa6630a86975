// A scale that runs alongside the beats, at a rate that changes from time to time. The tempo map is
// one, in seconds per beat, and the meter map is another, in bars per beat.

part shift, lemmas/segments, lemmas/shifts, lemmas/edits

import ../fractions { Fraction, fraction, is_integer, is_sum, order, order_follows_signs }
import ./lines { Reading, are_in_line, exact, plus, rank, reading }

// From `beat`, the scale gains `rate` with each beat. It reads `stored_value` there only if the
// segment is settled, and otherwise that plus the scale's shift, so other modules can't see it.
pub type Segment {
  pub readonly beat: Fraction,
  stored_value: Fraction,
  pub readonly rate: Fraction,
}

type Axis = beat | stored_value

fn Segment.start(self, axis: Axis) -> read Fraction {
  match axis {
    :beat => @beat
    :stored_value => @stored_value
  }
}

// These two follow the line that has this rate from a point where it reads `known_value`.

fn value_along(
  rate: Fraction,
  known_beat: Fraction,
  known_value: Fraction,
  beat: Fraction,
) -> Fraction {
  claim are_in_line(reading(known_beat, known_value), reading(beat, result), rate)

  elapsed = beat.sub(known_beat)
  gain = elapsed.mul(rate)
  value = gain.add(known_value)
  proof lines.gain_keeps_line(
    reading(known_beat, known_value),
    reading(beat, value),
    rate,
    elapsed,
    gain,
  )
  value
}

fn beat_along(
  rate: Fraction,
  known_beat: Fraction,
  known_value: Fraction,
  value: Fraction,
) -> Fraction {
  require rate.sign() > 0
  claim are_in_line(reading(known_beat, known_value), reading(result, value), rate)

  gain = value.sub(known_value)
  elapsed = gain.div(rate)
  beat = elapsed.add(known_beat)
  proof lines.sum_is_plus(value, gain, known_value)
  proof lines.gain_keeps_line(
    reading(known_beat, known_value),
    reading(beat, value),
    rate,
    elapsed,
    gain,
  )
  beat
}

fn Segment.stored_value_at(self, beat: Fraction) -> Fraction {
  value_along(@rate, @beat, @stored_value, beat)
}

fn Segment.beat_at_stored(self, value: Fraction) -> Fraction {
  require @rate.sign() > 0

  beat_along(@rate, @beat, @stored_value, value)
}

// The first segment starts at beat 0 and also reaches back before it. The last one never ends.
//
// Only the first `settled` segments store their true values, and the rest are all short by `shift`.
// This file only reads those fields. shift.stet keeps them up to date, and says why they're there.
pub type Scale { segments: List<Segment>, settled: Int, shift: Fraction }
  claim 0 < @settled <= @segments.size
  claim @segments[0].beat.top() == 0 and @segments[0].stored_value.top() == 0
  claim every segment in @segments { segment.rate.top() > 0 }

  // Each segment starts after the one before it, and from the value that that one has reached.
  claim every i in 1..@segments.size {
    stored = @segments[i].stored_reading()
    @segments[i - 1].leads_to(if i == @settled { stored.shifted(@shift) } else { stored })
  }

  // No edit can fail the checks of order in `append` and `rejoin`.
  claim every pub method {
    before Scale.append(scale, start, _) { order(scale.last_change(), start) < 0 }
  }
  claim every pub method {
    before Scale.rejoin(scale, tail) {
      tail.segments.size == 0 or order(scale.last_change(), tail.segments[0].beat) < 0
    }
  }

pub fn Scale.new(take rate: Fraction) -> Scale {
  require rate.sign() > 0

  opening = Segment { beat: fraction(0), stored_value: fraction(0), rate }
  Scale { segments: [opening], settled: 1, shift: fraction(0) }
}

// Converting and reading.

pub fn Scale.value_at(self, beat: Fraction) -> Fraction {
  claim @reads(beat, result)

  @value_in(@index_at(beat), beat)
}

fn Scale.value_in(self, at: Int, beat: Fraction) -> Fraction {
  require 0 <= at < @segments.size
  claim @passes(at, reading(beat, result))

  segment = @segments[at]
  if at < @settled { return segment.stored_value_at(beat) }

  // The segment's value is likely to be the longest term, so it's added last.
  partial = value_along(segment.rate, segment.beat, @shift, beat)
  value = partial.add(segment.stored_value)
  proof shift_can_come_first(self, at, beat, partial, value)
  value
}

pub fn Scale.beat_at(self, value: Fraction) -> Fraction {
  claim @reads(result, value)

  var at = @search(:stored_value, value, 0, @settled)
  if at >= @settled - 1 and not @is_settled() {
    unshifted = value.sub(@shift)
    at = @search(:stored_value, unshifted, at, @segments.size)
    proof shift_keeps_sides(self, value, unshifted)
    if at >= @settled {
      beat = @segments[at].beat_at_stored(unshifted)
      proof shift_can_come_last(self, at, beat, unshifted, value)
      proof edges_agree(self, at, reading(beat, value))
      return beat
    }
  }

  beat = @segments[at].beat_at_stored(value)
  proof lines.order_is_rank(@segments[at].stored_value, value)
  proof if at + 1 < @settled { lines.order_is_rank(value, @segments[at + 1].stored_value) }
  proof edges_agree(self, at, reading(beat, value))
  beat
}

// These two convert from a point where the scale is known to read `known_value`. If that's in the
// same segment, they only add the distance from it. That's quick even if the segment's beat and
// value are both long, which makes the plain conversions slow.

pub fn Scale.value_near(
  self,
  beat: Fraction,
  known_beat: Fraction,
  known_value: Fraction,
) -> Fraction {
  claim if @reads(known_beat, known_value) { @reads(beat, result) }

  at = @index_at(beat)
  if not @has_beat(at, known_beat) { return @value_in(at, beat) }
  value = value_along(@segments[at].rate, known_beat, known_value, beat)
  proof segment_is_straight(self, at, known_beat, known_value, beat, value)
  value
}

pub fn Scale.beat_near(
  self,
  value: Fraction,
  known_beat: Fraction,
  known_value: Fraction,
) -> Fraction {
  claim if @reads(known_beat, known_value) { @reads(result, value) }

  at = @index_at(known_beat)
  beat = beat_along(@segments[at].rate, known_beat, known_value, value)
  if not @has_beat(at, beat) { return @beat_at(value) }
  proof segment_is_straight(self, at, known_beat, known_value, beat, value)
  beat
}

pub fn Scale.rate_at(self, beat: Fraction) -> Fraction { @segments[@index_at(beat)].rate }

// Returns the opening rate, and then each change in order.
pub fn Scale.changes(self) -> [Segment] {
  from self

  @segments
}

// Returns the beat of the first change where the scale doesn't read a whole number.
pub fn Scale.first_fractional_change(self) -> Fraction? {
  require @is_settled()
  claim (result is none) == @changes_at_whole_values()

  for segment in @segments {
    if not segment.stored_value.is_whole() { return segment.beat }
  }

  none
}

// Editing. Each edit splits off the later segments, works on the end and puts them back.

// Sets the rate from `beat` until the next change. Later changes stay on their beats.
pub fn Scale.set_rate(edit self, take beat: Fraction, take rate: Fraction) {
  require beat.sign() >= 0, rate.sign() > 0

  // The opening rate reaches back before beat 0, so setting that one alters earlier readings too.
  claim @reads_as(old self, until: old beat, has_count_in: (old beat).top() > 0)

  spec (earlier, until) = (self, beat)
  at = @index_at(beat)
  spec kept = if order(@segments[at].beat, beat) == 0 { at } else { at + 1 }
  proof order_follows_signs(@segments[0].beat, beat)
  later = @split_off(at + 1)
  if @segments[at].beat == beat { @segments[at].rate = rate } else { @append(beat, rate) }
  @rejoin(later)

  proof shared_changes_read_alike(self, earlier, kept, until)
  proof all_scales_start_alike(self, earlier, until)
}

// Returns false if no change is at `beat`. The opening rate isn't a change, so it always stays.
pub fn Scale.remove_change(edit self, beat: Fraction) -> Bool {
  claim if result {
    @reads_as(old self, until: beat, has_count_in: true)
  } else {
    identical(self, old self)
  }

  at = @index_at(beat)
  if at == 0 or @segments[at].beat != beat { return false }

  spec earlier = self
  later = @split_off(at + 1)
  _ = @split_off(at)
  @rejoin(later)

  proof shared_changes_read_alike(self, earlier, at, beat)
  true
}

// Inserts `length` beats at `beat`, at the rate that's in force there.
pub fn Scale.insert_beats(edit self, beat: Fraction, length: Fraction) {
  require length.sign() >= 0
  claim @reads_as(old self, until: beat, has_count_in: true)

  spec earlier = self
  kept = @index_at(beat) + 1
  later = @split_off(kept).segments
  for i, segment in later {
    invariant i == later.size
      or order(@last_change(), later[i].beat) < 0
      or (i > 0 and is_sum(@last_change(), later[i - 1].beat, length))
    invariant @shares(earlier, kept, beat) and @segments.size == kept + i and @is_settled()

    @append(segment.beat.add(length), segment.rate)
  }

  proof shared_changes_read_alike(self, earlier, kept, beat)
}

// Searching.

fn Scale.has_beat(self, at: Int, beat: Fraction) -> Bool {
  require 0 <= at < @segments.size
  claim result == @covers(at, beat)

  (at == 0 or not beat.is_less_than(@segments[at].beat))
    and (at == @segments.size - 1 or beat.is_less_than(@segments[at + 1].beat))
}

fn Scale.index_at(self, beat: Fraction) -> Int {
  claim @covers(result, beat)

  @search(:beat, beat, 0, @segments.size)
}

// Finds the segment from `start` up to `end` that a beat or a stored value is in. The search is
// written out because a proof can't rely on big arithmetic inside partition_point's closure.
fn Scale.search(self, axis: Axis, point: Fraction, start: Int, end: Int) -> Int {
  require 0 <= start < end <= @segments.size
  claim start <= result < end
  claim result == start or order(@segments[result].start(axis), point) <= 0
  claim result == end - 1 or order(point, @segments[result + 1].start(axis)) < 0

  var low = start, high = end
  while high - low > 1 {
    decreases high - low
    invariant start <= low < high <= end  // At least one segment is left.

    // The point isn't before the start of segment `low`.
    invariant low == start or order(@segments[low].start(axis), point) <= 0

    // And it's before the start of segment `high`.
    invariant high == end or order(point, @segments[high].start(axis)) < 0

    middle = (low + high) / 2
    if point.is_less_than(@segments[middle].start(axis)) { high = middle } else { low = middle }
  }

  low
}

// The claims are written in these terms, which are never compiled.

spec fn Segment.stored_reading(self) -> Reading { reading(@beat, @stored_value) }

spec fn Segment.leads_to(self, next: Reading) -> Bool {
  order(@beat, next.beat) < 0 and are_in_line(@stored_reading(), next, @rate)
}

// Whether the two have the same beats and rates, whatever values they store.
spec fn have_same_changes(a: [Segment], b: [Segment]) -> Bool {
  a.size == b.size and every i in 0..a.size {
    identical(a[i].beat, b[i].beat) and identical(a[i].rate, b[i].rate)
  }
}

// Whether the scale reads a whole number wherever its rate changes.
pub spec fn Scale.changes_at_whole_values(self) -> Bool {
  @is_settled() and every segment in @segments { is_integer(segment.stored_value) }
}

spec fn Scale.last_change(self) -> Fraction { @segments[@segments.size - 1].beat }

// What the scale truly reads where a segment starts.
spec fn Scale.start_of(self, at: Int) -> Reading {
  require 0 <= at < @segments.size

  stored = @segments[at].stored_reading()
  if at < @settled { stored } else { stored.shifted(@shift) }
}

spec fn Scale.covers(self, at: Int, beat: Fraction) -> Bool {
  0 <= at < @segments.size
    and (at == 0 or order(@segments[at].beat, beat) <= 0)
    and (at == @segments.size - 1 or order(beat, @segments[at + 1].beat) < 0)
}

// Whether a segment would pass through `point`, if it had no ends.
spec fn Scale.passes(self, at: Int, point: Reading) -> Bool {
  0 <= at < @segments.size and are_in_line(@start_of(at), point, @segments[at].rate)
}

// Whether the scale reads `value` at `beat`.
pub spec fn Scale.reads(self, beat: Fraction, value: Fraction) -> Bool {
  opaque

  any at in 0..@segments.size { @covers(at, beat) and @passes(at, reading(beat, value)) }
}

// Whether the scale reads what `earlier` did, at every beat up to and including `until`. Those
// before beat 0 are left out unless `has_count_in`.
pub spec fn Scale.reads_as(self, earlier: Scale, until: Fraction, has_count_in: Bool) -> Bool {
  every beat: Fraction {
    every value: Fraction {
      if earlier.reads(beat, value)
          and order(beat, until) <= 0
          and (has_count_in or beat.top() >= 0) {
        @reads(beat, value)
      }
    }
  }
}
