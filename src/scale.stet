// A scale that runs alongside the beats, at a rate that changes from time to time. The tempo map is
// one, in seconds per beat, and the meter map is another, in bars per beat.

part lemmas/segments, lemmas/edits

import ../fractions {
  Fraction, equal_sum, fraction, is_product, is_sum, order, order_follows_signs,
  zero_changes_nothing,
}

// From `beat`, where the scale reads `value`, it gains `rate` with each beat.
pub data Segment { beat: Fraction, value: Fraction, rate: Fraction }

type Axis = beat | value

fn Segment.start(self, axis: Axis) -> read Fraction {
  match axis {
    :beat => @beat
    :value => @value
  }
}

fn Segment.gain_at(self, beat: Fraction) -> Fraction { beat.sub(@beat).mul(@rate) }

fn Segment.value_at(self, beat: Fraction) -> Fraction {
  claim @reads(beat, result)

  @gain_at(beat).add(@value)
}

fn Segment.beat_at(self, value: Fraction) -> Fraction {
  require @rate.sign() > 0
  claim @reads(result, value)

  value.sub(@value).div(@rate).add(@beat)
}

// The first segment starts at beat 0 and also reaches back before it. The last one never ends.
//
// An edit adds the same amount to the value of every later segment. That's too slow to do each time
// in a long map, so only the first `settled` segments have their true values, and the rest are all
// short by `shift`. An edit moves the border between the two parts to itself.
pub type Scale { pub readonly segments: List<Segment>, pub readonly settled: Int, shift: Fraction }
  claim 0 < @settled <= @segments.size
  claim @segments[0].beat.top() == 0 and @segments[0].value.top() == 0
  claim every segment in @segments { segment.rate.top() > 0 }

  // Each segment starts after the one before it, and from the value that that one has reached.
  claim every i in 1..@segments.size { @segments[i - 1].leads_to(@segments[i]) }

  // No edit can fail the check of order in `append`.
  claim every pub method {
    before Scale.append(scale, start, _) { order(scale.last_change(), start) < 0 }
  }

pub fn Scale.new(take rate: Fraction) -> Scale {
  require rate.sign() > 0

  opening = Segment { beat: fraction(0), value: fraction(0), rate }
  Scale { segments: [opening], settled: 1, shift: fraction(0) }
}

pub fn Scale.value_at(self, beat: Fraction) -> Fraction {
  claim @reads(beat, result)

  @value_in(@index_at(beat), beat)
}

fn Scale.value_in(self, at: Int, beat: Fraction) -> Fraction {
  require 0 <= at < @segments.size

  segment = @segments[at]
  if at < @settled { return segment.value_at(beat) }

  // The segment's value is likely to be the longest term, so it's added last.
  segment.gain_at(beat).add(@shift).add(segment.value)
}

pub fn Scale.beat_at(self, value: Fraction) -> Fraction {
  claim @reads(result, value)

  at = @search(:value, value, 0, @settled)
  if at < @settled - 1 or @is_settled() { return @segments[at].beat_at(value) }

  unshifted = value.sub(@shift)
  later = @search(:value, unshifted, at, @segments.size)
  @segments[later].beat_at(if later == at { value } else { unshifted })
}

// These two convert from a point where the scale is known to read `known_value`. If that's in the
// same segment, they only add the distance from it. That's quick even if the segment's beat and
// value are both long, which makes the plain conversions slow.

pub fn Scale.value_near(
  self,
  beat: Fraction,
  known_beat: Fraction,
  known_value: Fraction,
) -> Fraction {
  claim if @reads(known_beat, known_value) { @reads(beat, result) }

  at = @index_at(beat)
  if not @has_beat(at, known_beat) { return @value_in(at, beat) }
  beat.sub(known_beat).mul(@segments[at].rate).add(known_value)
}

pub fn Scale.beat_near(
  self,
  value: Fraction,
  known_beat: Fraction,
  known_value: Fraction,
) -> Fraction {
  claim if @reads(known_beat, known_value) { @reads(result, value) }

  at = @index_at(known_beat)
  beat = value.sub(known_value).div(@segments[at].rate).add(known_beat)
  if @has_beat(at, beat) { beat } else { @beat_at(value) }
}

pub fn Scale.rate_at(self, beat: Fraction) -> Fraction { @segments[@index_at(beat)].rate }

pub fn Scale.is_settled(self) -> Bool { @settled == @segments.size }

// Sets the rate from `beat` until the next change. Later changes stay on their beats.
pub fn Scale.set_rate(edit self, take beat: Fraction, take rate: Fraction) {
  require beat.sign() >= 0, rate.sign() > 0

  // The opening rate reaches back before beat 0, so setting that one alters earlier readings too.
  claim @reads_as(old self, until: old beat, has_count_in: (old beat).top() > 0)

  at = @index_at(beat)
  later = @split_off(at + 1)
  if @segments[at].beat == beat { @segments[at].rate = rate } else { @append(beat, rate) }
  @rejoin(later)
}

// Returns false if no change is at `beat`. The opening rate isn't a change, so it always stays.
pub fn Scale.remove_change(edit self, beat: Fraction) -> Bool {
  claim if result {
    @reads_as(old self, until: beat, has_count_in: true)
  } else {
    identical(self, old self)
  }

  at = @index_at(beat)
  if at == 0 or @segments[at].beat != beat { return false }

  later = @split_off(at + 1)
  _ = @split_off(at)
  @rejoin(later)
  true
}

// Inserts `length` beats at `beat`, at the rate that's in force there.
pub fn Scale.insert_beats(edit self, beat: Fraction, length: Fraction) {
  require length.sign() >= 0
  claim @reads_as(old self, until: beat, has_count_in: true)

  later = @split_off(@index_at(beat) + 1)
  for segment in later { @append(segment.beat.add(length), segment.rate) }
}

// Gives each of the first `count` segments its true value.
pub fn Scale.settle(edit self, count: Int) {
  require count <= @segments.size

  while @settled < count {
    @segments[@settled].value = @segments[@settled - 1].value_at(@segments[@settled].beat)
    @settled += 1
  }

  if @is_settled() { @shift = fraction(0) }
}

// Keeps the first `count` segments, all settled. Returns the rest, whose values are right only in
// relation to each other.
fn Scale.split_off(edit self, count: Int) -> List<Segment> {
  require 0 < count <= @segments.size

  // The border can go back to `count` or on to the end, whichever is nearer.
  if @segments.size - @settled < @settled - count {
    @settle(@segments.size)
  } else {
    @settle(count)
  }

  if not @is_settled() {
    for edit segment in @segments[count..@settled] { segment.value = segment.value.sub(@shift) }
  }

  @settled = count
  @shift = fraction(0)
  @segments.split_off(count)
}

// Puts back segments that were split off, to carry on from the value that the scale now reaches.
fn Scale.rejoin(edit self, take later: List<Segment>) {
  first = later.first() else return
  @shift = @segments[@settled - 1].value_at(first.beat).sub(first.value)
  @segments.append(later)
  if @shift.sign() == 0 {
    @settled = @segments.size
  } else if @is_slowed_by_shift() {
    @settle(@segments.size)
  }
}

// A sum is quick unless two of its terms are long. So a long shift slows the reading of a segment
// with a long value and a short beat, and adds little to one whose beat is long anyway.
fn Scale.is_slowed_by_shift(self) -> Bool {
  later = @segments[@settled..]
  slowed =
    later.count(segment => segment.is_dwarfed_by(@shift) and segment.is_dwarfed_by(segment.value))
  slowed > 2 * later.count(segment => not segment.is_dwarfed_by(@shift))
}

fn Segment.is_dwarfed_by(self, number: Fraction) -> Bool { number.words() > 4 * @beat.words() + 4 }

fn Scale.append(edit self, take beat: Fraction, take rate: Fraction) {
  require rate.sign() > 0

  // A `require` would run before the call began, leaving Scale's claim about it nothing to prove.
  last = @segments[@segments.size - 1]
  if not last.beat.is_less_than(beat) { panic("changes are appended in order") }
  value = last.value_at(beat)
  @segments.push(Segment { beat, value, rate })
  @settled += 1
}

fn Scale.has_beat(self, at: Int, beat: Fraction) -> Bool {
  require 0 <= at < @segments.size
  claim result == @covers(at, beat)

  (at == 0 or not beat.is_less_than(@segments[at].beat))
    and (at == @segments.size - 1 or beat.is_less_than(@segments[at + 1].beat))
}

fn Scale.index_at(self, beat: Fraction) -> Int { @search(:beat, beat, 0, @segments.size) }

// Finds the segment that a beat or a value is in. The search is written out because a proof can't
// rely on big arithmetic inside partition_point's closure.
fn Scale.search(self, axis: Axis, point: Fraction, start: Int, end: Int) -> Int {
  require 0 <= start < end <= @segments.size
  claim start <= result < end
  claim result == start or order(@segments[result].start(axis), point) <= 0
  claim result == end - 1 or order(point, @segments[result + 1].start(axis)) < 0

  var low = start, high = end
  while high - low > 1 {
    decreases high - low
    invariant start <= low < high <= end  // At least one segment is left.

    // The point isn't before the start of segment `low`.
    invariant low == start or order(@segments[low].start(axis), point) <= 0

    // And it's before the start of segment `high`.
    invariant high == end or order(point, @segments[high].start(axis)) < 0

    middle = (low + high) / 2
    if point.is_less_than(@segments[middle].start(axis)) { high = middle } else { low = middle }
  }

  low
}

// value == (beat - @beat) * @rate + @value
spec fn Segment.reads(self, beat: Fraction, value: Fraction) -> Bool {
  opaque

  any elapsed: Fraction {
    any gain: Fraction {
      is_sum(beat, elapsed, @beat)
        and is_product(gain, elapsed, @rate)
        and is_sum(value, gain, @value)
    }
  }
}

spec fn Segment.leads_to(self, next: Segment) -> Bool {
  order(@beat, next.beat) < 0 and @reads(next.beat, next.value)
}

spec fn Scale.last_change(self) -> Fraction { @segments[@segments.size - 1].beat }

spec fn Scale.covers(self, at: Int, beat: Fraction) -> Bool {
  0 <= at < @segments.size
    and (at == 0 or order(@segments[at].beat, beat) <= 0)
    and (at == @segments.size - 1 or order(beat, @segments[at + 1].beat) < 0)
}

// Whether the scale reads `value` at `beat`.
pub spec fn Scale.reads(self, beat: Fraction, value: Fraction) -> Bool {
  opaque

  any at in 0..@segments.size { @covers(at, beat) and @segments[at].reads(beat, value) }
}

// Whether the scale reads what `earlier` did, at every beat up to and including `until`. Those
// before beat 0 are left out unless `has_count_in`.
pub spec fn Scale.reads_as(self, earlier: Scale, until: Fraction, has_count_in: Bool) -> Bool {
  every beat: Fraction {
    every value: Fraction {
      if earlier.reads(beat, value)
          and order(beat, until) <= 0
          and (has_count_in or beat.top() >= 0) {
        @reads(beat, value)
      }
    }
  }
}
