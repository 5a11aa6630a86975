// A scale that runs alongside the beats, at a rate that changes from time to time. The tempo map is
// one, in seconds per beat, and the meter map is another, in bars per beat.

part lemmas/segments, lemmas/edits

import ../fractions {
  Fraction, equal_sum, fraction, is_product, is_sum, order, order_follows_signs,
  zero_changes_nothing,
}

// From `beat`, where the scale reads `value`, it gains `rate` with each beat.
pub data Segment { beat: Fraction, value: Fraction, rate: Fraction }

type Axis = beat | value

fn Segment.start(self, axis: Axis) -> read Fraction {
  match axis {
    :beat => @beat
    :value => @value
  }
}

fn Segment.value_at(self, beat: Fraction) -> Fraction {
  claim @reads(beat, result)

  beat.sub(@beat).mul(@rate).add(@value)
}

fn Segment.beat_at(self, value: Fraction) -> Fraction {
  require @rate.sign() > 0
  claim @reads(result, value)

  value.sub(@value).div(@rate).add(@beat)
}

// The first segment starts at beat 0 and also reaches back before it. The last one never ends.
pub type Scale { pub readonly segments: List<Segment> }
  claim @segments.size > 0 and @segments[0].beat.top() == 0 and @segments[0].value.top() == 0
  claim every segment in @segments { segment.rate.top() > 0 }

  // Each segment starts after the one before it, and from the value that that one has reached.
  claim every i in 1..@segments.size { @segments[i - 1].leads_to(@segments[i]) }

  // No edit can fail the check of order in `append`.
  claim every pub method {
    before Scale.append(scale, start, _) { order(scale.last_change(), start) < 0 }
  }

pub fn Scale.new(take rate: Fraction) -> Scale {
  require rate.sign() > 0

  Scale { segments: [Segment { beat: fraction(0), value: fraction(0), rate }] }
}

pub fn Scale.value_at(self, beat: Fraction) -> Fraction {
  claim @reads(beat, result)

  @segments[@index_at(:beat, beat)].value_at(beat)
}

pub fn Scale.beat_at(self, value: Fraction) -> Fraction {
  claim @reads(result, value)

  at = @index_at(:value, value)
  beat = @segments[at].beat_at(value)
  proof edges_agree(self, at, beat, value)
  beat
}

pub fn Scale.rate_at(self, beat: Fraction) -> Fraction { @segments[@index_at(:beat, beat)].rate }

// Sets the rate from `beat` until the next change. Later changes stay on their beats.
pub fn Scale.set_rate(edit self, take beat: Fraction, take rate: Fraction) {
  require beat.sign() >= 0, rate.sign() > 0

  // The opening rate reaches back before beat 0, so setting that one alters earlier readings too.
  claim @reads_as(old self, until: old beat, has_count_in: (old beat).top() > 0)

  spec (earlier, until) = (self, beat)
  at = @index_at(:beat, beat)
  spec kept = if order(@segments[at].beat, beat) == 0 { at } else { at + 1 }
  later = @segments.split_off(at + 1)
  if @segments[at].beat == beat { @segments[at].rate = rate } else { @append(beat, rate) }
  for segment in take later { @append(segment.beat, segment.rate) }

  proof shared_segments_read_alike(self, earlier, kept, until)
  proof all_scales_start_alike(self, earlier, until)
}

// Returns false if no change is at `beat`. The opening rate isn't a change, so it always stays.
pub fn Scale.remove_change(edit self, beat: Fraction) -> Bool {
  claim if result {
    @reads_as(old self, until: beat, has_count_in: true)
  } else {
    identical(self, old self)
  }

  at = @index_at(:beat, beat)
  if at == 0 or @segments[at].beat != beat { return false }

  spec earlier = self
  later = @segments.split_off(at + 1)
  @segments.truncate(at)
  for i, segment in take later {
    invariant @shares(earlier, at, beat) and @segments.size == at + i

    @append(segment.beat, segment.rate)
  }

  proof shared_segments_read_alike(self, earlier, at, beat)
  true
}

// Inserts `length` beats at `beat`, at the rate that's in force there.
pub fn Scale.insert_beats(edit self, beat: Fraction, length: Fraction) {
  require length.sign() >= 0
  claim @reads_as(old self, until: beat, has_count_in: true)

  spec earlier = self
  kept = @index_at(:beat, beat) + 1
  later = @segments.split_off(kept)
  for i, segment in later {
    invariant i == later.size
      or order(@last_change(), later[i].beat) < 0
      or (i > 0 and is_sum(@last_change(), later[i - 1].beat, length))
    invariant @shares(earlier, kept, beat) and @segments.size == kept + i

    @append(segment.beat.add(length), segment.rate)
  }

  proof shared_segments_read_alike(self, earlier, kept, beat)
}

fn Scale.append(edit self, take beat: Fraction, take rate: Fraction) {
  require rate.sign() > 0
  claim identical(@last_change(), old beat)
  claim identical(@segments[..@segments.size - 1], old @segments)

  // A `require` would run before the call began, leaving Scale's claim about it nothing to prove.
  last = @segments[@segments.size - 1]
  if not last.beat.is_less_than(beat) { panic("changes are appended in order") }
  value = last.value_at(beat)
  @segments.push(Segment { beat, value, rate })
}

// Finds the segment that a beat or a value is in. The search is written out because a proof can't
// rely on big arithmetic inside partition_point's closure.
fn Scale.index_at(self, axis: Axis, point: Fraction) -> Int {
  claim 0 <= result < @segments.size
  claim result == 0 or order(@segments[result].start(axis), point) <= 0
  claim result == @segments.size - 1 or order(point, @segments[result + 1].start(axis)) < 0

  var low = 0, high: Int = @segments.size
  while high - low > 1 {
    decreases high - low
    invariant 0 <= low < high <= @segments.size  // At least one segment is left.

    // The point isn't before the start of segment `low`.
    invariant low == 0 or order(@segments[low].start(axis), point) <= 0

    // And it's before the start of segment `high`.
    invariant high == @segments.size or order(point, @segments[high].start(axis)) < 0

    middle = (low + high) / 2
    if point.is_less_than(@segments[middle].start(axis)) { high = middle } else { low = middle }
  }

  low
}

// value == (beat - @beat) * @rate + @value
spec fn Segment.reads(self, beat: Fraction, value: Fraction) -> Bool {
  opaque

  any elapsed: Fraction {
    any gain: Fraction {
      is_sum(beat, elapsed, @beat)
        and is_product(gain, elapsed, @rate)
        and is_sum(value, gain, @value)
    }
  }
}

spec fn Segment.leads_to(self, next: Segment) -> Bool {
  order(@beat, next.beat) < 0 and @reads(next.beat, next.value)
}

spec fn Scale.last_change(self) -> Fraction { @segments[@segments.size - 1].beat }

spec fn Scale.covers(self, at: Int, beat: Fraction) -> Bool {
  0 <= at < @segments.size
    and (at == 0 or order(@segments[at].beat, beat) <= 0)
    and (at == @segments.size - 1 or order(beat, @segments[at + 1].beat) < 0)
}

// Whether the scale reads `value` at `beat`.
pub spec fn Scale.reads(self, beat: Fraction, value: Fraction) -> Bool {
  opaque

  any at in 0..@segments.size { @covers(at, beat) and @segments[at].reads(beat, value) }
}

// Whether the scale reads what `earlier` did, at every beat up to and including `until`. Those
// before beat 0 are left out unless `has_count_in`.
pub spec fn Scale.reads_as(self, earlier: Scale, until: Fraction, has_count_in: Bool) -> Bool {
  every beat: Fraction {
    every value: Fraction {
      if earlier.reads(beat, value)
          and order(beat, until) <= 0
          and (has_count_in or beat.top() >= 0) {
        @reads(beat, value)
      }
    }
  }
}
