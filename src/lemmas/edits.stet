// Why an edit to a scale leaves its earlier readings alone.

part of scale

// Whether the first `count` segments are those of `earlier`, and no other starts before `until`.
spec fn Scale.shares(self, earlier: Scale, count: Int, until: Fraction) -> Bool {
  0 <= count <= min(@segments.size, earlier.segments.size)
    and (every i in 0..count { identical(@segments[i], earlier.segments[i]) })
    and (count == @segments.size or order(until, @segments[count].beat) <= 0)
    and (count == earlier.segments.size or order(until, earlier.segments[count].beat) <= 0)
}

proof fn shared_segments_read_alike(scale: Scale, earlier: Scale, count: Int, until: Fraction) {
  require scale.shares(earlier, count, until)
  claim if count > 0 { scale.reads_as(earlier, until, has_count_in: true) }

  prove every beat: Fraction {
    every value: Fraction {
      every at in 0..earlier.segments.size {
        if count > 0
            and earlier.covers(at, beat)
            and earlier.segments[at].reads(beat, value)
            and order(beat, until) <= 0 {
          scale.reads(beat, value)
        }
      }
    }
  } by {
    // The last shared segment may now end elsewhere, and `until` may be right on its end.
    if at >= count - 1 {
      if at > count { starts_ascend(earlier, count + 1, at) }

      if at == count { neighbors_meet(earlier, count, beat, value) }
      prove scale.segments[count - 1].reads(beat, value)
      if not scale.covers(count - 1, beat) {
        neighbors_meet(scale, count, beat, value)
        prove scale.covers(count, beat)
      }
    }
  }
}

// Where a segment starts, it reads the same as the one before it.
proof fn neighbors_meet(scale: Scale, at: Int, beat: Fraction, value: Fraction) {
  require 0 < at < scale.segments.size, order(beat, scale.segments[at].beat) == 0
  claim scale.segments[at - 1].reads(beat, value) == scale.segments[at].reads(beat, value)

  (previous, next) = (scale.segments[at - 1], scale.segments[at])
  prove previous.leads_to(next)
  reads_its_start(next, scale.segments[0].beat)
  if previous.reads(beat, value) or next.reads(beat, value) {
    prove order(next.value, value) == 0
    reads_equal_fractions(previous, next.beat, next.value, beat, value)
    reads_equal_fractions(next, next.beat, next.value, beat, value)
  }
}

// A proof doesn't know that fractions are in lowest terms, so equal ones may not be identical.
proof fn reads_equal_fractions(
  segment: Segment,
  a: Fraction,
  x: Fraction,
  b: Fraction,
  y: Fraction,
) {
  require segment.reads(a, x), order(a, b) == 0, order(x, y) == 0
  claim segment.reads(b, y)

  prove every elapsed: Fraction {
    if is_sum(a, elapsed, segment.beat) { is_sum(b, elapsed, segment.beat) }
  } by {
    equal_sum(a, b, elapsed, segment.beat)
  }

  prove every gain: Fraction {
    if is_sum(x, gain, segment.value) { is_sum(y, gain, segment.value) }
  }
}

// Every scale reads 0 at beat 0.
proof fn all_scales_start_alike(scale: Scale, earlier: Scale, until: Fraction) {
  claim if until.top() == 0 { scale.reads_as(earlier, until, has_count_in: false) }

  first = scale.segments[0]
  prove every beat: Fraction {
    every value: Fraction {
      if until.top() == 0
          and earlier.reads(beat, value)
          and order(beat, until) <= 0
          and beat.top() >= 0 {
        scale.reads(beat, value)
      }
    }
  } by {
    order_follows_signs(until, beat)
    earlier.keeps_sign(beat, value)
    reads_equal_fractions(first, first.beat, first.value, beat, value)
    prove scale.covers(0, beat)
  }
}

pub proof fn Scale.keeps_sign(self, beat: Fraction, value: Fraction) {
  require @reads(beat, value)
  claim beat.top().sign() == value.top().sign()

  first = @segments[0]
  reads_its_start(first, first.beat)
  @keeps_order(beat, value, first.beat, first.value)
  order_follows_signs(first.beat, beat)
  order_follows_signs(first.value, value)
}

proof fn reads_its_start(segment: Segment, zero: Fraction) {
  require zero.top() == 0
  claim segment.reads(segment.beat, segment.value)

  zero_changes_nothing(zero, segment.beat)
}
