// Why a scale's readings depend only on its changes, and so why an edit leaves the earlier ones
// alone.

part of scale

// Whether the first `count` segments have the beats and rates of those in `other`.
pub spec fn Scale.starts_like(self, other: Scale, count: Int) -> Bool {
  0 <= count <= min(@segments.size, other.segments.size) and every i in 0..count {
    order(@segments[i].beat, other.segments[i].beat) == 0
      and order(@segments[i].rate, other.segments[i].rate) == 0
  }
}

// Whether it starts like `earlier`, and no other segment starts before `until`.
spec fn Scale.shares(self, earlier: Scale, count: Int, until: Fraction) -> Bool {
  @starts_like(earlier, count)
    and (count == @segments.size or order(until, @segments[count].beat) <= 0)
    and (count == earlier.segments.size or order(until, earlier.segments[count].beat) <= 0)
}

proof fn shared_segment_passes_alike(
  scale: Scale,
  other: Scale,
  count: Int,
  at: Int,
  point: Reading,
) {
  require scale.starts_like(other, count), 0 <= at < count, other.passes(at, point)
  decreases at

  claim scale.passes(at, point)

  (start, other_start) = (scale.start_of(at), other.start_of(at))
  if at > 0 {
    passes_its_ends(other, at - 1)
    shared_segment_passes_alike(scale, other, count, at - 1, other_start)
    edges_agree(scale, at - 1, other_start)
  }

  line_takes_same_reading(point, other_start, start, other.segments[at].rate)
  lines.equal_rate_keeps_line(start, point, other.segments[at].rate, scale.segments[at].rate)
}

proof fn shared_changes_read_alike(scale: Scale, earlier: Scale, count: Int, until: Fraction) {
  require scale.shares(earlier, count, until)
  claim if count > 0 { scale.reads_as(earlier, until, has_count_in: true) }

  prove every beat: Fraction {
    every value: Fraction {
      every at in 0..earlier.segments.size {
        if count > 0
            and earlier.covers(at, beat)
            and earlier.passes(at, reading(beat, value))
            and order(beat, until) <= 0 {
          scale.reads(beat, value)
        }
      }
    }
  } by {
    point = reading(beat, value)
    if at < count - 1 {
      shared_segment_passes_alike(scale, earlier, count, at, point)
    } else {
      // The last shared segment may now end elsewhere, and `until` may be right on its end.
      if at > count {
        passes_its_ends(earlier, count)
        starts_ascend(earlier, count + 1, at)
      }

      if at == count { neighbors_meet(earlier, count, point) }
      shared_segment_passes_alike(scale, earlier, count, count - 1, point)
      if not scale.covers(count - 1, beat) {
        neighbors_meet(scale, count, point)
        prove scale.covers(count, beat)
      }
    }
  }
}

// However two scales came to have the same changes, they read the same.
pub proof fn Scale.reads_alike(self, other: Scale) {
  require @segments.size == other.segments.size, @starts_like(other, @segments.size)
  claim every beat: Fraction {
    every value: Fraction {
      if other.reads(beat, value) { @reads(beat, value) }
    }
  } by {
    shared_changes_read_alike(self, other, @segments.size, beat)
  }
}

// Where a segment starts, it reads the same as the one before it.
proof fn neighbors_meet(scale: Scale, at: Int, point: Reading) {
  require 0 < at < scale.segments.size, order(point.beat, scale.segments[at].beat) == 0
  claim scale.passes(at - 1, point) == scale.passes(at, point)

  passes_its_ends(scale, at - 1)
  if scale.passes(at - 1, point) { edges_agree(scale, at - 1, point) }
  if scale.passes(at, point) { edges_agree(scale, at, point) }
  if scale.start_of(at).is_same(point) {
    line_takes_same_reading(
      scale.start_of(at - 1),
      scale.start_of(at),
      point,
      scale.segments[at - 1].rate,
    )
  }
}

// Every scale reads 0 at beat 0.
proof fn all_scales_start_alike(scale: Scale, earlier: Scale, until: Fraction) {
  claim if until.top() == 0 { scale.reads_as(earlier, until, has_count_in: false) }

  prove every beat: Fraction {
    every value: Fraction {
      if until.top() == 0
          and earlier.reads(beat, value)
          and order(beat, until) <= 0
          and beat.top() >= 0 {
        scale.reads(beat, value)
      }
    }
  } by {
    earlier.keeps_sign(beat, value)
    reads_zero_at_zero(scale, beat, value)
  }
}

pub proof fn Scale.keeps_sign(self, beat: Fraction, value: Fraction) {
  require @reads(beat, value)
  claim beat.top().sign() == value.top().sign()

  first = @segments[0]
  reads_zero_at_zero(self, first.beat, first.stored_value)
  @keeps_order(beat, value, first.beat, first.stored_value)
  order_follows_signs(first.beat, beat)
  order_follows_signs(first.stored_value, value)
}

proof fn reads_zero_at_zero(scale: Scale, beat: Fraction, value: Fraction) {
  require beat.top() == 0, value.top() == 0
  claim scale.reads(beat, value)

  first = scale.segments[0]
  lines.same_readings_are_in_line(first.stored_reading(), reading(beat, value), first.rate)
}
