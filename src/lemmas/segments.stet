// Why a scale only ever rises, and so why a conversion can be undone.

part of scale

pub proof fn Scale.keeps_order(self, a: Fraction, x: Fraction, b: Fraction, y: Fraction) {
  about @reads(a, x), @reads(b, y)

  require @reads(a, x), @reads(b, y)

  claim order(a, b) == order(x, y)

  (p, q) = (reading(a, x), reading(b, y))
  prove every i in 0..@segments.size {
    every j in 0..@segments.size {
      if @covers(i, a) and @passes(i, p) and @covers(j, b) and @passes(j, q) {
        order(a, b) == order(x, y)
      }
    }
  } by {
    if i < j { later_segment_reads_more(self, i, p, j, q) }
    if j < i { later_segment_reads_more(self, j, q, i, p) }
    if i == j { segment_keeps_order(self, i, p, q) }
  }
}

proof fn segment_keeps_order(scale: Scale, at: Int, p: Reading, q: Reading) {
  require scale.passes(at, p), scale.passes(at, q)
  claim order(p.beat, q.beat) == rank(p.value, q.value)

  lines.line_is_transitive(p, scale.start_of(at), q, scale.segments[at].rate)
  lines.line_keeps_order(p, q, scale.segments[at].rate)
}

// A segment passes through its own start, and that of the next one.
proof fn passes_its_ends(scale: Scale, at: Int) {
  require 0 <= at < scale.segments.size
  claim scale.passes(at, scale.start_of(at))
  claim if at + 1 < scale.segments.size {
    scale.passes(at, scale.start_of(at + 1))
      and order(scale.segments[at].beat, scale.segments[at + 1].beat) < 0
  }

  segment = scale.segments[at]
  if scale.segments.get(at + 1) is some(next) {
    lines.shifting_keeps_line(
      segment.stored_reading(),
      next.stored_reading(),
      segment.rate,
      scale.shift,
    )
  }
}

// A beat and its value are on the same side of each end of their segment.
proof fn edges_agree(scale: Scale, at: Int, point: Reading) {
  require scale.passes(at, point)
  claim order(point.beat, scale.segments[at].beat) == rank(point.value, scale.start_of(at).value)
  claim if scale.segments.get(at + 1) is some(next) {
    order(point.beat, next.beat) == rank(point.value, scale.start_of(at + 1).value)
  }

  passes_its_ends(scale, at)

  // Both ends are on the segment's line, as the point is.
  segment_keeps_order(scale, at, point, scale.start_of(at))
  if at + 1 < scale.segments.size {
    segment_keeps_order(scale, at, point, scale.start_of(at + 1))
  }
}

proof fn starts_ascend(scale: Scale, i: Int, j: Int) {
  require 0 <= i <= j < scale.segments.size
  decreases j
  claim order(scale.segments[i].beat, scale.segments[j].beat) <= 0
  claim rank(scale.start_of(i).value, scale.start_of(j).value) <= 0

  if i < j {
    starts_ascend(scale, i, j - 1)
    passes_its_ends(scale, j - 1)
    edges_agree(scale, j - 1, scale.start_of(j))
  }
}

proof fn later_segment_reads_more(scale: Scale, i: Int, p: Reading, j: Int, q: Reading) {
  require i < j, scale.covers(i, p.beat), scale.covers(j, q.beat)
  require scale.passes(i, p), scale.passes(j, q)
  claim order(p.beat, q.beat) < 0 and rank(p.value, q.value) < 0

  // p is below the end of segment i, which is no higher than the start of segment j, and q isn't
  // below that.
  edges_agree(scale, j, q)
  edges_agree(scale, i, p)
  starts_ascend(scale, i + 1, j)
}

// A point that's in line with a reading in its own segment is a reading too.
proof fn segment_is_straight(
  scale: Scale,
  at: Int,
  known_beat: Fraction,
  known_value: Fraction,
  beat: Fraction,
  value: Fraction,
) {
  require scale.covers(at, known_beat), scale.covers(at, beat)
  require are_in_line(
    reading(known_beat, known_value),
    reading(beat, value),
    scale.segments[at].rate,
  )

  claim if scale.reads(known_beat, known_value) { scale.reads(beat, value) }

  known = reading(known_beat, known_value)
  prove every other in 0..scale.segments.size {
    if scale.covers(other, known_beat) { other == at }
  } by {
    if other < at { starts_ascend(scale, other + 1, at) }
    if at < other { starts_ascend(scale, at + 1, other) }
  }

  if scale.reads(known_beat, known_value) {
    lines.line_is_transitive(
      scale.start_of(at),
      known,
      reading(beat, value),
      scale.segments[at].rate,
    )
  }
}
