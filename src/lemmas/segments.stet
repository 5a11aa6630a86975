// Why a scale only ever rises, and so why a conversion can be undone.

part of scale

pub proof fn Scale.keeps_order(self, a: Fraction, x: Fraction, b: Fraction, y: Fraction) {
  about @reads(a, x), @reads(b, y)

  require @reads(a, x), @reads(b, y)

  claim order(a, b) == order(x, y)

  prove every i in 0..@segments.size {
    every j in 0..@segments.size {
      if @covers(i, a) and @segments[i].reads(a, x) and @covers(j, b) and @segments[j].reads(b, y) {
        order(a, b) == order(x, y)
      }
    }
  } by {
    if i < j { later_segment_reads_more(self, i, a, x, j, b, y) }
    if j < i { later_segment_reads_more(self, j, b, y, i, a, x) }
  }
}

proof fn start_agrees(segment: Segment, beat: Fraction, value: Fraction) {
  require segment.rate.top() > 0, segment.reads(beat, value)
  claim order(beat, segment.beat) == order(value, segment.value)
}

// A beat and its value are on the same side of each end of their segment.
proof fn edges_agree(scale: Scale, at: Int, beat: Fraction, value: Fraction) {
  require 0 <= at < scale.segments.size, scale.segments[at].reads(beat, value)
  claim order(beat, scale.segments[at].beat) == order(value, scale.segments[at].value)
  claim if scale.segments.get(at + 1) is some(next) {
    order(beat, next.beat) == order(value, next.value)
  }

  if scale.segments.get(at + 1) is some(next) { prove scale.segments[at].leads_to(next) }
}

proof fn starts_ascend(scale: Scale, i: Int, j: Int) {
  require 0 <= i <= j < scale.segments.size
  decreases j
  claim order(scale.segments[i].beat, scale.segments[j].beat) <= 0
  claim order(scale.segments[i].value, scale.segments[j].value) <= 0

  if i < j {
    starts_ascend(scale, i, j - 1)
    start_agrees(scale.segments[j - 1], scale.segments[j].beat, scale.segments[j].value)
  }
}

proof fn later_segment_reads_more(
  scale: Scale,
  i: Int,
  a: Fraction,
  x: Fraction,
  j: Int,
  b: Fraction,
  y: Fraction,
) {
  require i < j, scale.covers(i, a), scale.covers(j, b)
  require scale.segments[i].reads(a, x), scale.segments[j].reads(b, y)
  claim order(a, b) < 0 and order(x, y) < 0

  // x is below the end of segment i, which is no higher than the start of segment j, and y isn't
  // below that.
  edges_agree(scale, j, b, y)
  edges_agree(scale, i, a, x)
  starts_ascend(scale, i + 1, j)
}
