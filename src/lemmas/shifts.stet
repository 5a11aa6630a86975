// Why it makes no difference whether a segment's value has the shift in it.

part of scale

// A line that has one of two equal readings has the other.
proof fn line_takes_same_reading(start: Reading, a: Reading, b: Reading, rate: Fraction) {
  require are_in_line(start, a, rate), a.is_same(b)
  claim are_in_line(start, b, rate)

  lines.same_readings_are_in_line(a, b, rate)
  lines.line_is_transitive(start, a, b, rate)
}

proof fn shift_can_come_first(
  scale: Scale,
  at: Int,
  beat: Fraction,
  partial: Fraction,
  value: Fraction,
) {
  require scale.settled <= at < scale.segments.size
  require are_in_line(
    reading(scale.segments[at].beat, scale.shift),
    reading(beat, partial),
    scale.segments[at].rate,
  )
  require is_sum(value, partial, scale.segments[at].stored_value)

  claim scale.passes(at, reading(beat, value))

  segment = scale.segments[at]
  (start, point) = (reading(segment.beat, scale.shift), reading(beat, partial))
  lines.shifting_keeps_line(start, point, segment.rate, segment.stored_value)
  lines.sum_is_plus(value, partial, segment.stored_value)
  line_takes_same_reading(
    scale.start_of(at),
    point.shifted(segment.stored_value),
    reading(beat, value),
    segment.rate,
  )
}

proof fn shift_can_come_last(
  scale: Scale,
  at: Int,
  beat: Fraction,
  unshifted: Fraction,
  value: Fraction,
) {
  require scale.settled <= at < scale.segments.size
  require are_in_line(
    scale.segments[at].stored_reading(),
    reading(beat, unshifted),
    scale.segments[at].rate,
  )
  require is_sum(value, unshifted, scale.shift)

  claim scale.passes(at, reading(beat, value))

  (segment, point) = (scale.segments[at], reading(beat, unshifted))
  lines.shifting_keeps_line(segment.stored_reading(), point, segment.rate, scale.shift)
  lines.sum_is_plus(value, unshifted, scale.shift)
  line_takes_same_reading(
    scale.start_of(at),
    point.shifted(scale.shift),
    reading(beat, value),
    segment.rate,
  )
}

// An unshifted value compares with the stored values as the true one does with the true ones.
proof fn shift_keeps_sides(scale: Scale, value: Fraction, unshifted: Fraction) {
  require is_sum(value, unshifted, scale.shift)
  claim every i in scale.settled..scale.segments.size {
    rank(exact(value), scale.start_of(i).value) == order(unshifted, scale.segments[i].stored_value)
  } by {
    lines.sum_is_plus(value, unshifted, scale.shift)
    lines.order_is_rank(unshifted, scale.segments[i].stored_value)
    lines.adding_keeps_rank(
      exact(unshifted),
      exact(scale.segments[i].stored_value),
      exact(scale.shift),
    )
  }
}

// The first unsettled segment still leads to the next once it's given its true value.
proof fn true_value_leads_on(scale: Scale, at: Int, value: Fraction) {
  require 0 < at < scale.segments.size,
    scale.passes(at - 1, reading(scale.segments[at].beat, value))
  claim if at + 1 < scale.segments.size {
    are_in_line(
      reading(scale.segments[at].beat, value),
      scale.start_of(at + 1),
      scale.segments[at].rate,
    )
  }

  point = reading(scale.segments[at].beat, value)
  edges_agree(scale, at - 1, point)
  passes_its_ends(scale, at)
  if at + 1 < scale.segments.size {
    line_takes_same_reading(
      scale.start_of(at + 1),
      scale.start_of(at),
      point,
      scale.segments[at].rate,
    )
  }
}

// The last settled segment still fits between its neighbors once the shift is taken off its value.
proof fn unshifted_value_fits(scale: Scale, at: Int, value: Fraction) {
  require 0 < at,
    at == scale.settled - 1,
    is_sum(scale.segments[at].stored_value, value, scale.shift)

  spec point = reading(scale.segments[at].beat, value)

  claim scale.segments[at - 1].leads_to(point.shifted(scale.shift))
  claim if scale.segments.get(at + 1) is some(next) {
    are_in_line(point, next.stored_reading(), scale.segments[at].rate)
  }

  (previous, segment) = (scale.segments[at - 1], scale.segments[at])
  lines.sum_is_plus(segment.stored_value, value, scale.shift)
  line_takes_same_reading(
    previous.stored_reading(),
    segment.stored_reading(),
    point.shifted(scale.shift),
    previous.rate,
  )
  if scale.segments.get(at + 1) is some(next) {
    line_takes_same_reading(
      scale.start_of(at + 1),
      segment.stored_reading(),
      point.shifted(scale.shift),
      segment.rate,
    )
    lines.shifting_keeps_line(point, next.stored_reading(), segment.rate, scale.shift)
  }
}

proof fn shift_closes_gap(last: Segment, next: Segment, value: Fraction, shift: Fraction) {
  require last.leads_to(reading(next.beat, value)), is_sum(value, shift, next.stored_value)
  claim last.leads_to(next.stored_reading().shifted(shift))
  claim if shift.top() == 0 { last.leads_to(next.stored_reading()) }

  (start, shifted) = (last.stored_reading(), next.stored_reading().shifted(shift))
  line_takes_same_reading(start, reading(next.beat, value), shifted, last.rate)
  if shift.top() == 0 {
    lines.zero_adds_nothing(exact(next.stored_value), exact(shift))
    line_takes_same_reading(start, shifted, next.stored_reading(), last.rate)
  }
}
