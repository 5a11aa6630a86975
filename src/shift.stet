// The upkeep of a scale's shift.
//
// An edit adds the same amount to the value of every later segment. That's too slow to do each time
// in a long map, so the amount is kept as the scale's `shift`, and those segments are left
// unsettled. An edit first moves the border between the two parts to itself, so it pays only for
// the segments between it and the edit before it.

part of scale

// These three decide when a shift is settled, and so affect only speed. They're rough, and
// speed/long_edits.stet and speed/edit_costs.stet show what changing them does.

// Settling a segment whose beat is long is slow and gains little, so the segments that would gain
// have to outnumber those clearly. With 0, edits among live takes each settle the whole map.
const settling_majority = 2

// A sum already has the beat as a term, so a number only adds much if it's several times as long.
const dwarfing_factor = 4

// A few words cost little even beside the shortest beat. Each edit of a run lengthens the shift, so
// without this margin a run settles the map more often, and takes about twice as long.
const dwarfing_margin = 4

// Segments that were split off a scale. Their values are right only in relation to each other.
type Tail { segments: List<Segment> }
  claim every segment in @segments { segment.rate.top() > 0 }
  claim every i in 1..@segments.size { @segments[i - 1].leads_to(@segments[i].stored_reading()) }

pub fn Scale.is_settled(self) -> Bool { @settled == @segments.size }

// Keeps the first `count` segments, all settled, and returns the rest.
fn Scale.split_off(edit self, count: Int) -> Tail {
  require 0 < count <= @segments.size
  claim @is_settled() and have_same_changes(@segments, (old @segments)[..count])
  claim have_same_changes(result.segments, (old @segments)[count..])

  // The border can go to `count` or on to the end, whichever is nearer.
  is_end_nearer = @segments.size - @settled < @settled - count
  @move_border(if is_end_nearer { @segments.size } else { count })
  @settled = count
  @shift = fraction(0)
  Tail { segments: @segments.split_off(count) }
}

// Adds a change after the last one.
fn Scale.append(edit self, take beat: Fraction, take rate: Fraction) {
  require rate.sign() > 0, @is_settled()
  claim @is_settled() and identical(@last_change(), old beat)
  claim identical(@segments[..@segments.size - 1], old @segments)

  // A `require` would run before the call began, leaving Scale's claim about it nothing to prove.
  last = @segments[@segments.size - 1]
  if not last.beat.is_less_than(beat) { panic("changes are appended in order") }
  value = last.stored_value_at(beat)
  @segments.push(Segment { beat, stored_value: value, rate })
  @settled += 1
}

// Puts a tail back, to carry on from the value that the scale now reaches there.
fn Scale.rejoin(edit self, take tail: Tail) {
  require @is_settled()
  claim have_same_changes(@segments, old @segments + (old tail).segments)

  first = tail.segments.first() else return
  last = @segments[@settled - 1]
  if not last.beat.is_less_than(first.beat) { panic("a tail comes after the last change") }
  value = last.stored_value_at(first.beat)
  shift = value.sub(first.stored_value)
  proof shift_closes_gap(last, first, value, shift)
  if shift.sign() == 0 { @settled += tail.segments.size }
  @shift = shift
  @segments.append(take tail.segments)
  if @is_slowed_by_shift() { @settle() }
}

// A sum is quick unless two of its terms are long. So a long shift slows the reading of a segment
// with a long value and a short beat, and adds little to one whose beat is long anyway.
fn Scale.is_slowed_by_shift(self) -> Bool {
  later = @segments[@settled..]
  slowed = later.count(
    segment => segment.is_dwarfed_by(@shift) and segment.is_dwarfed_by(segment.stored_value)
  )
  long_anyway = later.count(segment => not segment.is_dwarfed_by(@shift))
  slowed > settling_majority * long_anyway
}

// Whether `number` is much longer than this segment's beat.
fn Segment.is_dwarfed_by(self, number: Fraction) -> Bool {
  number.words() > dwarfing_factor * @beat.words() + dwarfing_margin
}

// Gives every segment its true value.
pub fn Scale.settle(edit self) {
  claim @is_settled() and have_same_changes(@segments, old @segments)

  @move_border(@segments.size)
  @shift = fraction(0)
}

fn Scale.move_border(edit self, to: Int) {
  require 0 < to <= @segments.size
  claim @settled == to and have_same_changes(@segments, old @segments)

  while @settled != to {
    decreases (@settled - to).abs()

    if @settled < to { @settle_next() } else { @unsettle_last() }
  }
}

// This works from the segment before, since adding the shift is slow if that's long.
fn Scale.settle_next(edit self) {
  require @settled < @segments.size
  claim @settled == old @settled + 1 and have_same_changes(@segments, old @segments)

  at = @settled
  value = @segments[at - 1].stored_value_at(@segments[at].beat)
  proof true_value_leads_on(self, at, value)
  @segments[at].stored_value = value
  @settled += 1
}

fn Scale.unsettle_last(edit self) {
  require @settled > 1
  claim @settled == old @settled - 1 and have_same_changes(@segments, old @segments)

  at = @settled - 1
  value = @segments[at].stored_value.sub(@shift)
  proof unshifted_value_fits(self, at, value)
  @segments[at].stored_value = value
  @settled -= 1
}
