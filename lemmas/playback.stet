// Why an edit that's ahead of playback carries no event across the edge between two windows.

part of timeline

// Whether `edge`, which was at this beat and time in `earlier`, is still there, and each event is
// on the side of it that it was. A new event has to be on the later side.
internal spec fn Timeline.keeps_sides(
  self,
  earlier: Timeline<T>,
  edge: Position,
  beat: Fraction,
  time: Fraction,
) -> Bool {
  @is_at(edge, beat, time) and @schedule.keeps_sides(earlier.schedule, beat, time)
}

// Whether `edge` is at this beat and time, and at no other.
internal spec fn Timeline.is_at(self, edge: Position, beat: Fraction, time: Fraction) -> Bool {
  opaque

  @clock.reads(beat, time) and every now: Fraction {
    if @has_beat(edge, now) { order(now, beat) == 0 }
  }
}

// An edge stays where it is if the maps that place it read as they did, as far as `until`.
internal proof fn Timeline.keeps_edge(
  self,
  earlier: Timeline<T>,
  edge: Position,
  beat: Fraction,
  time: Fraction,
  until: Fraction,
) {
  require earlier.has_beat(edge, beat), earlier.clock.reads(beat, time)

  claim if @clock.reads(beat, time) {
    match edge {
      :bar(place) => if identical(@meters, earlier.meters)
          or (order(beat, until) <= 0
            and @meters.bars.reads_as(earlier.meters.bars, until, has_count_in: place.number < 1)) {
        @is_at(edge, beat, time)
      }
      else => @is_at(edge, beat, time)
    }
  }
}

// What `keeps_sides` means for the time of an event.
internal proof fn Timeline.keeps_side_of(
  self,
  earlier: Timeline<T>,
  edge: Position,
  beat: Fraction,
  time: Fraction,
  id: EventId,
  now: Fraction,
) {
  require @keeps_sides(earlier, edge, beat, time), earlier.clock.reads(beat, time)
  require @schedule.falls_at(@clock, id, now)

  claim earlier.schedule.has(id) or order(now, time) >= 0
  claim every was: Fraction {
    if earlier.schedule.falls_at(earlier.clock, id, was) {
      (order(was, time) < 0) == (order(now, time) < 0)
    }
  }
}
