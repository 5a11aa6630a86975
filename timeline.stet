// A sequence of events, some pinned to beats and others to clock times, with a tempo map and a
// meter map that can be edited. Every position is an exact fraction, so nothing drifts.

pub module

part units, playheads, lemmas/owing, lemmas/playback, lemmas/tempos, lemmas/undoing

import ./fractions { fraction, is_integer, is_sum, order }
import ./src/all_playheads { Playheads, are_on, are_with, carry_on, fit, have_made_room, stay }
import ./src/meter_map { MeterMap }
import ./src/playhead { Playhead }
import ./src/refusal
import ./src/reordering { is_report, reordered }
import ./src/scale { Scale }
import ./src/schedule { Point, Schedule }
import ./src/track

pub type Fraction = fractions.Fraction
pub type BarPosition = meter_map.BarPosition
pub type Refusal = refusal.Refusal
pub type EventId = track.EventId
pub type Pin = schedule.Pin
pub type Reordered = reordering.Reordered

pub data TempoChange { beat: Fraction, tempo: Tempo }
pub data MeterChange { beat: Fraction, meter: Meter }

// An event, and where it falls under the present tempo map. It borrows its value from the timeline.
pub data Event<T: Owned> { id: EventId, pin: Pin, beat: Fraction, seconds: Fraction, value: read T }

const first_id = 1

// T is whatever the caller keeps for each event, such as a note or a lighting cue.
//
// A copy is a separate timeline that starts with the same events, maps and playheads. Ids from
// before the copy work in both, and later ones are like another timeline's. So after going back to
// a copy, an id can be given again and an event can be delivered again.
pub type Timeline<T: Owned> {
  clock: Scale,
  meters: MeterMap,
  schedule: Schedule,
  values: Map<EventId, T>,
  next_id: Int,
  playheads: Playheads,
  next_playhead: Int,
}
  claim every id: EventId { @values.has(id) == @schedule.has(id) }
  claim first_id <= @next_id and every id, _ in @values { first_id <= Int(id) < @next_id }
  claim fit(@playheads, @schedule) and are_on(@playheads, @clock)
  claim every id, _ in @playheads { Int(id) < @next_playhead }

  // An edit that's refused changes nothing.
  claim every pub method except [value, remove] {
    if fails { identical(self, old self) }
  }

// The opening tempo and meter also reach back before beat 0, for a count-in.
pub fn Timeline.new(tempo: Tempo, meter: Meter) -> Timeline<T> {
  Timeline {
    clock: Scale.new(tempo.seconds_per_beat),
    meters: MeterMap.new(meter.beats_per_bar),
    schedule: Schedule.new(),
    values: Map(),
    next_id: first_id,
    playheads: Map(),
    next_playhead: 1,
  }
}

// Converting. Any call that takes a Position refuses a bar with an offset that's outside it.

pub fn Timeline.beat_at(self, position: Position) -> Fraction fails Refusal {
  claim succeeds or position is :bar(_)
  claim if succeeds { @has_beat(position, result) }
  claim if succeeds and position is :bar(place) and place.number >= 1 { result.top() >= 0 }

  match position {
    :beat(number) => number
    :bar(place) => @meters.beat_at(place)
    :seconds(time) => @clock.beat_at(time)
  }
}

pub fn Timeline.seconds_at(self, position: Position) -> Fraction fails Refusal {
  claim succeeds or position is :bar(_)
  claim if succeeds {
    if position is :seconds(time) {
      identical(result, time)
    } else {
      @clock.reads(@beat_at(position), result)
    }
  }

  if position is :seconds(time) { time } else { @clock.value_at(@beat_at(position)) }
}

pub fn Timeline.bar_at(self, position: Position) -> BarPosition fails Refusal {
  @meters.bar_at(@beat_at(position))
}

fn Timeline.point_at(self, position: Position) -> Point fails Refusal {
  claim if succeeds { @clock.reads(result.beat, result.seconds) }
  claim if succeeds { identical(result.seconds, @seconds_at(position)) }
  claim succeeds or position is :bar(_)

  Point { beat: @beat_at(position), seconds: @seconds_at(position) }
}

spec fn Timeline.has_beat(self, position: Position, beat: Fraction) -> Bool {
  match position {
    :beat(number) => identical(beat, number)
    :bar(place) => @meters.reads(place, beat)
    :seconds(time) => @clock.reads(beat, time)
  }
}

// Events. They're listed in order of time, and simultaneous ones in the order that they were added.

// Adds an event, and returns an id that this timeline has never returned before. It's pinned to its
// time if `at` is in seconds, and to its beat if `at` is a beat or a bar.
pub fn Timeline.add(edit self, at: Position, take value: T) -> EventId fails Refusal {
  claim if succeeds {
    not (old @values).has(result) and identical(@values.get(result), some(old value))
  }

  claim if succeeds {
    every id, _ in old @values { id < result }
  }

  claim if succeeds {
    @schedule.has_put(old @schedule, result, (old self).pin_for(at))
  }

  claim if succeeds { @keeps_playheads(old self) }

  id = EventId(@next_id)
  (pin, position) = @pin_for(at)
  @schedule.put(id, pin, position)
  @values[id] = value
  @next_id += 1
  id
}

// Pins an event afresh, as `add` would. Returns false if there's no such event.
pub fn Timeline.move(edit self, id: EventId, to: Position) -> Bool fails Refusal {
  claim if succeeds {
    result == @values.has(id)
      and if result {
        @schedule.has_put(old @schedule, id, (old self).pin_for(to))
      } else {
        identical(self, old self)
      }
  }

  claim if succeeds {
    @keeps_playheads(old self) and stay(@playheads, old @playheads)
  }

  (pin, position) = @pin_for(to)
  if not @values.has(id) { return false }
  all_playheads.before_move(edit @playheads, @schedule, id, pin, position)
  @schedule.put(id, pin, position)
  true
}

// The pin that a position asks for, and where it is on that scale.
fn Timeline.pin_for(self, position: Position) -> (Pin, Fraction) fails Refusal {
  if position is :seconds(time) { (:time, time) } else { (:beat, @beat_at(position)) }
}

// Takes an event out and returns its value, or none if there's no such event.
pub fn Timeline.remove(edit self, id: EventId) -> T? {
  claim @keeps_playheads(old self) and stay(@playheads, old @playheads)

  all_playheads.before_remove(edit @playheads, id)
  @schedule.remove(id)
  @values.swap_remove(id)
}

// Puts a removed event back under its old id, and so with its old turn among simultaneous events.
// It's pinned as `add` would pin it, and neither `at` nor `value` has to be what it was. A playhead
// that has delivered it doesn't deliver it again.
//
// It's refused if the event is on the timeline, or if this timeline never gave out `id`. An id from
// another timeline that happens to equal one of this timeline's is taken as this timeline's.
pub fn Timeline.put_back(edit self, id: EventId, at: Position, take value: T) fails Refusal {
  claim if (old @values).has(id) or not (old self).has_given(id) {
    fails
  } else {
    succeeds or at is :bar(_)
  }

  claim if succeeds {
    not (old @values).has(id)
      and identical(@values.get(id), some(old value))
      and @schedule.has_put(old @schedule, id, (old self).pin_for(at))
  }

  claim if succeeds { @keeps_playheads(old self) }

  if @values.has(id) { fail :still_on_timeline }
  if not (first_id <= Int(id) < @next_id) { fail :id_never_given }
  (pin, position) = @pin_for(at)
  @schedule.put(id, pin, position)
  @values[id] = value
}

internal spec fn Timeline.has_given(self, id: EventId) -> Bool { first_id <= Int(id) < @next_id }

pub fn Timeline.event(self, id: EventId) -> Event<T>? {
  claim (result is not none) == @values.has(id)
  claim if result is some(event) { @schedule.falls_at(@clock, id, event.seconds) }
  claim if result is some(event) { @clock.reads(event.beat, event.seconds) }
  claim if result is some(event) {
    @schedule.pins(id, event.pin, if event.pin is :beat { event.beat } else { event.seconds })
  }

  (pin, position) = try @schedule.pin_of(id)
  point = Point.pinned(@clock, pin, position)
  Event { id, pin, beat: point.beat, seconds: point.seconds, value: @values[id] }
}

// Returns an event's value, to read or to change in place.
pub fn Timeline.value(self, id: EventId) -> edit T? { @values.get(id) }

pub fn Timeline.size(self) -> Size { @values.size }

pub fn Timeline.events(self) -> List<Event<T>> {
  from self
  claim result.map(event => event.id) == @schedule.sequence(@clock)
  claim @is_in_order_of_time(result)

  @describe(@schedule.sequence(@clock))
}

// Returns the events that are at or after `start` and before `end`, so that windows which share an
// edge deliver each event once. The two can be on different scales. README.md lists the edits that
// are safe between such windows.
pub fn Timeline.window(self, start: Position, end: Position) -> List<Event<T>> fails Refusal {
  from self
  claim succeeds or start is :bar(_) or end is :bar(_)
  claim if succeeds {
    @schedule.delivers(@clock, result.map(event => event.id), @seconds_at(start), @seconds_at(end))
  }

  claim if succeeds { @is_in_order_of_time(result) }

  @describe(@schedule.window(@clock, @point_at(start), @point_at(end)))
}

// Whether each event has its true time, and they're sorted by that. Ids rise, so of two that tie,
// the lower one was added first.
spec fn Timeline.is_in_order_of_time(self, events: [Event<T>]) -> Bool {
  (every event in events { @schedule.falls_at(@clock, event.id, event.seconds) })
    and every j, later in events {
      every i in 0..j {
        side = order(events[i].seconds, later.seconds)
        side < 0 or (side == 0 and events[i].id < later.id)
      }
    }
}

fn Timeline.describe(self, ids: [EventId]) -> List<Event<T>> {
  from self
  claim result.map(event => event.id) == ids
  claim if @schedule.is_sorted(@clock, ids) { @is_in_order_of_time(result) }

  var events = List<Event<T>>()
  for done, (pin, point) in take @schedule.locate_all(@clock, ids) {
    invariant events.map(event => event.id) == ids[..done]
    invariant every event in events { @schedule.falls_at(@clock, event.id, event.seconds) }

    id = ids[done]
    value = @values.get(id) else panic("each event on the schedule has a value")
    events.push(Event { id, pin, beat: point.beat, seconds: point.seconds, value })
  }

  events
}

// The tempo map. A change stays on its beat, whichever scale its position was given on.

// Sets the tempo from `at` until the next change, replacing any change that's already there.
// At beat 0, it sets the count-in's tempo too. Returns the events that now fall in a different
// order.
pub fn Timeline.set_tempo(edit self, at: Position, tempo: Tempo) -> List<Reordered> fails Refusal {
  claim identical(self, Timeline { ..old self, clock: @clock, playheads: @playheads })
  claim if succeeds {
    until = (old self).beat_at(at)
    until.top() >= 0 and @clock.reads_as(old @clock, until, has_count_in: until.top() > 0)
  }

  claim if at is :beat(number) { fails == (number.top() < 0) }
  claim if succeeds {
    is_report(result, (old @schedule).sequence(old @clock), @schedule.sequence(@clock))
  }

  claim if succeeds {
    @keeps_playheads(old self) and are_with(@playheads, old @playheads)
  }

  start = @beat_at(at)
  if start.sign() < 0 { fail :before_start }
  old_order = @schedule.sequence(@clock)
  @clock.set_rate(start, tempo.seconds_per_beat)
  all_playheads.follow(edit @playheads, @schedule, @clock)
  reordered(old_order, @schedule.sequence(@clock))
}

// Lets the tempo before `at` carry on. Returns the events that now fall in a different order, or
// none if no change is there, as at beat 0.
pub fn Timeline.remove_tempo_change(edit self, at: Position) -> List<Reordered>? fails Refusal {
  claim identical(self, Timeline { ..old self, clock: @clock, playheads: @playheads })
  claim if succeeds {
    @clock.reads_as(old @clock, (old self).beat_at(at), has_count_in: true)
  }

  claim if succeeds {
    match result {
      some(report) =>
        is_report(report, (old @schedule).sequence(old @clock), @schedule.sequence(@clock))
      none => identical(self, old self)
    }
  }

  claim if succeeds {
    @keeps_playheads(old self) and are_with(@playheads, old @playheads)
  }

  start = @beat_at(at)
  old_order = @schedule.sequence(@clock)
  if not @clock.remove_change(start) { return none }
  all_playheads.follow(edit @playheads, @schedule, @clock)
  reordered(old_order, @schedule.sequence(@clock))
}

pub fn Timeline.tempo_at(self, at: Position) -> Tempo fails Refusal {
  Tempo { seconds_per_beat: @clock.rate_at(@beat_at(at)) }
}

// Returns the opening tempo, and then each change in order.
pub fn Timeline.tempo_changes(self) -> List<TempoChange> {
  claim @has_tempos(result)

  @clock.changes().map(change => TempoChange {
    beat: change.beat,
    tempo: Tempo { seconds_per_beat: change.rate },
  })
}

internal spec fn Timeline.has_tempos(self, changes: [TempoChange]) -> Bool {
  changes.size == @clock.changes().size and every i, segment in @clock.changes() {
    identical(changes[i].beat, segment.beat)
      and identical(changes[i].tempo.seconds_per_beat, segment.rate)
  }
}

// The bars. A meter edit moves barlines, and never an event or a tempo change.

// Sets the meter from `at` until the next change, replacing any change that's already there. It's
// refused unless `at` is a barline, and every later change would still be on one.
pub fn Timeline.set_meter(edit self, at: Position, meter: Meter) fails Refusal {
  claim if succeeds {
    is_integer((old @meters).bars.value_at((old self).beat_at(at)))
  }

  claim if succeeds {
    until = (old self).beat_at(at)
    until.top() >= 0
      and @meters.bars.reads_as(old @meters.bars, until, has_count_in: until.top() > 0)
  }

  claim identical(self, Timeline { ..old self, meters: @meters })

  @meters.set(@beat_at(at), meter.beats_per_bar)
}

// Lets the meter before `at` carry on. Returns false if no change is there, as at beat 0. It's
// refused unless every later change would still be on a barline.
pub fn Timeline.remove_meter_change(edit self, at: Position) -> Bool fails Refusal {
  claim identical(self, Timeline { ..old self, meters: @meters })
  claim if succeeds {
    @meters.bars.reads_as(old @meters.bars, (old self).beat_at(at), has_count_in: true)
  }

  @meters.remove(@beat_at(at))
}

pub fn Timeline.meter_at(self, at: Position) -> Meter fails Refusal {
  Meter { beats_per_bar: @meters.beats_per_bar(@beat_at(at)) }
}

// Returns the opening meter, and then each change in order.
pub fn Timeline.meter_changes(self) -> List<MeterChange> {
  @meters.bars.changes().map(change => MeterChange {
    beat: change.beat,
    meter: Meter { beats_per_bar: @meters.beats_per_bar(change.beat) },
  })
}

// Inserts `count` bars before the bar numbered `before`, in that bar's meter and at the tempo of
// its downbeat. The music from there on moves later, with its beat-pinned events and its tempo and
// meter changes, and time-pinned events stay. Returns the events that now fall in a different
// order.
pub fn Timeline.insert_bars(edit self, before: Int, count: Size = 1) -> List<Reordered>
    fails Refusal {
  claim fails == (before < 1)
  claim if succeeds {
    start = (old self).beat_at(bar(before))
    added = fraction(count).mul((old self).meter_at(bar(before)).beats_per_bar)
    @schedule.has_made_room(old @schedule, start, added)
      and @clock.reads_as(old @clock, until: start, has_count_in: true)
      and @meters.bars.reads_as(old @meters.bars, until: start, has_count_in: true)
      and have_made_room(@playheads, old @playheads, start, added)
  }

  claim if succeeds {
    is_report(result, (old @schedule).sequence(old @clock), @schedule.sequence(@clock))
  }

  claim if succeeds { @keeps_playheads(old self) }

  if before < 1 { fail :before_start }
  barline = @beat_at(bar(before))
  length = fraction(count).mul(@meter_at(bar(before)).beats_per_bar)

  old_order = @schedule.sequence(@clock)
  @meters.insert_beats(barline, length)
  @clock.insert_beats(barline, length)
  @schedule.insert_beats(barline, length)
  all_playheads.insert_beats(edit @playheads, @schedule, @clock, barline, length)
  reordered(old_order, @schedule.sequence(@clock))
}
