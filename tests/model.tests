// Compares the package with a slow model that shares none of its methods. The model counts in whole
// numbers, walks from the start for every answer, and compares each pair of events.

import random
import timeline { EventId, Position, Reordered, Timeline, bar, bars_of, beat, bpm, seconds }

// A tick is half a beat, and a frame is a sixth of a second. The ranges are small, so that events
// often tie and edits often meet.
type Tick = Int where -2 <= it <= 24
type Frame = Int where -4 <= it <= 60
type Length = Int where 1 <= it <= 6
type Few = Int where 0 <= it <= 4
type Spot = tick(Tick) | frame(Frame)

type Step =
  | add(Spot)
  | move(u8, Spot)
  | remove(u8)
  | set_tempo(Tick, Length)
  | remove_tempo(Tick)
  | set_meter(Tick, Length)
  | remove_meter(Tick)
  | insert_bars(Few, Few)
  | window(Spot, Spot)

fn Spot.position(self) -> Position {
  match self {
    :tick(tick) => beat(tick, 2)
    :frame(frame) => seconds(frame, 6)
  }
}

data Mark { id: EventId, is_timed: Bool, at: Int }

fn mark_at(id: EventId, spot: Spot) -> Mark {
  match spot {
    :tick(at) => Mark { id, is_timed: false, at }
    :frame(at) => Mark { id, is_timed: true, at }
  }
}

// Both maps are keyed by the tick of each change. Marks are in the order that they were added.
data Model { frames_per_tick: Map<Int, Int>, ticks_per_bar: Map<Int, Int>, marks: List<Mark> = [] }

fn in_force(changes: Map<Int, Int>, tick: Int) -> Int {
  var at = max(tick, 0)
  while not changes.has(at) { at -= 1 }
  changes[at]
}

// Returns the bar's number, and the ticks since its barline.
fn bar_of(ticks_per_bar: Map<Int, Int>, tick: Int) -> (Int, Int) {
  var number = -9, barline = -10 * ticks_per_bar[0]
  while barline + in_force(ticks_per_bar, barline) <= tick {
    barline += in_force(ticks_per_bar, barline)
    number += 1
  }

  (number, tick - barline)
}

fn Model.frame_of(self, mark: Mark) -> Int {
  if mark.is_timed { return mark.at }
  var frame = min(mark.at, 0) * @frames_per_tick[0]
  for tick in 0..mark.at { frame += in_force(@frames_per_tick, tick) }
  frame
}

fn Model.listing(self) -> List<Mark> { @marks.sorted_by(mark => @frame_of(mark)) }

fn Model.order(self) -> List<EventId> { @listing().map(mark => mark.id) }

fn Model.report_since(self, before: [EventId]) -> List<Reordered> {
  after = @order()
  var report = List<Reordered>()
  for new_index, id in after {
    old_index = before.find(id) else panic("an edit adds no event")
    if after.any(other => before[..old_index].has(other) != after[..new_index].has(other)) {
      report.push(Reordered { id, old_index, new_index })
    }
  }

  report
}

// Returns false, and changes nothing, if a change would be in the middle of a bar.
fn Model.adopt_meters(edit self, take meters: Map<Int, Int>) -> Bool {
  if meters.any((tick, _) => tick < 0 or bar_of(meters, tick).1 != 0) { return false }
  @ticks_per_bar = meters
  true
}

fn delayed(changes: Map<Int, Int>, after: Int, ticks: Int) -> Map<Int, Int> {
  Map.of(changes.keys(), tick => (if tick > after { tick + ticks } else { tick }, changes[tick]))
}

fn Model.insert_bars(edit self, before: Int, count: Int) {
  var barline = 0
  while bar_of(@ticks_per_bar, barline).0 < before { barline += 1 }
  ticks = count * in_force(@ticks_per_bar, barline)
  @frames_per_tick = delayed(@frames_per_tick, barline, ticks)
  @ticks_per_bar = delayed(@ticks_per_bar, barline, ticks)
  for edit mark in @marks {
    if not mark.is_timed and mark.at >= barline { mark.at += ticks }
  }
}

fn take_step(edit piece: Timeline<()>, edit model: Model, step: Step) {
  before = model.order()
  match step {
    :add(spot) => model.marks.push(mark_at(piece.add(spot.position(), ()), spot))
    :move(pick, spot) => if model.marks.size > 0 {
      edit mark = model.marks[Int(pick) % model.marks.size]
      mark = mark_at(mark.id, spot)
      expect piece.move(mark.id, spot.position())
    }
    :remove(pick) => if model.marks.size > 0 {
      mark = model.marks.remove(Int(pick) % model.marks.size)
      expect piece.remove(mark.id) is not none
    }
    :set_tempo(tick, frames) if tick < 0 => {
      expect piece.set_tempo(beat(tick, 2), bpm(180, frames)) fails :before_start
    }
    :set_tempo(tick, frames) => {
      model.frames_per_tick[tick] = frames
      expect piece.set_tempo(beat(tick, 2), bpm(180, frames)) == model.report_since(before)
    }
    :remove_tempo(tick) => {
      is_there = tick > 0 and model.frames_per_tick.swap_remove(tick) is not none
      report = piece.remove_tempo_change(beat(tick, 2))
      expect if is_there { report == model.report_since(before) } else { report is none }
    }
    :set_meter(tick, ticks) => {
      var meters = model.ticks_per_bar
      meters[tick] = ticks
      is_allowed = model.adopt_meters(meters)
      expect (piece.set_meter(beat(tick, 2), bars_of(ticks, 2)) succeeds) == is_allowed
    }
    :remove_meter(tick) => {
      var meters = model.ticks_per_bar
      is_there = tick > 0 and meters.swap_remove(tick) is not none
      if model.adopt_meters(meters) {
        expect piece.remove_meter_change(beat(tick, 2)) == is_there
      } else {
        expect piece.remove_meter_change(beat(tick, 2)) fails :strands_meter_change(_)
      }
    }
    :insert_bars(0, count) => { expect piece.insert_bars(0, count) fails :before_start }
    :insert_bars(number, count) => {
      model.insert_bars(number, count)
      expect piece.insert_bars(number, count) == model.report_since(before)
    }
    :window(start, end) => {
      (low, high) = (model.frame_of(mark_at(0, start)), model.frame_of(mark_at(0, end)))
      inside = model.listing().filter(mark => low <= model.frame_of(mark) < high)
      delivered = piece.window(start.position(), end.position())
      expect delivered.map(event => event.id) == inside.map(mark => mark.id)
    }
  }
}

fn expect_same_events(piece: Timeline<()>, model: Model) {
  events = piece.events()
  expect events.size == model.marks.size and piece.size() == model.marks.size
  for index, mark in model.listing() {
    event = events[index]
    expect event.id == mark.id and (event.pin == :time) == mark.is_timed
    expect seconds(model.frame_of(mark), 6) == :seconds(event.seconds)
    expect piece.seconds_at(:beat(event.beat)) == event.seconds
  }
}

fn expect_same_maps(piece: Timeline<()>, model: Model) {
  for tick in -3..40 {
    time = seconds(model.frame_of(Mark { id: 0, is_timed: false, at: tick }), 6)
    (number, offset) = bar_of(model.ticks_per_bar, tick)
    expect beat(tick, 2) == :beat(piece.beat_at(time))
    expect bar(number, offset, 2) == :bar(piece.bar_at(beat(tick, 2)))
    expect time == :seconds(piece.seconds_at(bar(number, offset, 2)))
  }
}

fn compare_with_model(steps: [Step]) {
  var piece = Timeline<()>.new(bpm(90), bars_of(2))
  var model = Model {
    frames_per_tick: Map.of_pairs([(0, 2)]),
    ticks_per_bar: Map.of_pairs([(0, 4)]),
  }

  for step in steps {
    take_step(edit piece, edit model, step)
    expect_same_events(piece, model)
  }

  expect_same_maps(piece, model)
}

test "a timeline agrees with the model" (steps: List<Step>) { compare_with_model(steps) }

fn random_spot(edit rng: random.Rng) -> Spot {
  if rng.below(2) == 0 { :tick(rng.below(27) - 2) } else { :frame(rng.below(65) - 4) }
}

fn random_step(edit rng: random.Rng) -> Step {
  match rng.below(14) {
    0 => :move(u8(rng.below(256)), random_spot(edit rng))
    1 => :remove(u8(rng.below(256)))
    2 | 3 => :set_tempo(rng.below(12), rng.below(6) + 1)
    4 => :remove_tempo(rng.below(12))
    5 | 6 => :set_meter(2 * rng.below(9), rng.below(6) + 1)
    7 => :remove_meter(2 * rng.below(9))
    8 => :insert_bars(rng.below(5), rng.below(3))
    9 | 10 => :window(random_spot(edit rng), random_spot(edit rng))
    else => :add(random_spot(edit rng))
  }
}

// Generated lists are mostly too short to build up many events and changes.
test "a timeline agrees with the model through a long session" {
  var rng = random.new(each(0..30))
  compare_with_model(List.filled_by(80, _ => random_step(edit rng)))
}
