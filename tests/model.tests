// Compares the package with a slow model that shares none of its methods. The model counts in whole
// numbers, walks from the start for every answer, and compares each pair of events.

import random
import timeline { Delivery, EventId, PlayheadId, Position, Refusal, Reordered, Timeline }
import timeline { bar, bars_of, beat, bpm, seconds }
import timeline/fractions { Fraction, fraction }

// A tick is half a beat, and a frame is a sixth of a second. The ranges are small, so that events
// often tie and edits often meet.
type Tick = Int where -2 <= it <= 24
type Frame = Int where -4 <= it <= 60
type Length = Int where 1 <= it <= 6
type Few = Int where 0 <= it <= 4
type Spot = tick(Tick, Spelling) | frame(Frame)

// The scale that a tick is given on, when it's passed to the package.
type Spelling = as_beat | as_bar | as_seconds

type Step =
  | add(Spot)
  | move(u8, Spot)
  | remove(u8)
  | put_back(u8, Spot)
  | set_tempo(Tick, Spelling, Length)
  | remove_tempo(Tick, Spelling)
  | set_meter(Tick, Spelling, Length)
  | remove_meter(Tick, Spelling)
  | insert_bars(Few, Few)
  | window(Spot, Spot)
  | start_playhead(Spot)
  | play(u8, Transport)

// `step_by` goes that many frames on from the last whole frame, or with 0 stays where it is.
type Transport = step_to(Spot) | step_by(Stride) | jump(Spot) | discard
type Stride = Int where -1 <= it <= 9

// `at` is a frame if the mark is timed, and otherwise a tick.
data Mark { id: EventId, value: Int, is_timed: Bool, at: Int }

// A playhead can stop between ticks, so it counts in this many parts of a tick or a frame. Each
// Length divides it.
const parts = 60

// `at` is in parts of a frame if the playhead is timed, and otherwise in parts of a tick.
data Head {
  id: PlayheadId,
  is_timed: Bool,
  at: Int,
  owed: Set<EventId> = Set(),
  delivered: Set<EventId> = Set(),
  is_discarded: Bool = false,
}

// Both maps are keyed by the tick of each change. Marks are in the order that they were added.
data Model {
  frames_per_tick: Map<Int, Int>,
  ticks_per_bar: Map<Int, Int>,
  marks: List<Mark> = [],
  given: List<EventId> = [],  // Every id that adding has given, in order.
  heads: List<Head> = [],
}

fn in_force(changes: Map<Int, Int>, tick: Int) -> Int {
  var at = max(tick, 0)
  while not changes.has(at) { at -= 1 }
  changes[at]
}

// Returns the bar's number, and the ticks since its barline.
fn bar_of(ticks_per_bar: Map<Int, Int>, tick: Int) -> (Int, Int) {
  var number = -9, barline = -10 * ticks_per_bar[0]
  while barline + in_force(ticks_per_bar, barline) <= tick {
    barline += in_force(ticks_per_bar, barline)
    number += 1
  }

  (number, tick - barline)
}

fn Model.frame_at(self, tick: Int) -> Int {
  var frame = min(tick, 0) * @frames_per_tick[0]
  for earlier in 0..tick { frame += in_force(@frames_per_tick, earlier) }
  frame
}

fn Model.frame_of(self, mark: Mark) -> Int {
  if mark.is_timed { mark.at } else { @frame_at(mark.at) }
}

fn Model.spell(self, tick: Int, spelling: Spelling) -> Position {
  (number, offset) = bar_of(@ticks_per_bar, tick)
  match spelling {
    :as_beat => beat(tick, 2)
    :as_bar => bar(number, offset, 2)
    :as_seconds => seconds(@frame_at(tick), 6)
  }
}

fn Model.position(self, spot: Spot) -> Position {
  match spot {
    :tick(tick, spelling) => @spell(tick, spelling)
    :frame(frame) => seconds(frame, 6)
  }
}

fn Model.mark_at(self, spot: Spot, id: EventId = 0, value: Int = 0) -> Mark {
  match spot {
    :tick(tick, :as_beat | :as_bar) => Mark { id, value, is_timed: false, at: tick }
    :tick(tick, :as_seconds) => Mark { id, value, is_timed: true, at: @frame_at(tick) }
    :frame(frame) => Mark { id, value, is_timed: true, at: frame }
  }
}

fn Model.listing(self) -> List<Mark> { @marks.sorted_by(mark => @frame_of(mark)) }

fn Model.order(self) -> List<EventId> { @listing().map(mark => mark.id) }

fn Model.has(self, id: EventId) -> Bool { @marks.any(mark => mark.id == id) }

// Mostly picks a removed event, and otherwise any id from just below those given to just above.
fn Model.id_to_put_back(self, pick: u8) -> EventId {
  removed = @given.filter(id => not @has(id))
  (kind, number) = (Int(pick) % 4, Int(pick) / 4)
  if kind < 3 and removed.size > 0 { return removed[number % removed.size] }
  EventId(number % (@given.size + 2))
}

// Gives a mark the turn that it had when it was added, or else returns why that's refused.
fn Model.put_back(edit self, mark: Mark) -> Refusal? {
  if @has(mark.id) { return some(:still_on_timeline) }
  turn = @given.find(mark.id) else return some(:id_never_given)
  @marks.insert(@given[..turn].count(id => @has(id)), mark)
  none
}

fn Model.report_since(self, before: [EventId]) -> List<Reordered> {
  after = @order()
  var report = List<Reordered>()
  for new_index, id in after {
    old_index = before.find(id) else panic("an edit adds no event")
    if after.any(other => before[..old_index].has(other) != after[..new_index].has(other)) {
      report.push(Reordered { id, old_index, new_index })
    }
  }

  report
}

// Takes the meters that an edit at `edited` would leave, or else returns why that's refused.
fn Model.adopt_meters(edit self, take meters: Map<Int, Int>, edited: Int) -> Refusal? {
  if meters.any((tick, _) => tick < 0) { return some(:before_start) }
  if meters.keys().filter(tick => bar_of(meters, tick).1 != 0).min() is some(tick) {
    at = fraction(tick, 2)
    return some(if tick == edited { :mid_bar(at) } else { :strands_meter_change(at) })
  }

  @ticks_per_bar = meters
  none
}

fn refusal_of(call: fn() fails Refusal) -> Refusal? {
  call() catch refusal { return refusal }
  none
}

fn delayed(changes: Map<Int, Int>, after: Int, ticks: Int) -> Map<Int, Int> {
  Map.of(changes.keys(), tick => (if tick > after { tick + ticks } else { tick }, changes[tick]))
}

fn Model.insert_bars(edit self, before: Int, count: Int) {
  var barline = 0
  while bar_of(@ticks_per_bar, barline).0 < before { barline += 1 }
  ticks = count * in_force(@ticks_per_bar, barline)
  @frames_per_tick = delayed(@frames_per_tick, barline, ticks)
  @ticks_per_bar = delayed(@ticks_per_bar, barline, ticks)
  for edit mark in @marks {
    if not mark.is_timed and mark.at >= barline { mark.at += ticks }
  }

  for edit head in @heads {
    if not head.is_timed and head.at > barline * parts { head.at += ticks * parts }
  }
}

fn Model.head_at(self, spot: Spot, id: PlayheadId) -> Head {
  mark = @mark_at(spot)
  Head { id, is_timed: mark.is_timed, at: mark.at * parts }
}

// In parts of a frame.
fn Model.time_of(self, head: Head) -> Int {
  if head.is_timed { return head.at }
  tick = head.at.floor_div(parts)
  @frame_at(tick) * parts + head.at.floor_mod(parts) * in_force(@frames_per_tick, tick)
}

// Takes parts of a frame, and returns parts of a tick.
fn Model.tick_at(self, time: Int) -> Int {
  var tick = min(time.floor_div(parts), 0)
  while @frame_at(tick + 1) * parts <= time { tick += 1 }
  tick * parts + (time - @frame_at(tick) * parts) / in_force(@frames_per_tick, tick)
}

// An event that a playhead hasn't delivered becomes owed at any moment when it's at or after it.
// It stays owed until it's delivered or removed.
fn Model.note_what_is_owed(edit self) {
  times = @marks.map(mark => (mark.id, @frame_of(mark) * parts))
  for index in 0..@heads.size {
    now = @time_of(@heads[index])
    edit head = @heads[index]
    head.owed.retain(id => times.any(entry => entry.0 == id))
    for (id, time) in times {
      if time >= now and not head.delivered.has(id) { head.owed.add(id) }
    }
  }
}

// Returns each event that's delivered, with how late it is in parts of a frame.
fn Model.step(edit self, index: Int, end: Int) -> List<(EventId, Int)> fails Refusal {
  var head = @heads[index], due = List<(EventId, Int)>()
  start = @time_of(head)
  if end < start { fail :step_backward }
  for mark in @listing() {
    time = @frame_of(mark) * parts
    if time < end and head.owed.swap_remove(mark.id) {
      head.delivered.add(mark.id)
      due.push((mark.id, max(start - time, 0)))
    }
  }

  head.at = if head.is_timed { end } else { @tick_at(end) }
  @heads[index] = head
  due
}

fn expect_same_step(edit piece: Timeline<Int>, edit model: Model, index: Int, to: Spot?, end: Int) {
  (head, before) = (copy model.heads[index], copy piece)
  var heard = List<(EventId, Fraction)>()
  is_there = {
    if to is some(spot) {
      piece.step_to(head.id, model.position(spot), due => heard.push(checked(due, before)))
    } else {
      duration = fraction(end - model.time_of(head), 6 * parts)
      piece.step_by(head.id, duration, due => heard.push(checked(due, before)))
    }
  } catch refusal {
    expect refusal == :step_backward and not head.is_discarded and piece == before
    expect heard.is_empty() and end < model.time_of(head)
    return
  }

  expect is_there != head.is_discarded
  owed = if is_there { model.step(index, end) } else { [] }
  expect heard == owed.map(((id, lateness)) => (id, fraction(lateness, 6 * parts)))
}

fn checked(due: Delivery<Int>, piece: Timeline<Int>) -> (EventId, Fraction) {
  if piece.event(due.event.id) != some(due.event) { panic("it should come as in a window") }
  (due.event.id, due.lateness)
}

fn play(edit piece: Timeline<Int>, edit model: Model, index: Int, transport: Transport) {
  head = copy model.heads[index]
  match transport {
    :step_to(spot) => {
      end = model.frame_of(model.mark_at(spot)) * parts
      expect_same_step(edit piece, edit model, index, spot, end)
    }
    :step_by(frames) => {
      now = model.time_of(head)
      end = if frames == 0 { now } else { (now.floor_div(parts) + frames) * parts }
      expect_same_step(edit piece, edit model, index, none, end)
    }
    :jump(spot) => {
      expect piece.jump(head.id, model.position(spot)) != head.is_discarded
      if not head.is_discarded { model.heads[index] = model.head_at(spot, head.id) }
    }
    :discard => {
      expect piece.discard_playhead(head.id) != head.is_discarded
      model.heads[index].is_discarded = true
    }
  }
}

fn take_step(edit piece: Timeline<Int>, edit model: Model, step: Step, value: Int) {
  before = model.order()
  match step {
    :add(spot) => {
      id = piece.add(model.position(spot), value)
      expect not model.given.has(id)
      model.given.push(id)
      model.marks.push(model.mark_at(spot, id, value))
    }
    :move(pick, spot) => if model.marks.size > 0 {
      index = Int(pick) % model.marks.size
      mark = model.marks[index]
      expect piece.move(mark.id, model.position(spot))
      model.marks[index] = model.mark_at(spot, mark.id, mark.value)
    }
    :remove(pick) => if model.marks.size > 0 {
      mark = model.marks.remove(Int(pick) % model.marks.size)
      expect piece.remove(mark.id) == mark.value
    }
    :put_back(pick, spot) => {
      id = model.id_to_put_back(pick)
      refusal = refusal_of(() => piece.put_back(id, model.position(spot), value))
      expect refusal == model.put_back(model.mark_at(spot, id, value))
    }
    :set_tempo(tick, spelling, frames) if tick < 0 => {
      expect piece.set_tempo(model.spell(tick, spelling), bpm(180, frames)) fails :before_start
    }
    :set_tempo(tick, spelling, frames) => {
      report = piece.set_tempo(model.spell(tick, spelling), bpm(180, frames))
      model.frames_per_tick[tick] = frames
      expect report == model.report_since(before)
    }
    :remove_tempo(tick, spelling) => {
      report = piece.remove_tempo_change(model.spell(tick, spelling))
      is_there = tick > 0 and model.frames_per_tick.swap_remove(tick) is not none
      expect if is_there { report == model.report_since(before) } else { report is none }
    }
    :set_meter(tick, spelling, ticks) => {
      (at, meter) = (model.spell(tick, spelling), bars_of(ticks, 2))
      var meters = model.ticks_per_bar
      meters[tick] = ticks
      expect refusal_of(() => piece.set_meter(at, meter)) == model.adopt_meters(meters, tick)
    }
    :remove_meter(tick, spelling) => {
      at = model.spell(tick, spelling)
      var meters = model.ticks_per_bar
      is_there = tick > 0 and meters.swap_remove(tick) is not none
      if model.adopt_meters(meters, tick) is some(refusal) {
        expect refusal_of(() => { _ = piece.remove_meter_change(at) }) == refusal
      } else {
        expect piece.remove_meter_change(at) == is_there
      }
    }
    :insert_bars(0, count) => { expect piece.insert_bars(0, count) fails :before_start }
    :insert_bars(number, count) => {
      model.insert_bars(number, count)
      expect piece.insert_bars(number, count) == model.report_since(before)
    }
    :window(start, end) => {
      (low, high) = (model.frame_of(model.mark_at(start)), model.frame_of(model.mark_at(end)))
      inside = model.listing().filter(mark => low <= model.frame_of(mark) < high)
      delivered = piece.window(model.position(start), model.position(end))
      expect delivered.map(event => event.id) == inside.map(mark => mark.id)
    }
    :start_playhead(spot) => {
      id = piece.start_playhead(model.position(spot))
      model.heads.push(model.head_at(spot, id))
    }
    :play(pick, transport) => if model.heads.size > 0 {
      play(edit piece, edit model, Int(pick) % model.heads.size, transport)
    }
  }

  model.note_what_is_owed()
}

fn expect_same_playheads(piece: Timeline<Int>, model: Model) {
  for head in model.heads {
    expect (piece.playhead(head.id) is none) == head.is_discarded
    at = piece.playhead(head.id) else continue
    time = model.time_of(head)
    expect (at.pin == :time) == head.is_timed and at.seconds == fraction(time, 6 * parts)
    expect at.beat == fraction(model.tick_at(time), 2 * parts)
  }
}

fn expect_same_events(piece: Timeline<Int>, model: Model) {
  events = piece.events()
  expect events.size == model.marks.size and piece.size() == model.marks.size
  for index, mark in model.listing() {
    event = events[index]
    expect event.id == mark.id and (event.pin == :time) == mark.is_timed
    expect event.value == mark.value
    expect seconds(model.frame_of(mark), 6) == :seconds(event.seconds)
    expect piece.seconds_at(:beat(event.beat)) == event.seconds
  }
}

fn expect_same_changes(piece: Timeline<Int>, model: Model) {
  (tempos, meters) = (model.frames_per_tick, model.ticks_per_bar)
  expect piece.tempo_changes().map(change => (change.beat, change.tempo))
    == tempos.keys().sorted().map(tick => (fraction(tick, 2), bpm(180, tempos[tick])))
  expect piece.meter_changes().map(change => (change.beat, change.meter))
    == meters.keys().sorted().map(tick => (fraction(tick, 2), bars_of(meters[tick], 2)))
}

fn expect_same_readings(piece: Timeline<Int>, model: Model) {
  for tick in -3..40 {
    for spelling in Spelling.all {
      at = model.spell(tick, spelling)
      expect model.spell(tick, :as_beat) == :beat(piece.beat_at(at))
      expect model.spell(tick, :as_bar) == :bar(piece.bar_at(at))
      expect model.spell(tick, :as_seconds) == :seconds(piece.seconds_at(at))
      expect piece.tempo_at(at) == bpm(180, in_force(model.frames_per_tick, tick))
      expect piece.meter_at(at) == bars_of(in_force(model.ticks_per_bar, tick), 2)
    }
  }
}

fn new_piece() -> Timeline<Int> { Timeline<Int>.new(bpm(90), bars_of(2)) }

fn new_model() -> Model {
  Model { frames_per_tick: Map.of_pairs([(0, 2)]), ticks_per_bar: Map.of_pairs([(0, 4)]) }
}

fn compare_with_model(steps: [Step]) {
  var piece = new_piece(), model = new_model()
  go_on_with_model(edit piece, edit model, steps)
}

fn go_on_with_model(edit piece: Timeline<Int>, edit model: Model, steps: [Step]) {
  for index, step in steps {
    take_step(edit piece, edit model, step, value: index)
    expect_same_events(piece, model)
    expect_same_changes(piece, model)
    expect_same_playheads(piece, model)
  }

  expect_same_readings(piece, model)
}

test "a timeline agrees with the model" (steps: List<Step>) {
  set_time_limit(120s)
  compare_with_model(steps)
}

fn random_spelling(edit rng: random.Rng) -> Spelling { Spelling.all[rng.below(3)] }

fn random_spot(edit rng: random.Rng) -> Spot {
  if rng.below(3) == 0 { return :frame(rng.below(65) - 4) }
  :tick(rng.below(27) - 2, random_spelling(edit rng))
}

fn random_step(edit rng: random.Rng) -> Step {
  match rng.below(17) {
    0 => :move(u8(rng.below(256)), random_spot(edit rng))
    1 | 11 => :remove(u8(rng.below(256)))
    2 | 3 => :set_tempo(rng.below(12), random_spelling(edit rng), rng.below(6) + 1)
    4 => :remove_tempo(rng.below(12), random_spelling(edit rng))
    5 | 6 => :set_meter(2 * rng.below(9), random_spelling(edit rng), rng.below(6) + 1)
    7 => :remove_meter(2 * rng.below(9), random_spelling(edit rng))
    8 => :insert_bars(rng.below(5), rng.below(3))
    9 | 10 => :window(random_spot(edit rng), random_spot(edit rng))
    12 | 13 => :put_back(u8(rng.below(256)), random_spot(edit rng))
    else => :add(random_spot(edit rng))
  }
}

// Generated lists are mostly too short to build up many events and changes.
test "a timeline agrees with the model through a long session" {
  var rng = random.new(each(0..30))
  compare_with_model(List.filled_by(100, _ => random_step(edit rng)))
}

fn random_transport(edit rng: random.Rng) -> Transport {
  match rng.below(60) {
    0 => :discard
    1..=6 => :jump(random_spot(edit rng))
    7..=14 => :step_to(random_spot(edit rng))
    else => :step_by(rng.below(6) - 1)
  }
}

fn random_playback(edit rng: random.Rng, rounds: Int) -> List<Step> {
  var steps = List.filled_by(12, _ => Step.add(random_spot(edit rng)))
  for round in 0..rounds {
    steps.push(
      if round < 3 {
        :start_playhead(random_spot(edit rng))
      } else if rng.below(2) == 0 {
        :play(u8(rng.below(256)), random_transport(edit rng))
      } else {
        random_step(edit rng)
      }
    )
  }

  steps
}

test "several playheads agree with the model while the piece is edited" {
  var rng = random.new(each(0..30))
  compare_with_model(random_playback(edit rng, 140))
}

test "a copy starts out the same, and then neither timeline knows of the other's calls" {
  var rng = random.new(each(0..10)), piece = new_piece(), model = new_model()
  go_on_with_model(edit piece, edit model, random_playback(edit rng, 40))

  var saved = copy piece, saved_model = copy model
  for _ in 0..2 {
    go_on_with_model(edit piece, edit model, random_playback(edit rng, 20))
    go_on_with_model(edit saved, edit saved_model, random_playback(edit rng, 20))
  }
}
