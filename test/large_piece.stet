// Times a piece that's larger than a symphony, and checks that playing it delivers each event once.

import random
import timeline { EventId, Position, Timeline, bar, bars_of, beat, bpm, seconds }
import timeline/fractions { fraction }

const beats = 10_000
const notes = 100_000
const cues = 10_000

fn timed<E>(job: Str, work: fn() fails E) fails E {
  start = Clock.monotonic()
  work()
  Console.print("  {job}: {(Clock.monotonic() - start).ms()} ms")
}

fn play(piece: Timeline<Int>) {
  var delivered = List.filled(piece.size(), 0)
  for frame in 0..3 * 60 * 60 * 10 {
    for event in piece.window(seconds(frame, 10), seconds(frame + 1, 10)) {
      delivered[event.value] += 1
    }
  }

  if delivered.any(count => count != 1) { panic("an event wasn't delivered exactly once") }
}

// Plays as `play` does, and returns the time that the steps took. With `is_edited`, an event is
// moved before every tenth step, and the tempo is changed twice.
fn play_by_steps(edit piece: Timeline<Int>, start: Position, is_edited: Bool) -> Duration {
  ids = piece.events().map(event => event.id)
  head = piece.start_playhead(start)
  var delivered = List.filled(piece.size(), 0), rng = random.new(2), spent = 0s
  for frame in 0..3 * 60 * 60 * 10 {
    if is_edited and frame % 10 == 0 {
      _ = piece.move(ids[rng.below(ids.size)], beat(rng.below(beats * 12), 12))
      if frame == 10_000 { _ = piece.set_tempo(beat(0), bpm(1)) }
      if frame == 20_000 { _ = piece.set_tempo(beat(0), bpm(40)) }
    }

    began = Clock.monotonic()
    _ = piece.step_by(head, fraction(1, 10), due => delivered[due.event.value] += 1)
    spent += Clock.monotonic() - began
  }

  if delivered.any(count => count != 1) { panic("a playhead didn't deliver an event exactly once") }
  _ = piece.discard_playhead(head)
  spent
}

// Removes every event and puts each back, in no order.
fn undo_every_delete(edit piece: Timeline<Int>) {
  before = copy piece
  var saved = List<(EventId, Position, Int)>(), rng = random.new(3)
  for event in before.events() {
    at: Position = if event.pin is :time { :seconds(event.seconds) } else { :beat(event.beat) }
    saved.push((event.id, at, event.value))
  }

  rng.shuffle(edit saved)
  timed("remove every event", () => {
    for (id, _, _) in saved { _ = piece.remove(id) }
  })

  rng.shuffle(edit saved)
  timed("put them back in no order", () => {
    for (id, at, value) in saved { piece.put_back(id, at, value) }
  })

  if piece.events() != before.events() { panic("the listing isn't as it was") }
}

// Inserted bars carry a playhead past all the cues, which then come late in one step.
fn catch_up(edit piece: Timeline<Int>) {
  head = piece.start_playhead(beat(1, 1000))
  owed = piece.window(beat(1, 1000), beat(beats * 2)).count(event => event.pin == :time)
  _ = piece.insert_bars(1, count: 10_000)

  var late = 0
  _ = piece.step_by(head, fraction(0), due => late += due.lateness.sign())
  if late != owed { panic("a cue that was passed didn't come late") }
}

// Tempos are multiples of 1/`precision` bpm. Finer ones make the exact times much longer.
fn run(precision: Int) {
  Console.print("With tempos in steps of 1/{precision} bpm")
  var piece = Timeline<Int>.new(bpm(120), bars_of(4)), rng = random.new(1)
  timed("set 1,000 tempos and 1,000 meters", () => {
    for n in 0..1000 {
      _ = piece.set_tempo(beat(n * 10), bpm(60 * precision + rng.below(120 * precision), precision))
      piece.set_meter(bar(1 + n * 2), bars_of(2 + rng.below(6)))
    }
  })

  timed("add 100,000 notes and 10,000 cues in no order", () => {
    for n in 0..notes { _ = piece.add(beat(rng.below(beats * 12), 12), n) }
    for n in 0..cues { _ = piece.add(seconds(rng.below(5000 * 25), 25), notes + n) }
  })

  timed("change the first tempo", () => { _ = piece.set_tempo(beat(0), bpm(40)) })
  timed("insert a bar at the start", () => { _ = piece.insert_bars(1) })
  timed("play three hours in 108,000 windows", () => play(piece))

  for (start, is_edited) in [
    (seconds(0), false),
    (beat(0), false),
    (seconds(0), true),
    (beat(0), true),
  ] {
    spent = play_by_steps(edit piece, start, is_edited)
    edits = if is_edited { "with" } else { "without" }
    Console.print("  the same in steps from {start}, {edits} edits: {spent.ms()} ms")
  }

  undo_every_delete(edit piece)
  timed("insert bars that make every cue late, and step", () => catch_up(edit piece))
}

fn main() {
  run(1)
  run(1000)
}
