// Edits and plays a piece that's larger than a symphony, and checks that each event is delivered
// once. It has no time limits, and prints the times that README.md quotes.

import random
import timeline { EventId, Position, Timeline, bar, bars_of, beat, bpm, seconds }
import timeline/fractions { fraction }
import ./answers { check }
import ./tempo_maps { empty_piece }
import ./timing { print_time, time_of }

const beats = 10_000
const notes = 100_000
const cues = 10_000

// Playback lasts three hours, in windows or steps of a tenth of a second.
const playing_seconds = 3 * 60 * 60

// Tempos are multiples of 1/`precision` bpm. Finer ones make the exact times much longer.
fn set_maps(edit piece: Timeline<Int>, edit rng: random.Rng, precision: Int) {
  for n in 0..1000 {
    _ = piece.set_tempo(beat(n * 10), bpm(60 * precision + rng.below(120 * precision), precision))
    piece.set_meter(bar(1 + n * 2), bars_of(2 + rng.below(6)))
  }
}

fn add_events(edit piece: Timeline<Int>, edit rng: random.Rng) {
  for n in 0..notes { _ = piece.add(beat(rng.below(beats * 12), 12), n) }
  for n in 0..cues { _ = piece.add(seconds(rng.below(5000 * 25), 25), notes + n) }
}

fn play_by_windows(piece: Timeline<Int>) {
  var delivered = List.filled(piece.size(), 0)
  for frame in 0..playing_seconds * 10 {
    for event in piece.window(seconds(frame, 10), seconds(frame + 1, 10)) {
      delivered[event.value] += 1
    }
  }

  check(delivered.all(count => count == 1), "windows deliver each event once")
}

// Returns the time that the steps took. With `is_edited`, an event is moved each second, and the
// tempo is changed twice.
fn play_by_steps(edit piece: Timeline<Int>, start: Position, is_edited: Bool) -> Duration {
  ids = piece.events().map(event => event.id)
  head = piece.start_playhead(start)
  var delivered = List.filled(piece.size(), 0), rng = random.new(2), took = 0s
  for second in 0..playing_seconds {
    if is_edited {
      _ = piece.move(ids[rng.below(ids.size)], beat(rng.below(beats * 12), 12))
      if second == 1000 { _ = piece.set_tempo(beat(0), bpm(1)) }
      if second == 2000 { _ = piece.set_tempo(beat(0), bpm(40)) }
    }

    took += time_of(() => {
      for _ in 0..10 {
        _ = piece.step_by(head, fraction(1, 10), due => delivered[due.event.value] += 1)
      }
    })
  }

  check(delivered.all(count => count == 1), "a playhead delivers each event once")
  _ = piece.discard_playhead(head)
  took
}

// Removes every event and puts each back, in no order.
fn undo_every_delete(edit piece: Timeline<Int>) {
  before = copy piece
  var saved = List<(EventId, Position, Int)>(), rng = random.new(3)
  for event in before.events() {
    at: Position = if event.pin is :time { :seconds(event.seconds) } else { :beat(event.beat) }
    saved.push((event.id, at, event.value))
  }

  rng.shuffle(edit saved)
  removing = time_of(() => {
    for (id, _, _) in saved { _ = piece.remove(id) }
  })

  rng.shuffle(edit saved)
  putting_back = time_of(() => {
    for (id, at, value) in saved { piece.put_back(id, at, value) }
  })

  check(piece.events() == before.events(), "the listing is as it was")
  print_time("removing every event", removing)
  print_time("putting them back in no order", putting_back)
}

// Inserted bars carry a playhead past all the cues, which then come late in one step.
fn catch_up(edit piece: Timeline<Int>) {
  head = piece.start_playhead(beat(1, 1000))
  owed = piece.window(beat(1, 1000), beat(beats * 2)).count(event => event.pin == :time)
  _ = piece.insert_bars(1, count: 10_000)

  var late = 0
  _ = piece.step_by(head, fraction(0), due => late += due.lateness.sign())
  check(late == owed, "each cue that was passed comes late")
}

fn run(precision: Int) {
  Console.print("With tempos in steps of 1/{precision} bpm")
  var piece = empty_piece(), rng = random.new(1)
  print_time("1,000 tempos and meters", time_of(() => set_maps(edit piece, edit rng, precision)))
  print_time("110,000 events in no order", time_of(() => add_events(edit piece, edit rng)))
  print_time("a new first tempo", time_of(() => { _ = piece.set_tempo(beat(0), bpm(40)) }))
  print_time("a new first bar", time_of(() => { _ = piece.insert_bars(1) }))
  print_time("108,000 windows", time_of(() => play_by_windows(piece)))

  for is_edited in [false, true] {
    for start in [seconds(0), beat(0)] {
      edits = if is_edited { "with" } else { "without" }
      took = play_by_steps(edit piece, start, is_edited)
      print_time("108,000 steps from {start}, {edits} edits", took)
    }
  }

  undo_every_delete(edit piece)
  print_time("making every cue late, and a step", time_of(() => catch_up(edit piece)))
}

fn main() {
  run(1)
  run(1000)
}
