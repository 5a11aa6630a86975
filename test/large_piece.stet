// Times a piece that's larger than a symphony, and checks that playing it delivers each event once.

import random
import timeline { Timeline, bar, bars_of, beat, bpm, seconds }

const beats = 10_000
const notes = 100_000
const cues = 10_000

fn timed<E>(job: Str, work: fn() fails E) fails E {
  start = Clock.monotonic()
  work()
  Console.print("  {job}: {(Clock.monotonic() - start).ms()} ms")
}

fn play(piece: Timeline<Int>) {
  var delivered = List.filled(piece.size(), 0)
  for frame in 0..3 * 60 * 60 * 10 {
    for event in piece.window(seconds(frame, 10), seconds(frame + 1, 10)) {
      delivered[event.value] += 1
    }
  }

  if delivered.any(count => count != 1) { panic("an event wasn't delivered exactly once") }
}

// Tempos are multiples of 1/`precision` bpm. Finer ones make the exact times much longer.
fn run(precision: Int) {
  Console.print("With tempos in steps of 1/{precision} bpm")
  var piece = Timeline<Int>.new(bpm(120), bars_of(4)), rng = random.new(1)
  timed("set 1,000 tempos and 1,000 meters", () => {
    for n in 0..1000 {
      _ = piece.set_tempo(beat(n * 10), bpm(60 * precision + rng.below(120 * precision), precision))
      piece.set_meter(bar(1 + n * 2), bars_of(2 + rng.below(6)))
    }
  })

  timed("add 100,000 notes and 10,000 cues in no order", () => {
    for n in 0..notes { _ = piece.add(beat(rng.below(beats * 12), 12), n) }
    for n in 0..cues { _ = piece.add(seconds(rng.below(5000 * 25), 25), notes + n) }
  })

  timed("change the first tempo", () => { _ = piece.set_tempo(beat(0), bpm(40)) })
  timed("insert a bar at the start", () => { _ = piece.insert_bars(1) })
  timed("play three hours in 108,000 windows", () => play(piece))
}

fn main() {
  run(1)
  run(1000)
}
