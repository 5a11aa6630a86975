// Edits each kind of long map, and then lists and plays a passage that has many events under each
// tempo. An edit may make a conversion slow, but that mustn't be paid for each event or each step.
// The yardstick is the same job before the edit, so the limits don't depend on the machine.

import timeline { Position, Timeline, beat, bpm, seconds }
import timeline/fractions { fraction }
import ./answers { check }
import ./tempo_maps { MapKind }
import ./timing { expect_under, time_of }

type Edit = set_by_beat | set_by_time | remove
type Job = list_notes | list_cues | step_from_beat | step_from_time

const first_beat = 600
const count = 2000

// The passage is 20 beats long, so it has 100 events or steps to a beat.
fn time_to_do(piece: Timeline<Int>, job: Job) -> Duration {
  var scratch = copy piece
  is_timed = job is :list_cues | :step_from_time
  if job is :list_notes | :list_cues {
    for n in 0..count { _ = scratch.add(place(n, is_timed), n) }
    return time_of(() => check(scratch.events().size == count, "every event is listed"))
  }

  head = scratch.start_playhead(place(0, is_timed))
  time_of(() => {
    for _ in 0..count {
      _ = scratch.step_by(head, fraction(1, 200), _ => {})
    }
  })
}

fn place(n: Int, is_timed: Bool) -> Position {
  if is_timed { seconds(first_beat * 100 + n, 200) } else { beat(first_beat * 100 + n, 100) }
}

fn main() {
  for map in MapKind.all {
    original = map.piece()
    for kind in Edit.all {
      var piece = copy original
      _ = match kind {
        :set_by_beat => piece.set_tempo(beat(550), bpm(100))
        :set_by_time => piece.set_tempo(seconds(1900, 7), bpm(100))
        :remove => piece.remove_tempo_change(:beat(original.tempo_changes()[550].beat)) else []
      }

      for job in Job.all {
        // The two take turns, so that a busy spell on the machine slows both.
        var usual = 0s, took = 0s
        for _ in 0..3 {
          usual += time_to_do(original, job)
          took += time_to_do(piece, job)
        }

        expect_under(usual * 5, "{job} after {kind} in the {map} map", took)
      }
    }
  }
}
