// Tries each kind of run of nearby tempo edits on each kind of long map. A run mustn't pay for the
// whole map at each edit, and mustn't leave reading slow. The yardstick is a new timeline with the
// same tempos, so the limits don't depend on the machine.

import timeline { Position, TempoChange, Timeline, beat, seconds }
import timeline/fractions { fraction }
import ./answers { check }
import ./tempo_maps { MapKind, reloaded, tracked_tempo }
import ./timing { expect_under, time_of }

const edits = 200

type Edit = replace | insert | remove
type Order = forward | backward | in_one_place

// Edits the early part of the map, so that most of its changes come later.
fn run(edit piece: Timeline<Int>, changes: [TempoChange], kind: Edit, order: Order) {
  for done in 0..edits {
    index = match order {
      :forward => 100 + done
      :backward => 100 + edits - done
      :in_one_place => 100
    }

    at = changes[index].beat
    _ = match kind {
      :replace => piece.set_tempo(:beat(at), tracked_tempo(done))
      :insert => piece.set_tempo(:beat(at.add(fraction(1, 1000 + done))), tracked_tempo(done))
      :remove => piece.remove_tempo_change(:beat(at)) else []
    }
  }
}

// Converts points all through the map both ways.
fn time_to_read(piece: Timeline<Int>, end: Int) -> Duration {
  time_of(() => {
    for n in 0..500 {
      _ = (piece.seconds_at(beat(n * end, 500)), piece.beat_at(seconds(n * end, 1000)))
    }
  })
}

fn expect_reads_like_new(piece: Timeline<Int>, job: Str) {
  fresh = reloaded(piece)
  end = piece.tempo_changes().last()?.beat.floor().to_int() else panic("a map has a last change")
  for n in 0..100 {
    (place, time) = (beat(n * end, 99), seconds(n * end, 198))
    check(piece.seconds_at(place) == fresh.seconds_at(place), "a new timeline has the same times")
    check(piece.beat_at(time) == fresh.beat_at(time), "a new timeline has the same beats")
  }

  // The two take turns, so that a busy spell on the machine slows both.
  var usual = 0s, took = 0s
  for _ in 0..4 {
    usual += time_to_read(fresh, end)
    took += time_to_read(piece, end)
  }

  // A gcd of long numbers in each conversion would cost far more than this.
  expect_under(usual * 10, "reading after {job}", took)
}

fn main() {
  for map in MapKind.all {
    original = map.piece()
    changes = original.tempo_changes()
    loading = time_of(() => { _ = reloaded(original) })
    for kind in Edit.all {
      for order in Order.all {
        var piece = copy original
        job = "{kind} {order} in the {map} map"
        expect_under(loading * 50, job, time_of(() => run(edit piece, changes, kind, order)))
        expect_reads_like_new(piece, job)
      }
    }

    // An edit that's placed by its time is on a long fraction of a beat.
    var piece = copy original
    _ = piece.set_tempo(seconds(280), tracked_tempo(1))
    expect_reads_like_new(piece, "one edit by time in the {map} map")
  }
}
