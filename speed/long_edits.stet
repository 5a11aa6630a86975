// Edits long tempo maps as users do, and checks both the answers and how long they take.

import timeline { Tempo, TempoChange, Timeline, beat }
import timeline/fractions { fraction }
import ./answers { check, millionths }
import ./tempo_maps { conduct_take, empty_piece, reloaded, slider_tempo, tracked_piece }
import ./timing { expect_under, time_of }

fn rehearse_with_a_slider() {
  var piece = empty_piece(), took = 0s, endings = List<(Int?, Int)>()
  head = piece.start_playhead(beat(0))
  for earlier_takes in 0..7 {
    took += time_of(() => conduct_take(edit piece, head, earlier_takes, 480, slider_tempo))
    end = piece.playhead(head) else panic("the playhead wasn't discarded")
    check(end.seconds == fraction(240), "a take ends at 240 s")
    endings.push((millionths(end.beat), piece.tempo_changes().size))
  }

  check(endings[2] == (some(480_227_366), 1439), "the third take ends where it should")
  check(endings[6] == (some(480_153_980), 3355), "the seventh take ends where it should")

  fresh = reloaded(piece)
  for change in piece.tempo_changes() {
    (time, expected) = (piece.seconds_at(:beat(change.beat)), fresh.seconds_at(:beat(change.beat)))
    check(time == expected, "a new timeline has the same time for each change")
  }

  expect_under(15s, "seven takes", took)
}

fn speed_up(edit piece: Timeline<Int>, changes: [TempoChange]) {
  for change in changes {
    faster = Tempo.from_bpm(change.tempo.beats_per_minute().mul(fraction(21, 20)))
    _ = piece.set_tempo(:beat(change.beat), faster)
  }
}

fn make_a_piece_faster() {
  var piece = tracked_piece(5000)
  changes = piece.tempo_changes()
  (middle, end) = (piece.seconds_at(beat(2501)), piece.seconds_at(beat(5001)))
  check(millionths(end) == 2747_081_169, "the piece ends where it should")

  first_half = time_of(() => speed_up(edit piece, changes[..2501]))
  new_middle = piece.seconds_at(beat(2501))
  check(new_middle == middle.mul(fraction(20, 21)), "the first half is faster")
  check(piece.seconds_at(beat(5001)).sub(new_middle) == end.sub(middle), "the rest is as it was")

  second_half = time_of(() => speed_up(edit piece, changes[2501..]))
  new_end = piece.seconds_at(beat(5001))
  check(new_end == end.mul(fraction(20, 21)), "the whole piece is faster")
  check(millionths(new_end) == 2616_267_780, "the faster piece ends where it should")
  check(piece.tempo_changes().size == 5001, "no tempo was added or lost")

  expect_under(10s, "making 5,001 tempos faster", first_half + second_half)
}

fn main() {
  make_a_piece_faster()
  rehearse_with_a_slider()
}
