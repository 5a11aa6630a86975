// Lists and plays an hour of MIDI's tempos after an edit, and checks both the answers and how long
// they take.

import timeline { Fraction, beat, bpm }
import timeline/fractions { fraction }
import ./answers { check, millionths }
import ./tempo_maps { conducted_piece, midi_tempo }
import ./timing { expect_under, time_of }

fn main() {
  var piece = conducted_piece(1, 7200, midi_tempo)
  for n in 0..28_800 { _ = piece.add(beat(n, 4), n) }
  _ = piece.insert_bars(2)
  _ = piece.set_tempo(beat(3600), bpm(100))

  listing = time_of(() => {
    events = piece.events()
    last = events.last() else panic("the piece has notes")
    check(events.size == 28_800 and last.beat == fraction(28_815, 4), "every note is listed")
    check(millionths(last.seconds) == 3600_088_283, "the last note has the right time")
  })

  check(millionths(piece.seconds_at(beat(7100))) == 3548_259_521, "beat 7,100 has the right time")
  head = piece.start_playhead(beat(7100))
  var heard = List<(Fraction, Int)>()
  playing = time_of(() => {
    for _ in 0..1000 {
      _ = piece.step_by(
        head,
        fraction(1, 100),
        due => heard.push((due.event.beat, due.lateness.sign())),
      )
    }
  })

  check(heard == List.filled_by(81, n => (fraction(28_400 + n, 4), 0)), "81 notes come on time")
  expect_under(15s, "listing 28,800 notes", listing)
  expect_under(5s, "playing for 10 s", playing)
}
