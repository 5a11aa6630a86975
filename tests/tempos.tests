import timeline { beat, bpm, seconds }
import timeline/fractions { fraction }
import ./helpers { empty_piece, names, place, step_by }

test "tempo edits that go back and forth in the map each take effect at once" {
  var piece = empty_piece()
  for (number, tempo) in [(4, 60), (8, 240), (12, 120)] {
    _ = piece.set_tempo(beat(number), bpm(tempo))
  }

  (_, cue) = (piece.add(beat(10), "N"), piece.add(seconds(6), "L"))
  head = piece.start_playhead(beat(12))

  expect piece.set_tempo(beat(0), bpm(240)).size == 2
  expect names(piece.events()) == "N L"
  expect place(piece, head) == "beat: beat 12, 6 s"

  _ = piece.set_tempo(beat(4), bpm(120))
  expect piece.seconds_at(beat(12)) == fraction(4) and piece.event(cue)?.beat == fraction(16)
  _ = piece.set_tempo(beat(0), bpm(120))
  expect place(piece, head) == "beat: beat 12, 5 s"
  _ = piece.remove_tempo_change(beat(8))
  expect place(piece, head) == "beat: beat 12, 6 s"

  expect piece.insert_bars(2).size == 2
  expect names(piece.events()) == "L N"
  expect place(piece, head) == "beat: beat 16, 8 s"
  expect step_by(edit piece, head, fraction(0)) == "L+2"
}
