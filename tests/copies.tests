import timeline { beat, bpm, seconds }
import timeline/fractions { fraction }
import ./helpers { empty_piece, place, step_by, step_to }

test "a copy has its own events, tempos and playheads" {
  var piece = empty_piece()
  (cue, head) = (piece.add(beat(1), "cue"), piece.start_playhead(beat(0)))
  var saved = copy piece
  _ = piece.add(beat(8), "A")
  expect step_by(edit piece, head, fraction(2)) == "cue"

  expect saved.size() == 1 and saved.event(cue)?.beat == fraction(1)
  expect place(saved, head) == "beat: beat 0, 0 s"
  expect step_to(edit saved, head, seconds(3)) == "cue"
  _ = saved.add(beat(2), "B")
  _ = saved.set_tempo(beat(0), bpm(60))

  expect piece.events().map(event => "{event.value} {event.seconds}") == ["cue 1/2", "A 4"]
  expect place(piece, head) == "beat: beat 4, 2 s"
}

test "an id from after a copy is like another timeline's" {
  var piece = empty_piece()
  _ = piece.add(beat(1), "cue")
  var saved = copy piece
  (added, head) = (piece.add(beat(8), "C"), piece.start_playhead(beat(0)))
  expect saved.event(added) is none and saved.playhead(head) is none
  expect saved.put_back(added, beat(8), "C") fails :id_never_given

  // The copy can't know that these were given out, so it takes them as its own from here on.
  expect saved.add(beat(9), "D") == added and saved.start_playhead(beat(1)) == head
  expect saved.remove(added) == "D" and piece.event(added)?.value == "C"
}
