import timeline { Timeline, bar, bars_of, beat, bpm, seconds }
import timeline/fractions { fraction }
import ./helpers { empty_piece, names, place, step_by }

fn tempos(piece: Timeline<Text>) -> Text {
  piece.tempo_changes().map(change => "{change.beat}: {change.tempo}").join(", ")
}

test "tempo edits that go back and forth in the map each take effect at once" {
  var piece = empty_piece()
  for (number, tempo) in [(4, 60), (8, 240), (12, 120)] {
    _ = piece.set_tempo(beat(number), bpm(tempo))
  }

  (_, cue) = (piece.add(beat(10), "N"), piece.add(seconds(6), "L"))
  head = piece.start_playhead(beat(12))

  expect piece.set_tempo(beat(0), bpm(240)).size == 2
  expect names(piece.events()) == "N L"
  expect place(piece, head) == "beat: beat 12, 6 s"

  _ = piece.set_tempo(beat(4), bpm(120))
  expect piece.seconds_at(beat(12)) == fraction(4) and piece.event(cue)?.beat == fraction(16)
  _ = piece.set_tempo(beat(0), bpm(120))
  expect place(piece, head) == "beat: beat 12, 5 s"
  _ = piece.remove_tempo_change(beat(8))
  expect place(piece, head) == "beat: beat 12, 6 s"

  expect piece.insert_bars(2).size == 2
  expect names(piece.events()) == "L N"
  expect place(piece, head) == "beat: beat 16, 8 s"
  expect step_by(edit piece, head, fraction(0)) == "L+2"
}

test "a tempo that's placed by time moves when an earlier one is set" {
  var piece = empty_piece()
  _ = piece.set_tempo(seconds(20), bpm(90))
  _ = piece.set_tempo(seconds(10), bpm(60))
  expect tempos(piece) == "0: 120 bpm, 20: 60 bpm, 40: 90 bpm"
  expect piece.seconds_at(beat(40)) == fraction(30)
  expect piece.remove_tempo_change(seconds(20)) is none
  expect piece.remove_tempo_change(seconds(30)) is not none
  expect tempos(piece) == "0: 120 bpm, 20: 60 bpm"
}

test "a change that repeats the tempo or meter in force is kept, and limits later edits" {
  var piece = empty_piece()
  _ = piece.set_tempo(beat(8), bpm(120))
  piece.set_meter(bar(3), bars_of(4))
  _ = piece.set_tempo(beat(0), bpm(60))
  expect piece.seconds_at(beat(12)) == fraction(10)

  var message = ""
  piece.set_meter(bar(1), bars_of(3)) catch refusal { message = "{refusal}" }
  expect message == "the meter change at beat 8 would be left inside a bar"
  expect piece.remove_meter_change(beat(8))
  piece.set_meter(bar(1), bars_of(3))
  expect bar(5) == :bar(piece.bar_at(beat(12)))
}

test "events that are a hair apart keep their order after an edit to a long map" {
  var piece = empty_piece()
  for i in 1..=300 {
    _ = piece.set_tempo(beat(i), bpm(60_000 + (i * 7919) % 120_000, 1000))
  }

  _ = piece.set_tempo(beat(0), bpm(100))
  time = piece.seconds_at(beat(300))
  expect time.to_float()?.to_fixed(6) == "165.724938"

  var hair = fraction(1)
  for _ in 0..100 { hair = hair.div(fraction(10)) }
  _ = piece.add(:seconds(time.add(hair)), "A")
  _ = piece.add(beat(300), "B")
  _ = piece.add(:seconds(time), "C")
  _ = piece.add(:seconds(time.sub(hair)), "D")
  expect names(piece.events()) == "D B C A"
  expect names(piece.window(beat(300), :seconds(time.add(hair)))) == "B C"
}
