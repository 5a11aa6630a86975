import timeline { PlayheadId, Timeline, bar, bars_of, beat, bpm, seconds }

// 120 bpm and 4 beats to a bar, with notes N0 to N15 on beats 0 to 15, cue A at 3 s and B at 5 s.
fn scene() -> Timeline<Text> {
  var piece = Timeline<Text>.new(bpm(120), bars_of(4))
  for number in 0..16 { _ = piece.add(beat(number), "N{number}") }
  _ = piece.add(seconds(3), "A")
  _ = piece.add(seconds(5), "B")
  piece
}

fn place(piece: Timeline<Text>, id: PlayheadId) -> Text? {
  at = try piece.playhead(id)
  "{at.pin}: beat {at.beat}, {at.seconds} s"
}

test "a playhead is pinned as an event would be, when it starts and when it jumps" {
  (at, expected) = each(
    (beat(9, 2), "beat: beat 9/2, 9/4 s"),
    (bar(0, 1), "beat: beat -3, -3/2 s"),
    (seconds(-2), "time: beat -4, -2 s"),
  )

  var piece = scene()
  (started, jumped) = (piece.start_playhead(at), piece.start_playhead(each(beat(1), seconds(1))))
  expect piece.jump(jumped, at)
  expect place(piece, started) == expected and place(piece, jumped) == expected
}

test "tempo and meter edits leave a playhead fixed on its own scale" {
  var piece = scene()
  (music, film) = (piece.start_playhead(bar(3)), piece.start_playhead(seconds(4)))
  _ = piece.set_tempo(beat(2), bpm(60))
  piece.set_meter(bar(1), bars_of(3))
  expect place(piece, music) == "beat: beat 8, 7 s" and place(piece, film) == "time: beat 5, 4 s"

  _ = piece.remove_tempo_change(beat(2))
  expect place(piece, music) == "beat: beat 8, 4 s" and place(piece, film) == "time: beat 8, 4 s"
}

test "inserted bars carry only a beat-pinned playhead that's past their barline" {
  (at, expected) = each(
    (beat(3), "beat: beat 3, 3/2 s"),
    (beat(4), "beat: beat 4, 2 s"),
    (beat(5), "beat: beat 13, 13/2 s"),
    (seconds(3), "time: beat 6, 3 s"),
  )

  var piece = scene()
  head = piece.start_playhead(at)
  _ = piece.insert_bars(2, count: 2)
  expect place(piece, head) == expected
}

test "playheads appear in no listing, count or report" {
  var piece = scene(), plain = scene()
  _ = (piece.start_playhead(beat(7)), piece.start_playhead(seconds(4)))
  expect piece.add(beat(1), "X") == plain.add(beat(1), "X")
  expect piece.set_tempo(beat(0), bpm(60)) == plain.set_tempo(beat(0), bpm(60))
  expect piece.insert_bars(1) == plain.insert_bars(1)
  expect piece.events() == plain.events() and piece.size() == 19
}

test "a discarded playhead does nothing and says so, even after another is started" {
  var piece = scene()
  head = piece.start_playhead(beat(0))
  expect piece.discard_playhead(head) and piece.start_playhead(beat(0)) != head

  (before, to) = (copy piece, each(beat(9), beat(-9), bar(1, 9)))
  expect piece.playhead(head) is none and not piece.jump(head, to)
  expect not piece.discard_playhead(head) and piece == before
}

test "a refused call changes no playhead" {
  var piece = scene()
  head = piece.start_playhead(seconds(1))
  before = copy piece
  expect piece.start_playhead(bar(1, 4)) fails :outside_bar
  expect piece.jump(head, bar(1, 4)) fails :outside_bar
  expect piece.set_tempo(beat(-1), bpm(60)) fails :before_start
  expect piece.insert_bars(0) fails :before_start
  expect piece == before
}
