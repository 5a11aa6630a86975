import timeline { Timeline, bar, bars_of, beat, bpm, seconds }
import timeline/fractions { fraction }
import ./helpers { Sample, empty_piece, id_of, names, place, step_by, step_to }

// 120 bpm and 4 beats to a bar, with notes N0 to N15 on beats 0 to 15, cue A at 3 s and B at 5 s.
fn scene() -> Timeline<Text> {
  var piece = empty_piece()
  for number in 0..16 { _ = piece.add(beat(number), "N{number}") }
  _ = piece.add(seconds(3), "A")
  _ = piece.add(seconds(5), "B")
  piece
}

test "a playhead is pinned as an event would be, when it starts and when it jumps" {
  (at, expected) = each(
    (beat(9, 2), "beat: beat 9/2, 9/4 s"),
    (bar(0, 1), "beat: beat -3, -3/2 s"),
    (seconds(-2), "time: beat -4, -2 s"),
  )

  var piece = scene()
  (started, jumped) = (piece.start_playhead(at), piece.start_playhead(each(beat(1), seconds(1))))
  expect piece.jump(jumped, at)
  expect place(piece, started) == expected and place(piece, jumped) == expected
}

test "tempo and meter edits leave a playhead fixed on its own scale" {
  var piece = scene()
  (music, film) = (piece.start_playhead(bar(3)), piece.start_playhead(seconds(4)))
  _ = piece.set_tempo(beat(2), bpm(60))
  piece.set_meter(bar(1), bars_of(3))
  expect place(piece, music) == "beat: beat 8, 7 s" and place(piece, film) == "time: beat 5, 4 s"

  _ = piece.remove_tempo_change(beat(2))
  expect place(piece, music) == "beat: beat 8, 4 s" and place(piece, film) == "time: beat 8, 4 s"
}

test "inserted bars carry only a beat-pinned playhead that's past their barline" {
  (at, expected) = each(
    (beat(3), "beat: beat 3, 3/2 s"),
    (beat(4), "beat: beat 4, 2 s"),
    (beat(5), "beat: beat 13, 13/2 s"),
    (seconds(3), "time: beat 6, 3 s"),
  )

  var piece = scene()
  head = piece.start_playhead(at)
  _ = piece.insert_bars(2, count: 2)
  expect place(piece, head) == expected
}

test "playheads appear in no listing, count or report" {
  var piece = scene(), plain = scene()
  _ = (piece.start_playhead(beat(7)), piece.start_playhead(seconds(4)))
  expect piece.add(beat(1), "X") == plain.add(beat(1), "X")
  expect piece.set_tempo(beat(0), bpm(60)) == plain.set_tempo(beat(0), bpm(60))
  expect piece.insert_bars(1) == plain.insert_bars(1)
  expect piece.events() == plain.events() and piece.size() == 19
}

test "a discarded playhead does nothing and says so, even after another is started" {
  var piece = scene()
  head = piece.start_playhead(beat(0))
  expect piece.discard_playhead(head) and piece.start_playhead(beat(0)) != head

  (before, to) = (copy piece, each(beat(9), beat(-9), bar(1, 9)))
  expect piece.playhead(head) is none and not piece.jump(head, to)
  expect step_to(edit piece, head, to) is none
    and step_by(edit piece, head, fraction(each(1, -1))) is none
  expect not piece.discard_playhead(head) and piece == before
}

test "a refused call changes no playhead" {
  var piece = scene()
  head = piece.start_playhead(seconds(1))
  _ = piece.move(id_of(piece, "N5"), beat(0))
  before = copy piece
  expect piece.start_playhead(bar(1, 4)) fails :outside_bar
  expect piece.jump(head, bar(1, 4)) fails :outside_bar
  expect step_to(edit piece, head, bar(1, 4)) fails :outside_bar
  expect step_to(edit piece, head, beat(1)) fails :step_backward
  expect piece.move(id_of(piece, "N9"), bar(1, 4)) fails :outside_bar
  expect piece.set_tempo(beat(-1), bpm(60)) fails :before_start
  expect piece.insert_bars(0) fails :before_start
  expect piece == before
}

test "steps deliver what's before their end, and can't go backward" {
  var piece = scene()
  head = piece.start_playhead(beat(0))
  expect step_by(edit piece, head, fraction(2)) == "N0 N1 N2 N3"
  expect step_to(edit piece, head, bar(3)) == "N4 N5 N6 A N7"
  expect step_by(edit piece, head, fraction(0)) == ""
  expect step_to(edit piece, head, seconds(3)) fails :step_backward
  expect step_by(edit piece, head, fraction(-1)) fails :step_backward
  expect place(piece, head) == "beat: beat 8, 4 s"
}

test "a slower tempo makes a cue late for the music, and a jump forgets what was delivered" {
  var piece = scene()
  head = piece.start_playhead(beat(0))
  _ = step_by(edit piece, head, fraction(4))
  _ = piece.set_tempo(beat(0), bpm(60))
  expect place(piece, head) == "beat: beat 8, 8 s"
  expect step_by(edit piece, head, fraction(1)) == "B+3 N8"
  expect piece.jump(head, seconds(5)) and place(piece, head) == "time: beat 5, 5 s"
  expect step_by(edit piece, head, fraction(1)) == "N5 B"
}

test "a slower tempo replays no note for a film" {
  var piece = scene()
  head = piece.start_playhead(seconds(0))
  _ = step_by(edit piece, head, fraction(4))
  _ = piece.set_tempo(beat(0), bpm(60))
  expect place(piece, head) == "time: beat 4, 4 s"
  expect step_to(edit piece, head, seconds(9)) == "B N8"
}

test "a faster tempo makes notes late for a film" {
  var piece = scene()
  head = piece.start_playhead(seconds(0))
  _ = step_by(edit piece, head, fraction(4))
  _ = piece.set_tempo(beat(0), bpm(240))
  expect place(piece, head) == "time: beat 16, 4 s"
  expect step_by(edit piece, head, fraction(0))
    == "N8+2 N9+7/4 N10+3/2 N11+5/4 N12+1 N13+3/4 N14+1/2 N15+1/4"
}

test "an inserted bar makes a cue late for the music, and replays no note for a film" {
  var piece = scene()
  (music, film) = (piece.start_playhead(beat(0)), piece.start_playhead(seconds(0)))
  for head in [music, film] { _ = step_by(edit piece, head, fraction(4)) }
  _ = piece.insert_bars(2)
  expect place(piece, music) == "beat: beat 12, 6 s"
  expect step_by(edit piece, music, fraction(5, 2)) == "B+1 N8 N9 N10 N11 N12"
  expect place(piece, film) == "time: beat 8, 4 s"
  expect step_by(edit piece, film, fraction(5, 2)) == "B N8"
}

test "a playhead on the barline plays the inserted bar" {
  var piece = scene()
  head = piece.start_playhead(beat(0))
  _ = step_to(edit piece, head, bar(3))
  _ = piece.insert_bars(3)
  expect place(piece, head) == "beat: beat 8, 4 s"
  expect step_by(edit piece, head, fraction(2)) == "B"
}

test "an event is owed once it has been ahead, until it's delivered or removed" {
  var piece = scene()
  head = piece.start_playhead(beat(8))
  _ = piece.add(beat(7), "X")
  y = piece.add(beat(9), "Y")
  expect piece.move(y, beat(1)) and piece.move(id_of(piece, "N2"), beat(17, 2))
  expect piece.remove(id_of(piece, "N9")) == "N9"
  expect step_by(edit piece, head, fraction(1)) == "Y+7/2 N8 N2"
  expect piece.move(id_of(piece, "N8"), beat(11))
  expect step_by(edit piece, head, fraction(1)) == "N10 B N11"
  expect step_by(edit piece, head, fraction(99)) == "N12 N13 N14 N15"
}

test "a new opening tempo doesn't repeat a click in the count-in" {
  var piece = scene()
  click = piece.add(beat(-2), "click")
  head = piece.start_playhead(seconds(-2))
  expect step_to(edit piece, head, seconds(-1, 2)) == "click"
  _ = piece.set_tempo(beat(0), bpm(480))
  expect piece.event(click)?.seconds == fraction(-1, 4)
  expect step_to(edit piece, head, seconds(0)) == ""
}

test "an event that's ahead only between two edits is owed" {
  var piece = scene()
  head = piece.start_playhead(seconds(2))
  _ = piece.set_tempo(beat(0), bpm(60))
  _ = piece.set_tempo(beat(0), bpm(120))
  first = id_of(piece, "N0")
  expect piece.move(first, seconds(2)) and piece.move(first, beat(0))
  expect step_by(edit piece, head, fraction(0)) == "N0+2 N2+1 N3+1/2"
}

test "an event that's carried behind and ahead again comes on time" {
  var piece = scene()
  head = piece.start_playhead(seconds(2))
  _ = piece.set_tempo(beat(1), bpm(480))
  _ = piece.remove_tempo_change(beat(1))
  expect step_by(edit piece, head, fraction(0)) == ""
  expect step_by(edit piece, head, fraction(1)) == "N4 N5"
}

test "a late event is forgotten if it's removed, or if the playhead jumps" {
  var piece = scene()
  head = piece.start_playhead(beat(8))
  late = id_of(piece, "N9")
  expect piece.move(late, beat(1))
  expect if each(true, false) { piece.remove(late) == "N9" } else { piece.jump(head, beat(8)) }
  expect step_by(edit piece, head, fraction(0)) == ""
}

test "a delivered event that's put back comes again only after a jump" {
  var piece = scene()
  (head, note) = (piece.start_playhead(each(beat(0), seconds(0))), id_of(piece, "N1"))
  expect step_to(edit piece, head, beat(2)) == "N0 N1" and piece.remove(note) == "N1"
  piece.put_back(note, each(beat(1), beat(2), seconds(3, 2)), "N1")
  expect piece.move(note, beat(3)) and step_to(edit piece, head, beat(4)) == "N2 N3"
  expect piece.jump(head, beat(3)) and step_to(edit piece, head, beat(4)) == "N1 N3"
}

test "an event that's put back ahead comes in its old turn, to each playhead that hasn't had it" {
  var piece = scene()
  (first, second) = (piece.start_playhead(beat(0)), piece.start_playhead(beat(0)))
  note = id_of(piece, "N1")
  expect step_to(edit piece, first, beat(2)) == "N0 N1" and piece.remove(note) == "N1"
  expect step_to(edit piece, second, beat(2)) == "N0"
  piece.put_back(note, beat(2), "N1")
  expect step_to(edit piece, first, beat(3)) == "N2"
  expect step_to(edit piece, second, beat(3)) == "N1 N2"
}

test "an event that's put back behind a playhead isn't owed until it's ahead" {
  var piece = scene()
  (head, note) = (piece.start_playhead(beat(8)), id_of(piece, "N9"))
  if each(true, false) { _ = piece.move(note, beat(1)) }  // This would have made it come late.
  _ = piece.remove(note)
  piece.put_back(note, beat(1), "N9")
  expect step_by(edit piece, head, fraction(0)) == ""
  expect piece.move(note, beat(8)) and step_to(edit piece, head, beat(9)) == "N8 N9"
}

test "with no edits, steps deliver what consecutive windows would, and nothing is late" {
  var piece = scene()
  _ = piece.set_tempo(beat(5), bpm(77))
  _ = piece.add(beat(-1), "click")
  var edge = each(beat(-1), seconds(-1, 2), bar(1), seconds(1, 3))
  head = piece.start_playhead(edge)
  for next in [beat(1), seconds(1, 2), bar(2), seconds(3), beat(22, 3), seconds(5), bar(9)] {
    window = names(piece.window(edge, next))
    expect step_to(edit piece, head, next) == window
    edge = next
  }
}

test "after a slower tempo, the caller's clock can be behind a beat-pinned playhead" {
  var piece = empty_piece()
  (music, film) = (piece.start_playhead(beat(0)), piece.start_playhead(seconds(0)))
  for head in [music, film] { _ = step_to(edit piece, head, seconds(10)) }
  _ = piece.set_tempo(beat(0), bpm(119))
  expect place(piece, music) == "beat: beat 20, 1200/119 s"
  expect step_to(edit piece, music, seconds(1001, 100)) fails :step_backward
  expect step_to(edit piece, film, seconds(1001, 100)) == ""
  expect step_by(edit piece, music, fraction(1, 100)) == ""
  expect piece.playhead(music)?.beat == fraction(120_119, 6000)
}

test "in a count-in, the tempo can be set at beat 0 and not at the playhead" {
  var piece = empty_piece()
  head = piece.start_playhead(beat(-4))
  _ = step_by(edit piece, head, fraction(1))
  expect place(piece, head) == "beat: beat -2, -1 s"
  expect piece.set_tempo(beat(-2), bpm(60)) fails :before_start
  expect place(piece, head) == "beat: beat -2, -1 s"
  _ = piece.set_tempo(beat(0), bpm(60))
  expect place(piece, head) == "beat: beat -2, -2 s"
}

test "a tempo change that's undone fires a cue from before the playhead's start" {
  var piece = empty_piece()
  _ = piece.add(seconds(3), "cue")
  head = piece.start_playhead(beat(8))
  _ = piece.set_tempo(beat(0), bpm(240))
  _ = piece.set_tempo(beat(0), bpm(120))
  expect step_by(edit piece, head, fraction(0)) == "cue+1"
  expect step_by(edit piece, head, fraction(0)) == ""
}

test "shorter bars can put the next bar number behind a playhead" {
  var piece = empty_piece()
  _ = piece.add(beat(9), "note")
  head = piece.start_playhead(beat(0))
  expect step_to(edit piece, head, bar(3)) == ""
  piece.set_meter(bar(1), bars_of(2))
  expect place(piece, head) == "beat: beat 8, 4 s"
  expect step_to(edit piece, head, bar(4)) fails :step_backward
  expect step_to(edit piece, head, bar(6)) == "note"
  expect place(piece, head) == "beat: beat 10, 5 s"
}

test "a step delivers values that can't be copied" {
  var piece = Timeline<Sample>.new(bpm(120), bars_of(4)), heard = ""
  _ = piece.add(beat(0), Sample { name: "gong" })
  head = piece.start_playhead(beat(0))
  expect piece.step_to(head, beat(1), due => heard.add(due.event.value.name)) and heard == "gong"
}
