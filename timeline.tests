import ./tests/helpers { empty_piece, names, reading }

// Two bars of 4 at 120 bpm, which take 4 seconds, and then bars of 3 at 90 bpm.
fn song() -> Timeline<Text> {
  var piece = empty_piece()
  piece.set_meter(bar(3), bars_of(3))
  _ = piece.set_tempo(seconds(4), bpm(90))
  piece
}

expect bpm(each(0, -60)) fails :tempo_not_positive
expect Tempo.new(fraction(each(0, -1))) fails :tempo_not_positive
expect bars_of(each(0, -4)) fails :meter_not_positive
expect Tempo.new(fraction(24, 37)) == bpm(185, 2)
expect "{beat(9, 2)}, {bar(3, 1, 2)}, {seconds(5, 2)}" == "beat 9/2, bar 3 + 1/2, 5/2 s"

test "a point converts from any scale to any other" {
  point = each(beat(25, 2), bar(4, 3, 2), seconds(7))
  expect song().beat_at(point) == fraction(25, 2)
  expect song().seconds_at(point) == fraction(7)
  expect "{song().bar_at(point)}" == "bar 4 + 3/2"
}

test "a count-in has the opening tempo and meter" {
  expect song().seconds_at(bar(0)) == fraction(-2)
  expect song().tempo_at(beat(-9)) == bpm(120) and song().meter_at(beat(-9)) == bars_of(4)
}

test "a tempo change stays on its beat when an earlier tempo changes" {
  var piece = song()
  _ = piece.set_tempo(beat(0), bpm(60))
  expect piece.tempo_changes().map(change => "{change.beat}: {change.tempo}")
    == ["0: 60 bpm", "8: 90 bpm"]
  expect piece.seconds_at(bar(4)) == fraction(10)
  expect piece.set_tempo(beat(-1), bpm(60)) fails :before_start
}

test "a meter change in the middle of a bar is refused, however it's addressed" {
  var piece = song()
  expect piece.set_meter(each(beat(12), bar(3, 1), seconds(5)), bars_of(2)) fails :mid_bar(_)
  expect piece.meter_changes().map(change => "{change.beat}: {change.meter}")
    == ["0: 4 to a bar", "8: 3 to a bar"]
}

// The model in tests/ can only edit the maps on half beats.
test "a tempo change can be set and removed at a time that's on no simple beat" {
  var piece = song()
  _ = piece.set_tempo(seconds(1, 7), bpm(60))
  expect piece.tempo_changes()[1].beat == fraction(2, 7)
  expect piece.seconds_at(beat(1)) == fraction(6, 7)
  expect piece.remove_tempo_change(seconds(1, 7)) is not none and piece == song()
}

test "every call that takes a position refuses an offset that's outside its bar" {
  var piece = song()
  id = piece.add(beat(0), "chord")
  (before, outside) = (copy piece, each(bar(3, 3), bar(2, -1), bar(0, 4)))
  expect piece.beat_at(outside) fails :outside_bar
  expect piece.bar_at(outside) fails :outside_bar
  expect piece.seconds_at(outside) fails :outside_bar
  expect piece.tempo_at(outside) fails :outside_bar
  expect piece.meter_at(outside) fails :outside_bar
  expect piece.window(outside, bar(9)) fails :outside_bar
  expect piece.window(bar(-9), outside) fails :outside_bar
  expect piece.add(outside, "other") fails :outside_bar
  expect piece.move(id, outside) fails :outside_bar
  expect piece.set_tempo(outside, bpm(60)) fails :outside_bar
  expect piece.remove_tempo_change(outside) fails :outside_bar
  expect piece.set_meter(outside, bars_of(2)) fails :outside_bar
  expect piece.remove_meter_change(outside) fails :outside_bar
  expect piece == before
}

test "a refusal names the beat of the meter change that's in the way" {
  var piece = song()
  var message = ""
  piece.set_meter(bar(1), bars_of(3)) catch refusal { message = "{refusal}" }
  expect message == "the meter change at beat 8 would be left inside a bar"
}

test "a long accelerando stays exact" {
  var piece = Timeline<Text>.new(bpm(60), bars_of(4))
  for step in 1..=60 { _ = piece.set_tempo(beat(step), bpm(60 + step)) }

  // This is 60/60 + 60/61 + … + 60/119, as Python's fractions module adds it up.
  time = piece.seconds_at(beat(60))
  expect "{time}"
    == "666570569988096619053649359505991080365323556490969/15931467538770474325225183970938005896610442242960"
  expect piece.beat_at(:seconds(time)) == fraction(60)
}

test "a tempo change leaves each event fixed on its own scale" {
  var piece = song()
  (chord, flash) = (piece.add(bar(2), "chord"), piece.add(seconds(2), "flash"))
  _ = piece.set_tempo(beat(0), bpm(80))
  expect reading(piece, chord) == "chord on its beat: beat 4, 3 s"
  expect reading(piece, flash) == "flash on its time: beat 8/3, 2 s"
}

test "a meter change moves barlines and not events" {
  var piece = song()
  chord = piece.add(bar(2), "chord")
  piece.set_meter(bar(1), bars_of(2))
  expect reading(piece, chord) == "chord on its beat: beat 4, 2 s"
  expect piece.bar_at(beat(4)).number == 3
}

test "events on an edge are in the later window, in the order that they were added" {
  var piece = song()
  for (at, name) in [
    (beat(5), "e"),
    (beat(4), "b"),
    (seconds(2), "c"),
    (bar(2), "d"),
    (seconds(0), "a"),
  ] {
    _ = piece.add(at, name)
  }

  edges = [beat(4), bar(2), seconds(2)]
  expect names(piece.window(beat(0), each(edges))) == "a"
  expect names(piece.window(each(edges), seconds(9))) == "b c d e"
  expect names(piece.events()) == "a b c d e" and piece.window(bar(9), bar(1)).is_empty()
}

test "an event can be edited, pinned to the other scale and removed" {
  var piece = song()
  id = piece.add(beat(4), "chord")
  if edit piece.value(id) is some(name) { name.add("!") }
  expect piece.move(id, seconds(3)) and reading(piece, id) == "chord! on its time: beat 6, 3 s"
  expect piece.move(id, bar(3, 3)) fails :outside_bar
  expect names(piece.events()) == "chord!" and piece.remove(id) == "chord!"

  expect piece.add(beat(4), "other") != id
  expect piece.remove(id) is none and not piece.move(id, beat(0)) and piece.event(id) is none
  expect piece.size() == 1
}

// A cue at 5/2 seconds, among notes at 0, 2, 4 and 6.
fn scored_scene() -> Timeline<Text> {
  var piece = song()
  _ = piece.add(seconds(5, 2), "cue")
  for index, name in ["a", "b", "c", "d"] { _ = piece.add(bar(index + 1), name) }
  piece
}

fn summary(piece: Timeline<Text>, report: [Reordered]) -> Text {
  report.map(moved => "{piece.values[moved.id]} {moved.old_index}>{moved.new_index}").join(", ")
}

test "a tempo edit reports the events that changed order" {
  var piece = scored_scene()
  faster = piece.set_tempo(beat(0), bpm(240))
  expect summary(piece, faster) == "c 3>2, cue 2>3"
  slower = piece.set_tempo(beat(1), bpm(30))
  expect summary(piece, slower) == "cue 3>1, b 1>2, c 2>3"
  restored = try piece.remove_tempo_change(beat(1))
  expect summary(piece, restored) == "b 2>1, c 3>2, cue 1>3"
  expect piece.remove_tempo_change(beat(each(0, 1))) is none
}

test "events that move without passing another aren't reported" {
  var piece = scored_scene()
  expect piece.set_tempo(beat(0), bpm(100)).is_empty()
}

test "a new tie is reported only if it changes the listing" {
  var piece = scored_scene()
  expect piece.set_tempo(beat(0), bpm(192)).is_empty()  // c meets the cue, which was added first.
  report = piece.set_tempo(beat(0), bpm(96))            // Now b meets it.
  expect summary(piece, report) == "cue 2>1, b 1>2"
}

test "inserted bars carry the later music past a timed cue" {
  var piece = scored_scene()
  report = piece.insert_bars(2, count: 2)
  expect summary(piece, report) == "cue 2>1, b 1>2"
  expect "{piece.events().map(event => event.seconds)}" == "[0, 5/2, 6, 8, 10]"
  expect piece.tempo_changes()[1].beat == fraction(16)
  expect piece.meter_changes()[1].beat == fraction(16)
}

test "inserted bars are like the bar that they come before" {
  var piece = scored_scene()
  expect piece.insert_bars(3).is_empty()
  expect piece.meter_at(bar(3)) == bars_of(3) and piece.tempo_at(bar(3)) == bpm(90)
  expect "{piece.events().map(event => event.beat)}" == "[0, 4, 5, 11, 14]"
}

test "bars can be inserted before bar 1, and not in the count-in" {
  var piece = scored_scene()
  expect piece.insert_bars(0) fails :before_start
  expect piece.insert_bars(1, count: 0).is_empty() and piece == scored_scene()
  _ = piece.insert_bars(1, count: 2)
  expect names(piece.events()) == "cue a b c d"
}

test "playback delivers each event once while the tempo is changed at the playhead" {
  var piece = scored_scene(), heard = List<Text>()
  for frame in 0..40 {
    (now, next) = (seconds(frame, 4), seconds(frame + 1, 4))
    _ = piece.set_tempo(now, bpm(60 + frame * 37 % 120))
    for event in piece.window(now, next) { heard.push(event.value) }
  }

  expect heard.sorted() == ["a", "b", "c", "cue", "d"] and heard.join(" ") == names(piece.events())
}
