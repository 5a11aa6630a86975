// Two bars of 4 at 120 bpm, which take 4 seconds, and then bars of 3 at 90 bpm.
fn song() -> Timeline {
  var piece = Timeline.new(bpm(120), bars_of(4))
  piece.set_meter(bar(3), bars_of(3))
  piece.set_tempo(seconds(4), bpm(90))
  piece
}

expect bpm(each(0, -60)) fails :tempo_not_positive
expect Tempo.new(fraction(each(0, -1))) fails :tempo_not_positive
expect bars_of(each(0, -4)) fails :meter_not_positive
expect Tempo.new(fraction(24, 37)) == bpm(185, 2)

test "a point converts from any scale to any other" {
  point = each(beat(25, 2), bar(4, 3, 2), seconds(7))
  expect song().beat_at(point) == fraction(25, 2)
  expect song().seconds_at(point) == fraction(7)
  expect "{song().bar_at(point)}" == "bar 4 + 3/2"
}

test "a count-in has the opening tempo and meter" {
  expect song().seconds_at(bar(0)) == fraction(-2)
  expect song().tempo_at(beat(-9)) == bpm(120) and song().meter_at(beat(-9)) == bars_of(4)
}

test "a tempo change stays on its beat when an earlier tempo changes" {
  var piece = song()
  piece.set_tempo(beat(0), bpm(60))
  expect piece.tempo_changes().map(change => "{change.beat}: {change.tempo}")
    == ["0: 60 bpm", "8: 90 bpm"]
  expect piece.seconds_at(bar(4)) == fraction(10)
  expect piece.set_tempo(beat(-1), bpm(60)) fails :before_start
}

test "a meter change in the middle of a bar is refused, however it's addressed" {
  var piece = song()
  expect piece.set_meter(each(beat(12), bar(3, 1), seconds(5)), bars_of(2)) fails :mid_bar(_)
  expect piece.meter_changes().map(change => "{change.beat}: {change.meter}")
    == ["0: 4 to a bar", "8: 3 to a bar"]
}

test "a long accelerando stays exact" {
  var piece = Timeline.new(bpm(60), bars_of(4))
  for step in 1..=60 { piece.set_tempo(beat(step), bpm(60 + step)) }

  // This is 60/60 + 60/61 + … + 60/119, as Python's fractions module adds it up.
  time = piece.seconds_at(beat(60))
  expect "{time}"
    == "666570569988096619053649359505991080365323556490969/15931467538770474325225183970938005896610442242960"
  expect piece.beat_at(:seconds(time)) == fraction(60)
}
