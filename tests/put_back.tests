import timeline { EventId, Reordered, Timeline, bar, bars_of, beat, bpm, seconds }
import ./helpers { Sample, empty_piece, id_of, names, reading }

// 120 bpm and 4 beats to a bar, with patch change P and notes C and E on beat 4, and cue L at 2 s.
fn scene() -> Timeline<Text> {
  var piece = empty_piece()
  for name in ["P", "C", "E"] { _ = piece.add(beat(4), name) }
  _ = piece.add(seconds(2), "L")
  piece
}

fn remove(edit piece: Timeline<Text>, name: Str) -> EventId {
  id = id_of(piece, name)
  expect piece.remove(id) == name
  id
}

test "an event comes back under its old id, with its old turn" {
  var piece = scene()
  patch = remove(edit piece, "P")
  expect piece.size() == 3
  piece.put_back(patch, beat(4), "P")
  expect piece.size() == 4 and reading(piece, patch) == "P on its beat: beat 4, 2 s"
  expect names(piece.events()) == "P C E L" and piece.window(bar(2), bar(3)) == piece.events()
}

test "any event that's put straight back leaves the timeline as it was" {
  (name, at) = each(("P", beat(4)), ("C", beat(4)), ("E", beat(4)), ("L", seconds(2)))
  var piece = scene()
  id = remove(edit piece, name)
  piece.put_back(id, at, name)
  expect piece == scene()
}

test "an event that's added meanwhile gets an id of its own, and a later turn" {
  var piece = scene()
  note = remove(edit piece, "C")
  expect piece.add(beat(4), "G") != note
  piece.put_back(note, bar(2), "C")
  expect reading(piece, note) == "C on its beat: beat 4, 2 s"
  expect names(piece.events()) == "P C E L G"
}

test "an event can come back with another pin and value, and is reported like any other" {
  var piece = scene()
  note = remove(edit piece, "C")
  piece.put_back(note, seconds(3), "C sharp")
  expect reading(piece, note) == "C sharp on its time: beat 6, 3 s"
  report = piece.set_tempo(beat(0), bpm(60))
  expect names(piece.events()) == "L C sharp P E"
  expect report.has(Reordered { id: note, old_index: 3, new_index: 1 })
}

test "several events can be put back in any order, after other edits" {
  var piece = scene()
  patch = remove(edit piece, "P")
  cue = remove(edit piece, "L")
  _ = piece.set_tempo(beat(0), bpm(60))
  piece.put_back(cue, seconds(2), "L")
  piece.put_back(patch, beat(2), "P")
  expect names(piece.events()) == "P L C E"
}

test "an event can be put back after each removal, and not while it's there" {
  var piece = scene()
  note = id_of(piece, "E")
  expect piece.put_back(note, beat(0), "F") fails :still_on_timeline
  expect piece == scene()

  _ = piece.remove(note)
  piece.put_back(note, beat(4), "E")
  expect piece.put_back(note, beat(4), "E") fails :still_on_timeline
  expect piece.move(note, beat(1)) and piece.remove(note) == "E"
  piece.put_back(note, beat(4), "E")
  expect names(piece.events()) == "P C E L"
}

test "a position is refused just if adding would refuse it" {
  var piece = scene()
  note = remove(edit piece, "C")
  expect piece.put_back(note, bar(2, 4), "C") fails :outside_bar
  expect piece.size() == 3
  piece.put_back(note, beat(-1), "C")
  expect reading(piece, note) == "C on its beat: beat -1, -1/2 s"
  expect names(piece.events()) == "C P E L"
}

test "another timeline's id is refused, unless it equals one of this timeline's" {
  var piece = scene(), other = empty_piece()
  ids = List.filled_by(5, number => other.add(beat(number), "other"))
  expect piece.put_back(ids[4], beat(4), "other") fails :id_never_given
  expect piece.size() == 4 and piece == scene()

  _ = remove(edit piece, "P")
  piece.put_back(ids[0], beat(4), "other")
  expect names(piece.events()) == "other C E L"
}

test "a made-up id is refused" {
  var piece = scene()
  id = EventId(each(Int.min_value(), -1, 0, 5, Int.max_value()))
  expect piece.put_back(id, beat(4), "X") fails :id_never_given
  expect piece == scene()
}

test "a refusal says what's wrong with the id, even if the position is bad too" {
  var piece = scene(), message = ""
  (id, reason) = each(
    (id_of(piece, "P"), "it's on the timeline now"),
    (EventId(5), "this timeline never gave out its id"),
  )

  piece.put_back(id, each(beat(4), bar(2, 4)), "X") catch refusal { message = "{refusal}" }
  expect message == "the event can't be put back, since {reason}"
}

test "a value that can't be copied can be put back" {
  var piece = Timeline<Sample>.new(bpm(120), bars_of(4))
  id = piece.add(beat(0), Sample { name: "gong" })
  sample = try piece.remove(id)
  piece.put_back(id, beat(0), sample)
  expect piece.value(id)?.name == "gong"
}
