// Checks README.md's table of safe edits in both directions: those that it allows do no harm, and
// each of the others can.

import random
import ./timeline { bars_of, beat, bpm, seconds }

// Makes an edit, and returns whether it was safe.
fn judge_and_make(edit piece: Timeline<Text>, edge: Position, change: Edit) -> Bool {
  was_safe = is_safe(piece, edge, change)
  make_edit(edit piece, change)
  was_safe
}

// Plays up to `edge`, makes the edit and plays on. Returns the ids that were delivered, and whether
// the edit was safe. One that's refused is.
fn play_across(edit piece: Timeline<Text>, edge: Position, change: Edit) -> (List<EventId>, Bool) {
  first = piece.window(seconds(-99), edge).map(event => event.id)
  was_safe = judge_and_make(edit piece, edge, change) catch _ { true }

  // If a meter edit has left the edge outside its bar, playback can't go on.
  second = piece.window(edge, seconds(99)).map(event => event.id) catch :outside_bar { [] }
  (first + second, was_safe)
}

test "a new opening tempo repeats or skips an event in the count-in" {
  (at, edge, tempo, times) = each((-2, seconds(-1, 2), 480, 2), (-1, seconds(-3, 4), 60, 0))
  var piece = Timeline<Text>.new(bpm(120), bars_of(4))
  id = piece.add(beat(at), "click")
  change = Edit.set_tempo(beat(0), bpm(tempo))
  expect play_across(edit piece, edge, change) == (List.filled(times, id), false)
}

// It has an event of each pin on every beat and just before it, so that no shift of an edge goes
// unnoticed.
fn crowded_piece() -> Timeline<Text> {
  var piece = Timeline<Text>.new(bpm(120), bars_of(2))
  _ = piece.set_tempo(beat(3), bpm(40))
  piece.set_meter(beat(4), bars_of(1))
  for number in -3..=7 {
    for at in [beat(100 * number - 1, 100), beat(number)] {
      _ = piece.add(at, "note")
      _ = piece.add(:seconds(piece.seconds_at(at)), "cue")
    }
  }

  piece
}

fn spellings(piece: Timeline<Text>, number: Int) -> List<Position> {
  at = beat(number)
  [at, :bar(piece.bar_at(at)), :seconds(piece.seconds_at(at))]
}

fn edits_at(piece: Timeline<Text>, at: Position) -> List<Edit> {
  here = piece.window(at, seconds(99)).map(event => event.id)
  [
    :add(at),
    :move(piece.events()[0].id, at),
    :move(here[here.size - 1], at),
    :move(here[0], beat(1)),
    :remove(here[0]),
    :set_tempo(at, bpm(20)),
    :set_tempo(at, bpm(480)),
    :remove_tempo_change(at),
    :set_meter(at, bars_of(1, 2)),
    :remove_meter_change(at),
    :insert_bars(piece.bar_at(at).number, 1),
  ]
}

test "windows deliver each event once across an edit exactly when it's safe" {
  original = crowded_piece()
  edge = each(spellings(original, each(-2..=6)))
  for number in -1..=5 {
    for change in spellings(original, number).flat_map(at => edits_at(original, at)) {
      var piece = copy original
      (heard, was_safe) = play_across(edit piece, edge, change)
      is_once = piece.events().all(event => heard.count(id => id == event.id) == 1)
      expect is_once == (was_safe or piece == original)
    }
  }
}

// The table's row for `put_back`, which depends on what the windows have delivered.
fn can_put_back(piece: Timeline<Text>, edge: Position, at: Position, is_delivered: Bool) -> Bool {
  piece.seconds_at(at).is_less_than(piece.seconds_at(edge)) == is_delivered
}

test "windows deliver an event once across putting it back exactly when that's safe" {
  var piece = crowded_piece()
  id = piece.add(each(beat(-1), beat(2), seconds(9)), "undone")
  (edge, at) = (each(spellings(piece, 2)), each(spellings(piece, each(1..=3))))
  if each(true, false) { _ = piece.remove(id) }  // It may be gone before the first window.

  first = piece.window(seconds(-99), edge).map(event => event.id)
  _ = piece.remove(id)
  piece.put_back(id, at, "undone")
  heard = first + piece.window(edge, seconds(99)).map(event => event.id)
  is_once = piece.events().all(event => heard.count(found => found == event.id) == 1)
  expect is_once == can_put_back(piece, edge, at, is_delivered: first.has(id))
}

// The proof is of one edit. Here several fall between each two windows.
test "playback delivers each event once through many safe edits" {
  var rng = random.new(each(0..12)), piece = crowded_piece()
  ids = piece.events().map(event => event.id)
  var edge = seconds(-99), heard = List<EventId>()
  for number in -3..=8 {
    next = spellings(piece, number)[rng.below(3)]
    heard.extend(piece.window(edge, next).map(event => event.id))
    edge = next
    for _ in 0..8 {
      _ = piece.add(seconds(98), "end")  // edits_at needs an event that's still to come.
      edits = edits_at(piece, spellings(piece, number + rng.below(5) - 1)[rng.below(3)])
      var edited = piece
      was_safe = judge_and_make(edit edited, edge, edits[rng.below(edits.size)]) catch _ { false }
      if was_safe { piece = edited }
    }

    // Each event that's gone, whether it was removed now or some windows ago, may be put back.
    _ = piece.remove(ids[rng.below(ids.size)])
    for id in ids {
      if piece.event(id) is not none { continue }
      at = spellings(piece, number + rng.below(5) - 2)[rng.below(3)]
      is_allowed = can_put_back(piece, edge, at, is_delivered: heard.has(id))
      if is_allowed { piece.put_back(id, at, "undone") }
    }
  }

  heard.extend(piece.window(edge, seconds(9999)).map(event => event.id))
  expect piece.events().all(event => heard.count(id => id == event.id) == 1)
}
