// Long tempo maps for the programs in this folder, and ways to check them.

import timeline { PlayheadId, Tempo, Timeline, bars_of, beat, bpm }
import timeline/fractions { Fraction, fraction }

pub fn empty_piece() -> Timeline<Int> { Timeline<Int>.new(bpm(120), bars_of(4)) }

pub fn slider_tempo(i: Int) -> Tempo { bpm(11_000 + (i * 7919) % 2000, 100) }

pub fn tracked_tempo(i: Int) -> Tempo { bpm(60_000 + (i * 7919) % 120_000, 1000) }

// Has a tempo on each beat, as from tracking a recording.
pub fn tracked_piece(beats: Int) -> Timeline<Int> {
  var piece = empty_piece()
  for i in 1..=beats { _ = piece.set_tempo(beat(i), tracked_tempo(i)) }
  piece
}

// Steps half a second, and sets the tempo at the playhead's own beat.
pub fn conduct(edit piece: Timeline<Int>, head: PlayheadId, tempo: Tempo) {
  _ = piece.step_by(head, fraction(1, 2), _ => {})
  at = piece.playhead(head) else panic("the playhead wasn't discarded")
  _ = piece.set_tempo(:beat(at.beat), tempo)
}

// Returns a new timeline that has been given the tempos of `piece` in order.
pub fn reloaded(piece: Timeline<Int>) -> Timeline<Int> {
  var fresh = empty_piece()
  for change in piece.tempo_changes() { _ = fresh.set_tempo(:beat(change.beat), change.tempo) }
  fresh
}

// Rounds to the nearest millionth.
pub fn millionths(number: Fraction) -> Int? {
  number.mul(fraction(1_000_000)).add(fraction(1, 2)).floor().to_int()
}

pub fn check(is_true: Bool, what: Str) {
  if not is_true { panic("it isn't true that {what}") }
}
