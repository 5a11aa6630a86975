// Long tempo maps for the programs in this folder.

import timeline { PlayheadId, Refusal, Tempo, Timeline, bars_of, beat, bpm }
import timeline/fractions { fraction }

pub fn empty_piece() -> Timeline<Int> { Timeline<Int>.new(bpm(120), bars_of(4)) }

pub fn slider_tempo(i: Int) -> Tempo { bpm(11_000 + (i * 7919) % 2000, 100) }

pub fn tracked_tempo(i: Int) -> Tempo { bpm(60_000 + (i * 7919) % 120_000, 1000) }

// A beat's length is a whole number of microseconds, as in MIDI.
pub fn midi_tempo(i: Int) -> Tempo {
  Tempo.new(fraction(480_000 + (i * 7919) % 40_000, 1_000_000))
}

// Has a tempo on each beat, as from tracking a recording.
pub fn tracked_piece(beats: Int) -> Timeline<Int> {
  var piece = empty_piece()
  for i in 1..=beats { _ = piece.set_tempo(beat(i), tracked_tempo(i)) }
  piece
}

// Plays one take from beat 0. After each step of half a second, it sets the next of `tempo`'s
// tempos at the playhead's own beat. They're counted from 1, through all the takes.
pub fn conduct_take(
  edit piece: Timeline<Int>,
  head: PlayheadId,
  earlier_takes: Int,
  steps: Int,
  tempo: fn(Int) -> Tempo fails Refusal,
) {
  _ = piece.jump(head, beat(0))
  for step in 1..=steps {
    _ = piece.step_by(head, fraction(1, 2), _ => {})
    at = piece.playhead(head) else panic("the playhead wasn't discarded")
    _ = piece.set_tempo(:beat(at.beat), tempo(earlier_takes * steps + step))
  }
}

// Has the tempos that were set live in some takes.
pub fn conducted_piece(
  takes: Int,
  steps: Int,
  tempo: fn(Int) -> Tempo fails Refusal,
) -> Timeline<Int> {
  var piece = empty_piece()
  head = piece.start_playhead(beat(0))
  for earlier_takes in 0..takes { conduct_take(edit piece, head, earlier_takes, steps, tempo) }
  _ = piece.discard_playhead(head)
  piece
}

// The exact numbers grow differently in each. The first has long times, the second has long beats,
// the third has both, and the last has neither.
pub type MapKind = tracked | midi | rehearsed | whole_bpm

// Each has 2,000 tempos or so, and lasts over 600 beats.
pub fn MapKind.piece(self) -> Timeline<Int> {
  match self {
    :tracked => tracked_piece(2000)
    :midi => conducted_piece(1, 2000, midi_tempo)
    :rehearsed => conducted_piece(3, 640, slider_tempo)
    :whole_bpm => {
      var piece = empty_piece()
      for i in 1..=2000 { _ = piece.set_tempo(beat(i), bpm(60 + (i * 7919) % 120)) }
      piece
    }
  }
}

// Returns a new timeline that has been given the tempos of `piece` in order.
pub fn reloaded(piece: Timeline<Int>) -> Timeline<Int> {
  var fresh = empty_piece()
  for change in piece.tempo_changes() { _ = fresh.set_tempo(:beat(change.beat), change.tempo) }
  fresh
}
