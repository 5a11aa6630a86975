// The package's promises, as laws about the calls that a user makes. This file is only here for its
// proofs, and users can't import it.

import ./fractions { order }
import ./timeline { EventId, Fraction, Position, Tempo, Timeline }

pub fn beat_survives_round_trip(piece: Timeline<Text>, beat: Fraction) -> Bool {
  claim succeeds and result

  piece.beat_at(:seconds(piece.seconds_at(:beat(beat)))) == beat
}

pub fn time_survives_round_trip(piece: Timeline<Text>, time: Fraction) -> Bool {
  claim succeeds and result

  piece.seconds_at(:beat(piece.beat_at(:seconds(time)))) == time
}

// No tempo map makes the music stand still or run backward.
pub fn later_beat_has_later_time(piece: Timeline<Text>, a: Fraction, b: Fraction) -> Bool {
  claim succeeds and result

  piece.seconds_at(:beat(a)).compare(piece.seconds_at(:beat(b))) == a.compare(b)
}

// An event's position on the scale that it's pinned to, as a user reads it.
fn pinned_position(piece: Timeline<Text>, id: EventId) -> Position? {
  event = try piece.event(id)
  match event.pin {
    :beat => :beat(event.beat)
    :time => :seconds(event.seconds)
  }
}

// With no tempo, this removes the change at `at`.
pub fn tempo_edit_keeps_pin(
  edit piece: Timeline<Text>,
  at: Position,
  tempo: Tempo?,
  id: EventId,
) -> ProofOnly<Bool> {
  claim if succeeds { result }

  before = pinned_position(piece, id)
  match tempo {
    some(new_tempo) => _ = piece.set_tempo(at, new_tempo)
    none => _ = piece.remove_tempo_change(at)
  }

  after = pinned_position(piece, id)
  proof_only(identical(before, after))
}

// Two consecutive windows, with edges on any scales, deliver an event once between them if its time
// is in their span, and otherwise not at all.
pub fn consecutive_windows_deliver_once(
  piece: Timeline<Text>,
  id: EventId,
  start: Position,
  edge: Position,
  end: Position,
) -> Bool {
  claim if succeeds { result }

  (opens, turns, closes) = (piece.seconds_at(start), piece.seconds_at(edge), piece.seconds_at(end))
  if turns.is_less_than(opens) or closes.is_less_than(turns) { return true }

  first = piece.window(start, edge).map(event => event.id).count(found => found == id)
  second = piece.window(edge, end).map(event => event.id).count(found => found == id)
  time = piece.event(id)?.seconds else return first + second == 0
  prove first == if order(time, opens) >= 0 and order(time, turns) < 0 { 1 } else { 0 }
  prove second == if order(time, turns) >= 0 and order(time, closes) < 0 { 1 } else { 0 }
  first + second == if not time.is_less_than(opens) and time.is_less_than(closes) { 1 } else { 0 }
}
