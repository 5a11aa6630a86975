// Laws about converting, and about what an edit to the tempos or the bars does to an event.

part of proved

pub fn beat_survives_round_trip(piece: Timeline<Text>, beat: Fraction) -> Bool {
  claim succeeds and result

  piece.beat_at(:seconds(piece.seconds_at(:beat(beat)))) == beat
}

pub fn time_survives_round_trip(piece: Timeline<Text>, time: Fraction) -> Bool {
  claim succeeds and result

  piece.seconds_at(:beat(piece.beat_at(:seconds(time)))) == time
}

// No tempo map makes the music stand still or run backward.
pub fn later_beat_has_later_time(piece: Timeline<Text>, a: Fraction, b: Fraction) -> Bool {
  claim succeeds and result

  piece.seconds_at(:beat(a)).compare(piece.seconds_at(:beat(b))) == a.compare(b)
}

// Beats and times depend on the tempo map alone, and not on the edits that led to it.
pub fn same_tempos_convert_alike(
  piece: Timeline<Text>,
  other: Timeline<Text>,
  beat: Fraction,
  time: Fraction,
) -> Bool {
  claim succeeds and result

  (tempos, other_tempos) = (piece.tempo_changes(), other.tempo_changes())
  if tempos != other_tempos { return true }
  proof piece.same_tempos_read_alike(other, tempos, other_tempos)

  piece.seconds_at(:beat(beat)) == other.seconds_at(:beat(beat))
    and piece.beat_at(:seconds(time)) == other.beat_at(:seconds(time))
}

// With no tempo, this removes the change at `at`.
pub fn tempo_edit_keeps_pin(
  edit piece: Timeline<Text>,
  at: Position,
  tempo: Tempo?,
  id: EventId,
) -> ProofOnly<Bool> {
  claim if succeeds { result }

  before = pinned_position(piece, id)
  match tempo {
    some(new_tempo) => _ = piece.set_tempo(at, new_tempo)
    none => _ = piece.remove_tempo_change(at)
  }

  after = pinned_position(piece, id)
  proof_only(identical(before, after))
}

// With no meter, this removes the change at `at`.
pub fn meter_edit_moves_no_event(
  edit piece: Timeline<Text>,
  at: Position,
  meter: Meter?,
  id: EventId,
) -> ProofOnly<Bool> {
  claim if succeeds { result }

  before = place_of(piece, id)
  match meter {
    some(new_meter) => piece.set_meter(at, new_meter)
    none => _ = piece.remove_meter_change(at)
  }

  after = place_of(piece, id)
  proof_only(identical(before, after))
}

// An event that's pinned to a beat from the barline on moves by the length of the new bars. Every
// other event stays where it's pinned.
pub fn inserted_bars_move_only_later_music(
  edit piece: Timeline<Text>,
  number: Int,
  count: Size,
  id: EventId,
) -> ProofOnly<Bool> {
  claim fails == (number < 1)
  claim if succeeds { result }

  barline = piece.beat_at(bar(number))
  length = fraction(count).mul(piece.meter_at(bar(number)).beats_per_bar)
  before = pinned_position(piece, id)
  _ = piece.insert_bars(number, count)
  after = pinned_position(piece, id)

  prove (before is none) == (after is none)
  prove if before is some(:seconds(_)) { identical(before, after) }
  prove if before is some(:beat(_)) { after is some(:beat(_)) }
  prove if before is some(:beat(was)) and order(was, barline) < 0 { identical(before, after) }
  if before is some(:beat(was)) and not was.is_less_than(barline) {
    return proof_only(after is some(:beat(now)) and is_sum(now, was, length))
  }

  proof_only(identical(before, after))
}

// With no tempo, this removes the change at `at`.
pub fn tempo_edit_reports_new_order(
  edit piece: Timeline<Text>,
  at: Position,
  tempo: Tempo?,
) -> ProofOnly<Bool> {
  claim if succeeds { result }

  before = listing(piece)
  answer = match tempo {
    some(new_tempo) => some(piece.set_tempo(at, new_tempo))
    none => piece.remove_tempo_change(at)
  }

  after = listing(piece)
  proof_only(
    if answer is some(report) { is_report(report, before, after) } else { before == after }
  )
}

pub fn inserted_bars_report_new_order(
  edit piece: Timeline<Text>,
  number: Int,
  count: Size,
) -> ProofOnly<Bool> {
  claim if succeeds { result }

  before = listing(piece)
  report = piece.insert_bars(number, count)
  after = listing(piece)
  proof_only(is_report(report, before, after))
}
