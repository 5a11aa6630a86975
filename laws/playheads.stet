// Laws about where a playhead is, after each call that can move it.

part of proved

// With a playhead that exists, this jumps it, and otherwise it starts one.
pub fn playhead_begins_where_asked(
  edit piece: Timeline<Text>,
  jumped: PlayheadId?,
  at: Position,
) -> ProofOnly<Bool> {
  claim succeeds or at is :bar(_)
  claim if succeeds { result }

  asked = asked_pin(piece, at)
  head = begin(edit piece, jumped, at)
  position = playhead_position(piece, head)
  proof_only(identical(position, some(asked)))
}

// A step is refused just if it's backward. Otherwise it goes as far as asked, and keeps its pin.
pub fn step_goes_as_far_as_asked(
  edit piece: Timeline<Text>,
  head: PlayheadId,
  duration: Fraction,
) -> ProofOnly<Bool> {
  claim result

  before = piece.playhead(head) else return proof_only(true)
  is_there = piece.step_by(head, duration, _ => {}) catch _ {
    return proof_only(duration.top() < 0)
  }

  after = piece.playhead(head) else return proof_only(false)
  proof_only(
    is_there
      and duration.top() >= 0
      and after.pin == before.pin
      and is_sum(after.seconds, before.seconds, duration)
  )
}

// With no tempo, this removes the change at `at`.
pub fn tempo_edit_keeps_playhead(
  edit piece: Timeline<Text>,
  at: Position,
  tempo: Tempo?,
  head: PlayheadId,
) -> ProofOnly<Bool> {
  claim if succeeds { result }

  before = playhead_position(piece, head)
  match tempo {
    some(new_tempo) => _ = piece.set_tempo(at, new_tempo)
    none => _ = piece.remove_tempo_change(at)
  }

  after = playhead_position(piece, head)
  proof_only(identical(before, after))
}

// A playhead that's pinned to a beat past the barline moves by the length of the new bars. Every
// other playhead stays where it's pinned.
pub fn inserted_bars_carry_only_later_playheads(
  edit piece: Timeline<Text>,
  number: Int,
  count: Size,
  head: PlayheadId,
) -> ProofOnly<Bool> {
  claim if succeeds { result }

  barline = piece.beat_at(bar(number))
  length = fraction(count).mul(piece.meter_at(bar(number)).beats_per_bar)
  before = playhead_position(piece, head)
  spec earlier = piece
  _ = piece.insert_bars(number, count)
  after = playhead_position(piece, head)

  prove (before is none) == (after is none)
  prove if before is some(:seconds(_)) { identical(before, after) }
  prove if before is some(:beat(_)) { after is some(:beat(_)) }
  prove piece.has_carried(earlier, head, barline, length)
  prove if before is some(:beat(was)) and order(barline, was) >= 0 { identical(before, after) }
  if before is some(:beat(was)) and barline.is_less_than(was) {
    return proof_only(after is some(:beat(now)) and is_sum(now, was, length))
  }

  proof_only(identical(before, after))
}
