// The calls that change a timeline, as values, so that a law can be about any of them.

part of proved

// Each call that can change where an event or a position falls.
pub type Edit =
  | add(Position)
  | move(EventId, Position)
  | remove(EventId)
  | put_back(EventId, Position)
  | set_tempo(Position, Tempo)
  | remove_tempo_change(Position)
  | set_meter(Position, Meter)
  | remove_meter_change(Position)
  | insert_bars(Int, Size)

pub type Stride = to(Position) | by(Fraction)

// Each call that can change a timeline.
pub type Action =
  | change(Edit)
  | start(Position)
  | step(PlayheadId, Stride)
  | jump(PlayheadId, Position)
  | discard(PlayheadId)

fn playhead_of(action: Action) -> PlayheadId? {
  match action {
    :step(head, _) | :jump(head, _) | :discard(head) => head
    :change(_) | :start(_) => none
  }
}

fn make_edit(edit piece: Timeline<Text>, change: Edit) {
  claim if succeeds { piece.keeps_playheads(old piece) } else { identical(piece, old piece) }
  claim every id: EventId {
    if (old piece).has_given(id) { piece.has_given(id) }
  }

  match change {
    :add(at) => _ = piece.add(at, "")
    :move(id, to) => _ = piece.move(id, to)
    :remove(id) => _ = piece.remove(id)
    :put_back(id, at) => piece.put_back(id, at, "")
    :set_tempo(at, tempo) => _ = piece.set_tempo(at, tempo)
    :remove_tempo_change(at) => _ = piece.remove_tempo_change(at)
    :set_meter(at, meter) => piece.set_meter(at, meter)
    :remove_meter_change(at) => _ = piece.remove_meter_change(at)
    :insert_bars(before, count) => _ = piece.insert_bars(before, count)
  }
}

// Makes a call, which may be refused.
fn act(edit piece: Timeline<Text>, action: Action) {
  claim every head: PlayheadId {
    every id: EventId {
      if playhead_of(action) != head { keeps_account(piece, old piece, head, id) }
    }
  }

  claim every id: EventId {
    if (old piece).has_given(id) { piece.has_given(id) }
  }

  match action {
    :change(change) => make_edit(edit piece, change)
    :start(at) => _ = piece.start_playhead(at)
    :step(other, stride) => _ = hear(edit piece, other, stride)
    :jump(other, to) => _ = piece.jump(other, to)
    :discard(other) => _ = piece.discard_playhead(other)
  }
}

// Whether a playhead remembers whether it had delivered an event in `earlier`, and is owed that
// event just if it should be.
spec fn keeps_account(
  piece: Timeline<Text>,
  earlier: Timeline<Text>,
  head: PlayheadId,
  id: EventId,
) -> Bool {
  is_delivered = earlier.remembers(head, id, is_delivered: true)
  if earlier.has_playhead(head) {
    piece.remembers(head, id, is_delivered)
      and piece.owes(head, id)
        == (piece.has_event(id)
          and not is_delivered
          and (earlier.owes(head, id) or not piece.has_passed(head, id)))
  }
}

// Starts a playhead at `at`, or jumps an old one there.
fn begin(edit piece: Timeline<Text>, jumped: PlayheadId?, at: Position) -> PlayheadId {
  claim if succeeds { piece.is_fresh(result) } else { at is :bar(_) }

  if jumped is some(head) and piece.jump(head, at) { head } else { piece.start_playhead(at) }
}

// These three step a playhead, and return the events that it delivers.
fn hear(edit piece: Timeline<Text>, head: PlayheadId, stride: Stride) -> List<EventId> {
  claim if fails or not (old piece).has_playhead(head) { identical(piece, old piece) }
  claim if succeeds and (old piece).has_playhead(head) {
    piece.has_stepped(old piece, head, result)
  }

  match stride {
    :to(end) => hear_to(edit piece, head, end)
    :by(duration) => hear_by(edit piece, head, duration)
  }
}

fn hear_to(edit piece: Timeline<Text>, head: PlayheadId, end: Position) -> List<EventId> {
  claim if fails or not (old piece).has_playhead(head) { identical(piece, old piece) }
  claim if succeeds and (old piece).has_playhead(head) {
    piece.has_stepped(old piece, head, result)
  }

  claim if succeeds and (old piece).has_playhead(head) {
    piece.has_playhead_at(head, (old piece).seconds_at(end))
  }

  var heard = List<EventId>()
  _ = piece.step_to(head, end, due => heard.push(due.event.id))
  heard
}

fn hear_by(edit piece: Timeline<Text>, head: PlayheadId, duration: Fraction) -> List<EventId> {
  claim if fails or not (old piece).has_playhead(head) { identical(piece, old piece) }
  claim if succeeds and (old piece).has_playhead(head) {
    piece.has_stepped(old piece, head, result)
  }

  var heard = List<EventId>()
  _ = piece.step_by(head, duration, due => heard.push(due.event.id))
  heard
}
