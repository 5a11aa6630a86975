// Laws about listings and windows, and about the edits that are safe between two windows.

part of proved

pub fn events_lists_each_once(piece: Timeline<Text>, id: EventId) -> Bool {
  claim result

  listed = piece.events().map(event => event.id).count(found => found == id)
  listed == if piece.event(id) is none { 0 } else { 1 }
}

// Two consecutive windows, with edges on any scales, deliver an event once between them if its time
// is in their span, and otherwise not at all.
pub fn consecutive_windows_deliver_once(
  piece: Timeline<Text>,
  id: EventId,
  start: Position,
  edge: Position,
  end: Position,
) -> Bool {
  claim if succeeds { result }

  (opens, turns, closes) = (piece.seconds_at(start), piece.seconds_at(edge), piece.seconds_at(end))
  if turns.is_less_than(opens) or closes.is_less_than(turns) { return true }

  first = times_delivered(piece, id, start, edge)
  second = times_delivered(piece, id, edge, end)
  time = time_of(piece, id) else return first + second == 0
  first + second == if not time.is_less_than(opens) and time.is_less_than(closes) { 1 } else { 0 }
}

// Two windows with a safe edit between them never both deliver an event. One of them does, unless
// the event was before the first, is now past the second, or has been removed.
pub fn windows_deliver_once_across_safe_edit(
  edit piece: Timeline<Text>,
  id: EventId,
  start: Position,
  edge: Position,
  change: Edit,
  end: Position,
) -> Bool {
  claim if succeeds { result }

  (opens, turns, beat) = (piece.seconds_at(start), piece.seconds_at(edge), piece.beat_at(edge))
  was = time_of(piece, id)
  was_early = was is some(time) and time.is_less_than(opens)
  was_behind = was is some(time) and time.is_less_than(turns)
  first = times_delivered(piece, id, start, edge)

  spec earlier = piece
  if not make_if_safe(edit piece, edge, change) { return true }
  prove piece.keeps_sides(earlier, edge, beat, turns)  // No event has crossed the edge.

  (reopens, closes) = (piece.seconds_at(edge), piece.seconds_at(end))
  prove order(reopens, turns) == 0
  second = times_delivered(piece, id, edge, end)
  now = time_of(piece, id) else return first <= 1 and second == 0
  is_late = not now.is_less_than(closes)
  proof piece.keeps_side_of(earlier, edge, beat, turns, id, now)
  prove was_behind == (order(now, turns) < 0)
  prove second == if order(now, reopens) >= 0 and order(now, closes) < 0 { 1 } else { 0 }
  first + second == 1 or (first + second == 0 and (was_early or is_late))
}

// The same goes for an event that's removed and put back between two windows, so long as it comes
// back on its side of the edge.
pub fn windows_deliver_once_across_put_back(
  edit piece: Timeline<Text>,
  id: EventId,
  start: Position,
  edge: Position,
  to: Position,
  end: Position,
) -> Bool {
  claim if succeeds { result }

  (opens, turns, closes) = (piece.seconds_at(start), piece.seconds_at(edge), piece.seconds_at(end))
  was = time_of(piece, id) else return true
  first = times_delivered(piece, id, start, edge)

  _ = piece.remove(id)
  piece.put_back(id, to, "")
  now = time_of(piece, id) else return false
  if was.is_less_than(turns) != now.is_less_than(turns) { return true }

  second = times_delivered(piece, id, edge, end)
  first + second == 1
    or (first + second == 0 and (was.is_less_than(opens) or not now.is_less_than(closes)))
}

// Makes an edit if it's safe, and shows that it then carries no event across `edge`.
fn make_if_safe(edit piece: Timeline<Text>, edge: Position, change: Edit) -> Bool {
  claim if succeeds and result {
    piece.keeps_sides(old piece, edge, (old piece).beat_at(edge), (old piece).seconds_at(edge))
  }

  (beat, time) = (piece.beat_at(edge), piece.seconds_at(edge))
  if not is_safe(piece, edge, change) { return false }

  // The maps read as they did as far as here.
  until = match change {
    :set_tempo(at, _) => piece.beat_at(at)
    :insert_bars(before, count) => {
      // The claims of `insert_bars` name this length, and a proof can only use calls that returned.
      _ = fraction(count).mul(piece.meter_at(bar(before)).beats_per_bar)
      piece.beat_at(bar(before))
    }
    else => copy beat
  }

  prove order(beat, until) <= 0
  prove if change is :set_tempo(_, _) { until.top() != 0 or beat.top() >= 0 }

  spec earlier = piece
  make_edit(edit piece, change)
  proof piece.keeps_edge(earlier, edge, beat, time, until)

  // The proof is too long to find for all the edits at once.
  spec keeps_sides = piece.keeps_sides(earlier, edge, beat, time)
  prove if change is :add(_) { keeps_sides }
  prove if change is :move(_, _) { keeps_sides }
  prove if change is :remove(_) { keeps_sides }
  prove if change is :put_back(_, _) { keeps_sides }
  prove if change is :set_tempo(_, _) { keeps_sides }
  prove if change is :remove_tempo_change(_) { keeps_sides }
  prove if change is :set_meter(_, _) { keeps_sides }
  prove if change is :remove_meter_change(_) { keeps_sides }
  prove if change is :insert_bars(_, _) { keeps_sides }
  true
}

// Whether README.md's table calls an edit safe between two windows that meet at `edge`.
fn is_safe(piece: Timeline<Text>, edge: Position, change: Edit) -> Bool {
  beat = piece.beat_at(edge)
  is_counting_in = if edge is :bar(place) { place.number < 1 } else { beat.sign() < 0 }
  match change {
    :add(at) | :remove_tempo_change(at) => is_ahead(piece.beat_at(at), beat)
    :move(id, to) => {
      event = piece.event(id) else return true
      is_ahead(event.beat, beat) == is_ahead(piece.beat_at(to), beat)
    }
    :remove(_) => true

    // The event was gone during the first window, which therefore didn't deliver it.
    :put_back(_, at) => is_ahead(piece.beat_at(at), beat)
    :set_tempo(at, _) => can_set(piece.beat_at(at), beat, is_counting_in)
    :set_meter(at, _) => can_set(piece.beat_at(at), beat, is_counting_in) or edge is not :bar(_)
    :remove_meter_change(at) => is_ahead(piece.beat_at(at), beat) or edge is not :bar(_)
    :insert_bars(before, _) => is_ahead(piece.beat_at(bar(before)), beat)
  }
}

// A tempo or a meter that's set at beat 0 also reaches back through the count-in.
fn can_set(beat: Fraction, edge: Fraction, is_counting_in: Bool) -> Bool {
  is_ahead(beat, edge) and not (is_counting_in and beat.sign() == 0)
}
