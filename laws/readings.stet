// What the laws read from a timeline, by the calls that a user would make.

part of proved

// An event's position on the scale that it's pinned to, as a user reads it.
fn pinned_position(piece: Timeline<Text>, id: EventId) -> Position? {
  event = try piece.event(id)
  match event.pin {
    :beat => :beat(event.beat)
    :time => :seconds(event.seconds)
  }
}

// An event's pin, beat and time.
fn place_of(piece: Timeline<Text>, id: EventId) -> (Pin, Fraction, Fraction)? {
  event = try piece.event(id)
  (event.pin, event.beat, event.seconds)
}

fn time_of(piece: Timeline<Text>, id: EventId) -> Fraction? { piece.event(id)?.seconds }

fn value_of(piece: Timeline<Text>, id: EventId) -> Text? { piece.event(id)?.value }

// The pin that a caller asks for by giving `at`.
fn asked_pin(piece: Timeline<Text>, at: Position) -> Position {
  if at is :seconds(_) { at } else { :beat(piece.beat_at(at)) }
}

fn listing(piece: Timeline<Text>) -> List<EventId> {
  claim piece.has_times(result)

  piece.events().map(event => event.id)
}

// A window delivers an event once if its time is inside, and otherwise not at all.
fn times_delivered(piece: Timeline<Text>, id: EventId, start: Position, end: Position) -> Int {
  claim if succeeds {
    is_inside = time_of(piece, id) is some(time)
      and order(time, piece.seconds_at(start)) >= 0
      and order(time, piece.seconds_at(end)) < 0
    result == Int(is_inside)
  }

  // A claim can only rely on calls that have returned.
  _ = (time_of(piece, id), piece.seconds_at(start), piece.seconds_at(end))
  ids = piece.window(start, end).map(event => event.id)
  count = ids.count(found => found == id)
  prove count == ids.count_of(id)
  count
}

// A playhead's position on the scale that it's pinned to, as a user reads it.
fn playhead_position(piece: Timeline<Text>, head: PlayheadId) -> Position? {
  at = try piece.playhead(head)
  match at.pin {
    :beat => :beat(at.beat)
    :time => :seconds(at.seconds)
  }
}

// Whether an event exists and is at or after a playhead, as a user reads them.
fn is_to_come(piece: Timeline<Text>, head: PlayheadId, id: EventId) -> Bool {
  claim result
    == (piece.has_playhead(head) and piece.has_event(id) and not piece.has_passed(head, id))

  at = piece.playhead(head) else return false
  piece.event(id) is some(event) and is_ahead(event.seconds, at.seconds)
}

fn is_ahead(beat: Fraction, edge: Fraction) -> Bool { not beat.is_less_than(edge) }
