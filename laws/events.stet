// Laws about adding, moving, removing and putting back events, and about their ids.

part of proved

pub fn add_pins_only_its_event(
  edit piece: Timeline<Text>,
  at: Position,
  id: EventId,
) -> ProofOnly<Bool> {
  claim succeeds or at is :bar(_)
  claim if succeeds { result }

  (before, asked) = (pinned_position(piece, id), asked_pin(piece, at))
  is_new = piece.add(at, "") == id
  after = pinned_position(piece, id)
  proof_only(
    if is_new { before is none and identical(after, some(asked)) } else { identical(after, before) }
  )
}

pub fn move_pins_only_its_event(
  edit piece: Timeline<Text>,
  moved: EventId,
  to: Position,
  id: EventId,
) -> ProofOnly<Bool> {
  claim succeeds or to is :bar(_)
  claim if succeeds { result }

  (before, asked) = (pinned_position(piece, id), asked_pin(piece, to))
  _ = piece.move(moved, to)
  after = pinned_position(piece, id)
  proof_only(
    identical(after, if id == moved and before is not none { some(asked) } else { before })
  )
}

pub fn remove_takes_only_its_event(
  edit piece: Timeline<Text>,
  removed: EventId,
  id: EventId,
) -> ProofOnly<Bool> {
  claim result

  before = pinned_position(piece, id)
  _ = piece.remove(removed)
  after = pinned_position(piece, id)
  proof_only(if id == removed { after is none } else { identical(after, before) })
}

// The event gets the pin and the value that were given, and every other event keeps its own.
pub fn put_back_changes_only_its_event(
  edit piece: Timeline<Text>,
  returning: EventId,
  at: Position,
  value: Text,
  id: EventId,
) -> ProofOnly<Bool> {
  claim if succeeds { result }

  (before, asked) = (pinned_position(piece, id), asked_pin(piece, at))
  (place, held) = (place_of(piece, id), value_of(piece, id))
  piece.put_back(returning, at, value)
  (after, holds) = (pinned_position(piece, id), value_of(piece, id))
  if id == returning {
    return proof_only(before is none and identical(after, some(asked)) and holds == value)
  }

  now = place_of(piece, id)
  proof_only(identical(now, place) and holds == held)
}

// Removing an event and putting it straight back is never refused. The listing then has the same
// ids in the same order, and every event has the pin, beat, time and value that it had.
pub fn put_back_undoes_remove(
  edit piece: Timeline<Text>,
  removed: EventId,
  id: EventId,
) -> ProofOnly<Bool> {
  claim succeeds and result

  at = pinned_position(piece, removed) else return proof_only(true)
  (before, place, held) = (listing(piece), place_of(piece, id), value_of(piece, id))
  spec earlier = piece
  value = piece.remove(removed) else return proof_only(false)
  piece.put_back(removed, at, value)
  prove piece.has_pins_of(earlier)

  (after, now, holds) = (listing(piece), place_of(piece, id), value_of(piece, id))
  prove holds == held
  prove identical(now, place)
  proof piece.same_pins_list_alike(earlier, after, before)
  prove after == before
  proof_only(after == before and identical(now, place) and holds == held)
}

pub fn add_never_repeats_an_id(
  edit piece: Timeline<Text>,
  first: Position,
  actions: [Action],
  second: Position,
) -> Bool {
  claim if succeeds { result }

  id = add_and_go_on(edit piece, first, actions)
  piece.add(second, "") != id
}

// Whatever calls were made since an event was added, it can be put back just if it's gone.
pub fn removed_event_can_always_come_back(
  edit piece: Timeline<Text>,
  first: Position,
  actions: [Action],
  second: Position,
) -> Bool {
  claim if succeeds { result }

  id = add_and_go_on(edit piece, first, actions)
  is_gone = piece.event(id) is none
  piece.put_back(id, second, "") catch _ { return not is_gone or second is :bar(_) }
  is_gone
}

// Adds an event and then makes any calls, which may remove it and put it back.
fn add_and_go_on(edit piece: Timeline<Text>, at: Position, actions: [Action]) -> EventId {
  claim if succeeds { piece.has_given(result) } else { at is :bar(_) }

  id = piece.add(at, "")
  for action in actions {
    invariant piece.has_given(id)

    act(edit piece, action) catch _ {}
  }

  id
}
