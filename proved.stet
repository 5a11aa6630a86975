// The package's promises, as laws about the calls that a user makes. This file is only here for its
// proofs, and users can't import it.

// This proves that no call in the package breaks a `require`, such as those on signs and on
// repeated events. It covers every module from here. In timeline.stet, each importer would prove it
// again.
must only panic explicitly

import ./fractions { fraction, is_sum, order }
import ./src/reordering { is_report }
import ./timeline { EventId, Fraction, Meter, Pin, PlayheadId, Position, Tempo, Timeline, bar }

pub fn beat_survives_round_trip(piece: Timeline<Text>, beat: Fraction) -> Bool {
  claim succeeds and result

  piece.beat_at(:seconds(piece.seconds_at(:beat(beat)))) == beat
}

pub fn time_survives_round_trip(piece: Timeline<Text>, time: Fraction) -> Bool {
  claim succeeds and result

  piece.seconds_at(:beat(piece.beat_at(:seconds(time)))) == time
}

// No tempo map makes the music stand still or run backward.
pub fn later_beat_has_later_time(piece: Timeline<Text>, a: Fraction, b: Fraction) -> Bool {
  claim succeeds and result

  piece.seconds_at(:beat(a)).compare(piece.seconds_at(:beat(b))) == a.compare(b)
}

// An event's position on the scale that it's pinned to, as a user reads it.
fn pinned_position(piece: Timeline<Text>, id: EventId) -> Position? {
  event = try piece.event(id)
  match event.pin {
    :beat => :beat(event.beat)
    :time => :seconds(event.seconds)
  }
}

// With no tempo, this removes the change at `at`.
pub fn tempo_edit_keeps_pin(
  edit piece: Timeline<Text>,
  at: Position,
  tempo: Tempo?,
  id: EventId,
) -> ProofOnly<Bool> {
  claim if succeeds { result }

  before = pinned_position(piece, id)
  match tempo {
    some(new_tempo) => _ = piece.set_tempo(at, new_tempo)
    none => _ = piece.remove_tempo_change(at)
  }

  after = pinned_position(piece, id)
  proof_only(identical(before, after))
}

// An event's pin, beat and time.
fn place_of(piece: Timeline<Text>, id: EventId) -> (Pin, Fraction, Fraction)? {
  event = try piece.event(id)
  (event.pin, event.beat, event.seconds)
}

fn value_of(piece: Timeline<Text>, id: EventId) -> Text? { piece.event(id)?.value }

// With no meter, this removes the change at `at`.
pub fn meter_edit_moves_no_event(
  edit piece: Timeline<Text>,
  at: Position,
  meter: Meter?,
  id: EventId,
) -> ProofOnly<Bool> {
  claim if succeeds { result }

  before = place_of(piece, id)
  match meter {
    some(new_meter) => piece.set_meter(at, new_meter)
    none => _ = piece.remove_meter_change(at)
  }

  after = place_of(piece, id)
  proof_only(identical(before, after))
}

// An event that's pinned to a beat from the barline on moves by the length of the new bars. Every
// other event stays where it's pinned.
pub fn inserted_bars_move_only_later_music(
  edit piece: Timeline<Text>,
  number: Int,
  count: Size,
  id: EventId,
) -> ProofOnly<Bool> {
  claim fails == (number < 1)
  claim if succeeds { result }

  barline = piece.beat_at(bar(number))
  length = fraction(count).mul(piece.meter_at(bar(number)).beats_per_bar)
  before = pinned_position(piece, id)
  _ = piece.insert_bars(number, count)
  after = pinned_position(piece, id)

  prove (before is none) == (after is none)
  prove if before is some(:seconds(_)) { identical(before, after) }
  prove if before is some(:beat(_)) { after is some(:beat(_)) }
  prove if before is some(:beat(was)) and order(was, barline) < 0 { identical(before, after) }
  if before is some(:beat(was)) and not was.is_less_than(barline) {
    return proof_only(after is some(:beat(now)) and is_sum(now, was, length))
  }

  proof_only(identical(before, after))
}

// The pin that a caller asks for by giving `at`.
fn asked_pin(piece: Timeline<Text>, at: Position) -> Position {
  if at is :seconds(_) { at } else { :beat(piece.beat_at(at)) }
}

pub fn add_pins_only_its_event(
  edit piece: Timeline<Text>,
  at: Position,
  id: EventId,
) -> ProofOnly<Bool> {
  claim succeeds or at is :bar(_)
  claim if succeeds { result }

  (before, asked) = (pinned_position(piece, id), asked_pin(piece, at))
  is_new = piece.add(at, "") == id
  after = pinned_position(piece, id)
  proof_only(
    if is_new { before is none and identical(after, some(asked)) } else { identical(after, before) }
  )
}

pub fn move_pins_only_its_event(
  edit piece: Timeline<Text>,
  moved: EventId,
  to: Position,
  id: EventId,
) -> ProofOnly<Bool> {
  claim succeeds or to is :bar(_)
  claim if succeeds { result }

  (before, asked) = (pinned_position(piece, id), asked_pin(piece, to))
  _ = piece.move(moved, to)
  after = pinned_position(piece, id)
  proof_only(
    identical(after, if id == moved and before is not none { some(asked) } else { before })
  )
}

pub fn remove_takes_only_its_event(
  edit piece: Timeline<Text>,
  removed: EventId,
  id: EventId,
) -> ProofOnly<Bool> {
  claim result

  before = pinned_position(piece, id)
  _ = piece.remove(removed)
  after = pinned_position(piece, id)
  proof_only(if id == removed { after is none } else { identical(after, before) })
}

// The event gets the pin and the value that were given, and every other event keeps its own.
pub fn put_back_changes_only_its_event(
  edit piece: Timeline<Text>,
  returning: EventId,
  at: Position,
  value: Text,
  id: EventId,
) -> ProofOnly<Bool> {
  claim if succeeds { result }

  (before, asked) = (pinned_position(piece, id), asked_pin(piece, at))
  (place, held) = (place_of(piece, id), value_of(piece, id))
  piece.put_back(returning, at, value)
  (after, holds) = (pinned_position(piece, id), value_of(piece, id))
  if id == returning {
    return proof_only(before is none and identical(after, some(asked)) and holds == value)
  }

  now = place_of(piece, id)
  proof_only(identical(now, place) and holds == held)
}

pub fn events_lists_each_once(piece: Timeline<Text>, id: EventId) -> Bool {
  claim result

  listed = piece.events().map(event => event.id).count(found => found == id)
  listed == if piece.event(id) is none { 0 } else { 1 }
}

fn time_of(piece: Timeline<Text>, id: EventId) -> Fraction? { piece.event(id)?.seconds }

// A window delivers an event once if its time is inside, and otherwise not at all.
fn times_delivered(piece: Timeline<Text>, id: EventId, start: Position, end: Position) -> Int {
  claim if succeeds {
    is_inside = time_of(piece, id) is some(time)
      and order(time, piece.seconds_at(start)) >= 0
      and order(time, piece.seconds_at(end)) < 0
    result == Int(is_inside)
  }

  // A claim can only rely on calls that have returned.
  _ = (time_of(piece, id), piece.seconds_at(start), piece.seconds_at(end))
  ids = piece.window(start, end).map(event => event.id)
  count = ids.count(found => found == id)
  prove count == ids.count_of(id)
  count
}

// Two consecutive windows, with edges on any scales, deliver an event once between them if its time
// is in their span, and otherwise not at all.
pub fn consecutive_windows_deliver_once(
  piece: Timeline<Text>,
  id: EventId,
  start: Position,
  edge: Position,
  end: Position,
) -> Bool {
  claim if succeeds { result }

  (opens, turns, closes) = (piece.seconds_at(start), piece.seconds_at(edge), piece.seconds_at(end))
  if turns.is_less_than(opens) or closes.is_less_than(turns) { return true }

  first = times_delivered(piece, id, start, edge)
  second = times_delivered(piece, id, edge, end)
  time = time_of(piece, id) else return first + second == 0
  first + second == if not time.is_less_than(opens) and time.is_less_than(closes) { 1 } else { 0 }
}

// A playhead's position on the scale that it's pinned to, as a user reads it.
fn playhead_position(piece: Timeline<Text>, head: PlayheadId) -> Position? {
  at = try piece.playhead(head)
  match at.pin {
    :beat => :beat(at.beat)
    :time => :seconds(at.seconds)
  }
}

// With no tempo, this removes the change at `at`.
pub fn tempo_edit_keeps_playhead(
  edit piece: Timeline<Text>,
  at: Position,
  tempo: Tempo?,
  head: PlayheadId,
) -> ProofOnly<Bool> {
  claim if succeeds { result }

  before = playhead_position(piece, head)
  match tempo {
    some(new_tempo) => _ = piece.set_tempo(at, new_tempo)
    none => _ = piece.remove_tempo_change(at)
  }

  after = playhead_position(piece, head)
  proof_only(identical(before, after))
}

fn listing(piece: Timeline<Text>) -> List<EventId> {
  claim piece.has_times(result)

  piece.events().map(event => event.id)
}

// Beats and times depend on the tempo map alone, and not on the edits that led to it.
pub fn same_tempos_convert_alike(
  piece: Timeline<Text>,
  other: Timeline<Text>,
  beat: Fraction,
  time: Fraction,
) -> Bool {
  claim succeeds and result

  (tempos, other_tempos) = (piece.tempo_changes(), other.tempo_changes())
  if tempos != other_tempos { return true }
  proof piece.same_tempos_read_alike(other, tempos, other_tempos)

  piece.seconds_at(:beat(beat)) == other.seconds_at(:beat(beat))
    and piece.beat_at(:seconds(time)) == other.beat_at(:seconds(time))
}

// Removing an event and putting it straight back is never refused. The listing then has the same
// ids in the same order, and every event has the pin, beat, time and value that it had.
pub fn put_back_undoes_remove(
  edit piece: Timeline<Text>,
  removed: EventId,
  id: EventId,
) -> ProofOnly<Bool> {
  claim succeeds and result

  at = pinned_position(piece, removed) else return proof_only(true)
  (before, place, held) = (listing(piece), place_of(piece, id), value_of(piece, id))
  spec earlier = piece
  value = piece.remove(removed) else return proof_only(false)
  piece.put_back(removed, at, value)
  prove piece.has_pins_of(earlier)

  (after, now, holds) = (listing(piece), place_of(piece, id), value_of(piece, id))
  proof piece.same_pins_list_alike(earlier, after, before)
  proof_only(after == before and identical(now, place) and holds == held)
}

// With no tempo, this removes the change at `at`.
pub fn tempo_edit_reports_new_order(
  edit piece: Timeline<Text>,
  at: Position,
  tempo: Tempo?,
) -> ProofOnly<Bool> {
  claim if succeeds { result }

  before = listing(piece)
  answer = match tempo {
    some(new_tempo) => some(piece.set_tempo(at, new_tempo))
    none => piece.remove_tempo_change(at)
  }

  after = listing(piece)
  proof_only(
    if answer is some(report) { is_report(report, before, after) } else { before == after }
  )
}

pub fn inserted_bars_report_new_order(
  edit piece: Timeline<Text>,
  number: Int,
  count: Size,
) -> ProofOnly<Bool> {
  claim if succeeds { result }

  before = listing(piece)
  report = piece.insert_bars(number, count)
  after = listing(piece)
  proof_only(is_report(report, before, after))
}

// Each call that can change where an event or a position falls.
pub type Edit =
  | add(Position)
  | move(EventId, Position)
  | remove(EventId)
  | put_back(EventId, Position)
  | set_tempo(Position, Tempo)
  | remove_tempo_change(Position)
  | set_meter(Position, Meter)
  | remove_meter_change(Position)
  | insert_bars(Int, Size)

// Makes an edit between two windows that meet at `edge`, and returns whether it's one that
// README.md's table calls safe.
fn apply(edit piece: Timeline<Text>, edge: Position, change: Edit) -> Bool {
  claim if succeeds and result {
    piece.keeps_sides(old piece, edge, (old piece).beat_at(edge), (old piece).seconds_at(edge))
  }

  (beat, time) = (piece.beat_at(edge), piece.seconds_at(edge))
  is_counting_in = if edge is :bar(place) { place.number < 1 } else { beat.sign() < 0 }
  spec earlier = piece
  match change {
    :add(at) => {
      is_safe = is_ahead(piece.beat_at(at), beat)
      _ = piece.add(at, "")
      is_safe
    }
    :move(id, to) => {
      event = piece.event(id) else return true
      is_safe = is_ahead(event.beat, beat) == is_ahead(piece.beat_at(to), beat)
      _ = piece.move(id, to)
      is_safe
    }
    :remove(id) => {
      _ = piece.remove(id)
      proof piece.keeps_edge(earlier, edge, beat, time, beat)
      prove piece.keeps_sides(earlier, edge, beat, time)
      true
    }
    :put_back(id, at) => {
      // The event was gone during the first window, which therefore didn't deliver it.
      is_safe = is_ahead(piece.beat_at(at), beat)
      piece.put_back(id, at, "")
      is_safe
    }
    :set_tempo(at, tempo) => {
      start = piece.beat_at(at)
      is_safe = can_set(start, beat, is_counting_in)
      _ = piece.set_tempo(at, tempo)

      // So the edge is in the part of the tempo map that hasn't changed.
      prove if is_safe {
        order(beat, start) <= 0 and (start.top() > 0 or beat.top() >= 0)
      }

      is_safe
    }
    :remove_tempo_change(at) => {
      is_safe = is_ahead(piece.beat_at(at), beat)
      _ = piece.remove_tempo_change(at)
      is_safe
    }
    :set_meter(at, meter) => {
      is_safe = can_set(piece.beat_at(at), beat, is_counting_in) or edge is not :bar(_)
      piece.set_meter(at, meter)
      is_safe
    }
    :remove_meter_change(at) => {
      is_safe = is_ahead(piece.beat_at(at), beat) or edge is not :bar(_)
      _ = piece.remove_meter_change(at)
      is_safe
    }
    :insert_bars(before, count) => {
      start = piece.beat_at(bar(before))
      is_safe = is_ahead(start, beat)

      // The claims of `insert_bars` name this length, and a proof can only use calls that returned.
      _ = fraction(count).mul(piece.meter_at(bar(before)).beats_per_bar)
      _ = piece.insert_bars(before, count)
      proof piece.keeps_edge(earlier, edge, beat, time, start)
      is_safe
    }
  }
}

fn is_ahead(beat: Fraction, edge: Fraction) -> Bool { not beat.is_less_than(edge) }

// A tempo or a meter that's set at beat 0 also reaches back through the count-in.
fn can_set(beat: Fraction, edge: Fraction, is_counting_in: Bool) -> Bool {
  is_ahead(beat, edge) and not (is_counting_in and beat.sign() == 0)
}

// Two windows with a safe edit between them never both deliver an event. One of them does, unless
// the event was before the first, is now past the second, or has been removed.
pub fn windows_deliver_once_across_safe_edit(
  edit piece: Timeline<Text>,
  id: EventId,
  start: Position,
  edge: Position,
  change: Edit,
  end: Position,
) -> Bool {
  claim if succeeds { result }

  (opens, turns, beat) = (piece.seconds_at(start), piece.seconds_at(edge), piece.beat_at(edge))
  was = time_of(piece, id)
  was_early = was is some(time) and time.is_less_than(opens)
  was_behind = was is some(time) and time.is_less_than(turns)
  first = times_delivered(piece, id, start, edge)

  spec earlier = piece
  if not apply(edit piece, edge, change) { return true }
  prove piece.keeps_sides(earlier, edge, beat, turns)  // No event has crossed the edge.

  (reopens, closes) = (piece.seconds_at(edge), piece.seconds_at(end))
  prove order(reopens, turns) == 0
  second = times_delivered(piece, id, edge, end)
  now = time_of(piece, id) else return first <= 1 and second == 0
  is_late = not now.is_less_than(closes)
  proof piece.keeps_side_of(earlier, edge, beat, turns, id, now)
  prove was_behind == (order(now, turns) < 0)
  prove second == if order(now, reopens) >= 0 and order(now, closes) < 0 { 1 } else { 0 }
  first + second == 1 or (first + second == 0 and (was_early or is_late))
}

// The same goes for an event that's removed and put back between two windows, so long as it comes
// back on its side of the edge.
pub fn windows_deliver_once_across_put_back(
  edit piece: Timeline<Text>,
  id: EventId,
  start: Position,
  edge: Position,
  to: Position,
  end: Position,
) -> Bool {
  claim if succeeds { result }

  (opens, turns, closes) = (piece.seconds_at(start), piece.seconds_at(edge), piece.seconds_at(end))
  was = time_of(piece, id) else return true
  first = times_delivered(piece, id, start, edge)

  _ = piece.remove(id)
  piece.put_back(id, to, "")
  now = time_of(piece, id) else return false
  if was.is_less_than(turns) != now.is_less_than(turns) { return true }

  second = times_delivered(piece, id, edge, end)
  first + second == 1
    or (first + second == 0 and (was.is_less_than(opens) or not now.is_less_than(closes)))
}

// With a playhead that exists, this jumps it, and otherwise it starts one.
pub fn playhead_begins_where_asked(
  edit piece: Timeline<Text>,
  jumped: PlayheadId?,
  at: Position,
) -> ProofOnly<Bool> {
  claim succeeds or at is :bar(_)
  claim if succeeds { result }

  asked = asked_pin(piece, at)
  head = if jumped is some(id) and piece.jump(id, at) { id } else { piece.start_playhead(at) }
  position = playhead_position(piece, head)
  proof_only(identical(position, some(asked)))
}

// A step is refused just if it's backward. Otherwise it goes as far as asked, and keeps its pin.
pub fn step_goes_as_far_as_asked(
  edit piece: Timeline<Text>,
  head: PlayheadId,
  duration: Fraction,
) -> ProofOnly<Bool> {
  claim result

  before = piece.playhead(head) else return proof_only(true)
  is_there = piece.step_by(head, duration, _ => {}) catch _ {
    return proof_only(duration.top() < 0)
  }

  after = piece.playhead(head) else return proof_only(false)
  proof_only(
    is_there
      and duration.top() >= 0
      and after.pin == before.pin
      and is_sum(after.seconds, before.seconds, duration)
  )
}

// A playhead that's pinned to a beat past the barline moves by the length of the new bars. Every
// other playhead stays where it's pinned.
pub fn inserted_bars_carry_only_later_playheads(
  edit piece: Timeline<Text>,
  number: Int,
  count: Size,
  head: PlayheadId,
) -> ProofOnly<Bool> {
  claim if succeeds { result }

  barline = piece.beat_at(bar(number))
  length = fraction(count).mul(piece.meter_at(bar(number)).beats_per_bar)
  before = playhead_position(piece, head)
  spec earlier = piece
  _ = piece.insert_bars(number, count)
  after = playhead_position(piece, head)

  prove (before is none) == (after is none)
  prove if before is some(:seconds(_)) { identical(before, after) }
  prove if before is some(:beat(_)) { after is some(:beat(_)) }
  prove piece.has_carried(earlier, head, barline, length)
  prove if before is some(:beat(was)) and order(barline, was) >= 0 { identical(before, after) }
  if before is some(:beat(was)) and barline.is_less_than(was) {
    return proof_only(after is some(:beat(now)) and is_sum(now, was, length))
  }

  proof_only(identical(before, after))
}

// Whether an event exists and is at or after a playhead, as a user reads them.
fn is_to_come(piece: Timeline<Text>, head: PlayheadId, id: EventId) -> Bool {
  claim result
    == (piece.has_playhead(head) and piece.has_event(id) and not piece.has_passed(head, id))

  at = piece.playhead(head) else return false
  piece.event(id) is some(event) and is_ahead(event.seconds, at.seconds)
}

pub type Stride = to(Position) | by(Fraction)

// These three step a playhead, and return the events that it delivers.
fn hear(edit piece: Timeline<Text>, head: PlayheadId, stride: Stride) -> List<EventId> {
  claim if fails or not (old piece).has_playhead(head) { identical(piece, old piece) }
  claim if succeeds and (old piece).has_playhead(head) {
    piece.has_stepped(old piece, head, result)
  }

  match stride {
    :to(end) => hear_to(edit piece, head, end)
    :by(duration) => hear_by(edit piece, head, duration)
  }
}

fn hear_to(edit piece: Timeline<Text>, head: PlayheadId, end: Position) -> List<EventId> {
  claim if fails or not (old piece).has_playhead(head) { identical(piece, old piece) }
  claim if succeeds and (old piece).has_playhead(head) {
    piece.has_stepped(old piece, head, result)
  }

  claim if succeeds and (old piece).has_playhead(head) {
    piece.has_playhead_at(head, (old piece).seconds_at(end))
  }

  var heard = List<EventId>()
  _ = piece.step_to(head, end, due => heard.push(due.event.id))
  heard
}

fn hear_by(edit piece: Timeline<Text>, head: PlayheadId, duration: Fraction) -> List<EventId> {
  claim if fails or not (old piece).has_playhead(head) { identical(piece, old piece) }
  claim if succeeds and (old piece).has_playhead(head) {
    piece.has_stepped(old piece, head, result)
  }

  var heard = List<EventId>()
  _ = piece.step_by(head, duration, due => heard.push(due.event.id))
  heard
}

// Each call that can change a timeline.
pub type Action =
  | change(Edit)
  | start(Position)
  | step(PlayheadId, Stride)
  | jump(PlayheadId, Position)
  | discard(PlayheadId)

fn playhead_of(action: Action) -> PlayheadId? {
  match action {
    :step(head, _) | :jump(head, _) | :discard(head) => head
    :change(_) | :start(_) => none
  }
}

fn make_edit(edit piece: Timeline<Text>, change: Edit) {
  claim if succeeds { piece.keeps_playheads(old piece) } else { identical(piece, old piece) }
  claim every id: EventId {
    if (old piece).has_given(id) { piece.has_given(id) }
  }

  match change {
    :add(at) => _ = piece.add(at, "")
    :move(id, to) => _ = piece.move(id, to)
    :remove(id) => _ = piece.remove(id)
    :put_back(id, at) => piece.put_back(id, at, "")
    :set_tempo(at, tempo) => _ = piece.set_tempo(at, tempo)
    :remove_tempo_change(at) => _ = piece.remove_tempo_change(at)
    :set_meter(at, meter) => piece.set_meter(at, meter)
    :remove_meter_change(at) => _ = piece.remove_meter_change(at)
    :insert_bars(before, count) => _ = piece.insert_bars(before, count)
  }
}

// Makes a call, which may be refused. The first claim is about a playhead that it doesn't name.
fn act(
  edit piece: Timeline<Text>,
  action: Action,
  head: PlayheadId,
  id: EventId,
  is_delivered: Bool,
) {
  claim if playhead_of(action) != head and (old piece).remembers(head, id, is_delivered) {
    piece.remembers(head, id, is_delivered)
      and piece.owes(head, id)
        == (piece.has_event(id)
          and not is_delivered
          and ((old piece).owes(head, id) or not piece.has_passed(head, id)))
  }

  claim if (old piece).has_given(id) { piece.has_given(id) }

  match action {
    :change(change) => make_edit(edit piece, change)
    :start(at) => _ = piece.start_playhead(at)
    :step(other, stride) => _ = hear(edit piece, other, stride)
    :jump(other, to) => _ = piece.jump(other, to)
    :discard(other) => _ = piece.discard_playhead(other)
  }
}

// Adds an event and then makes any calls, which may remove it and put it back.
fn add_and_go_on(edit piece: Timeline<Text>, at: Position, actions: [Action]) -> EventId {
  claim if succeeds { piece.has_given(result) } else { at is :bar(_) }

  id = piece.add(at, "")
  for action in actions {
    invariant piece.has_given(id)

    // No playhead is being followed, so any will do.
    act(edit piece, action, head: 0, id, is_delivered: false) catch _ {}
  }

  id
}

pub fn add_never_repeats_an_id(
  edit piece: Timeline<Text>,
  first: Position,
  actions: [Action],
  second: Position,
) -> Bool {
  claim if succeeds { result }

  id = add_and_go_on(edit piece, first, actions)
  piece.add(second, "") != id
}

// Whatever calls were made since an event was added, it can be put back just if it's gone.
pub fn removed_event_can_always_come_back(
  edit piece: Timeline<Text>,
  first: Position,
  actions: [Action],
  second: Position,
) -> Bool {
  claim if succeeds { result }

  id = add_and_go_on(edit piece, first, actions)
  is_gone = piece.event(id) is none
  piece.put_back(id, second, "") catch _ { return not is_gone or second is :bar(_) }
  is_gone
}

// Starts a playhead at `at`, or jumps an old one there.
fn begin(edit piece: Timeline<Text>, jumped: PlayheadId?, at: Position) -> PlayheadId {
  claim if succeeds { piece.is_fresh(result) } else { at is :bar(_) }

  if jumped is some(head) and piece.jump(head, at) { head } else { piece.start_playhead(at) }
}

// This follows one event and one playhead through any calls, until that playhead jumps or is
// discarded. It keeps its own record of what's owed, from what a user can read. No step delivers
// the event a second time, and each delivers it just if it's owed and is now behind the playhead.
pub fn playhead_delivers_what_it_owes_once(
  edit piece: Timeline<Text>,
  jumped: PlayheadId?,
  start: Position,
  actions: [Action],
  id: EventId,
) -> Bool {
  claim if succeeds { result }
  claim succeeds or start is :bar(_)

  head = begin(edit piece, jumped, start)
  var is_owed = is_to_come(piece, head, id), is_delivered = false
  for action in actions {
    invariant piece.remembers(head, id, is_delivered) and is_owed == piece.owes(head, id)

    if playhead_of(action) != head {
      act(edit piece, action, head, id, is_delivered) catch _ {}
      is_there = piece.event(id) is not none
      is_ahead_now = is_to_come(piece, head, id)
      is_owed = is_there and not is_delivered and (is_owed or is_ahead_now)
      continue
    }

    :step(_, stride) = action else return true
    heard = hear(edit piece, head, stride) catch _ { continue }
    times = heard.count(found => found == id)
    is_due = is_owed and not is_to_come(piece, head, id)
    prove times == heard.count_of(id)
    if times != Int(is_due) or (is_delivered and times > 0) { return false }
    if is_due { (is_owed, is_delivered) = (false, true) }
  }

  true
}

// With no edits, each step delivers an event just as often as the window from the last one's end.
pub fn unedited_steps_match_windows(
  edit piece: Timeline<Text>,
  jumped: PlayheadId?,
  start: Position,
  ends: [Position],
  id: EventId,
) -> Bool {
  claim if succeeds { result }

  head = begin(edit piece, jumped, start)
  for end in ends {
    invariant piece.has_playhead(head)
      and piece.owes(head, id) == (piece.has_event(id) and not piece.has_passed(head, id))

    if not step_matches_window(edit piece, head, end, id) { return false }
  }

  true
}

// It also has to be on time, so it mustn't be behind the playhead when the step begins.
fn step_matches_window(
  edit piece: Timeline<Text>,
  head: PlayheadId,
  end: Position,
  id: EventId,
) -> Bool {
  spec was_in_step = (old piece).has_playhead(head)
    and (old piece).owes(head, id)
      == ((old piece).has_event(id) and not (old piece).has_passed(head, id))

  claim if succeeds and was_in_step {
    result
      and piece.has_playhead(head)
      and piece.owes(head, id) == (piece.has_event(id) and not piece.has_passed(head, id))
  }

  edge = piece.playhead(head) else return false
  (time, closes) = (time_of(piece, id), piece.seconds_at(end))
  in_window = times_delivered(piece, id, :seconds(copy edge.seconds), end)
  is_on_time = is_to_come(piece, head, id)
  prove is_on_time == (time is some(at) and order(at, edge.seconds) >= 0)

  spec earlier = piece
  heard = hear_to(edit piece, head, end)
  proof piece.step_pays(earlier, head, heard, id)
  proof piece.passes_by_time(head, id, closes)
  times = heard.count(found => found == id)
  prove times == heard.count_of(id)
  times == in_window and (times == 0 or is_on_time)
}

// A step delivers in the order of a window, and gives each event's true time and lateness.
pub fn step_is_in_order_and_says_how_late(
  edit piece: Timeline<Text>,
  head: PlayheadId,
  end: Position,
) -> ProofOnly<Bool> {
  claim if succeeds { result }

  start = piece.playhead(head) else return proof_only(true)
  var heard = List<(EventId, Fraction, Fraction)>()
  _ = piece.step_to(head, end, due => heard.push((due.event.id, due.event.seconds, due.lateness)))
  prove every due in heard { piece.falls_at(due.0, due.1) }
  prove every due in heard { timeline.is_lateness(due.2, due.1, start.seconds) }
  prove every j, later in heard {
    every i in 0..j { is_listed_first(heard[i].0, heard[i].1, later.0, later.1) }
  }

  proof_only(
    every j,
    later in heard {
      piece.falls_at(later.0, later.1)
        and timeline.is_lateness(later.2, later.1, start.seconds)
        and every i in 0..j { is_listed_first(heard[i].0, heard[i].1, later.0, later.1) }
    },
  )
}

spec fn is_listed_first(a: EventId, x: Fraction, b: EventId, y: Fraction) -> Bool {
  order(x, y) < 0 or (order(x, y) == 0 and a < b)
}
