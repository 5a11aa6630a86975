// Ways to read and play a timeline whose values are names, so that a test can compare plain text.

import timeline { Delivery, Event, EventId, Fraction, PlayheadId, Position, Timeline, bars_of, bpm }
import timeline/fractions { fraction }

// A value that can't be copied.
pub unique type Sample { pub name: Text }

// 120 bpm and 4 beats to a bar.
pub fn empty_piece() -> Timeline<Text> { Timeline<Text>.new(bpm(120), bars_of(4)) }

pub fn id_of(piece: Timeline<Text>, name: Str) -> EventId {
  piece.events().first_where(event => event.value == name)?.id else panic("no such event")
}

pub fn names(events: [Event<Text>]) -> Text { events.map(event => "{event.value}").join(" ") }

pub fn reading(piece: Timeline<Text>, id: EventId) -> Text? {
  event = try piece.event(id)
  "{event.value} on its {event.pin}: beat {event.beat}, {event.seconds} s"
}

pub fn place(piece: Timeline<Text>, id: PlayheadId) -> Text? {
  at = try piece.playhead(id)
  "{at.pin}: beat {at.beat}, {at.seconds} s"
}

// These two return the names that a step delivers, or none if there's no such playhead.
pub fn step_to(edit piece: Timeline<Text>, id: PlayheadId, end: Position) -> Text? {
  var heard = List<Text>()
  if piece.step_to(id, end, due => heard.push(name_of(due))) { heard.join(" ") } else { none }
}

pub fn step_by(edit piece: Timeline<Text>, id: PlayheadId, duration: Fraction) -> Text? {
  var heard = List<Text>()
  if piece.step_by(id, duration, due => heard.push(name_of(due))) { heard.join(" ") } else { none }
}

// An event that's late has the seconds after it, as in "B+3".
fn name_of(due: Delivery<Text>) -> Text {
  if due.lateness == fraction(0) { due.event.value } else { "{due.event.value}+{due.lateness}" }
}
