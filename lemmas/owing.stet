// The terms in which the laws follow a playhead, and why they match what a user reads.

part of timeline

internal spec fn Timeline.has_playhead(self, head: PlayheadId) -> Bool { @playheads.has(head) }

internal spec fn Timeline.has_event(self, id: EventId) -> Bool { @schedule.has(id) }

internal spec fn Timeline.has_passed(self, head: PlayheadId, id: EventId) -> Bool {
  @playheads.get(head) is some(playhead) and playhead.is_past(@schedule, id)
}

internal spec fn Timeline.owes(self, head: PlayheadId, id: EventId) -> Bool {
  @playheads.get(head) is some(playhead) and playhead.owes(@schedule, id)
}

// Whether a playhead's memory agrees with a record of whether it has delivered an event.
internal spec fn Timeline.remembers(
  self,
  head: PlayheadId,
  id: EventId,
  is_delivered: Bool,
) -> Bool {
  @playheads.get(head) is some(playhead) and playhead.delivered.has(id) == is_delivered
}

// Whether a playhead has delivered nothing, and is owed nothing that's behind it.
internal spec fn Timeline.is_fresh(self, head: PlayheadId) -> Bool {
  @playheads.get(head) is some(playhead) and every id: EventId {
    not playhead.overdue.has(id) and not playhead.delivered.has(id)
  }
}

internal spec fn Timeline.has_carried(
  self,
  earlier: Timeline<T>,
  head: PlayheadId,
  barline: Fraction,
  length: Fraction,
) -> Bool {
  if earlier.playheads.get(head) is some(was) {
    @playheads.get(head) is some(now) and now.has_made_room(was, barline, length)
  } else {
    not @playheads.has(head)
  }
}

internal spec fn Timeline.falls_at(self, id: EventId, time: Fraction) -> Bool {
  @schedule.falls_at(@clock, id, time)
}

internal spec fn Timeline.has_playhead_at(self, head: PlayheadId, time: Fraction) -> Bool {
  @playheads.get(head) is some(playhead) and identical(playhead.point.seconds, time)
}

internal proof fn Timeline.passes_by_time(self, head: PlayheadId, id: EventId, now: Fraction) {
  require @has_playhead_at(head, now)
  claim every time: Fraction {
    if @falls_at(id, time) { @has_passed(head, id) == (order(time, now) < 0) }
  }

  claim @has_event(id) or not @has_passed(head, id)
}

// What a step means for one event.
internal proof fn Timeline.step_pays(
  self,
  earlier: Timeline<T>,
  head: PlayheadId,
  due: [EventId],
  id: EventId,
) {
  require @has_stepped(earlier, head, due)
  claim @has_playhead(head) and @has_event(id) == earlier.has_event(id)
  claim if earlier.has_passed(head, id) { @has_passed(head, id) }
  claim due.count_of(id) == Int(earlier.owes(head, id) and @has_passed(head, id))
  claim @owes(head, id) == (earlier.owes(head, id) and not @has_passed(head, id))
}
