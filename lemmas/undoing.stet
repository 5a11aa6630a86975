// Why the listing depends on where the events are pinned, and not on how they came to be there.

part of timeline

// Whether this has the tempo map and the events of `other`, each pinned to the same place.
internal spec fn Timeline.has_pins_of(self, other: Timeline<T>) -> Bool {
  identical(@clock, other.clock) and @schedule.has_pins_of(other.schedule)
}

internal spec fn Timeline.has_times(self, ids: [EventId]) -> Bool {
  every id in ids { @schedule.has_time(@clock, id) }
}

internal proof fn Timeline.same_pins_list_alike(
  self,
  other: Timeline<T>,
  ids: [EventId],
  other_ids: [EventId],
) {
  require @has_pins_of(other), @has_times(ids)
  require @schedule.lists(@clock, ids), other.schedule.lists(other.clock, other_ids)

  claim ids == other_ids

  @schedule.same_pins_list_alike(other.schedule, @clock, ids, other_ids)
}
