// Why an event has changed order with another exactly when its index has changed.

part of reordering

proof fn index_shows_change(before: [EventId], after: [EventId], at: Int) {
  require has_same_events(before, after), reverses_no_three(before, after)
  require before.size == after.size, 0 <= at < after.size

  claim (before[at] != after[at]) == has_changed_order(before, after, after[at])

  indexes_are_unique(before)
  indexes_are_unique(after)
  id = after[at]
  passing_lowers_index(before, after, id)
  passing_lowers_index(after, before, id)
}

// An event that nothing passes can't have a higher index, and has a lower one if it passes any.
proof fn passing_lowers_index(before: [EventId], after: [EventId], id: EventId) {
  require has_same_events(before, after), after.has(id)

  claim if every other in after { not passes(before, after, other, id) } {
    index_in(after, id) <= index_in(before, id)
      and (index_in(after, id) < index_in(before, id)
        or every other in after { not passes(before, after, id, other) })
  }

  if every other in after { not passes(before, after, other, id) } {
    (were_ahead, are_ahead) = (before[..index_in(before, id)], after[..index_in(after, id)])

    // Each event that's ahead of it now was ahead of it before.
    pigeonhole(are_ahead, other => other, were_ahead)
  }
}

proof fn indexes_are_unique(ids: [EventId]) {
  require every id: EventId { ids.count_of(id) <= 1 }
  claim every at, id in ids { index_in(ids, id) == at }
}
