// Why an event has changed order with another exactly when its index has changed.

part of reordering

proof fn index_shows_change(before: [EventId], after: [EventId], at: Int) {
  require has_same_events(before, after), reverses_no_three(before, after)
  require before.size == after.size, 0 <= at < after.size

  claim (before[at] != after[at]) == has_changed_order(before, after, after[at])

  indexes_are_unique(before)
  indexes_are_unique(after)
  id = after[at]
  prove before.has(id)
  passing_lowers_index(before, after, id)
  passing_lowers_index(after, before, id)
}

// An event that nothing passes can't have a higher index, and has a lower one if it passes any.
proof fn passing_lowers_index(before: [EventId], after: [EventId], id: EventId) {
  require has_same_events(before, after), after.has(id)

  claim if every other in after { not passes(before, after, other, id) } {
    index_in(after, id) <= index_in(before, id)
      and (index_in(after, id) < index_in(before, id)
        or every other in after { not passes(before, after, id, other) })
  }

  indexes_are_unique(before)
  indexes_are_unique(after)
  prove before.has(id)
  if every other in after { not passes(before, after, other, id) } {
    (was_behind, is_behind) = (before[..index_in(before, id)], after[..index_in(after, id)])
    prove every other in is_behind {
      before.has(other) and 0 <= index_in(before, other) < index_in(before, id)
    }

    pigeonhole(is_behind, other => other, was_behind)
    prove every other in after { before.has(other) }
  }
}

proof fn indexes_are_unique(ids: [EventId]) {
  require every id: EventId { ids.count_of(id) <= 1 }
  claim every at, id in ids { index_in(ids, id) == at }
}
