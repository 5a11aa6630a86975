// What an edit did to the order of the events.

part lemmas/indexes

import ./track { EventId }

// An event that has changed order with at least one other. The indexes are its places in the list
// of all events, before and after the edit.
pub data Reordered { id: EventId, old_index: Int, new_index: Int }

// Compares two orders of the same events, and reports in the new order.
//
// Comparing indexes is enough only if no event both passes one and is passed by another, since it
// could then keep its index. Of any three events, two share a track, and no edit swaps those.
pub fn reordered(before: [EventId], after: [EventId]) -> List<Reordered> {
  require before.size == after.size

  spec can_compare = has_same_events(before, after) and reverses_no_three(before, after)

  claim if can_compare { is_report(result, before, after) }

  var old_indexes = Map<EventId, Int>()
  for index, id in before {
    invariant every moved, at in old_indexes { 0 <= at < before.size and before[at] == moved }

    if after[index] != id { old_indexes[id] = index }
  }

  var report = List<Reordered>()
  for index, id in after {
    invariant has_true_indexes(report, before, after)
    invariant every entry in report {
      entry.new_index < index and before[entry.new_index] != entry.id
    }

    invariant every at in 0..index {
      before[at] == after[at] or any entry in report { entry.id == after[at] }
    }

    if before[index] != id {
      old_index = old_indexes.get(id) else panic("both orders have the same events")
      report.push(Reordered { id, old_index, new_index: index })
    }
  }

  prove every at, id in after {
    if can_compare { (before[at] != id) == has_changed_order(before, after, id) }
  } by {
    index_shows_change(before, after, at)
  }

  report
}

// Whether `report` has each event that changed order with another, and no others.
pub spec fn is_report(report: [Reordered], before: [EventId], after: [EventId]) -> Bool {
  opaque

  has_true_indexes(report, before, after) and every id in after {
    (any entry in report { entry.id == id }) == has_changed_order(before, after, id)
  }
}

// Whether each entry gives its event's two places, and the entries are in the new order.
spec fn has_true_indexes(report: [Reordered], before: [EventId], after: [EventId]) -> Bool {
  every j, entry in report {
    0 <= entry.old_index < before.size
      and before[entry.old_index] == entry.id
      and 0 <= entry.new_index < after.size
      and after[entry.new_index] == entry.id
      and every i in 0..j { report[i].new_index < entry.new_index }
  }
}

spec fn has_changed_order(before: [EventId], after: [EventId], id: EventId) -> Bool {
  opaque

  any other in after {
    passes(before, after, id, other) or passes(before, after, other, id)
  }
}

// Whether `a` was listed after `b`, and is now listed before it.
pub spec fn passes(before: [EventId], after: [EventId], a: EventId, b: EventId) -> Bool {
  index_in(before, a) > index_in(before, b) and index_in(after, a) < index_in(after, b)
}

pub spec fn reverses_no_three(before: [EventId], after: [EventId]) -> Bool {
  opaque

  every a in after {
    every b in after {
      every c in after {
        not (passes(before, after, a, b) and passes(before, after, b, c))
      }
    }
  }
}

pub spec fn has_same_events(before: [EventId], after: [EventId]) -> Bool {
  every id: EventId {
    before.count_of(id) == after.count_of(id) and after.count_of(id) <= 1
  }
}

pub spec fn index_in(ids: [EventId], id: EventId) -> Int {
  opaque

  claim if ids.has(id) { 0 <= result < ids.size and ids[result] == id }

  ids.find(id) else -1
}
