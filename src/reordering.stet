// What an edit did to the order of the events.

import ./track { EventId }

// An event that has changed order with at least one other. The indexes are its places in the list
// of all events, before and after the edit.
pub data Reordered { id: EventId, old_index: Int, new_index: Int }

// Compares two orders of the same events, and reports in the new order.
//
// Comparing indexes is enough. Each track keeps its own order, so the events that come before a
// given one always include just the first few of the other track. It can't pass one of them, or be
// passed, without that number changing, and its index with it.
pub fn reordered(before: [EventId], after: [EventId]) -> List<Reordered> {
  require before.size == after.size

  var old_indexes = Map<EventId, Int>()
  for index, id in before {
    if after[index] != id { old_indexes[id] = index }
  }

  var report = List<Reordered>()
  for index, id in after {
    if before[index] != id {
      report.push(Reordered { id, old_index: old_indexes[id], new_index: index })
    }
  }

  report
}
