// Laws about which events a playhead delivers, in what order and how late.

part of proved

// This follows one event and one playhead through any calls, until that playhead jumps or is
// discarded. It keeps its own record of what's owed, from what a user can read. No step delivers
// the event a second time, and each delivers it just if it's owed and is now behind the playhead.
pub fn playhead_delivers_what_it_owes_once(
  edit piece: Timeline<Text>,
  jumped: PlayheadId?,
  start: Position,
  actions: [Action],
  id: EventId,
) -> Bool {
  claim if succeeds { result }
  claim succeeds or start is :bar(_)

  head = begin(edit piece, jumped, start)
  var is_owed = is_to_come(piece, head, id), is_delivered = false
  for action in actions {
    invariant piece.remembers(head, id, is_delivered) and is_owed == piece.owes(head, id)

    if playhead_of(action) != head {
      act(edit piece, action) catch _ {}
      is_there = piece.event(id) is not none
      is_ahead_now = is_to_come(piece, head, id)
      is_owed = is_there and not is_delivered and (is_owed or is_ahead_now)
      continue
    }

    :step(_, stride) = action else return true
    heard = hear(edit piece, head, stride) catch _ { continue }
    times = heard.count(found => found == id)
    is_due = is_owed and not is_to_come(piece, head, id)
    prove times == heard.count_of(id)
    if times != Int(is_due) or (is_delivered and times > 0) { return false }
    if is_due { (is_owed, is_delivered) = (false, true) }
  }

  true
}

// With no edits, each step delivers an event just as often as the window from the last one's end.
pub fn unedited_steps_match_windows(
  edit piece: Timeline<Text>,
  jumped: PlayheadId?,
  start: Position,
  ends: [Position],
  id: EventId,
) -> Bool {
  claim if succeeds { result }

  head = begin(edit piece, jumped, start)
  for end in ends {
    invariant piece.has_playhead(head)
      and piece.owes(head, id) == (piece.has_event(id) and not piece.has_passed(head, id))

    if not step_matches_window(edit piece, head, end, id) { return false }
  }

  true
}

// A step delivers in the order of a window, and gives each event's true time and lateness.
pub fn step_is_in_order_and_says_how_late(
  edit piece: Timeline<Text>,
  head: PlayheadId,
  end: Position,
) -> ProofOnly<Bool> {
  claim if succeeds { result }

  start = piece.playhead(head) else return proof_only(true)
  var heard = List<(EventId, Fraction, Fraction)>()
  _ = piece.step_to(head, end, due => heard.push((due.event.id, due.event.seconds, due.lateness)))
  prove every due in heard { piece.falls_at(due.0, due.1) }
  prove every due in heard { timeline.is_lateness(due.2, due.1, start.seconds) }
  prove every j, later in heard {
    every i in 0..j { is_listed_first(heard[i].0, heard[i].1, later.0, later.1) }
  }

  proof_only(
    every j,
    later in heard {
      piece.falls_at(later.0, later.1)
        and timeline.is_lateness(later.2, later.1, start.seconds)
        and every i in 0..j { is_listed_first(heard[i].0, heard[i].1, later.0, later.1) }
    },
  )
}

// It also has to be on time, so it mustn't be behind the playhead when the step begins.
fn step_matches_window(
  edit piece: Timeline<Text>,
  head: PlayheadId,
  end: Position,
  id: EventId,
) -> Bool {
  spec was_in_step = (old piece).has_playhead(head)
    and (old piece).owes(head, id)
      == ((old piece).has_event(id) and not (old piece).has_passed(head, id))

  claim if succeeds and was_in_step {
    result
      and piece.has_playhead(head)
      and piece.owes(head, id) == (piece.has_event(id) and not piece.has_passed(head, id))
  }

  edge = piece.playhead(head) else return false
  (time, closes) = (time_of(piece, id), piece.seconds_at(end))
  in_window = times_delivered(piece, id, :seconds(copy edge.seconds), end)
  is_on_time = is_to_come(piece, head, id)
  prove is_on_time == (time is some(at) and order(at, edge.seconds) >= 0)

  spec earlier = piece
  heard = hear_to(edit piece, head, end)
  proof piece.step_pays(earlier, head, heard, id)
  proof piece.passes_by_time(head, id, closes)
  times = heard.count(found => found == id)
  prove times == heard.count_of(id)
  times == in_window and (times == 0 or is_on_time)
}

spec fn is_listed_first(a: EventId, x: Fraction, b: EventId, y: Fraction) -> Bool {
  order(x, y) < 0 or (order(x, y) == 0 and a < b)
}
