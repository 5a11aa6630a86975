import ../fractions { fraction }

fn track_of(events: [(Int, Int)]) -> Track {
  require Set.of(events.map(event => event.0)).size == events.size

  var track = Track.new()
  for (id, position) in events { track.add(EventId(id), fraction(position)) }
  track
}

test "events are in order of position, and then of id" {
  expect "{track_of([(3, 5), (1, 9), (4, 5), (2, 5), (5, -1)]).ids}" == "[5, 2, 3, 4, 1]"
}

test "a range has its start and not its end" {
  track = track_of([(1, 0), (2, 4), (3, 4), (4, 8)])
  expect "{track.between(fraction(4), fraction(8))}" == "[2, 3]"
  expect track.between(fraction(4), fraction(each(4, 0))).is_empty()
}

test "one of several simultaneous events can be removed" {
  var track = track_of([(1, 4), (2, 4), (3, 4)])
  track.remove(2)
  track.remove(2)
  expect "{track.ids}" == "[1, 3]" and track.positions.size == 2
}

test "few events or many are put in order, and those of another track are left out" {
  track = track_of(List.filled_by(6000, id => (id, id * 7919 % 1000)))
  chosen = List.filled_by(each(40, 5000), n => n * 7 % 6500)
  expected = chosen.filter(id => id < 6000).sorted_by(id => (id * 7919 % 1000, id))
  expect track.arrange(Set.of(chosen.map(id => EventId(id)))) == expected.map(id => EventId(id))
}
