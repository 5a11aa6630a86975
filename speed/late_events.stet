// Moves many notes behind a playhead, last first, and checks both the next step's answers and how
// long it takes. The argument is the number of notes.

import timeline { beat }
import timeline/fractions { fraction }
import ./answers { check }
import ./tempo_maps { empty_piece }
import ./timing { expect_under, time_of }

fn main() {
  count = Env.args().first()?.to_int() else panic("give the number of notes")
  var piece = empty_piece(), heard = 0
  ids = List.filled_by(count, n => piece.add(beat(count + 1 + n), n))
  head = piece.start_playhead(beat(count))
  for n in reverse 0..count { _ = piece.move(ids[n], beat(n)) }

  took = time_of(() => {
    _ = piece.step_by(head, fraction(0), due => {
      check(due.event.id == ids[heard] and due.event.beat == fraction(heard), "they come in order")
      check(due.lateness == fraction(count - heard, 2), "each says how late it is")
      heard += 1
    })
  })

  check(heard == count, "every note comes")

  // 400,000 may take 3 s, and any other number its share of that.
  expect_under(3s * count / 400_000, "delivering {count} late notes", took)
}
