// Makes many notes or cues late in several orders. The step that delivers them has to sort them,
// which may cost a few times what a listing does, and no more in any order.

import random
import timeline { Position, beat, seconds }
import timeline/fractions { fraction }
import ./answers { check }
import ./tempo_maps { empty_piece }
import ./timing { expect_under, time_of }

const count = 120_000

type Order = first_to_last | last_to_first | ends_to_middle | shuffled
type Events = notes | cues

fn Order.numbers(self) -> List<Int> {
  var numbers = List.filled_by(count, n => n), rng = random.new(1)
  match self {
    :first_to_last => {}
    :last_to_first => numbers.reverse()
    :ends_to_middle => numbers.sort_by(n => min(n, count - n))
    :shuffled => rng.shuffle(edit numbers)
  }

  numbers
}

// Events are in pairs that tie.
fn Events.place(self, n: Int) -> Position {
  if self is :notes { beat(n / 2, 3) } else { seconds(n / 2, 3) }
}

fn main() {
  for events in Events.all {
    for order in Order.all {
      var piece = empty_piece(), heard = List<Int>()
      ids = List.filled_by(count, n => piece.add(events.place(count + n), n))
      head = piece.start_playhead(events.place(count))
      for n in order.numbers() { _ = piece.move(ids[n], events.place(n)) }

      listing = time_of(() => { _ = piece.events() })
      took = time_of(() => {
        _ = piece.step_by(head, fraction(0), due => heard.push(due.event.value))
      })

      check(heard == Order.first_to_last.numbers(), "each comes once, in order")
      expect_under(listing * 10, "{events} moved {order}", took)
    }
  }
}
