// It gains 1 a beat until beat 4, 1/3 until beat 10, and 2 from there on.
fn sample() -> Scale {
  var scale = Scale.new(fraction(1))
  scale.set_rate(fraction(10), fraction(2))
  scale.set_rate(fraction(4), fraction(1, 3))
  scale
}

fn Scale.readings(self, beats: [Int]) -> Text {
  beats.map(beat => "{@value_at(fraction(beat))}").join(" ")
}

expect sample().readings([-2, 0, 4, 5, 10, 11]) == "-2 0 4 13/3 6 8"
expect sample().rate_at(fraction(4)) == fraction(1, 3)

test "a value leads back to its beat" {
  beat = fraction(each(-3..24), 2)
  expect sample().beat_at(sample().value_at(beat)) == beat
}

test "converting from a known point gives the plain answer, wherever that point is" {
  (beat, known) = (fraction(each(-3..24), 2), fraction(each(-1, 0, 3, 4, 9, 10, 11)))
  (value, known_value) = (sample().value_at(beat), sample().value_at(known))
  expect sample().value_near(beat, known, known_value) == value
  expect sample().beat_near(value, known, known_value) == beat
}

test "a change replaces one on the same beat" {
  var scale = sample()
  scale.set_rate(fraction(4), fraction(3))
  expect scale.segments.size == 3 and scale.readings([4, 10, 11]) == "4 22 24"
}

test "the earlier rate carries on where a change is removed" {
  var scale = sample()
  expect not scale.remove_change(fraction(each(-1, 0, 5)))
  expect scale.remove_change(fraction(4))
  expect scale.readings([5, 10, 11]) == "5 10 12"
}

test "beats that are inserted at a change take its rate, and delay the later changes" {
  var scale = sample()
  scale.insert_beats(fraction(4), fraction(3))
  expect scale.readings([4, 7, 13, 14]) == "4 5 7 9"
}

type Beat = Int where 0 <= it <= 12
type Step = set(Beat, Rate) | remove(Beat) | insert(Beat)
type Steps = List<Step> where it.size <= 40

// A few long rates are enough to make a shift that has to be settled.
type Rate = one | third | long(u8)

fn Rate.fraction(self) -> Fraction {
  match self {
    :one => fraction(1)
    :third => fraction(1, 3)
    :long(n) => {
      root = fraction(Int.max_value(), Int.max_value() - 1 - n)
      root.mul(root).mul(root).mul(root)
    }
  }
}

test "the readings depend only on the changes, and not on the order of editing" (steps: Steps) {
  var scale = sample()
  for step in steps {
    match step {
      :set(beat, rate) => scale.set_rate(fraction(beat), rate.fraction())
      :remove(beat) => _ = scale.remove_change(fraction(beat))
      :insert(beat) => scale.insert_beats(fraction(beat), fraction(1))
    }

    // Each change is on a whole beat, so the value can be added up a beat at a time.
    var value = fraction(0)
    for beat in 0..14 {
      expect scale.value_at(fraction(beat)) == value and scale.beat_at(value) == fraction(beat)
      value = value.add(scale.rate_at(fraction(beat)))
    }
  }
}
