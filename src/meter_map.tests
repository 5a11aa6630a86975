// Two bars of 4 beats, two of 7/2, and then bars of 3 from beat 15.
fn sample() -> MeterMap {
  var meters = MeterMap.new(fraction(4))
  meters.set(fraction(8), fraction(7, 2))
  meters.set(fraction(15), fraction(3))
  meters
}

test "bars and beats convert both ways" {
  (half_beats, text) = each(
    (-2, "bar 0 + 3"),
    (0, "bar 1"),
    (15, "bar 2 + 7/2"),
    (16, "bar 3"),
    (23, "bar 4"),
    (29, "bar 4 + 3"),
    (38, "bar 6 + 1"),
  )

  position = sample().bar_at(fraction(half_beats, 2))
  expect "{position}" == text and sample().beat_at(position) == fraction(half_beats, 2)
}

test "an offset has to be inside its bar" {
  offset = fraction(each(-1, 7, 8), 2)
  expect sample().beat_at(BarPosition { number: 3, offset }) fails :outside_bar
}

test "every bar that has a number can be reached, and the next is refused" {
  meters = sample()
  number = each(Int.min_value(), Int.max_value())
  expect meters.bar_at(meters.barline(number)).number == number
  beyond = meters.barline(number).add(fraction(3 * number.sign()))
  expect meters.bar_at(beyond) fails :bar_number_too_large
}

test "a change in the middle of a bar, or in the count-in, is refused" {
  var meters = sample()
  expect meters.set(fraction(12), fraction(3)) fails :mid_bar(_)
  expect meters.set(fraction(-4), fraction(4)) fails :before_start
  expect meters == sample()
}

test "an edit can't leave a later change in the middle of a bar" {
  var meters = sample()
  expect meters.set(fraction(0), fraction(3)) fails :strands_meter_change(_)
  expect meters.remove(fraction(8)) fails :strands_meter_change(_)
  expect meters == sample()
}

test "a passage can be barred afresh by way of short bars" {
  var meters = sample()
  meters.set(fraction(0), fraction(1))
  meters.set(fraction(3), fraction(5))
  meters.set(fraction(0), fraction(3))
  expect [2, 3, 4].map(number => "{meters.barline(number)}") == ["3", "8", "23/2"]
}

test "the earlier meter carries on where a change is removed" {
  var meters = sample()
  expect not meters.remove(fraction(each(0, 4)))
  expect meters.remove(fraction(15)) and meters.barline(6) == fraction(37, 2)
}
