// Why a position that's given as a bar stays on its beat when the bars after it are edited.

part of meter_map

pub proof fn MeterMap.keeps_position(
  self,
  earlier: MeterMap,
  position: BarPosition,
  was: Fraction,
  now: Fraction,
  until: Fraction,
) {
  about earlier.reads(position, was), @reads(position, now), order(was, until)

  require earlier.reads(position, was), @reads(position, now), order(was, until) <= 0
  require @bars.reads_as(earlier.bars, until, has_count_in: position.number < 1)

  claim order(was, now) == 0
}

pub proof fn MeterMap.has_one_beat(self, position: BarPosition, a: Fraction, b: Fraction) {
  about @reads(position, a), @reads(position, b)

  require @reads(position, a), @reads(position, b)

  claim order(a, b) == 0
}
