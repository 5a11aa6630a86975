// Why two timelines that list the same tempos convert alike.

part of timeline

internal proof fn Timeline.same_tempos_read_alike(
  self,
  other: Timeline<T>,
  tempos: [TempoChange],
  other_tempos: [TempoChange],
) {
  require @has_tempos(tempos), other.has_tempos(other_tempos), tempos == other_tempos
  claim every beat: Fraction {
    every time: Fraction {
      if other.clock.reads(beat, time) { @clock.reads(beat, time) }
    }
  }

  @clock.reads_alike(other.clock)
}
