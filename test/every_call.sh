#!/bin/sh
# A program with no claims of its own is released without proving any of the package's. This one
# makes every call, so that holds for one that makes fewer too. A `proved require` anywhere in the
# package would break it, since each importer has to prove those again.
set -eu

printed=$(scripts/release_importer.sh <<'END'
import music/timeline { Meter, Tempo, Timeline, bar, bars_of, beat, bpm, seconds }
import music/timeline/fractions { Fraction, fraction }

data Note { name: Text, gain: F64 }

fn main() {
  third = fraction(1, 3)
  two = Fraction.from_integer(third.add(third).mul(fraction(9)).div(fraction(3)).floor())
  Console.print("{two.sub(third).parts()} {two.to_float() else 0.0} {two.is_whole()} {two.sign()}")
  Console.print("{two.compare(third)} {two.is_less_than(third)} {two == third}")

  var piece = Timeline<Note>.new(Tempo.new(third), Meter.new(two))
  id = piece.add(bar(2), Note { name: "horns", gain: 0.5 })
  if edit piece.value(id) is some(note) { note.gain *= 2.0 }
  _ = piece.move(id, seconds(1))
  _ = piece.set_tempo(beat(1), bpm(90))
  _ = piece.set_tempo(beat(2), Tempo.from_bpm(two))
  _ = piece.remove_tempo_change(beat(2))
  piece.set_meter(bar(2), bars_of(3))
  _ = piece.remove_meter_change(bar(2))
  _ = piece.insert_bars(1)

  at = beat(7)
  Console.print("{at}: {piece.beat_at(at)}, {piece.bar_at(at)}, {piece.seconds_at(at)} s")
  Console.print("{piece.tempo_at(at).beats_per_minute()} bpm, {piece.meter_at(at)}")
  Console.print("{piece.tempo_changes().size} tempos, {piece.meter_changes().size} meter")
  Console.print("{piece.size()} {piece.events().size} {piece.window(bar(1), at).size}")
  Console.print("{piece.event(id)?.value.name else "none"}")

  head = piece.start_playhead(beat(-1))
  _ = piece.step_by(head, third, due => Console.print("{due.event.value.name} {due.lateness}"))
  _ = piece.step_to(head, at, due => Console.print("{due.event.value.name} {due.lateness}"))
  Console.print("{piece.jump(head, bar(2))} {piece.playhead(head)?.seconds else third}")
  Console.print("{piece.discard_playhead(head)}")
  Console.print("{piece.remove(id)?.gain else 0.0}")
  piece.put_back(id, at, Note { name: "horns", gain: 1.0 })
}
END
)

echo "$printed"
if echo "$printed" | grep -q '^Proved'; then
  echo "The release had to prove some of the package's claims." >&2
  exit 1
fi
