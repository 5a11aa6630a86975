#!/bin/sh
# A user can rely on the round trip in a claim of their own. Their release then proves the lemmas
# that it needs, without the saved searches in proofs/.
set -eu

scripts/release_importer.sh <<'END'
import music/timeline { Fraction, Timeline, bars_of, bpm }
import music/timeline/fractions { fraction }

fn there_and_back(piece: Timeline<Int>, start: Fraction) -> Fraction {
  claim succeeds and result == start

  piece.beat_at(:seconds(piece.seconds_at(:beat(start))))
}

fn main() {
  piece = Timeline<Int>.new(bpm(120), bars_of(4))
  Console.print("{there_and_back(piece, fraction(1, 3))}")
}
END
