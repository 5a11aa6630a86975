#!/bin/sh
# A user can state these laws for a value type of their own, and release them. The others in laws/
# use private names. Run it from the package's folder.
set -eu

laws='
  beat_survives_round_trip time_survives_round_trip later_beat_has_later_time
  tempo_edit_keeps_pin meter_edit_moves_no_event inserted_bars_move_only_later_music
  add_pins_only_its_event move_pins_only_its_event remove_takes_only_its_event
  put_back_changes_only_its_event events_lists_each_once consecutive_windows_deliver_once
  tempo_edit_keeps_playhead'
helpers='pinned_position place_of time_of value_of asked_pin times_delivered playhead_position'

# Prints the function named $1, wherever it is in laws/, and fails if there's none.
definition() {
  awk -v start="^(pub )?fn $1[(]" '
    $0 ~ start { inside = found = 1 }
    inside { print }
    inside && /^([^ ].*)?}$/ { inside = 0; print "" }
    END { exit !found }' laws/*.stet || { echo "laws/ has no function named $1" >&2; return 1; }
}

definitions=$(for name in $laws $helpers; do definition "$name" || exit 1; done)

{
  echo 'must only panic explicitly'
  sed -n -e 's#^import \./timeline#import music/timeline#p' \
    -e 's#^import \./fractions#import music/timeline/fractions#p' proved.stet
  printf '%s\n' "$definitions" | sed -e 's/Text/Int/g' -e 's/add(at, "")/add(at, 0)/'
  echo 'fn main() {}'
} | scripts/release_importer.sh
