#!/bin/sh
exec scripts/run_optimized.sh speed/midi_playback.stet
