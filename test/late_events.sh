#!/bin/sh
# slow/late_events.sh has four times as many, whose moves take a minute.
exec scripts/run_optimized.sh speed/late_events.stet 100000
