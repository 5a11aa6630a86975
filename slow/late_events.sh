#!/bin/sh
# Run this from the package's folder.
exec scripts/run_optimized.sh speed/late_events.stet 400000
