#!/bin/sh
exec scripts/run_optimized.sh speed/playback_costs.stet
