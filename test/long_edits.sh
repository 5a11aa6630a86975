#!/bin/sh
exec scripts/run_optimized.sh speed/long_edits.stet
