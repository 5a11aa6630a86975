#!/bin/sh
exec scripts/run_optimized.sh speed/late_costs.stet
