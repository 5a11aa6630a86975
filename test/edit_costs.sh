#!/bin/sh
exec scripts/run_optimized.sh speed/edit_costs.stet
