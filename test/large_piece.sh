#!/bin/sh
exec scripts/run_optimized.sh speed/large_piece.stet
