#!/bin/sh
# Runs the built program, $PROGRAM, on a real disk.
set -eu

cat > day.csv <<'END'
time,service,instance,release,memory_used,memory_reserved,cpu_used,cpu_reserved,oom_killed
2026-01-01T00:00:00Z,api,api-0,v1,400Mi,2Gi,200m,2,
END

test "$("$PROGRAM" fold day.csv)" = "Counted 1 sample."
cat day.csv | "$PROGRAM" fold - | grep -qF "Skipped 1 that had been counted already."
