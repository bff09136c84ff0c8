#!/bin/sh
# Tests the exit codes of the built program, $PROGRAM. It runs in an empty folder.
set -eu

echo '[{"service": "everything"}]' > rules.json
"$PROGRAM" rules.json data --once
grep -q '^service_page_faults_total{service="everything",kind="minor"} [1-9]' data/totals.prom
"$PROGRAM" --help | grep -q usage

code=0
"$PROGRAM" missing.json data 2> err || code=$?
test $code = 2
grep -q 'no such file' err
