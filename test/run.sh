#!/bin/sh
# Tries the built program, $PROGRAM, from a shell: its usage and exit codes, a long process name,
# pipes for --pids, its locks, its last sample at SIGTERM, and links, modes and lost books in its
# folder. It starts in an empty folder.
set -eu

# expect_refusal CODE MESSAGE ARGUMENT...
expect_refusal() {
  expected_code=$1 message=$2
  shift 2
  code=0
  timeout -k 5 20 "$PROGRAM" "$@" 2> err || code=$?
  test $code = "$expected_code" && grep -q "$message" err || { echo "$*: $code $(cat err)"; exit 1; }
}

echo '[{"service": "everything"}]' > rules.json
echo $$ > pids
"$PROGRAM" --help | grep -q usage
expect_refusal 2 'no such file' missing.json data

# Linux cuts a name to 15 bytes. The `exit` keeps that shell from giving way to its last command.
echo '[{"service": "long", "name": "background-worker"},
       {"service": "cut", "name": "background-work"}]' > names.json
cp /bin/sh background-worker
./background-worker -c 'echo $$ | "$PROGRAM" names.json named --pids /dev/stdin --once; exit $?'
grep -q '^service_page_faults_total{service="long",kind="minor"} 0$' named/totals.prom
grep -q '^service_page_faults_total{service="cut",kind="minor"} [1-9]' named/totals.prom

# A pipe would be empty from the second sample on, so it's only taken for a single one.
echo $$ | "$PROGRAM" rules.json piped --pids /dev/stdin --once
grep -q '^service_page_faults_total{service="everything",kind="minor"} [1-9]' piped/totals.prom
echo $$ | expect_refusal 1 "it's a pipe" rules.json piped --pids /dev/stdin
mkfifo fifo
expect_refusal 1 "it's a pipe" rules.json piped --pids fifo

# A second collector is refused, even while the first is frozen and `lock` is gone.
"$PROGRAM" rules.json data --pids pids --interval 1h &
collector=$!
trap 'kill -KILL $collector 2> /dev/null || true' EXIT
for _ in $(seq 300); do
  if test -e data/totals.prom; then break; fi
  sleep 0.1
done
grep '^service_page_faults_total{service="everything",kind="minor"} [1-9]' data/totals.prom > first
expect_refusal 1 'another collector' rules.json data --once

kill -STOP $collector
rm data/lock
expect_refusal 1 'another collector is using it' rules.json data --once
kill -CONT $collector

# This shell has had more page faults since, and only the sample at SIGTERM can have seen them.
kill -TERM $collector
wait $collector
trap - EXIT
if grep -qxFf first data/totals.prom; then echo "there was no last sample"; exit 1; fi

# Neither of the folder's files may be a link out of it.
mkdir linked
ln -s ../data/totals.prom linked/totals.prom
expect_refusal 1 'access is denied' rules.json linked --once --publish other.prom
mv linked/totals.prom linked/books
expect_refusal 1 'access is denied' rules.json linked --once

# The books are private, and a start without them would lower the totals.
test "$(stat -c %a data/books)" = 600
rm data/books
expect_refusal 1 'ahead of the books' rules.json data --once
