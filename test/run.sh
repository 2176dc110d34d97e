#!/bin/sh
# Runs the built program, $PROGRAM, on large scenarios and on bad ones.
set -eu

expect_text() {
  grep -qF -- "$2" "$1" || { echo "expected '$2' in $1, but got: $(cat "$1")"; exit 1; }
}

# expect_cell TITLE ROW COLUMN VALUE checks a cell of the report in `out`. TITLE is how its table's
# title begins, and ROW is the row's first cell. Two spaces or more separate the columns.
expect_cell() {
  found=$(awk -F '  +' -v title="$1" -v row="$2" -v column="$3" '
    index($0, title) == 1 { headings = NR + 1 }
    NR == headings { for (i = 1; i <= NF; i++) if ($i == column) at = i }
    $0 == "" { at = 0 }
    at && $1 == row { print $at }' out)
  [ "$found" = "$4" ] || { echo "expected $2's '$3' to be '$4', but got: $(cat out)"; exit 1; }
}

# Uno's backlog starts with 100,000 jobs that can't travel, which no offer should have to search.
cat > large.json <<'END'
{"network": {"loss_percent": 30, "repeat_percent": 30, "max_delay": "5s"},
 "cooperatives": [
  {"name": "Uno", "machines": 8, "lending_limit": 8, "jobs": [
    {"at": "0s", "count": 100000, "takes": "10m", "excludes": ["Dos", "Tres"]},
    {"at": "1s", "count": 100000, "takes": "10m"}]},
  {"name": "Dos", "machines": 8, "lending_limit": 6, "jobs": [
    {"at": "0s", "over": "90d", "count": 50000, "takes": "12m"}]},
  {"name": "Tres", "machines": 8, "lending_limit": 6, "jobs": [
    {"at": "0s", "over": "90d", "count": 50000, "takes": "7m"}]}]}
END
"$PROGRAM" large.json > out
expect_text out 'Finished 300,000 jobs'
expect_text out 'Private tallies, which all agree'

code=0
echo '{"cooperatives": []}' | "$PROGRAM" - > out 2> err || code=$?
[ "$code" = 1 ]
[ ! -s out ]
expect_text err 'needs at least one cooperative'

# A report that can't be written isn't taken for a success.
if [ -c /dev/full ]; then
  code=0
  "$PROGRAM" large.json > /dev/full 2> err || code=$?
  [ "$code" = 3 ]
  expect_text err 'the output is incomplete'
fi

# Billions of jobs are refused before any memory is set aside for them.
sed 's/"count": 100000,/"count": 1000000000,/' large.json > huge.json
code=0
"$PROGRAM" huge.json > out 2> err || code=$?
[ "$code" = 1 ]
[ ! -s out ]
expect_text err 'at most 5,000,000 jobs'

cat > largest.json <<'END'
{"cooperatives": [
  {"name": "Uno", "machines": 8, "lending_limit": 0, "jobs": [
    {"at": "0s", "over": "52w", "count": 5000000, "takes": "30s"}]},
  {"name": "Dos", "machines": 2, "lending_limit": 2}]}
END
"$PROGRAM" largest.json > out
expect_text out 'Finished 5,000,000 jobs'
expect_text out 'Private tallies, which all agree'

# 100,000 guests are evicted in one second, so no answer should have to search them all.
cat > evicted.json <<'END'
{"cooperatives": [
  {"name": "Uno", "machines": 1, "lending_limit": 0, "jobs": [
    {"at": "0s", "count": 100001, "takes": "1h"}]},
  {"name": "Dos", "machines": 100000, "lending_limit": 100000, "jobs": [
    {"at": "10m", "count": 100000, "takes": "5m"}]},
  {"name": "Tres", "machines": 1, "lending_limit": 0}]}
END
"$PROGRAM" evicted.json > out
expect_text out 'Finished 200,001 jobs'
expect_text out 'Private tallies, which all agree'

# The same guests save their work, so no eviction should have to search them all either.
sed 's/"name": "Uno",/& "saves_every": "4m", "resume_takes": "1m",/' evicted.json > saved.json
"$PROGRAM" saved.json > out
expect_text out 'Finished 200,001 jobs'
expect_cell 'Saved work' Uno 'Resumed' 100000
expect_cell 'Saved work' Uno 'Work kept' '555d 13h 20m'     # 8m each
expect_cell 'Saved work' Uno 'Time resuming' '69d 10h 40m'  # 1m each
expect_text out 'Private tallies, which all agree'

sed 's/"name": "Uno",/& "saves_every": "1s",/' largest.json > saved.json
"$PROGRAM" saved.json > out
expect_text out 'Finished 5,000,000 jobs'
expect_text out 'Saved work, by owner'

# Half of 100,000 guests are nearly done, and have the least to lose. Local work needs 75,000
# machines, so it evicts all of the others and just 25,000 of those, each with 8m saved.
cat > spared.json <<'END'
{"cooperatives": [
  {"name": "Uno", "machines": 1, "lending_limit": 0, "jobs": [
    {"at": "0s", "count": 50001, "takes": "1h"},
    {"at": "0s", "count": 50000, "takes": "12m", "saves_every": "4m"}]},
  {"name": "Dos", "machines": 100000, "lending_limit": 100000, "lets_finish": "5m", "jobs": [
    {"at": "10m", "count": 75000, "takes": "5m"}]}]}
END
"$PROGRAM" spared.json > out
expect_text out 'Finished 175,001 jobs'
expect_cell 'Saved work' Uno 'Resumed' 25000
expect_cell 'Saved work' Uno 'Work kept' '138d 21h 20m'
expect_text out 'Private tallies, which all agree'

# 50,000 guests are each evicted three times. They then wait at home, ahead of 200,000 newer jobs
# that go out to Dos, so no offer should have to search them.
cat > homebound.json <<'END'
{"cooperatives": [
  {"name": "Uno", "machines": 1, "lending_limit": 0, "jobs": [
    {"at": "0s", "count": 50001, "takes": "1h"},
    {"at": "1h", "over": "20w", "count": 200000, "takes": "1s"}]},
  {"name": "Dos", "machines": 50000, "lending_limit": 50000, "jobs": [
    {"at": "10m", "count": 50000, "takes": "5m"},
    {"at": "20m", "count": 50000, "takes": "5m"},
    {"at": "30m", "count": 50000, "takes": "5m"}]}]}
END
"$PROGRAM" homebound.json > out
expect_text out 'Finished 400,001 jobs'
expect_cell 'Help' Uno 'Sent onward' 0
expect_cell 'Help' Uno 'Sent home' 150000
expect_cell 'Private tallies' Dos "Host's tally" '2d 7h 33m 20s for 200,000 jobs'  # 1s each
