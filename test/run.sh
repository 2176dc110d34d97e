#!/bin/sh
# Runs the built program, $PROGRAM, on large scenarios and on bad ones.
set -eu

expect_text() {
  grep -qF -- "$2" "$1" || { echo "expected '$2' in $1, but got: $(cat "$1")"; exit 1; }
}

# Uno's backlog starts with 100,000 jobs that can't travel, which no offer should have to search.
cat > large.json <<'END'
{"network": {"loss_percent": 30, "repeat_percent": 30, "max_delay": "5s"},
 "cooperatives": [
  {"name": "Uno", "machines": 8, "lending_limit": 8, "jobs": [
    {"at": "0s", "count": 100000, "takes": "10m", "excludes": ["Dos", "Tres"]},
    {"at": "1s", "count": 100000, "takes": "10m"}]},
  {"name": "Dos", "machines": 8, "lending_limit": 6, "jobs": [
    {"at": "0s", "over": "90d", "count": 50000, "takes": "12m"}]},
  {"name": "Tres", "machines": 8, "lending_limit": 6, "jobs": [
    {"at": "0s", "over": "90d", "count": 50000, "takes": "7m"}]}]}
END
"$PROGRAM" large.json > out
expect_text out 'Finished 300,000 jobs'
expect_text out 'Private tallies, which all agree'

code=0
echo '{"cooperatives": []}' | "$PROGRAM" - > out 2> err || code=$?
[ "$code" = 1 ]
[ ! -s out ]
expect_text err 'needs at least one cooperative'

# A report that can't be written isn't taken for a success.
if [ -c /dev/full ]; then
  code=0
  "$PROGRAM" large.json > /dev/full 2> err || code=$?
  [ "$code" = 3 ]
  expect_text err 'the output is incomplete'
fi

# Billions of jobs are refused before any memory is set aside for them.
sed 's/"count": 100000,/"count": 1000000000,/' large.json > huge.json
code=0
"$PROGRAM" huge.json > out 2> err || code=$?
[ "$code" = 1 ]
[ ! -s out ]
expect_text err 'at most 5,000,000 jobs'

cat > largest.json <<'END'
{"cooperatives": [
  {"name": "Uno", "machines": 8, "lending_limit": 0, "jobs": [
    {"at": "0s", "over": "52w", "count": 5000000, "takes": "30s"}]},
  {"name": "Dos", "machines": 2, "lending_limit": 2}]}
END
"$PROGRAM" largest.json > out
expect_text out 'Finished 5,000,000 jobs'
expect_text out 'Private tallies, which all agree'

# 100,000 guests are evicted in one second, so no answer should have to search them all.
cat > evicted.json <<'END'
{"cooperatives": [
  {"name": "Uno", "machines": 1, "lending_limit": 0, "jobs": [
    {"at": "0s", "count": 100001, "takes": "1h"}]},
  {"name": "Dos", "machines": 100000, "lending_limit": 100000, "jobs": [
    {"at": "10m", "count": 100000, "takes": "5m"}]},
  {"name": "Tres", "machines": 1, "lending_limit": 0}]}
END
"$PROGRAM" evicted.json > out
expect_text out 'Finished 200,001 jobs'
expect_text out 'Private tallies, which all agree'

# The same guests save their work, so no eviction should have to search them all either.
sed 's/"name": "Uno",/& "saves_every": "4m", "resume_takes": "1m",/' evicted.json > saved.json
"$PROGRAM" saved.json > out
expect_text out 'Finished 200,001 jobs'
expect_text out '100000  555d 13h 20m    69d 10h 40m'
expect_text out 'Private tallies, which all agree'

sed 's/"name": "Uno",/& "saves_every": "1s",/' largest.json > saved.json
"$PROGRAM" saved.json > out
expect_text out 'Finished 5,000,000 jobs'
expect_text out 'Saved work, by owner'

# Half of 100,000 guests are nearly done, and have the least to lose. Local work needs 75,000
# machines, so it evicts all of the others and just 25,000 of those, each with 8m saved.
cat > spared.json <<'END'
{"cooperatives": [
  {"name": "Uno", "machines": 1, "lending_limit": 0, "jobs": [
    {"at": "0s", "count": 50001, "takes": "1h"},
    {"at": "0s", "count": 50000, "takes": "12m", "saves_every": "4m"}]},
  {"name": "Dos", "machines": 100000, "lending_limit": 100000, "lets_finish": "5m", "jobs": [
    {"at": "10m", "count": 75000, "takes": "5m"}]}]}
END
"$PROGRAM" spared.json > out
expect_text out 'Finished 175,001 jobs'
expect_text out ' 25000  138d 21h 20m'
expect_text out 'Private tallies, which all agree'

# 50,000 guests are each evicted three times. They then wait at home, ahead of 200,000 newer jobs
# that go out to Dos, so no offer should have to search them.
cat > homebound.json <<'END'
{"cooperatives": [
  {"name": "Uno", "machines": 1, "lending_limit": 0, "jobs": [
    {"at": "0s", "count": 50001, "takes": "1h"},
    {"at": "1h", "over": "20w", "count": 200000, "takes": "1s"}]},
  {"name": "Dos", "machines": 50000, "lending_limit": 50000, "jobs": [
    {"at": "10m", "count": 50000, "takes": "5m"},
    {"at": "20m", "count": 50000, "takes": "5m"},
    {"at": "30m", "count": 50000, "takes": "5m"}]}]}
END
"$PROGRAM" homebound.json > out
expect_text out 'Finished 400,001 jobs'
expect_text out ' 0     150000 '
expect_text out '2d 7h 33m 20s for 200,000 jobs'
