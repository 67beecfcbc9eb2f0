#!/bin/sh
# Tests the output and exit codes of the built program, $PROGRAM. It runs in an empty folder.
set -eu

# Runs a command, saves what it prints in the files out and err, and checks its exit code.
expect_exit() {
  expected_code=$1
  shift
  code=0
  "$@" > out 2> err || code=$?
  if [ "$code" != "$expected_code" ]; then
    echo "$*: expected exit code $expected_code, but got $code: $(cat err)"
    exit 1
  fi
}

expect_text() {
  grep -qF -- "$2" "$1" || { echo "expected '$2' in $1, but got: $(cat "$1")"; exit 1; }
}

sites=$(dirname "$0")/../sites

expect_exit 0 "$PROGRAM" plan "$sites/factory.json"
expect_text out 'The plan brings 6 of 6 services home.'

expect_exit 1 "$PROGRAM" plan "$sites/blocked.json"
expect_text out 'Blocked loop: names -> store -> names'

expect_exit 2 "$PROGRAM" plan missing
expect_text err 'no such file or folder'

# A report that was lost mustn't pass for a recovery.
expect_exit 2 sh -c '"$PROGRAM" plan "$1" > /dev/full' sh "$sites/factory.json"
expect_text err 'the report was lost'

expect_exit 0 "$PROGRAM" run "$sites/factory.json" --crash gate=70 --crash floor=70
expect_text out 'retires temporary names'
expect_text out 'with 6 of 6 services home.'

expect_exit 3 "$PROGRAM" run "$sites/factory.json" --loss 100
expect_text out 'Timed out'

expect_exit 0 "$PROGRAM" drill "$sites/factory.json" --runs 2000 --crashes 8 --loss 50 --delay 10
expect_text out '2,000 runs: 2,000 recovered'

# A site file that's too large is refused, though all that it has too much of is blank space.
empty_site_of() {
  printf '%s' '{"hosts": [], "services": []}'
  tr '\0' ' ' < /dev/zero | head -c $(($1 - 29))
}

empty_site_of 67108865 > over.json
expect_exit 2 "$PROGRAM" plan over.json
expect_text err 'over.json'

expect_exit 2 sh -c 'yes | "$PROGRAM" plan /dev/stdin'
expect_text err '/dev/stdin'

# The limits themselves are accepted.
empty_site_of 67108864 > largest.json
expect_exit 0 "$PROGRAM" plan largest.json

echo '{"hosts": [{"name": "gate", "memory": 1, "disk": ["names"]}],
  "services": [{"name": "names", "home": "gate", "memory": 1}]}' > one.json
expect_exit 0 "$PROGRAM" run one.json --wake gate=604800 --crash gate=604800 \
  --wake-within 604800 --crash-within 604800 --downtime 604800 --crashes 1000000
expect_text out 'with 1 of 1 service home.'
