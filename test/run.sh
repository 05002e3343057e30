#!/bin/sh
# Tests the output and exit codes of the built program, $PROGRAM. It runs in an empty folder.
set -eu

# Runs a command, saves what it prints in the files out and err, and checks its exit code.
expect_exit() {
  expected_code=$1
  shift
  code=0
  "$@" > out 2> err || code=$?
  if [ "$code" != "$expected_code" ]; then
    echo "$*: expected exit code $expected_code, but got $code: $(cat err)"
    exit 1
  fi
}

expect_text() {
  grep -qF -- "$2" "$1" || { echo "expected '$2' in $1, but got: $(cat "$1")"; exit 1; }
}

settle() {
  contracts=$1 folder=$2
  shift 2
  "$PROGRAM" --log scale.log --deductions deductions.csv --contracts "$contracts" --out "$folder" "$@"
}

cp "$(dirname "$0")"/../example/* .

expect_exit 0 settle contracts.csv friday
expect_text out '3 visits: 2 settled, 1 incomplete'
expect_text friday/allocations.csv 'PC-101,20000'
expect_text friday/incomplete.csv 'QRS4E56,SANTA-FE,2 5,no TEST'

# One run's open contracts are the next one's input. The seller has none left, so all is surplus.
expect_exit 0 settle friday/open-contracts.csv saturday/
expect_text saturday/settlements.csv ',26888,0,26888'
expect_text err 'settle: warning: BOA-VISTA has no contract, so 55445 kg is surplus'

expect_exit 3 settle contracts.csv friday
expect_text err 'friday already exists'

# The exit code says whether the results were written, even if the summary can't be printed.
without_stdout() {
  "$@" >&-
}

expect_exit 0 without_stdout settle contracts.csv unannounced
expect_text err "the results were saved, but their summary couldn't be printed"
cmp friday/settlements.csv unannounced/settlements.csv

# A lost summary doesn't cost the warnings.
expect_exit 0 without_stdout settle friday/open-contracts.csv warned
expect_text err 'BOA-VISTA has no contract'

# Warnings that can't be printed change nothing else.
stderr_closed() { "$@" 2>&-; }
stderr_full() { "$@" 2> /dev/full; }
stderr_unread() (
  mkfifo pipe
  exec 3<> pipe 4> pipe 3<&-  # This leaves a pipe that has no reader.
  "$@" 2>&4
)

for fault in stderr_closed stderr_full stderr_unread; do
  expect_exit 0 $fault settle friday/open-contracts.csv $fault
  expect_text out '3 visits: 2 settled, 1 incomplete'
  diff -r saturday $fault
done

# The folder that's followed is never changed, however the two folders are spelled.
cp -R friday before
ln -s friday latest
for inside in friday/next latest/next saturday/../friday/next ./friday/next/; do
  for followed in friday friday/ latest; do
    expect_exit 3 settle contracts.csv $inside --after $followed
    expect_text err 'which --after never changes'
  done
done

expect_exit 3 settle contracts.csv latest --after friday
expect_exit 0 settle latest/open-contracts.csv next --after latest/
expect_text out '3 visits: 0 settled, 1 incomplete, 2 already settled'
diff -r before friday

# README.md's example of forgetting.
expect_exit 0 "$PROGRAM" --log saturday.log --deductions deductions.csv \
  --contracts friday/open-contracts.csv --out trimmed --after friday \
  --forget-before 2027-01-09T00:00:00-03:00
expect_text out '3 visits: 1 settled, 1 incomplete, 1 already settled'
expect_text out 'forgot 3 visits, 0 not settled'
diff -r before friday

for followed in missing scale.log; do
  expect_exit 1 settle contracts.csv sunday --after $followed
  expect_text err "can't go on from $followed"
done

expect_exit 1 settle missing.csv sunday
expect_text err 'missing.csv: no such file or folder'
[ ! -e sunday ]

expect_exit 0 "$PROGRAM" --help
expect_text out usage
