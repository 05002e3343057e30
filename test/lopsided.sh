#!/bin/sh
# Settles a season whose loads aren't spread evenly. It should take a few seconds, as season.sh
# does. Work that grows with the square of the loads takes minutes.
set -eu

# Writes 300,000 loads of 1 kg, and a contract for each of them.
awk 'BEGIN {
  print "contract,seller,signed,open_kg" > "contracts.csv"
  for (n = 0; n < 300000; n++) {
    printf "GROSS 2027-01-08T06:00:00Z T%d S 14001kg\n", n
    printf "TEST 2027-01-08T06:00:00Z T%d moisture=0%% impurities=0%% damage=0%%\n", n
    printf "TARE 2027-01-08T06:00:00Z T%d 14000kg\n", n
    printf "C%d,S,2026-01-01,1\n", n > "contracts.csv"
  }
}' > scale.log

timeout 45 "$PROGRAM" --log scale.log --deductions "$(dirname "$0")/../example/deductions.csv" \
  --contracts contracts.csv --out season > summary \
  || { echo "exit code $?, where 124 means that it was too slow"; exit 1; }

# Each load fills the contract that has its own number.
matched=$(awk -F, '$6 == "C" ($1 - 1) && $7 == 1 { n++ } END { print n }' season/allocations.csv)
[ "$matched" = 300000 ] || { echo "only $matched loads went to their contracts"; exit 1; }
